import ./samples { date, district_json, feb, sample_district }

test "school days leave out weekends and holidays" {
  days = sample_district().calendar.school_days()
  expect days.size == 28 and days[0] == date("2027-01-25") and days[27] == date("2027-03-05")
  expect days.filter(day => feb(10) <= day <= feb(17)) == [feb(10), feb(11), feb(16), feb(17)]
}

test "work is paid in its own period, or else in the next open one" {
  periods = sample_district().periods
  expect open_period(periods, [], date("2027-01-31")) == "jan"
  expect open_period(periods, [], feb(1)) == "feb"
  expect open_period(periods, ["jan", "feb"], date("2027-01-25")) == "mar"
  expect open_period(periods, ["jan", "feb", "mar", "late"], feb(1)) is none
}

fn complaint(good: Str, bad: Str) -> Text {
  _ = json.decode_strict<District>(district_json.replace(good, bad)) catch e { return "{e}" }
  "none"
}

test "a district that makes no sense is refused" {
  expect complaint("150.00", "99.00").contains("long_term can't be below daily")
  expect complaint("100.01", "100.011").contains("rates.daily")
  expect complaint("100.01", "0").contains("rates.daily")
  expect complaint(`_days": 3`, `_days": 0`).contains("long_term_days")
  expect complaint("2027-03-05", "2027-01-01").contains("within the year")
  expect complaint("2027-03-05", "9027-03-05").contains("within the year")
  expect complaint("2027-03-05", "2028-01-05").contains("must reach")
  expect complaint(`"mar"`, `"jan"`).contains("its own name")
  expect complaint("2027-04-01T", "2027-02-01T").contains("later last_day and cutoff")
  expect complaint("holidays", "holydays").contains("holydays")
}
