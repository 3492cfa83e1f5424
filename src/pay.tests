import ./days { Record }
import ./samples { feb, record, sample_district }

// Returns the day of February and the cents, for each day that earns something.
fn earned(records: [Record], terms: District = sample_district()) -> List<(Int, Int)> {
  var recorded = Map<Date, Day>()
  for each in records { _ = recorded.get_or_insert(each.date, Day.new()).add(each) }
  earnings(recorded, terms)
    .filter(line => line.cents != 0)
    .map(line => (Int(line.date.day), line.cents))
}

fn full_days(numbers: [Int]) -> List<Record> { numbers.map(day => record("ELM", day, "4B", "4B")) }

test "the day that makes a run long raises all of it" {
  expect earned(full_days([1, 2])) == [(1, 10001), (2, 10001)]
  expect earned(full_days([3, 1, 2])) == [(1, 15000), (2, 15000), (3, 15000)]
}

test "holidays and weekends neither break a run nor count toward one" {
  expect earned(full_days([10, 11, 16])) == [(10, 15000), (11, 15000), (16, 15000)]
  expect earned(full_days([11, 12, 13, 15, 16])) == [(11, 10001), (16, 10001)]
}

test "a missed school day breaks a run, unless it becomes a holiday" {
  expect earned(full_days([1, 2, 4])) == [(1, 10001), (2, 10001), (4, 10001)]

  var terms = sample_district()
  terms.calendar.holidays.push(feb(3))
  expect earned(full_days([1, 2, 4]), terms) == [(1, 15000), (2, 15000), (4, 15000)]
}

test "another class breaks a run, even one of the same name at another school" {
  other = each(record("ELM", 2, "5A", "5A"), record("OAK", 2, "4B", "4B"))
  expect earned(full_days([1, 3]) + [other]) == [(1, 10001), (2, 10001), (3, 10001)]
}

test "each half earns the rate of its own class" {
  expect earned([record("ELM", 1, "4B", ""), record("ELM", 2, "", "4B")]) == [(1, 5001), (2, 5000)]
  expect earned(full_days([1, 3]) + [record("ELM", 2, "4B", "ART")])
    == [(1, 15000), (2, 12500), (3, 15000)]
}

test "a day that waits for the clerk earns nothing" {
  expect earned(full_days([1, 2, 3]) + [record("OAK", 2, "ART", "ART")]) == [(1, 10001), (3, 10001)]
}
