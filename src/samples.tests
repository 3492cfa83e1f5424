// Sample data that the tests share.
import json
import time { Date }
import unicode
import ./days { Decision, Half, Name, Record }
import ./district { District }

// Three days make a long run. Friday 12 February and Monday 15 February are holidays. A scenario
// test begins on 1 March at 09:00, when January is closed and February has an hour left.
pub const district_json = """
  \{
    "year": "2026-27",
    "calendar": \{
      "first_day": "2027-01-25",
      "last_day": "2027-03-05",
      "holidays": ["2027-02-12", "2027-02-15"]
    },
    "rates": \{"daily": 100.01, "long_term": 150.00, "long_term_days": 3},
    "periods": [
      \{"name": "jan", "last_day": "2027-01-31", "cutoff": "2027-02-01T10:00:00Z"},
      \{"name": "feb", "last_day": "2027-02-28", "cutoff": "2027-03-01T05:00:00-05:00"},
      \{"name": "mar", "last_day": "2027-03-31", "cutoff": "2027-04-01T10:00:00Z"},
      \{"name": "late", "last_day": "2027-12-31", "cutoff": "2127-01-01T10:00:00Z"}
    ]
  }
  """

pub fn sample_district() -> District {
  json.decode_strict<District>(district_json) catch e { panic("the sample is valid: {e}") }
}

pub fn date(text: Str) -> Date { Date.parse(text) else panic("that's a date") }

pub fn feb(day: Int) -> Date { Date.of(2027, 2, day) else panic("that's in February") }

// Ann's record for a day in February. An empty class means that she didn't work that half.
pub fn record(school: Str, day: Int, morning: Str, afternoon: Str, revision: Int = 1) -> Record {
  Record {
    school,
    teacher: "ANN",
    date: feb(day),
    revision,
    morning: Name.of(morning),
    afternoon: Name.of(afternoon),
  }
}

pub fn decision(day: Int, half: Half, school: Str, claimants: List<Name>) -> Decision {
  Decision { teacher: "ANN", date: feb(day), half, school, claimants }
}

pub fn sheet(rows: [Text]) -> Text {
  "school,teacher,date,revision,morning,afternoon\n{rows.join("\n")}\n"
}

// Every character that has this property in Unicode's own tables.
fn chars_with(property: Str) -> List<Char> {
  ranges = unicode.property_ranges(property) else panic("that's a property")
  var found = List<Char>()
  for at in 0..ranges.size by 2 {
    for code in ranges[at]..=ranges[at + 1] {
      found.push(Char.of(u32(code)) else panic("that's a character"))
    }
  }

  found
}

// Ways to write a name that all look like it. They use each character that shows as a space or as
// nothing, apart from the control characters, for which a row is rejected.
pub fn look_alikes(name: Str) -> List<Text> {
  spaces = chars_with("White_Space").filter(c => not c.is_unsafe_to_print())
  unseen = chars_with("Default_Ignorable_Code_Point").filter(c => not c.is_unsafe_to_print())
  spaces.map(space => name.replace(" ", "{space}"))
    + unseen.map(c => "{c} {c}" + unicode.nfd(name).char_list().map(each => "{each}{c}").join(""))
}
