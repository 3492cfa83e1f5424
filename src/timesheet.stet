// Reads the CSV files that schools send.
import csv
import time { Date }
import unicode
import ./days { Name, Record }
import ./district { Code }

pub data Row { line: Int, record: Record }

// Why a row, or the whole file if there's no line, wasn't processed.
pub data Problem { line: Int?, reason: Text }

pub data Timesheet { rows: List<Row> = [], problems: List<Problem> = [] }

const columns: List<Text> = ["school", "teacher", "date", "revision", "morning", "afternoon"]

data Invalid { reason: Text }

pub fn Problem.describe(self) -> Text {
  if @line is some(line) { "line {line}: {@reason}" } else { "nothing was processed: {@reason}" }
}

// "4b" and " 4B" have to be one class, or a slip of the keyboard would break a run.
pub fn normalize(name: Str) -> Text { unicode.upper(unicode.name_key(as_seen(name))) }

// The name without the characters that can't be seen, and with one plain space between its words.
pub fn as_seen(name: Str) -> Text {
  visible = unicode.split_where(name, c => unicode.is_default_ignorable(c)).join("")
  unicode.words(visible).join(" ")
}

// A bad cell costs only its row. If the file isn't a table with the right columns, none of it can
// be trusted.
pub fn parse(contents: [u8]) -> Timesheet {
  read_table(contents) catch e {
    reason = match e {
      Invalid(invalid) => invalid.reason
      csv.ParseError(broken) => "{broken}"
    }

    Timesheet { problems: [Problem { line: none, reason }] }
  }
}

fn read_table(contents: [u8]) -> Timesheet {
  text = contents.utf8() else fail Invalid { reason: "the file isn't UTF-8" }
  var reader = csv.named_reader(text, ',')
  reader.rename_columns(name => name.trim().lower_ascii())
  for column in columns {
    if not reader.names.has(column) { fail Invalid { reason: "the column {column} is missing" } }
  }

  var sheet = Timesheet {}
  while reader.next() {
    if reader.row.all(each => each.is_blank()) { continue }
    record = read_record(reader) catch invalid {
      sheet.problems.push(Problem { line: reader.line, reason: invalid.reason })
      continue
    }

    sheet.rows.push(Row { line: reader.line, record })
  }

  sheet
}

fn read_record(reader: csv.Reader) -> Record {
  school = read_name(reader, "school") else fail Invalid { reason: "school is blank" }
  teacher = Code.of(cell(reader, "teacher").upper_ascii())
    else fail Invalid { reason: "teacher must be 1 to 64 letters, digits, hyphens or underscores" }
  date = Date.parse(cell(reader, "date"))
    else fail Invalid { reason: "date must be a date such as 2027-02-01" }
  revision = cell(reader, "revision").parse_digits(10)
    else fail Invalid { reason: "revision must be a whole number" }
  morning = read_name(reader, "morning")
  afternoon = read_name(reader, "afternoon")
  Record { school, teacher, date, revision, morning, afternoon }
}

fn read_name(reader: csv.Reader, column: Str) -> Name? {
  text = cell(reader, column)
  if text.char_list().any(c => c.is_unsafe_to_print()) {
    fail Invalid { reason: "{column} has a control character" }
  }

  // A dash that was meant as a blank mustn't be paid as a class.
  name = normalize(text)
  if not text.is_empty() and not name.char_list().any(c => unicode.is_letter(c) or c.is_digit()) {
    fail Invalid { reason: "{column} has no letter or digit" }
  }

  Name.of(name)
}

fn cell(reader: csv.Reader, column: Str) -> Str {
  unicode.trim(reader.get(column) else panic("the header has every column"))
}
