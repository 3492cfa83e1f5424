import ./samples { look_alikes, record, sheet }

fn problems(contents: [u8]) -> List<Text> { parse(contents).problems.map(each => each.describe()) }

test "columns are found by name, and case and spacing don't matter" {
  text = "\u{feff}Note, Teacher,School,Date,Revision,Afternoon,Morning\r\n"
    + "\"sick, flu\",ann, Elm  Street ,2027-02-01,2,,4b\r\n,,,,,,\r\n"
  expect parse(text)
    == Timesheet { rows: [Row { line: 2, record: record("ELM STREET", 1, "4B", "", 2) }] }
}

test "a bad row is reported, and the others are kept" {
  text = sheet([
    " ,ANN,2027-02-01,1,4B,4B",
    "ELM,../ANN,2027-02-01,1,4B,4B",
    "ELM,ANN,2027-02-30,1,4B,4B",
    "ELM,ANN,2027-02-01,1,4B,4B",
    "ELM,ANN,2027-02-01,-1,4B,4B",
    "ELM,ANN,2027-02-01,99999999999999999999,4B,4B",
    "ELM,ANN,2027-02-01,1,4\u{1b}B,4B",
    "ELM,ANN,2027-02-01,1,4B,-",
  ])
  expect parse(text).rows == [Row { line: 5, record: record("ELM", 1, "4B", "4B") }]
  expect problems(text) == [
    "line 2: school is blank",
    "line 3: teacher must be 1 to 64 letters, digits, hyphens or underscores",
    "line 4: date must be a date such as 2027-02-01",
    "line 6: revision must be a whole number",
    "line 7: revision must be a whole number",
    "line 8: morning has a control character",
    "line 9: afternoon has no letter or digit",
  ]
}

test "a file that isn't a whole table is refused" {
  expect problems("") == ["nothing was processed: the column school is missing"]
  expect problems([0xff]) == ["nothing was processed: the file isn't UTF-8"]

  // A missing column mustn't be read as a withdrawal.
  expect problems("school,teacher,date,revision,morning\nELM,ANN,2027-02-01,2,4B\n")
    == ["nothing was processed: the column afternoon is missing"]

  cut_short = parse(sheet(["ELM,ANN,2027-02-01,1,4B,4B", "ELM,ANN,2027-02-02,1,4B"]))
  expect cut_short.rows.is_empty() and cut_short.problems[0].describe().contains("line 3")
}

test "a damaged row is never dropped in silence" (position: u8, byte: u8) {
  var contents = copy sheet(["ELM,ANN,2027-02-01,1,4B,4B"]).bytes
  contents[Int(position) % contents.size] = byte
  parsed = parse(contents)
  expect parsed.rows.size + parsed.problems.size >= 1
}

test "whichever cells are blank, a row is read or reported unless they all are" {
  cells = ["ELM", "ANN", "2027-02-01", "1", "4B", "5A"]
  filled = each(0..64)
  row = List.filled_by(6, at => if (filled >> at) % 2 == 1 { "{cells[at]}" } else { " " })
  parsed = parse(sheet([row.join(",")]))
  expect parsed.rows.size + parsed.problems.size == if filled == 0 { 0 } else { 1 }
  expect parsed.rows.size == if row[..4].any(cell => cell == " ") { 0 } else { 1 }
}

test "a name is the same however its accents and spaces are typed" {
  expect normalize(each("école 4", "e\u{301}cole  4", "ÉCOLE\u{a0}4")) == "ÉCOLE 4"
}

test "names that look the same are the same" {
  for name in look_alikes("École 4") {
    expect parse(sheet(["{name},ANN,2027-02-01,1,{name},{name}"]))
      == Timesheet { rows: [Row { line: 2, record: record("ÉCOLE 4", 1, "ÉCOLE 4", "ÉCOLE 4") }] }
  }
}

test "a dash isn't paid as a class, whatever is hidden beside it" {
  for dash in look_alikes("- -") {
    expect problems(sheet(["ELM,ANN,2027-02-01,1,4B,{dash}"]))
      == ["line 2: afternoon has no letter or digit"]
  }
}
