import time
import ./samples { date, decision, feb, record, sample_district }

fn books_with(records: [Record]) -> Books {
  var books = Books.new(sample_district())
  for each in records { books.submit(each) }
  _ = books.take_unsaved()
  books
}

fn moment(text: Str) -> Moment { time.parse(text) else panic("that's a time") }

test "a record that's repeated, outdated or refused leaves nothing to save" {
  var books = books_with([record("ELM", 1, "4B", "4B", revision: 2)])
  books.submit(record("ELM", 1, "4B", "4B", revision: 2))
  books.submit(record("ELM", 1, "5A", "5A", revision: 1))
  expect books.submit(record("ELM", 1, "5A", "5A", revision: 2)) fails Refused { .. }
  expect books.submit(Record {
    ..record("ELM", 1, "4B", ""),
    date: date("9999-12-31"),
  }) fails Refused { reason: "9999-12-31 is outside the school year" }

  expect books.unsaved.is_empty()
}

test "a decision has to settle the claims as they stand" {
  var books = books_with(["ELM", "OAK", "YEW"].map(school => record(school, 1, "4B", "")))
  expect books.decide(decision(1, :afternoon, "ELM", ["ELM", "OAK"])) fails Refused {
    reason: "that half day has no conflict",
  }

  expect books.decide(decision(1, :morning, "ELM", ["ELM", "OAK"])) fails Refused {
    reason: "that half day is claimed by ELM, OAK, YEW",
  }

  expect books.decide(decision(2, :morning, "ELM", ["ELM", "OAK"])) fails Refused {
    reason: "that half day has no conflict",
  }

  books.decide(decision(1, :morning, "OAK", ["ELM", "OAK", "YEW"]))
  expect books.day("ANN", feb(1))?.paid_class(:morning)?.school == "OAK"
}

test "a new district file can't be for another year, or leave out a day that was worked" {
  var books = books_with([record("ELM", 1, "4B", "4B")]), terms = sample_district()
  expect books.configure(District { ..terms, year: "2027-28" }) fails Refused { .. }

  terms.calendar.first_day = feb(2)
  expect books.configure(terms) fails Refused {
    reason: "the year has to include 2027-02-01, when ANN worked",
  }

  books.submit(record("ELM", 1, "", "", revision: 2))
  books.configure(terms)
  expect books.district == terms
}

test "a period closes at its cutoff, and never opens again" {
  var books = books_with([]), terms = sample_district()
  books.close_periods(moment("2027-03-01T09:59:59.999Z"))
  expect books.closed == ["jan"]

  books.close_periods(moment("2027-03-01T10:00:00Z"))
  terms.periods[1].cutoff = moment("2027-03-20T10:00:00Z")
  books.configure(terms)
  books.close_periods(moment("2027-01-01T00:00:00Z"))
  expect books.closed == ["jan", "feb"]
}

test "a pending adjustment keeps its id and amounts, and moves past a cutoff" {
  var books = books_with([record("ELM", 1, "4B", "4B")])
  books.issue("ANN")
  entry = Entry { date: feb(1), cents: 10001, period: "feb" }
  first = Adjustment { id: "2026-27.ANN.1", teacher: "ANN", lines: [entry] }
  expect books.address("ANN") == first

  books.submit(record("ELM", 1, "4B", "", revision: 2))
  books.close_periods(moment("2027-03-02T00:00:00Z"))
  books.issue("ANN")
  expect books.address("ANN") == Adjustment { ..first, lines: [Entry { ..entry, period: "mar" }] }

  books.confirm("ANN", ["feb"])
  books.issue("ANN")
  expect books.address("ANN") == Adjustment {
    id: "2026-27.ANN.2",
    teacher: "ANN",
    lines: [Entry { date: feb(1), cents: -5000, period: "mar" }],
  }

  books.close_periods(moment("2200-01-01T00:00:00Z"))
  expect books.address("ANN") is none
}

test "each line of an adjustment goes to the soonest period that can pay it" {
  var books = books_with(["2027-01-29", "2027-02-26", "2027-03-01"].map(day => Record {
    ..record("ELM", 1, "4B", "4B"),
    date: date(day),
  }))

  books.issue("ANN")
  expect books.address("ANN")?.lines.map(line => line.period) == ["jan", "feb", "mar"]

  books.close_periods(moment("2027-02-01T10:00:00Z"))
  expect books.address("ANN")?.lines.map(line => line.period) == ["feb", "feb", "mar"]
}
