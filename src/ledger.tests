import ./samples { feb }

fn line(day: Int, cents: Int) -> Line { Line { date: feb(day), cents } }

test "only the days that changed get a line" {
  earned = [line(1, 150), line(2, 100), line(3, 0), line(4, 100)]
  posted = [line(3, 100), line(2, 150), line(1, 100), line(2, -50)]
  expect difference(earned, posted) == [line(1, 50), line(3, -100), line(4, 100)]
}

test "pay for a day that has left the calendar is taken back" {
  expect difference([line(2, 100)], [line(1, 100)]) == [line(1, -100), line(2, 100)]
}

test "an adjustment has to be settled before the next, and no number is used twice" {
  var ledger = Ledger.new()
  ledger.issue([line(1, 100)])
  expect ledger.issue([line(2, 100)]) fails OutOfTurn {}

  ledger.abandon()
  ledger.issue([line(1, 150)])
  expect ledger.confirm(["feb", "feb"]) fails OutOfTurn {}

  ledger.confirm(["feb"])
  expect ledger.confirm(["feb"]) fails OutOfTurn {}
  expect ledger.posted == [Posting { adjustment: 2, period: "feb", line: line(1, 150) }]
}
