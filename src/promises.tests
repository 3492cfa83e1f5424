import ./samples { record, sample_district }

// A claim says nothing about a call that panics, so this shows that the calls do return.
test "payroll catches up from an adjustment that's out of date" {
  var current = Books.new(sample_district())
  for day in [10, 11] { current.submit(record("ELM", day, "4B", "4B")) }
  current.issue("ANN")
  current.submit(record("ELM", 16, "4B", "4B"))

  posted = caught_up(current, "ANN", each(true, false), "feb").accounts["ANN"].ledger.posted_lines()
  expect posted.sum(line => line.cents) == 45000
}
