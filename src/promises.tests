import random
import ./samples { record, sample_district }

// A claim says nothing about a call that panics, so this shows that the calls do return.
test "payroll catches up from an adjustment that's out of date" {
  var current = Books.new(sample_district())
  for day in [10, 11] { current.submit(record("ELM", day, "4B", "4B")) }
  current.issue("ANN")
  current.submit(record("ELM", 16, "4B", "4B"))

  posted = caught_up(current, "ANN", each(true, false), "feb").accounts["ANN"].ledger.posted_lines()
  expect posted.sum(line => line.cents) == 45000
}

test "records earn the same in any order, and twice over" (seed: u64) {
  records = [
    record("ELM", 10, "4B", "4B"),
    record("ELM", 11, "5A", "5A"),
    record("ELM", 11, "4B", "4B", revision: 2),
    record("OAK", 11, "ART", ""),
    record("OAK", 11, "", "", revision: 2),
    record("ELM", 16, "4B", "4B"),
    record("OAK", 16, "", "ART"),
  ]
  var shuffled = records[..] + records, rng = random.new(seed)
  rng.shuffle(edit shuffled)

  current = received(Books.new(sample_district()), shuffled)
  expect current.owed("ANN").map(line => line.cents) == [15000, 15000, 7500]
}
