import ./samples { decision, record }

fn day_of(records: [Record]) -> Day {
  var day = Day.new()
  for each in records { _ = day.add(each) }
  day
}

test "only a higher revision replaces a record" {
  var day = Day.new()
  expect day.add(record("ELM", 1, "4B", "4B", revision: 2)) == :newer
  expect day.add(record("ELM", 1, "4B", "4B", revision: 2)) == :repeated
  expect day.add(record("ELM", 1, "5A", "", revision: 1)) == :outdated
  expect day.add(record("ELM", 1, "5A", "", revision: 2)) == :contradictory
  expect day.paid_class(:afternoon) == Class { school: "ELM", name: "4B" }

  expect day.add(record("ELM", 1, "", "", revision: 3)) == :newer
  expect day.paid_class(each(Half.all)) is none
}

test "two schools may share a day, but not a half" {
  day = day_of([record("ELM", 1, "4B", "4B"), record("OAK", 1, "", "ART")])
  expect day.paid_class(:morning)?.school == "ELM" and not day.waits_for_clerk(:morning)
  expect day.paid_class(:afternoon) is none and day.waits_for_clerk(:afternoon)
}

test "a withdrawal ends a conflict" {
  day = day_of([
    record("ELM", 1, "4B", ""),
    record("OAK", 1, "ART", ""),
    record("ELM", 1, "", "", 2),
  ])
  expect day.paid_class(:morning)?.school == "OAK" and not day.waits_for_clerk(:morning)
}

test "a decision settles one half, until a school that the clerk didn't know of claims it" {
  var day = day_of([record("ELM", 1, "4B", "4B"), record("OAK", 1, "ART", "ART")])
  day.decide(decision(1, :morning, "OAK", ["ELM", "OAK"]))
  expect day.paid_class(:morning)?.school == "OAK" and day.waits_for_clerk(:afternoon)

  _ = day.add(record("ELM", 1, "5A", "5A", revision: 2))
  expect day.paid_class(:morning)?.school == "OAK"

  _ = day.add(record("YEW", 1, "GYM", ""))
  expect day.waits_for_clerk(:morning)
}

test "the losers wait for the clerk again if the winner withdraws" {
  var day = day_of(["ELM", "OAK", "YEW"].map(school => record(school, 1, "4B", "")))
  day.decide(decision(1, :morning, "OAK", ["ELM", "OAK", "YEW"]))
  _ = day.add(record("OAK", 1, "", "", revision: 2))
  expect day.waits_for_clerk(:morning)
}

test "a decision applies again once the claims are back to those that the clerk knew of" {
  var day = day_of([record("ELM", 1, "4B", ""), record("OAK", 1, "ART", "")])
  day.decide(decision(1, :morning, "OAK", ["ELM", "OAK"]))
  _ = day.add(record("YEW", 1, "GYM", ""))
  _ = day.add(record("YEW", 1, "", "", revision: 2))
  expect day.paid_class(:morning)?.school == "OAK"

  // If revision 3 came first, the withdrawal would never be seen, and the pay has to be the same.
  _ = day.add(record("OAK", 1, "", "", revision: 2))
  expect day.paid_class(:morning)?.school == "ELM"

  _ = day.add(record("OAK", 1, "ART", "", revision: 3))
  expect day.paid_class(:morning)?.school == "OAK"
}
