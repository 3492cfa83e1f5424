// The rules in NOTES.md that take more than one call of the books. Each function makes the calls
// that the worker would, on any books at all, so that its claims can say how they end. The program
// doesn't run them.
import time { Date }
import ./books { Books }
import ./days { Half, Name, Record }
import ./district { Code }
import ./ledger { total_on }
import ./pay

// Rule 1. Payroll answers what's pending, either way, and then posts the next adjustment.
pub fn caught_up(current: Books, teacher: Code, is_refused: Bool, period: Code) -> Books {
  require current.accounts.has(teacher)
  spec earned = pay.earnings(current.accounts[teacher].days, current.district)
  claim every date: Date {
    total_on(result.ledger_for(teacher).posted_lines(), date) == total_on(earned, date)
  }

  claim result.ledger_for(teacher).posted_lines().sum(line => line.cents)
    == earned.sum(line => line.cents)
  claim result.is_up_to_date(teacher)

  var after = copy current
  if is_refused { after.abandon(teacher) } else { post_pending(edit after, teacher, period) }
  after.issue(teacher)
  post_pending(edit after, teacher, period)
  after
}

fn post_pending(edit current: Books, teacher: Code, period: Code) {
  if not current.has_pending(teacher) { return }
  current.confirm(teacher, current.accounts[teacher].ledger.pending.map(_ => period))
}

// Rule 5. The schools send the same records either way, but in any order and any number of times.
pub proof fn order_and_repeats_are_ignored(
  start: Books,
  one: [Record],
  other: [Record],
  teacher: Code,
) {
  require every record in one { other.has(record) }
  require every record in other { one.has(record) }

  // If a school sends two versions of one revision, the first stands.
  require is_consistent(one)
  claim pay.earnings(received(start, one).days_for(teacher), start.district)
    == pay.earnings(received(start, other).days_for(teacher), start.district)

  spec a = received(start, one)
  spec b = received(start, other)
  prove every place: Place { place.record_in(a) == place.record_in(b) } by {
    one_latest(place.record_in(a), place.record_in(b), place, start, one, other)
  }

  same_pay(a, b, teacher, start.district)
}

// Where the books keep a record.
data Place { teacher: Code, date: Date, school: Name }

spec fn place_of(record: Record) -> Place {
  Place { teacher: record.teacher, date: record.date, school: record.school }
}

spec fn Place.record_in(self, current: Books) -> Record? {
  current.record_for(@teacher, @date, @school)
}

spec fn is_consistent(records: [Record]) -> Bool {
  every first in records {
    every second in records {
      if place_of(first) == place_of(second) and first.revision == second.revision {
        first == second
      }
    }
  }
}

// The books once they've been sent these records, of which they may refuse some.
pub fn received(start: Books, records: [Record]) -> Books {
  claim result.district == start.district and result.has_decisions_of(start, except: none)
  claim every place: Place { is_latest(place.record_in(result), place, start, records) }

  var current = copy start
  for at, record in records {
    invariant current.district == start.district

    // Each place holds the highest revision so far, which no order can change.
    invariant every place: Place {
      is_latest(place.record_in(current), place, start, records[..at])
    }

    spec before = current
    current.submit(record) catch _ {}
    prove every place: Place {
      place.record_in(current)
        == if place == place_of(record)
            and start.district.calendar.is_in_year(record.date)
            and before.is_newer(record) {
              record
            } else {
              place.record_in(before)
            }
    }

    prove every place: Place {
      is_latest(place.record_in(current), place, start, records[..at + 1])
    } by {
      prove is_latest(place.record_in(before), place, start, records[..at])
    }
  }

  current
}

// Whether `held` is the highest revision for its place, among `records` and what `start` had.
spec fn is_latest(held: Record?, place: Place, start: Books, records: [Record]) -> Bool {
  had = place.record_in(start)
  if not start.district.calendar.is_in_year(place.date) { return held == had }
  latest = held else return had is none and every record in records { place_of(record) != place }
  (held == had or (records.has(latest) and place_of(latest) == place and start.is_newer(latest)))
    and every record in records {
      place_of(record) != place or record.revision <= latest.revision
    }
}

proof fn one_latest(
  a: Record?,
  b: Record?,
  place: Place,
  start: Books,
  one: [Record],
  other: [Record],
) {
  require every record in one { other.has(record) }
  require every record in other { one.has(record) }
  require is_consistent(one)
  require is_latest(a, place, start, one) and is_latest(b, place, start, other)
  claim a == b
}

proof fn same_pay(one: Books, other: Books, teacher: Code, terms: district.District) {
  require every place: Place { place.record_in(one) == place.record_in(other) }
  require one.has_decisions_of(other, except: none)
  claim pay.earnings(one.days_for(teacher), terms) == pay.earnings(other.days_for(teacher), terms)

  prove every date: Date {
    every half: Half {
      one.days_for(teacher).get(date)?.paid_class(half)
        == other.days_for(teacher).get(date)?.paid_class(half)
    }
  } by {
    same_class(one, other, teacher, date, :morning)
    same_class(one, other, teacher, date, :afternoon)
  }

  pay.earn_alike(one.days_for(teacher), other.days_for(teacher), terms)
}

proof fn same_class(one: Books, other: Books, teacher: Code, date: Date, half: Half) {
  require every place: Place { place.record_in(one) == place.record_in(other) }
  require one.has_decisions_of(other, except: none)
  claim one.days_for(teacher).get(date)?.paid_class(half)
    == other.days_for(teacher).get(date)?.paid_class(half)

  prove every school: Name {
    one.record_for(teacher, date, school) == other.record_for(teacher, date, school)
  }

  prove one.decision_for(teacher, date, half) == other.decision_for(teacher, date, half)

  days.pays_alike(
    one.days_for(teacher).get(date) else days.Day.new(),
    other.days_for(teacher).get(date) else days.Day.new(),
    half,
  )
}
