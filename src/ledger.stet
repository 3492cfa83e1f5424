// One teacher's dealings with payroll: what it has posted, and what it has yet to confirm.
import time { Date }
import ./district { Code }
import ./pay { Line }

pub data Posting { adjustment: Int, period: Code, line: Line }

// An adjustment's number and amounts never change once it's issued, so it's safe to send again.
// Only one is pending at a time, so payroll never has a later one without the earlier ones.
pub type Ledger {
  pub readonly posted: List<Posting> = [],
  pub readonly pending: List<Line> = [],
  pub readonly last_number: Int = 0,  // the number of the pending adjustment, if there is one
}
  claim every method {
    @posted.size >= (old @posted).size and @posted[..(old @posted).size] == old @posted
  }
  claim every method { @last_number >= old @last_number }
  claim every method { @follows(old self) }

// The step doesn't follow from the ones before it.
pub data OutOfTurn {}

pub fn Ledger.new() -> Ledger { Ledger {} }

// Whether the ledger keeps all that `earlier` had posted, and reuses no number for other amounts.
pub spec fn Ledger.follows(self, earlier: Ledger) -> Bool {
  earlier.posted.is_prefix_of(@posted)
    and (@last_number > earlier.last_number
      or (@last_number == earlier.last_number
        and (@pending.is_empty() or @pending == earlier.pending)))
}

pub spec fn total_on(lines: [Line], date: Date) -> Int {
  lines.sum(line => if line.date == date { line.cents } else { 0 })
}

pub fn Ledger.posted_lines(self) -> List<Line> { @posted.map(posting => posting.line) }

// Returns the lines that would bring what's posted to what's earned.
pub fn difference(earned: [Line], posted: [Line]) -> List<Line> {
  claim every date: Date {
    total_on(posted, date) + total_on(result, date) == total_on(earned, date)
  }

  claim posted.sum(line => line.cents) + result.sum(line => line.cents)
    == earned.sum(line => line.cents)
  claim every line in result { line.cents != 0 }

  // There's one line for each day that differs, in order of date.
  claim result.all_distinct(line => line.date)
  claim every at in 1..result.size { result[at - 1].date <= result[at].date }
  claim every line in result {
    line.cents == total_on(earned, line.date) - total_on(posted, line.date)
  }

  claim result.is_empty() == every date: Date { total_on(posted, date) == total_on(earned, date) }

  var owed = Map<Date, Int>()
  for at, line in earned {
    invariant every date: Date { (owed.get(date) else 0) == total_on(earned[..at], date) }
    invariant owed.values().sum() == earned[..at].sum(each => each.cents)

    owed.get_or_insert(line.date, 0) += line.cents
  }

  for at, line in posted {
    invariant every date: Date {
      (owed.get(date) else 0) == total_on(earned, date) - total_on(posted[..at], date)
    }

    invariant owed.values().sum()
      == earned.sum(each => each.cents) - posted[..at].sum(each => each.cents)

    owed.get_or_insert(line.date, 0) -= line.cents
  }

  var lines = List<Line>()
  for date, cents in owed {
    invariant lines.sum(each => each.cents) + _rest.entry_list().sum(entry => entry.value)
      == owed.values().sum()
    invariant lines.all_distinct(each => each.date)
    invariant every each in lines {
      not _rest.has(each.date) and owed.get(each.date) == each.cents
    }

    invariant every day: Date {
      total_on(lines, day) == if _rest.has(day) { 0 } else { owed.get(day) else 0 }
    }

    if cents != 0 { lines.push(Line { date, cents }) }
  }

  lines.sorted_by(line => line.date)
}

pub fn Ledger.issue(edit self, lines: [Line]) {
  claim fails == (not (old @pending).is_empty() or lines.is_empty())
  claim if fails { self == old self }
  claim if succeeds {
    @pending == lines and @last_number == old @last_number + 1 and @posted == old @posted
  }

  if not @pending.is_empty() or lines.is_empty() { fail OutOfTurn {} }
  @pending = copy lines
  @last_number += 1
}

// Payroll has the pending adjustment, and has put each of its lines in the period at that position.
pub fn Ledger.confirm(edit self, periods: [Code]) {
  claim fails == (periods.size != (old @pending).size)
  claim if fails { self == old self }
  claim if succeeds {
    @posted_lines() == (old self).posted_lines() + old @pending and @pending.is_empty()
  }

  claim @last_number == old @last_number
  claim if succeeds {
    every at, period in periods {
      @posted.get((old @posted).size + at) is some(posting)
        and posting.period == period
        and posting.adjustment == @last_number
    }
  }

  if periods.size != @pending.size { fail OutOfTurn {} }
  postings = List.filled_by(periods.size, at => Posting {
    adjustment: @last_number,
    period: periods[at],
    line: @pending[at],
  })

  @posted.append(postings)
  @pending.clear()
}

// Payroll will never take the pending adjustment, so its amounts are owed again.
pub fn Ledger.abandon(edit self) {
  claim @pending.is_empty() and @posted == old @posted and @last_number == old @last_number

  @pending.clear()
}
