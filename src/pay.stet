// What one teacher's records earn.
import time { Date }
import ./days { Class, Day, Half }
import ./district { District, Rates }

// An amount for one day's work. A negative one takes pay back.
pub data Line { date: Date, cents: Int }

// The classes that a teacher is paid for on one school day.
data Worked { morning: Class?, afternoon: Class? }

fn Worked.covers(self, class: Class) -> Bool { @morning == class or @afternoon == class }

// Whether the `length` school days from `start` all cover the class.
spec fn is_run(year: [Worked], class: Class, start: Int, length: Int) -> Bool {
  0 <= start and start + length <= year.size and every at in start..start + length {
    year[at].morning == class or year[at].afternoon == class
  }
}

spec fn earns_long_term(year: [Worked], at: Int, class: Class, length: Int) -> Bool {
  any start in at - length + 1..at + 1 { is_run(year, class, start, length) }
}

fn is_in_long_run(year: [Worked], at: Size, class: Class, length: district.RunLength) -> Bool {
  require at < year.size and year[at].covers(class)
  claim result == earns_long_term(year, at, class, length)

  var start = at, end = at + 1
  while start > 0 and year[start - 1].covers(class) {
    invariant 0 <= start <= at and every day in start..at + 1 { year[day].covers(class) }

    start -= 1
  }

  while end < year.size and year[end].covers(class) { end += 1 }

  // A long enough stretch has a run of exactly `length` days that includes this one.
  prove if end - start >= length { is_run(year, class, max(start, at - length + 1), length) }
  end - start >= length
}

// The daily rate, in cents, for a half day in which this class was covered.
spec fn rate_earned(year: [Worked], at: Int, covered: Class?, rates: Rates) -> Int {
  class = covered else return 0
  is_long_term = earns_long_term(year, at, class, rates.long_term_days)
  if is_long_term { rates.long_term.units } else { rates.daily.units }
}

fn rate_for(year: [Worked], at: Size, covered: Class?, rates: Rates) -> Int {
  require at < year.size and (covered == year[at].morning or covered == year[at].afternoon)
  claim result == rate_earned(year, at, covered, rates)

  class = covered else return 0
  rate = if is_in_long_run(year, at, class, rates.long_term_days) {
    rates.long_term
  } else {
    rates.daily
  }

  rate.units
}

fn worked_on(date: Date, recorded: Map<Date, Day>) -> Worked {
  claim result.morning == recorded.get(date)?.paid_class(:morning)
  claim result.afternoon == recorded.get(date)?.paid_class(:afternoon)

  day = recorded.get(date) else return Worked { morning: none, afternoon: none }
  Worked { morning: day.paid_class(:morning), afternoon: day.paid_class(:afternoon) }
}

// Returns what the records earn on each school day of the year.
pub fn earnings(recorded: Map<Date, Day>, terms: District) -> List<Line> {
  spec school_days = terms.calendar.school_days()
  spec worked = school_days.map(date => worked_on(date, recorded))
  claim result.size == school_days.size
  claim every at, line in result {
    line.date == school_days[at]
      and line.cents
        == (rate_earned(worked, at, worked[at].morning, terms.rates) + 1) / 2
          + rate_earned(worked, at, worked[at].afternoon, terms.rates) / 2
  }

  // However many schools claim a day, it never earns more than one day's pay.
  claim every line in result { 0 <= line.cents <= terms.rates.long_term.units }

  dates = terms.calendar.school_days()
  year = dates.map(date => worked_on(date, recorded))
  List.filled_by(dates.size, at => {
    morning = rate_for(year, at, year[at].morning, terms.rates)
    afternoon = rate_for(year, at, year[at].afternoon, terms.rates)

    // The morning gets a rate's odd cent, so that two halves make exactly one day.
    Line { date: dates[at], cents: morning - morning / 2 + afternoon / 2 }
  })
}

// Nothing about the records matters but the class that's paid for each half day.
pub proof fn earn_alike(one: Map<Date, Day>, other: Map<Date, Day>, terms: District) {
  require every date: Date {
    every half: Half {
      one.get(date)?.paid_class(half) == other.get(date)?.paid_class(half)
    }
  }

  claim earnings(one, terms) == earnings(other, terms)
}
