// What the district decides for one school year: the calendar, the rates and the pay periods.
import json { Json }
import time { Date }

pub type Dollars = Decimal(2)
pub type Rate = Dollars where 0 < it <= 1_000_000
pub type RunLength = Int where 1 <= it <= 366

// An identifier that's safe in a file name, an HTTP header and a log.
pub type Code = Text where is_code(it), "must be 1 to 64 letters, digits, hyphens or underscores"

pub fn is_code(text: Str) -> Bool {
  1 <= text.size <= 64 and text.bytes.all(b => b.is_letter() or b.is_digit() or b is '-' | '_')
}

pub data Calendar { first_day: Date, last_day: Date, holidays: List<Date> }
  where 0 <= time.days_between(first_day, last_day) < 366,
    "last_day must be within the year that begins on first_day"

pub data Rates { daily: Rate, long_term: Rate, long_term_days: RunLength }
  where daily <= long_term, "long_term can't be below daily"

// A period pays for work up to `last_day`, and takes lines until `cutoff`.
pub data Period { name: Code, last_day: Date, cutoff: Moment }

pub type Periods = List<Period>
  where are_in_order(it),
    "each period needs its own name, and a later last_day and cutoff than the one before"

pub data District { year: Code, calendar: Calendar, rates: Rates, periods: Periods }
  where periods.any(period => period.last_day >= calendar.last_day),
    "the periods must reach the calendar's last_day"

pub District is Json { is_saved = true }

fn are_in_order(periods: [Period]) -> Bool {
  claim result == every at, period in periods {
    every earlier in periods[..at] {
      earlier.name != period.name
        and earlier.last_day < period.last_day
        and earlier.cutoff < period.cutoff
    }
  }

  for at, period in periods {
    for earlier in periods[..at] {
      if earlier.name == period.name { return false }
      if earlier.last_day >= period.last_day or earlier.cutoff >= period.cutoff { return false }
    }
  }

  true
}

pub fn Calendar.is_in_year(self, date: Date) -> Bool { @first_day <= date <= @last_day }

pub fn Calendar.is_school_day(self, date: Date) -> Bool {
  @is_in_year(date) and date.weekday() <= 5 and not @holidays.has(date)
}

// Runs are measured along this list, so a day that isn't in it can't break one.
pub fn Calendar.school_days(self) -> List<Date> {
  claim every date: Date {
    result.has(date)
      == (@first_day <= date <= @last_day and date.weekday() < 6 and not @holidays.has(date))
  }

  claim every at in 1..result.size { result[at - 1] < result[at] }

  @first_day.through(@last_day).filter(date => @is_school_day(date))
}

pub spec fn Period.can_pay(self, closed: [Code], date: Date) -> Bool {
  date <= @last_day and not closed.has(@name)
}

// Whether the period with this name can pay for work on `date`, and none that can would pay sooner.
pub spec fn pays_soonest(periods: [Period], closed: [Code], date: Date, name: Code) -> Bool {
  any period in periods {
    period.name == name and period.can_pay(closed, date) and every other in periods {
      if other.can_pay(closed, date) {
        period.last_day <= other.last_day and period.cutoff <= other.cutoff
      }
    }
  }
}

// Returns the period that pays for work on `date`: its own, or the next one that's still open.
pub fn open_period(periods: Periods, closed: [Code], date: Date) -> Code? {
  claim if result is some(name) {
    not closed.has(name) and periods.any(period => period.name == name and date <= period.last_day)
  }

  claim if result is some(name) { pays_soonest(periods, closed, date, name) }
  claim if result is none {
    every period in periods { closed.has(period.name) or period.last_day < date }
  }

  period = try periods.first_where(each => date <= each.last_day and not closed.has(each.name))
  period.name
}
