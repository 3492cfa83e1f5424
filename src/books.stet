// All that the worker knows. The books change only by events, so replaying those rebuilds them.
import bytes { Bytes }
import json { Json }
import time { Date }
import ./days { Day, Decision, Half, Name, Record }
import ./district { Code, District }
import ./ledger { Ledger, OutOfTurn }
import ./pay { Line }

pub type Event =
  | configured(District)
  | recorded(Record)
  | decided(Decision)
  | closed(period: Code)
  | issued(teacher: Code, lines: List<Line>)
  | confirmed(teacher: Code, periods: List<Code>)
  | abandoned(teacher: Code)

pub Event is Bytes

pub data Account { days: Map<Date, Day> = Map(), ledger: Ledger = Ledger.new() }

pub type Books {
  pub readonly district: District,
  pub readonly closed: List<Code> = [],
  pub readonly accounts: Map<Code, Account> = Map(),
  pub readonly unsaved: List<Event> = [],
}
  // A period that has closed stays closed, whatever happens to the clock or the district's file.
  claim every method {
    every period in old @closed { @closed.has(period) }
  }
  // A record or a decision is only ever kept under its own teacher and date.
  claim every teacher, account in @accounts {
    every date, day in account.days { day.is_about(teacher, date) }
  }
  // Only a school changes a record, and only the clerk a decision.
  claim every method except [replay, change, submit] { @has_records_of(old self, except: none) }
  claim every method except [replay, change, decide] { @has_decisions_of(old self, except: none) }
  // Only dealings with payroll change a ledger, and nothing ever undoes them.
  claim every method except [replay, change, issue, confirm, abandon] {
    @has_ledgers_of(old self, except: none)
  }
  claim every method {
    every teacher: Code { @ledger_for(teacher).follows((old self).ledger_for(teacher)) }
  }
  // Nothing changes without an event for the journal.
  claim every method except [replay, take_unsaved] {
    (old @unsaved).is_prefix_of(@unsaved)
      and (@unsaved.size > (old @unsaved).size or identical(self, old self))
  }
  // The year is a part of each adjustment's id.
  claim every method except [replay, change] { @district.year == (old @district).year }
  claim every method except [replay, change, configure] { @district == old @district }

// An adjustment as payroll sees it.
pub data Adjustment { id: Text, teacher: Code, lines: List<Entry> }
pub data Entry { date: Date, cents: Int, period: Code }
pub Adjustment is Json

// The input is well formed, but the books can't take it.
pub data Refused { reason: Text }

pub fn Books.new(district: District) -> Books {
  Books { district, unsaved: [:configured(district)] }
}

// The spec functions from here to `replay` are the terms that claims about the books use.

pub spec fn Books.record_for(self, teacher: Code, date: Date, school: Name) -> Record? {
  @accounts.get(teacher)?.days.get(date)?.records.get(school)
}

pub spec fn Books.decision_for(self, teacher: Code, date: Date, half: Half) -> Decision? {
  @accounts.get(teacher)?.days.get(date)?.decisions.get(half)
}

pub spec fn Books.days_for(self, teacher: Code) -> Map<Date, Day> {
  @accounts.get(teacher)?.days else Map()
}

pub spec fn Books.ledger_for(self, teacher: Code) -> Ledger {
  @accounts.get(teacher)?.ledger else Ledger.new()
}

// Whether the records are just those that `other` has, with `except` put in its own place.
pub spec fn Books.has_records_of(self, other: Books, except: Record?) -> Bool {
  every teacher: Code {
    every date: Date {
      every school: Name {
        if except is some(new)
            and new.teacher == teacher
            and new.date == date
            and new.school == school {
          @record_for(teacher, date, school) == new
        } else {
          @record_for(teacher, date, school) == other.record_for(teacher, date, school)
        }
      }
    }
  }
}

// The same, for the decisions.
pub spec fn Books.has_decisions_of(self, other: Books, except: Decision?) -> Bool {
  every teacher: Code {
    every date: Date {
      every half: Half {
        if except is some(new)
            and new.teacher == teacher
            and new.date == date
            and new.half == half {
          @decision_for(teacher, date, half) == new
        } else {
          @decision_for(teacher, date, half) == other.decision_for(teacher, date, half)
        }
      }
    }
  }
}

// Whether each ledger is as `other` has it, apart from that of the teacher `except`.
pub spec fn Books.has_ledgers_of(self, other: Books, except: Code?) -> Bool {
  every teacher: Code {
    teacher == except or @ledger_for(teacher) == other.ledger_for(teacher)
  }
}

// Whether each teacher that `other` knows has the very same days, and so the same earnings.
pub spec fn Books.has_days_of(self, other: Books) -> Bool {
  every teacher, had in other.accounts {
    @accounts.get(teacher) is some(account) and identical(account.days, had.days)
  }
}

// Whether the record's revision is higher than any that's held from its school for that day.
pub spec fn Books.is_newer(self, record: Record) -> Bool {
  had = @record_for(record.teacher, record.date, record.school) else return true
  had.revision < record.revision
}

// Whether the accounts are as they were in `before`, apart from what the event is about.
pub spec fn Books.differs_only_by(self, before: Books, event: Event) -> Bool {
  record: Record? = if event is :recorded(sent) and before.is_newer(sent) { sent } else { none }
  decision: Decision? = if event is :decided(made) { made } else { none }
  payee: Code? = if event is :issued(teacher, _) | :confirmed(teacher, _) | :abandoned(teacher) {
    teacher
  } else {
    none
  }

  @has_records_of(before, except: record)
    and @has_decisions_of(before, except: decision)
    and @has_ledgers_of(before, except: payee)
    and (payee is none or @has_days_of(before))
}

// Makes a change that has already been saved.
pub fn Books.replay(edit self, event: Event) {
  claim @unsaved == old @unsaved
  claim event is :configured(_) or @district == old @district
  claim @closed == if event is :closed(period) { old @closed + [period] } else { old @closed }
  claim @differs_only_by(old self, event)

  match event {
    :configured(terms) => @district = terms
    :recorded(record) => _ = day_in(edit @accounts, record.teacher, record.date).add(record)
    :decided(decision) => day_in(edit @accounts, decision.teacher, decision.date).decide(decision)
    :closed(period) => @closed.push(period)
    :issued(teacher, lines) => ledger_in(edit @accounts, teacher).issue(lines)
    :confirmed(teacher, periods) => ledger_in(edit @accounts, teacher).confirm(periods)
    :abandoned(teacher) => ledger_in(edit @accounts, teacher).abandon()
  }
}

fn day_in(edit accounts: Map<Code, Account>, teacher: Code, date: Date) -> edit Day {
  accounts.get_or_insert(teacher, Account {}).days.get_or_insert(date, Day.new())
}

fn ledger_in(edit accounts: Map<Code, Account>, teacher: Code) -> edit Ledger {
  accounts.get_or_insert(teacher, Account {}).ledger
}

fn Books.change(edit self, event: Event) {
  claim @unsaved == old @unsaved + [event]
  claim event is :configured(_) or @district == old @district
  claim @closed == if event is :closed(period) { old @closed + [period] } else { old @closed }
  claim @differs_only_by(old self, event)

  @replay(event) catch OutOfTurn(_) { panic("the worker settles one adjustment at a time") }
  @unsaved.push(event)
}

pub fn Books.take_unsaved(edit self) -> List<Event> { replace(edit @unsaved, []) }

pub fn Books.day(self, teacher: Str, date: Date) -> read Day? {
  account = try @accounts.get(teacher)
  account.days.get(date)
}

// Takes a corrected calendar, rates or periods. They apply to the whole year.
pub fn Books.configure(edit self, terms: District) {
  claim if succeeds { @district == terms } else { identical(self, old self) }
  claim identical(@accounts, old @accounts) and @closed == old @closed
  claim succeeds
    == (terms == old @district
      or (terms.year == (old @district).year and every _, account in @accounts {
        every date, day in account.days {
          not day.is_claimed() or terms.calendar.first_day <= date <= terms.calendar.last_day
        }
      }))

  if terms == @district { return }

  // Next year's file, left in this year's folder, would otherwise take back everyone's pay.
  if terms.year != @district.year {
    fail Refused {
      reason: "these books are for {@district.year}, and each year needs its own folder",
    }
  }

  for teacher, account in @accounts {
    for date, day in account.days {
      if day.is_claimed() and not terms.calendar.is_in_year(date) {
        fail Refused { reason: "the year has to include {date}, when {teacher} worked" }
      }
    }
  }

  @change(:configured(terms))
}

pub fn Books.submit(edit self, record: Record) {
  spec calendar = (old @district).calendar
  spec had = (old self).record_for(record.teacher, record.date, record.school)
  spec is_newer = (old self).is_newer(record)

  // A record is refused only if it's outside the year, or contradicts its own revision.
  claim fails
    == (record.date < calendar.first_day
      or record.date > calendar.last_day
      or (had is some(earlier) and earlier.revision == record.revision and earlier != record))
  claim if fails or not is_newer { identical(self, old self) }

  // A newer one takes the place of its school's for that teacher and date, and of no other.
  claim if succeeds and is_newer { @has_records_of(old self, except: record) }

  if not @district.calendar.is_in_year(record.date) {
    fail Refused { reason: "{record.date} is outside the school year" }
  }

  match @day(record.teacher, record.date)?.arrival(record) else :newer {
    :newer => @change(:recorded(record))
    :repeated | :outdated => {}
    :contradictory => fail Refused {
      reason: "revision {record.revision} was already sent with other classes, so use a higher one",
    }
  }
}

// Takes the clerk's decision, if it settles the claims as they now stand.
pub fn Books.decide(edit self, decision: Decision) {
  claim succeeds
    == ((old self).day(decision.teacher, decision.date) is some(claimed)
      and claimed.is_contested(decision.half)
      and claimed.is_settled_by(decision))
  claim if fails { identical(self, old self) }

  // The school that the clerk chose is then paid.
  claim if succeeds {
    @day(decision.teacher, decision.date)?.paid_class(decision.half)?.school == decision.school
  }

  claim if succeeds { @has_decisions_of(old self, except: decision) }

  var day = copy @day(decision.teacher, decision.date) else Day.new()
  if day.claims(decision.half).size < 2 { fail Refused { reason: "that half day has no conflict" } }

  day.decide(decision)
  if day.waits_for_clerk(decision.half) {
    schools = day.claims(decision.half).map(class => class.school).join(", ")
    fail Refused { reason: "that half day is claimed by {schools}" }
  }

  spec before = self
  @change(:decided(decision))
  spec settled = @day(decision.teacher, decision.date) else day
  prove @decision_for(decision.teacher, decision.date, decision.half) == decision
  prove every school: Name {
    @record_for(decision.teacher, decision.date, school)
      == before.record_for(decision.teacher, decision.date, school)
  }

  prove every school: Name { settled.records.get(school) == day.records.get(school) }
  prove settled.is_settled_by(decision)
  prove settled.claim_stands(decision.school, decision.half)
}

pub spec fn Books.has_closed_all_due(self, now: Moment) -> Bool {
  every period in @district.periods { period.cutoff > now or @closed.has(period.name) }
}

pub fn Books.closes_a_period_by(self, moment: Moment) -> Bool {
  @district.periods.any(period => period.cutoff <= moment and not @closed.has(period.name))
}

pub fn Books.close_periods(edit self, now: Moment) {
  claim every period in @district.periods {
    if period.cutoff <= now { @closed.has(period.name) }
  }

  // No period closes early, and nothing else changes.
  claim every name in @closed {
    (old @closed).has(name)
      or any period in @district.periods { period.name == name and period.cutoff <= now }
  }

  claim identical(@accounts, old @accounts)

  for period in copy @district.periods {
    invariant @district == old @district and identical(@accounts, old @accounts)

    if period.cutoff <= now and not @closed.has(period.name) { @change(:closed(period.name)) }
  }
}

// What the teacher's records earn, less what payroll has posted.
pub fn Books.owed(self, teacher: Str) -> List<Line> {
  claim if @accounts.get(teacher) is some(account) {
    every date: Date {
      ledger.total_on(account.ledger.posted_lines(), date) + ledger.total_on(result, date)
        == ledger.total_on(pay.earnings(account.days, @district), date)
    }
  }

  claim if @accounts.get(teacher) is some(account) {
    account.ledger.posted_lines().sum(line => line.cents) + result.sum(line => line.cents)
      == pay.earnings(account.days, @district).sum(line => line.cents)
  } else {
    result.is_empty()
  }

  account = @accounts.get(teacher) else return []
  ledger.difference(pay.earnings(account.days, @district), account.ledger.posted_lines())
}

pub fn Books.has_pending(self, teacher: Str) -> Bool {
  @accounts.get(teacher) is some(account) and not account.ledger.pending.is_empty()
}

pub fn Books.is_up_to_date(self, teacher: Str) -> Bool {
  claim if @accounts.get(teacher) is some(account) {
    result
      == (account.ledger.pending.is_empty() and every date: Date {
        ledger.total_on(account.ledger.posted_lines(), date)
          == ledger.total_on(pay.earnings(account.days, @district), date)
      })
  } else {
    result
  }

  not @has_pending(teacher) and @owed(teacher).is_empty()
}

// Turns what's owed into the teacher's next adjustment, unless one is still pending.
pub fn Books.issue(edit self, teacher: Code) {
  spec before = (old self).ledger_for(teacher)
  claim if before.pending.is_empty() {
    @ledger_for(teacher).pending == (old self).owed(teacher)
  } else {
    identical(self, old self)
  }

  claim @ledger_for(teacher).posted == before.posted
  claim @has_ledgers_of(old self, except: teacher) and @has_days_of(old self)

  if @has_pending(teacher) { return }
  lines = @owed(teacher)
  if not lines.is_empty() { @change(:issued(teacher, lines)) }
}

// Returns the pending adjustment, addressed to periods that are open, or none if a line has no such
// period. The periods are chosen afresh for each attempt, and the id stays the same. So if an
// attempt got through just before the cutoff, payroll knows the next one for a repeat.
pub fn Books.address(self, teacher: Code) -> Adjustment? {
  require @has_pending(teacher)
  claim if result is some(adjustment) {
    adjustment.lines.map(entry => Line { date: entry.date, cents: entry.cents })
      == @accounts[teacher].ledger.pending
  }

  claim if result is some(adjustment) {
    every entry in adjustment.lines { not @closed.has(entry.period) }
  }

  claim if result is some(adjustment) {
    every entry in adjustment.lines {
      district.pays_soonest(@district.periods, @closed, entry.date, entry.period)
    }
  }

  claim if result is some(adjustment) {
    adjustment.teacher == teacher
      and adjustment.id == @adjustment_id(teacher, @accounts[teacher].ledger.last_number)
  }

  // Pay is held back only for want of an open period.
  claim (result is not none) == every line in @accounts[teacher].ledger.pending {
    any period in @district.periods { period.can_pay(@closed, line.date) }
  }

  dealings = @accounts[teacher].ledger
  var lines = List<Entry>()
  for line in dealings.pending {
    period = try district.open_period(@district.periods, @closed, line.date)
    lines.push(Entry { date: line.date, cents: line.cents, period })
  }

  Adjustment { id: @adjustment_id(teacher, dealings.last_number), teacher, lines }
}

pub fn Books.adjustment_id(self, teacher: Str, number: Int) -> Text {
  "{@district.year}.{teacher}.{number}"
}

// Payroll keeps one adjustment for each id, so it would drop one that shared another's.
pub proof fn ids_differ(books: Books, teacher: Code, number: Int, other: Code, other_number: Int) {
  require teacher != other or number != other_number
  claim books.adjustment_id(teacher, number) != books.adjustment_id(other, other_number)
}

pub fn Books.confirm(edit self, teacher: Code, periods: [Code]) {
  spec before = (old self).ledger_for(teacher)
  claim @ledger_for(teacher).posted_lines() == before.posted_lines() + before.pending
  claim @ledger_for(teacher).pending.is_empty()
  claim @has_ledgers_of(old self, except: teacher) and @has_days_of(old self)

  @change(:confirmed(teacher, copy periods))
}

pub fn Books.abandon(edit self, teacher: Code) {
  claim @ledger_for(teacher).posted == (old self).ledger_for(teacher).posted
  claim @ledger_for(teacher).pending.is_empty()
  claim @has_ledgers_of(old self, except: teacher) and @has_days_of(old self)

  @change(:abandoned(teacher))
}
