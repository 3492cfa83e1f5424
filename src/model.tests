// Compares the books with a slow model of SPEC.md, which calls none of their code.
import time
import ./books { Books, Event }
import ./days { Half }
import ./samples { decision, feb, record, sample_district }

type DayNumber = Int where 9 <= it <= 17  // These span a weekend and both holidays.
type Revision = Int where 1 <= it <= 3

table School | text: Str {
  elm        | "ELM"
  oak        | "OAK"
}

table Room | text: Str {
  main     | "4B"
  other    | "5A"
  absent   | ""
}

data Report { school: School, day: DayNumber, revision: Revision, morning: Room, afternoon: Room }

type Step =
  | report(Report)
  | stretch(School, DayNumber, DayNumber, Revision)  // full days, so that long runs are common
  | award(DayNumber, Half, School)
  | snow_day(DayNumber)
  | issue
  | confirm
  | refuse
  | cutoff
  | restart

data Model {
  reports: List<Report> = [],
  awards: Map<(Int, Half), School> = Map(),
  days_off: List<Int> = [12, 13, 14, 15],
}

fn Model.claims(self, day: Int, half: Half) -> List<(School, Room)> {
  School.all.filter_map(school => {
    sent = @reports.filter(report => report.school == school and report.day == day)
    latest = try sent.first_where(report => sent.all(other => other.revision <= report.revision))
    room = if half is :morning { latest.morning } else { latest.afternoon }
    if room is :absent { none } else { (school, room) }
  })
}

fn Model.paid(self, day: Int, half: Half) -> (School, Room)? {
  rivals = @claims(day, half)
  rivals.first_where(rival => rivals.size == 1 or @awards.get((day, half)) == rival.0)
}

fn Model.run_beyond(self, day: Int, direction: Int, class: (School, Room)) -> Int {
  next = day + direction
  if @days_off.has(next) { return @run_beyond(next, direction, class) }
  if Half.all.any(half => @paid(next, half) == class) {
    1 + @run_beyond(next, direction, class)
  } else {
    0
  }
}

fn Model.cents(self, day: Int) -> Int {
  if @days_off.has(day) { return 0 }
  Half.all.sum(half => {
    class = @paid(day, half) else return 0
    if @run_beyond(day, -1, class) + 1 + @run_beyond(day, 1, class) >= 3 { return 7500 }
    if half is :morning { 5001 } else { 5000 }
  })
}

data World {
  model: Model = Model {},
  books: Books = Books.new(sample_district()),
  saved: List<Event> = [],
  payroll: List<books.Entry> = [],
}

fn World.report(edit self, report: Report) {
  @model.reports.push(report)
  sent = record(
    report.school.text, report.day, report.morning.text, report.afternoon.text, report.revision,
  )
  @books.submit(sent) catch refusal { expect refusal.reason.contains("already sent") }
}

fn World.play(edit self, step: Step) {
  match step {
    :report(report) => @report(report)
    :stretch(school, from, to, revision) => for day in min(from, to)..=max(from, to) {
      @report(Report { school, day, revision, morning: :main, afternoon: :main })
    }
    :award(day, half, school) => if @model.claims(day, half).size == 2 {
      @model.awards[(day, half)] = school
      @books.decide(decision(day, half, school.text, ["ELM", "OAK"]))
    }
    :snow_day(day) => {
      @model.days_off.push(day)
      var terms = copy @books.district
      terms.calendar.holidays.push(feb(day))
      @books.configure(terms)
    }
    :issue => @books.issue("ANN")
    :confirm => if @books.has_pending("ANN") {
      lines = (@books.address("ANN") else panic("March is open")).lines
      expect lines.all(line => line.period == if @books.closed.is_empty() { "feb" } else { "mar" })
      @payroll.extend(lines)
      @books.confirm("ANN", lines.map(line => line.period))
    }
    :refuse => if @books.has_pending("ANN") { @books.abandon("ANN") }
    :cutoff => @books.close_periods(time.parse("2027-03-02T00:00:00Z") else panic("that's a time"))
    :restart => {
      @saved.append(@books.take_unsaved())
      @books = Books.new(sample_district())
      for event in @saved { @books.replay(event) }
      _ = @books.take_unsaved()
    }
  }
}

test "once payroll has caught up, it holds what the model says that each day earns" (
  steps: List<Step>,
) {
  var world = World {}
  for step in steps + [Step.confirm, Step.issue, Step.confirm] { world.play(step) }

  expect world.books.owed("ANN").is_empty()
  for day in 1..=28 {
    expect world.payroll.filter(line => line.date == feb(day)).sum(line => line.cents)
      == world.model.cents(day)
  }
}
