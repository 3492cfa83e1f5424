// Compares the books with a slow model of SPEC.md and NOTES.md, which calls none of their code.
import bytes
import time
import ./books { Books, Event }
import ./days { Decision, Half, Record }
import ./samples { decision, feb, record, sample_district }

type DayNumber = Int where 9 <= it <= 17  // These span a weekend and both holidays.
type Revision = Int where 1 <= it <= 3
type RunLength = Int where 1 <= it <= 4

table Teacher | text: Str {
  ann         | "ANN"
  bo          | "BO"
}

table School | text: Str {
  elm        | "ELM"
  oak        | "OAK"
  yew        | "YEW"
}

table Room | text: Str {
  main     | "4B"
  other    | "5A"
  absent   | ""
}

data Shift { teacher: Teacher, day: DayNumber }
data Report { shift: Shift, school: School, revision: Revision, morning: Room, afternoon: Room }
data Award { winner: School, known: List<School> }

type Step =
  | report(Report)
  | stretch(Shift, DayNumber, School, Revision)  // full days, so that long runs are common
  | dispute(Shift, Half, Award, later: List<School>)  // so that decisions are common too
  | follow_up(School, Revision, morning: Room, afternoon: Room)  // on the day of the last report
  | award(Half, Award)  // the same
  | snow_day(DayNumber)
  | run_length(RunLength)
  | issue(Teacher)
  | confirm(Teacher)
  | refuse(Teacher)
  | cutoff
  | restart

data Model {
  reports: List<Report> = [],
  awards: Map<(Shift, Half), Award> = Map(),
  days_off: List<Int> = [12, 13, 14, 15],
  run_length: Int = 3,
  is_past_cutoff: Bool = false,
}

fn Model.latest(self, shift: Shift, school: School) -> Report? {
  sent = @reports.filter(report => report.school == school and report.shift == shift)
  sent.first_where(report => sent.all(other => other.revision <= report.revision))
}

fn Model.claims(self, shift: Shift, half: Half) -> List<(School, Room)> {
  School.all.filter_map(school => {
    latest = try @latest(shift, school)
    room = if half is :morning { latest.morning } else { latest.afternoon }
    if room is :absent { none } else { (school, room) }
  })
}

fn Award.choose(self, rivals: [(School, Room)]) -> (School, Room)? {
  if rivals.any(rival => not @known.has(rival.0)) { return none }
  rivals.first_where(rival => rival.0 == @winner)
}

fn Model.paid(self, shift: Shift, half: Half) -> (School, Room)? {
  rivals = @claims(shift, half)
  if rivals.size == 1 { rivals[0] } else { @awards.get((shift, half))?.choose(rivals) }
}

fn Model.run_beyond(self, shift: Shift, direction: Int, class: (School, Room)) -> Int {
  next = Shift { ..shift, day: DayNumber.of(shift.day + direction) else return 0 }
  if @days_off.has(next.day) { return @run_beyond(next, direction, class) }
  if Half.all.any(half => @paid(next, half) == class) {
    1 + @run_beyond(next, direction, class)
  } else {
    0
  }
}

fn Model.cents(self, shift: Shift) -> Int {
  if @days_off.has(shift.day) { return 0 }
  Half.all.sum(half => {
    class = @paid(shift, half) else return 0
    length = @run_beyond(shift, -1, class) + 1 + @run_beyond(shift, 1, class)
    if length >= @run_length { return 7500 }
    if half is :morning { 5001 } else { 5000 }
  })
}

data World {
  model: Model = Model {},
  books: Books = Books.new(sample_district()),
  saved: List<Event> = [],
  payroll: Map<Text, books.Adjustment> = Map(),
}

fn World.last_shift(self) -> Shift {
  @model.reports.last()?.shift else Shift { teacher: :ann, day: 9 }
}

fn World.report(edit self, report: Report) {
  Report { shift, school, revision, morning, afternoon } = report
  sent = Record {
    ..record(school.text, shift.day, morning.text, afternoon.text, revision),
    teacher: shift.teacher.text,
  }

  if @model.latest(shift, school) is some(had) and had.revision == revision and had != report {
    expect @books.submit(sent) fails books.Refused { .. }
  } else {
    @books.submit(sent)
    @model.reports.push(report)
  }
}

fn World.full_day(edit self, shift: Shift, school: School, revision: Revision) {
  @report(Report { shift, school, revision, morning: :main, afternoon: :main })
}

fn World.award(edit self, shift: Shift, half: Half, award: Award) {
  decided = Decision {
    ..decision(shift.day, half, award.winner.text, award.known.map(school => "{school.text}")),
    teacher: shift.teacher.text,
  }

  rivals = @model.claims(shift, half)
  if rivals.size > 1 and award.choose(rivals) is not none {
    @books.decide(decided)
    @model.awards[(shift, half)] = award
  } else {
    expect @books.decide(decided) fails books.Refused { .. }
  }
}

fn World.confirm(edit self, teacher: Teacher) {
  if not @books.has_pending(teacher.text) { return }
  sent = @books.address(teacher.text) else panic("March is open")
  expect sent.lines.all(line => line.period == if @model.is_past_cutoff { "mar" } else { "feb" })
  expect @payroll.put(sent.id, sent) is none
  @books.confirm(teacher.text, sent.lines.map(line => line.period))
}

fn World.restart(edit self) {
  @saved.append(@books.take_unsaved())
  var rebuilt = Books.new(sample_district())
  _ = rebuilt.take_unsaved()
  events = bytes.try_decode<List<Event>>(bytes.encode(@saved)) else panic("events read back")
  for event in events { rebuilt.replay(event) }
  expect rebuilt == @books
  @books = rebuilt
}

fn World.play(edit self, step: Step) {
  match step {
    :report(report) => @report(report)
    :stretch(from, to, school, revision) => for day in min(from.day, to)..=max(from.day, to) {
      @full_day(Shift { ..from, day }, school, revision)
    }
    :dispute(shift, half, award, later) => {
      known = award.known + [award.winner]
      for school in known { @full_day(shift, school, 1) }
      @award(shift, half, Award { ..award, known })
      for school in later { @full_day(shift, school, 1) }
    }
    :follow_up(school, revision, morning, afternoon) =>
      @report(Report { shift: @last_shift(), school, revision, morning, afternoon })
    :award(half, award) => @award(@last_shift(), half, award)
    :snow_day(day) => {
      @model.days_off.push(day)
      var terms = copy @books.district
      terms.calendar.holidays.push(feb(day))
      @books.configure(terms)
    }
    :run_length(length) => {
      @model.run_length = length
      var terms = copy @books.district
      terms.rates.long_term_days = length
      @books.configure(terms)
    }
    :issue(teacher) => @books.issue(teacher.text)
    :confirm(teacher) => @confirm(teacher)
    :refuse(teacher) => if @books.has_pending(teacher.text) { @books.abandon(teacher.text) }
    :cutoff => {
      @model.is_past_cutoff = true
      @books.close_periods(time.parse("2027-03-02T00:00:00Z") else panic("that's a time"))
    }
    :restart => @restart()
  }
}

fn check_against_model(steps: [Step]) {
  var world = World {}
  for step in steps { world.play(step) }
  for teacher in Teacher.all {
    for step in [Step.confirm(teacher), :issue(teacher), :confirm(teacher)] { world.play(step) }

    expect world.books.owed(teacher.text).is_empty()
    held = world.payroll.values().filter(each => each.teacher == teacher.text)
    lines = held.flat_map(each => each.lines)
    for number in 1..=28 {
      earned = DayNumber.of(number).map(day => world.model.cents(Shift { teacher, day })) else 0
      expect lines.filter(line => line.date == feb(number)).sum(line => line.cents) == earned
    }
  }

  world.restart()
}

test "once payroll has caught up, it holds what the model says that each day earns" (
  steps: List<Step>,
) {
  check_against_model(steps)
}

test "so it does after any decision in the middle of a run, and any record that follows it" {
  shift = Shift { teacher: :bo, day: 11 }
  award = Award { winner: each(School.elm, School.oak), known: [:elm, :oak] }
  check_against_model([
    :stretch(Shift { teacher: :ann, day: 10 }, 16, :yew, 1),
    :stretch(Shift { teacher: :bo, day: 10 }, 16, :elm, 1),
    :dispute(shift, each(Half.all), award, each([], [School.yew])),
    :issue(:bo),
    :follow_up(each(School.all), 2, each(Room.all), each(Room.all)),
  ])
}
