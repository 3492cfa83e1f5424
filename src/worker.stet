// The worker. One task owns the books: it takes in files, closes periods and issues adjustments.
// Other tasks make the calls to payroll, so that work goes on while a call stalls.
import io
import json
import queue
import system
import tasks
import ./books { Adjustment, Books, Refused }
import ./clerk
import ./days { Record }
import ./district { Code, District, Dollars }
import ./journal { Journal }
import ./payroll { Outcome, Payroll }
import ./schedule { Ending, Schedule, max_sending }
import ./timesheet { Problem, Row }
import ./trays { Tray, Unreadable }

const scan_interval = 1s
const last_call = 5m  // This close to a cutoff, waiting could cost a teacher a whole period.

pub data Options {
  gather: Duration,       // how long a teacher's changes gather before they're sent
  stops_when_idle: Bool,  // and then it doesn't retry
}

pub data BadDistrict { reason: Text }

data Answer { adjustment: Adjustment, outcome: Outcome }

// The schedule never has more requests under way than either queue holds.
shared port Requests = queue.Queue<Adjustment> { handle }
shared port Answers = queue.Queue<Answer> { handle }

fn requests(take request: queue.Request<Adjustment>) -> queue.Response<Adjustment> {
  Requests.handle(request)
}

fn answers(take request: queue.Request<Answer>) -> queue.Response<Answer> {
  Answers.handle(request)
}

type Worker {
  folder: Path,
  options: Options,
  journal: Journal,
  books: Books,
  schedule: Schedule,
  inbox: Tray,
  decisions: Tray,
  district_problem: Text? = none,  // the last one that was logged
}

// Works until it's canceled, or with `stops_when_idle` until there's nothing more to do. Returns
// the number of teachers whose pay isn't up to date.
pub fn run(folder: Path, service: Payroll, options: Options) -> Int {
  var worker = Worker.start(folder, options)
  with Requests = queue.Queue<Adjustment>.new(max_sending),
      Answers = queue.Queue<Answer>.new(max_sending) {
    tasks.cancel_when(
      () => worker.work(),
      () => tasks.each_index(max_sending, _ => send_requests(service)),
    )
  }

  worker.books.accounts.count((teacher, _) => not worker.books.is_up_to_date(teacher))
}

fn send_requests(service: Payroll) {
  while queue.pop(requests) is :ok(adjustment) {
    outcome = service.post(adjustment)
    if not queue.put(answers, Answer { adjustment, outcome }) { return }
  }
}

fn Worker.start(folder: Path, options: Options) -> Worker {
  terms = read_district(folder)
  (log, saved) = journal.open(folder)
  var worker = Worker {
    folder,
    options,
    journal: log,
    books: saved else Books.new(terms),
    schedule: Schedule.new(options.gather),
    inbox: Tray.open(folder, "inbox"),
    decisions: Tray.open(folder, "decisions"),
  }

  worker.configure(terms)
  worker.note_everyone()  // The last run may have left anyone's changes unsent.
  worker
}

fn Worker.work(edit self) {
  var next_scan = Clock.monotonic()
  while not tasks.is_canceled() {
    if Clock.monotonic() >= next_scan {
      @scan()
      next_scan = Clock.monotonic() + scan_interval
    }

    @dispatch()
    if @options.stops_when_idle and @is_idle() { return }

    // A turn that found no open period has made room for another, and no answer will say so.
    if @schedule.can_start(Clock.monotonic()) {
      _ = tasks.yield_now()
    } else {
      _ = tasks.limit_waits(next_scan - Clock.monotonic(), () => queue.wait_for_item(answers))
    }

    for answer in queue.drain(answers) { @take_answer(answer) }
    @save()
  }
}

fn Worker.is_idle(self) -> Bool {
  @inbox.is_empty() and @decisions.is_empty() and @schedule.is_empty()
}

fn read_district(folder: Path) -> District {
  json.decode_strict<District>(io.read("{folder}/district.json", trays.max_file_bytes)) catch e {
    fail BadDistrict { reason: "{e}" }
  }
}

fn Worker.configure(edit self, terms: District) {
  claim before Books.configure(current, _) {
    last Clock.now returned now and current.has_closed_all_due(now)
  }

  // This comes first, so that a file that's edited after a cutoff can't reopen its period.
  @books.close_periods(Clock.now())
  @books.configure(terms) catch Refused(refusal) { fail BadDistrict { reason: refusal.reason } }
}

// Saves the books' new events, and gives a turn to each teacher whose pay they may have changed.
fn Worker.save(edit self) {
  for event in @journal.save(edit @books) {
    match event {
      :configured(_) => @note_everyone()
      :recorded(record) => @schedule.note_change(record.teacher, Clock.monotonic())
      :decided(decision) => @schedule.note_change(decision.teacher, Clock.monotonic())
      :closed(period) => Log.line("period {period} is closed")
      :issued(_, _) | :confirmed(_, _) | :abandoned(_) => {}
    }
  }
}

fn Worker.note_everyone(edit self) {
  now = Clock.monotonic()
  for teacher, _ in @books.accounts { @schedule.note_change(teacher, now) }
}

fn Worker.scan(edit self) {
  // A file isn't archived until all that it changed is in the journal.
  claim before Tray.finish(_, _, _) {
    after Books.submit(_, _) returned _ { Journal.save returned _ }
  }

  claim before Tray.finish(_, _, _) {
    after Books.decide(_, _) returned _ { Journal.save returned _ }
  }

  @reload_district()
  @books.close_periods(Clock.now())
  @save()

  for name in @inbox.collect() {
    if not tasks.yield_now() { return }
    problems = @take_timesheet(@inbox.read(name)) catch Unreadable(file) { unprocessed(file) }

    @save()
    @inbox.finish(name, problems)
  }

  for name in @decisions.collect() {
    problems = clerk.take_decision(edit @books, @decisions.read(name)) catch Unreadable(file) {
      unprocessed(file)
    }

    @save()
    @decisions.finish(name, problems)
  }
}

fn unprocessed(file: Unreadable) -> List<Text> {
  [Problem { line: none, reason: file.reason }.describe()]
}

// A mistake in the file mustn't stop the pay, so the last good version stays in force.
fn Worker.reload_district(edit self) {
  @configure(read_district(@folder)) catch bad {
    if @district_problem != bad.reason and not tasks.is_canceled() {
      Log.line("district.json is ignored until it's mended: {system.unquoted_line(bad.reason)}")
    }

    @district_problem = bad.reason
    return
  }

  @district_problem = none
}

fn Worker.take_timesheet(edit self, contents: [u8]) -> List<Text> {
  spec parsed = timesheet.parse(contents)
  claim any submit_rows(rows: rows) returned refused {
    rows == parsed.rows and result.size == parsed.problems.size + refused.size
  }

  sheet = timesheet.parse(contents)
  problems = sheet.problems + submit_rows(edit @books, sheet.rows)
  problems.sorted_by(problem => problem.line else 0).map(problem => problem.describe())
}

fn submit_rows(edit current: Books, rows: [Row]) -> List<Problem> {
  // Each row is reported, or else the books have that revision or a higher one.
  claim every row in rows {
    result.any(problem => problem.line == row.line) or not current.is_newer(row.record)
  }

  var refused = List<Problem>()
  for row in rows {
    spec before = current
    current.submit(row.record) catch refusal {
      refused.push(Problem { line: row.line, reason: refusal.reason })
    }

    prove every record: Record { before.is_newer(record) or not current.is_newer(record) }
  }

  refused
}

// Hands an adjustment to each idle sender, for as long as teachers are due.
fn Worker.dispatch(edit self) {
  // Only what's in the journal is sent, and not to a period whose cutoff has come by the clock.
  claim before Books.address(current, _) {
    current.unsaved.is_empty() and Journal.save never failed
  }

  claim before Books.address(current, _) {
    last Clock.now returned now and current.has_closed_all_due(now)
  }

  claim before Requests.handle(request) {
    if request is :put(sent) { last Books.address returned addressed and addressed == sent }
  }

  if @books.closes_a_period_by(Clock.now() + last_call) { @schedule.hurry(Clock.monotonic()) }

  var teachers = List<Code>()
  while @schedule.start_next(Clock.monotonic()) is some(teacher) {
    @books.issue(teacher)
    if @books.has_pending(teacher) { teachers.push(teacher) } else { @schedule.dismiss(teacher) }
  }

  // An adjustment is saved before it's sent, or a restart could give its id to other amounts.
  @books.close_periods(Clock.now())
  @save()
  for teacher in teachers {
    if @books.address(teacher) is some(adjustment) {
      if not queue.try_put(requests, adjustment) { panic("there's room for each turn") }
    } else {
      Log.line("{teacher} has to wait until district.json has an open period")
      @end_turn(teacher, :failed)
    }
  }
}

fn Worker.take_answer(edit self, answer: Answer) {
  // An adjustment stays pending until payroll has posted or refused it, and no longer.
  claim before Books.confirm(_, payee, used) {
    payee == answer.adjustment.teacher and answer.outcome is :posted(held) and held == used
  }

  claim before Books.abandon(_, payee) {
    payee == answer.adjustment.teacher and answer.outcome is :refused(_)
  }

  claim answer.outcome is :unknown(_)
    or @books.ledger_for(answer.adjustment.teacher).pending.is_empty()

  Adjustment { id, teacher, lines } = answer.adjustment
  match answer.outcome {
    :posted(periods) => {
      @books.confirm(teacher, periods)
      Log.line("posted {id}: {Dollars.units(lines.sum(line => line.cents))}")
      @end_turn(teacher, :settled)
    }
    :refused(reason) => {
      @books.abandon(teacher)
      Log.line("payroll refused {id}: {reason}")
      @end_turn(teacher, :refused)
    }
    :unknown(reason) => {
      Log.line("{id} isn't confirmed: {system.unquoted_line(reason)}")
      @end_turn(teacher, :failed)
    }
  }
}

fn Worker.end_turn(edit self, teacher: Code, ending: Ending) {
  if @options.stops_when_idle and ending is not :settled { return @schedule.dismiss(teacher) }
  @schedule.finish(teacher, ending, Clock.monotonic())
}
