// The worker's loop, which owns the books.
import io
import json
import system
import tasks
import ./books { Books, Refused }
import ./district { District }
import ./journal { Journal }
import ./timesheet { Problem }
import ./trays { Tray }

const scan_interval = 1s

pub data Options { stops_when_idle: Bool }

pub data BadDistrict { reason: Text }

type Worker {
  folder: Path,
  journal: Journal,
  books: Books,
  inbox: Tray,
  district_problem: Text? = none,  // the last one that was logged
}

// Works until it's canceled, or with `stops_when_idle` until there's nothing more to do.
pub fn run(folder: Path, options: Options) {
  var worker = Worker.start(folder)
  loop {
    worker.scan()
    if options.stops_when_idle and worker.inbox.is_empty() { return }
    if tasks.sleep(scan_interval) is not :woke { return }
  }
}

fn Worker.start(folder: Path) -> Worker {
  terms = read_district(folder)
  (log, saved) = journal.open(folder)
  var worker = Worker {
    folder,
    journal: log,
    books: saved else Books.new(terms),
    inbox: Tray.open(folder, "inbox"),
  }

  worker.configure(terms)
  worker
}

fn read_district(folder: Path) -> District {
  json.decode_strict<District>(io.read("{folder}/district.json")) catch e {
    fail BadDistrict { reason: "{e}" }
  }
}

fn Worker.configure(edit self, terms: District) {
  // This comes first, so that a file that's edited after a cutoff can't reopen its period.
  @books.close_periods(Clock.now())
  @books.configure(terms) catch Refused(refusal) { fail BadDistrict { reason: refusal.reason } }
}

fn Worker.save(edit self) { @journal.save(edit @books) }

fn Worker.scan(edit self) {
  @reload_district()
  @books.close_periods(Clock.now())
  @save()

  for name in @inbox.collect() {
    if not tasks.yield_now() { return }
    problems = if @inbox.read(name) is some(contents) {
      @take_timesheet(contents)
    } else {
      [unreadable]
    }

    @save()
    @inbox.finish(name, problems)
  }
}

const unreadable: Text = "nothing was processed: the worker may not read the file"

// A mistake in the file mustn't stop the pay, so the last good version stays in force.
fn Worker.reload_district(edit self) {
  @configure(read_district(@folder)) catch bad {
    if @district_problem != bad.reason and not tasks.is_canceled() {
      Log.line("district.json is ignored until it's mended: {system.unquoted_line(bad.reason)}")
    }

    @district_problem = bad.reason
    return
  }

  @district_problem = none
}

fn Worker.take_timesheet(edit self, contents: [u8]) -> List<Text> {
  var sheet = timesheet.parse(contents)
  for row in sheet.rows {
    @books.submit(row.record) catch refusal {
      sheet.problems.push(Problem { line: row.line, reason: refusal.reason })
    }
  }

  sheet.problems.sorted_by(problem => problem.line else 0).map(problem => problem.describe())
}
