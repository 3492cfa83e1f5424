// subpay: turns schools' timesheets into pay adjustments for substitute teachers.
import cli
import client
import error
import io
import sockets
import system
import tasks
import time { Date }
import ./books { Refused }
import ./clerk
import ./days { Half }
import ./district { Code }
import ./journal
import ./payroll
import ./reports
import ./trays
import ./worker

// There's no way around the functions whose claims say what's saved, sent and archived.
claim never uses books.Books.replay except [books.Books.change, journal.replay]
claim never uses books.Books.take_unsaved except [journal.Journal.save, journal.replay]
claim never uses books.Books.configure except [worker.Worker.configure]
claim never uses books.Books.address except [worker.Worker.dispatch]
claim never uses books.Books.confirm except [worker.Worker.take_answer]
claim never uses books.Books.abandon except [worker.Worker.take_answer]
claim never uses payroll.Payroll.post except [worker.send_requests]
claim never uses trays.Tray.finish except [worker.Worker.scan]

// Others write the files that the worker reads, and a stray one may be larger than its memory.
claim before io.read(_, max_bytes) { max_bytes <= 256_000_000 }

claim never uses files.read except [
  io.read,
  io.list,
  io.list_names,
  io.make_folders,
  io.rename,
  io.rename_new,
  io.save,
  journal.open,
  journal.read,
  journal.Journal.save,
]

// Turns schools' timesheets into pay adjustments for substitute teachers.
data Options { command: Command }

type Command =
  | run(folder: cli.File, Run)  // process FOLDER/inbox, and send adjustments to PAYROLL_URL
  | status(folder: cli.File)  // list conflicts, and all else that's waiting
  | statement(folder: cli.File, teacher: Text)  // list a teacher's posted lines
  // give a half day (morning or afternoon) to one of the schools that claim it
  | resolve(folder: cli.File, teacher: Text, date: Date, half: Half, school: Text)

data Run {
  gather: Gather = 1m,  // how long a teacher's changes gather before they're sent
  once: Bool,           // send what there is at once, and stop
}

type Gather = Duration where it >= 0s

Options is cli.Cli { command as "COMMAND" }
Run is cli.Cli { gather as "--gather DURATION" }

fn report(exit_code: u8, message: Str) -> u8 {
  io.report(exit_code, "subpay: {system.unquoted_line(message)}")
}

fn work(folder: Path, run: Run) -> u8 {
  service = payroll.from_env() catch e { return io.report(2, "subpay: {e}") }
  options = worker.Options {
    gather: if run.once { 0s } else { run.gather },
    stops_when_idle: run.once,
  }

  behind = worker.run(folder, service, options) catch e {
    if tasks.is_canceled() { return 1 }  // The signal says why.
    return match e {
      worker.BadDistrict(bad) => report(2, "can't use district.json: {bad.reason}")
      io.Error(failure) => report(1, "{failure}")
      error.Error(failure) => report(1, failure.operator_message())
    }
  }

  if behind == 0 { return 0 }
  report(3, "payroll isn't up to date for {behind.with_noun("teacher", "teachers")}")
}

// A request that a signal interrupts stays pending, and the next run sends it again.
fn work_until_signal(folder: Path, run: Run) -> u8 {
  (exit_code, received) = sockets.until_signal([:int, :term, :hup], 30s, () => {
    with Http = client.new_pool(quiet: true) { work(folder, run) }
  })

  if received is some(signal) { Signals.exit_with_signal(signal) }
  exit_code
}

fn print_statement(folder: Path, teacher: Str) {
  text = reports.statement(journal.read(folder), teacher.upper_ascii())
    else fail Refused { reason: "that teacher has no records" }
  io.write_stdout(text)
}

fn resolve(folder: Path, teacher: Str, date: Date, half: Half, school: Str) {
  code = Code.of(teacher.upper_ascii()) else fail Refused { reason: "that teacher has no records" }
  decision = clerk.resolve(folder, code, date, half, school)
  others = decision.claimants.filter(each => each != decision.school).join(", ")
  io.write_stdout("The worker will give that {half} to {decision.school}, and not to {others}.\n")
}

fn main() -> u8 {
  options = cli.read<Options>("subpay") catch e { return cli.report(e) }
  {
    match options.command {
      :run(folder, run) => return work_until_signal(folder.path(), run)
      :status(folder) => io.write_stdout(reports.status(journal.read(folder.path())))
      :resolve(folder, teacher, date, half, school) =>
        resolve(folder.path(), teacher, date, half, school)
      :statement(folder, teacher) => print_statement(folder.path(), teacher)
    }
  } catch e {
    return match e {
      Refused(refusal) => report(1, refusal.reason)
      io.Error(failure) => report(1, "{failure}")
      error.Error(failure) => report(1, failure.operator_message())
    }
  }

  0
}
