// subpay: turns schools' timesheets into pay adjustments for substitute teachers.
import cli
import error
import io
import sockets
import system
import tasks
import ./worker

// Turns schools' timesheets into pay adjustments for substitute teachers.
data Options { command: Command }

type Command =
  | run(folder: cli.File, Run)  // process what arrives in FOLDER/inbox

data Run {
  once: Bool,  // stop when there's nothing more to do
}

Options is cli.Cli { command as "COMMAND" }
Run is cli.Cli

fn report(exit_code: u8, message: Str) -> u8 {
  io.report(exit_code, "subpay: {system.unquoted_line(message)}")
}

fn run_worker(folder: Path, run: Run) -> u8 {
  (exit_code, received) = sockets.until_signal([:int, :term, :hup], 30s, () => {
    worker.run(folder, worker.Options { stops_when_idle: run.once }) catch e {
      if tasks.is_canceled() { return 1 }
      return match e {
        worker.BadDistrict(bad) => report(2, "can't use district.json: {bad.reason}")
        io.Error(failure) => report(1, "{failure}")
        error.Error(failure) => report(1, failure.operator_message())
      }
    }

    0
  })

  if received is some(signal) { Signals.exit_with_signal(signal) }
  exit_code
}

fn main() -> u8 {
  options = cli.read<Options>("subpay") catch e { return cli.report(e) }
  match options.command {
    :run(folder, run) => run_worker(folder.path(), run)
  }
}
