// Carries the clerk's decisions to the worker, which is the only writer of the books.
import io
import json
import time { Date }
import ./books { Books, Refused }
import ./days { Decision, Half, Name }
import ./district { Code }
import ./journal
import ./timesheet

// Leaves a decision for the worker, and returns it. Decisions have a folder of their own, so that
// a school that can send timesheets can't decide a conflict.
pub fn resolve(folder: Path, teacher: Code, date: Date, half: Half, school: Str) -> Decision {
  var current = journal.read(folder)
  claimants = current.day(teacher, date)?.claims(half).map(class => class.school) else []
  winner = Name.of(timesheet.normalize(school)) else fail Refused { reason: "the school is blank" }
  decision = Decision { teacher, date, half, school: winner, claimants }

  // This is only a trial. The worker asks again, since the claims may change meanwhile.
  current.decide(decision)
  name = "{teacher}-{date}-{half}.json"
  io.save("{folder}/decisions/{name}", json.encode(decision))
  decision
}

// Applies a file that `resolve` left, and returns what was wrong with it, if anything was.
pub fn take_decision(edit current: Books, contents: [u8]) -> List<Text> {
  decision = json.decode_strict<Decision>(contents) catch e {
    return ["that isn't a decision: {e}"]
  }

  current.decide(decision) catch refusal { return [refusal.reason] }
  []
}
