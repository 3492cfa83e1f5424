// Whose adjustment goes to payroll next.
import backoff
import ./district { Code }

pub const max_sending = 8
const first_retry = 2s
const longest_retry = 5m
const hurried_retry = 15s
const retry_after_refusal = 1h  // Someone has to mend the cause, such as an unknown teacher.

data Turn { due: MonotonicTime, failures: Int = 0 }

pub type Schedule {
  gather: Duration,
  waiting: Map<Code, Turn> = Map(),
  pub readonly sending: Map<Code, Int> = Map(),  // with the failures in a row so far
}
  claim @sending.size <= max_sending
  // No teacher is forgotten until they're dismissed.
  claim every method except [dismiss] {
    every teacher: Code { not (old self).has_turn(teacher) or @has_turn(teacher) }
  }

pub type Ending = settled | failed | refused

pub fn Schedule.new(gather: Duration) -> Schedule { Schedule { gather } }

spec fn Schedule.has_turn(self, teacher: Code) -> Bool {
  @waiting.has(teacher) or @sending.has(teacher)
}

// The wait runs from a teacher's first change, so a stream of changes can't put off their pay.
pub fn Schedule.note_change(edit self, teacher: Code, now: MonotonicTime) {
  claim @waiting.has(teacher)

  if not @waiting.has(teacher) { @waiting[teacher] = Turn { due: now + @gather } }
}

// Ends all gathering, and brings retries forward.
pub fn Schedule.hurry(edit self, now: MonotonicTime) {
  for _, edit turn in @waiting {
    latest = if turn.failures == 0 { now } else { now + hurried_retry }
    if turn.due > latest { turn.due = latest }
  }
}

// Whether a teacher is due, and there's room for their turn.
pub fn Schedule.can_start(self, now: MonotonicTime) -> Bool {
  @sending.size < max_sending
    and @waiting.any((teacher, turn) => turn.due <= now and not @sending.has(teacher))
}

// Starts the turn of the teacher who has been due for longest, if there's room.
pub fn Schedule.start_next(edit self, now: MonotonicTime) -> Code? {
  // A teacher never has two requests under way.
  claim if result is some(teacher) { not (old @sending).has(teacher) and @sending.has(teacher) }

  // No sender is left idle while a teacher is due.
  claim if result is none and @sending.size < max_sending {
    every teacher, turn in @waiting { turn.due > now or @sending.has(teacher) }
  }

  // The worker doesn't wait while a turn can start, so it would spin if these disagreed.
  claim (result is not none) == (old self).can_start(now)

  if @sending.size >= max_sending { return none }
  var next: (Code, Turn)? = none
  for teacher, turn in @waiting {
    if turn.due > now or (next is some((_, best)) and best.due <= turn.due) { continue }
    if not @sending.has(teacher) { next = (teacher, turn) }
  }

  (teacher, turn) = try next
  _ = @waiting.swap_remove(teacher)
  @sending[teacher] = turn.failures
  teacher
}

// Ends a turn, and sets the next. Even a settled teacher gets one, for the changes that gathered
// behind the adjustment.
pub fn Schedule.finish(edit self, teacher: Code, ending: Ending, now: MonotonicTime) {
  claim @waiting.has(teacher) and not @sending.has(teacher)

  failures = @sending.swap_remove(teacher) else panic("the teacher's turn had started")
  match ending {
    :settled => @note_change(teacher, now)
    :refused => @waiting[teacher] = Turn { due: now + retry_after_refusal, failures: failures + 1 }
    :failed => {
      delay = backoff.delay_after(failures + 1, first_retry, longest_retry)
      @waiting[teacher] = Turn { due: now + delay, failures: failures + 1 }
    }
  }
}

// Ends a turn, and drops any that's to come.
pub fn Schedule.dismiss(edit self, teacher: Code) {
  claim every other: Code {
    @has_turn(other) == (other != teacher and (old self).has_turn(other))
  }

  _ = @sending.swap_remove(teacher)
  _ = @waiting.swap_remove(teacher)
}

pub fn Schedule.is_empty(self) -> Bool { @waiting.is_empty() and @sending.is_empty() }
