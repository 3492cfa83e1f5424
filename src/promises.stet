// The rules in NOTES.md that take more than one call of the books. Each function makes the calls
// that the worker would, on any books at all, so that its claims can say how they end. The program
// doesn't run them.
import time { Date }
import ./books { Books }
import ./district { Code }
import ./ledger { total_on }
import ./pay

// Rule 1. Payroll answers what's pending, either way, and then posts the next adjustment.
pub fn caught_up(current: Books, teacher: Code, is_refused: Bool, period: Code) -> Books {
  require current.accounts.has(teacher)
  spec earned = pay.earnings(current.accounts[teacher].days, current.district)
  claim every date: Date {
    total_on(result.ledger_for(teacher).posted_lines(), date) == total_on(earned, date)
  }

  claim result.ledger_for(teacher).posted_lines().sum(line => line.cents)
    == earned.sum(line => line.cents)
  claim result.is_up_to_date(teacher)

  var after = copy current
  if is_refused { after.abandon(teacher) } else { post_pending(edit after, teacher, period) }
  after.issue(teacher)
  post_pending(edit after, teacher, period)
  after
}

fn post_pending(edit current: Books, teacher: Code, period: Code) {
  if not current.has_pending(teacher) { return }
  current.confirm(teacher, current.accounts[teacher].ledger.pending.map(_ => period))
}
