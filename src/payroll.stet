// Calls the payroll service. README.md has its contract.
import json { Json }
import web
import ./books { Adjustment }
import ./district { Code }

const time_limit = 10s

pub type Payroll { api: web.Client }

pub type Outcome =
  | posted(periods: List<Code>)  // where payroll holds each line
  | refused(reason: Text)        // payroll will never post this id
  | unknown(reason: Text)        // payroll may have it, or may get it later

data Refusal is Json { id: Text, refused: Text }

pub fn from_env() -> Payroll {
  api = web.from_env(url: "PAYROLL_URL", bearer: "PAYROLL_TOKEN")
  Payroll { api: web.Client { ..api, timeout: time_limit } }
}

// Makes one attempt. The worker does the retrying, since the periods may have to change.
pub fn Payroll.post(self, adjustment: Adjustment) -> Outcome {
  body = json.encode(adjustment)
  match @api.send("/adjustments", web.Request { method: "POST", body: :json(body) }) {
    :response(response) => interpret(adjustment, response.status, response.body.utf8_lossy())
    other => :unknown(other.describe())
  }
}

// Only an answer that names the adjustment settles it. A bare status may be a gateway's, and taking
// that for a refusal would pay the same lines again under a new id.
fn interpret(sent: Adjustment, status: u16, body: Str) -> Outcome {
  if status == 422 and json.try_decode<Refusal>(body) is some(refusal) and refusal.id == sent.id {
    return :refused(refusal.refused)
  }

  if status is not 200 | 201 { return :unknown("payroll answered {status}") }
  held =
    json.try_decode<Adjustment>(body) else return :unknown("payroll's answer isn't an adjustment")
  lines = held.lines.sorted_by(line => line.date)
  if held.id != sent.id
      or held.teacher != sent.teacher
      or lines.map(line => (line.date, line.cents))
        != sent.lines.map(line => (line.date, line.cents)) {
    return :unknown("payroll holds something else under this id")
  }

  :posted(lines.map(line => line.period))
}
