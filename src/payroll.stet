// Calls the payroll service. README.md has its contract.
import json { Json }
import web
import ./books { Adjustment, Entry }
import ./district { Code }

const time_limit = 10s

pub type Payroll { api: web.Client }

pub type Outcome =
  | posted(periods: List<Code>)  // where payroll holds each line
  | refused(reason: Text)        // payroll will never post this id
  | unknown(reason: Text)        // payroll may have it, or may get it later

data Refusal is Json { id: Text, refused: Text }

pub fn from_env() -> Payroll {
  api = web.from_env(url: "PAYROLL_URL", bearer: "PAYROLL_TOKEN")
  Payroll { api: web.Client { ..api, timeout: time_limit } }
}

// Makes one attempt. The worker does the retrying, since the periods may have to change.
pub fn Payroll.post(self, adjustment: Adjustment) -> Outcome {
  claim before web.Client.send(_, _, request) {
    request.body is :json(sent) and sent == json.encode(adjustment)
  }

  claim result is :unknown(_)
    or last interpret(sent: adjustment) returned outcome and outcome == result

  body = json.encode(adjustment)
  match @api.send("/adjustments", web.Request { method: "POST", body: :json(body) }) {
    :response(response) => interpret(adjustment, response.status, response.body.utf8_lossy())
    other => :unknown(other.describe())
  }
}

// Whether payroll holds just what was sent, with each line in the period at that position.
spec fn holds(held: Adjustment, sent: Adjustment, periods: [Code]) -> Bool {
  held.id == sent.id
    and held.teacher == sent.teacher
    and held.lines.size == sent.lines.size
    and periods.size == sent.lines.size
    and every at, line in sent.lines { held.lines.has(Entry { ..line, period: periods[at] }) }
}

// Only an answer that names the adjustment settles it. A bare status may be a gateway's, and taking
// that for a refusal would pay the same lines again under a new id.
fn interpret(sent: Adjustment, status: u16, body: Str) -> Outcome {
  claim (result is :refused(_)) == (status == 422 and json.try_decode<Refusal>(body)?.id == sent.id)
  claim if result is :posted(periods) {
    status is 200 | 201
      and json.try_decode<Adjustment>(body) is some(answer)
      and holds(answer, sent, periods)
  }

  if status == 422 and json.try_decode<Refusal>(body) is some(refusal) and refusal.id == sent.id {
    return :refused(refusal.refused)
  }

  if status is not 200 | 201 { return :unknown("payroll answered {status}") }
  held =
    json.try_decode<Adjustment>(body) else return :unknown("payroll's answer isn't an adjustment")
  lines = held.lines.sorted_by(line => line.date)
  if held.id != sent.id
      or held.teacher != sent.teacher
      or lines.map(line => (line.date, line.cents))
        != sent.lines.map(line => (line.date, line.cents)) {
    return :unknown("payroll holds something else under this id")
  }

  :posted(lines.map(line => line.period))
}
