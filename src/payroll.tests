import ./samples { feb }

fn answer(status: u16, body: Str) -> Outcome {
  lines: List<Entry> = [
    Entry { date: feb(1), cents: 100, period: "mar" },
    Entry { date: feb(2), cents: -5, period: "mar" },
  ]
  interpret(Adjustment { id: "Y.ANN.1", teacher: "ANN", lines }, status, body)
}

const held = `{"id":"Y.ANN.1","teacher":"ANN","lines":[{"date":"2027-02-02","cents":-5,"period":"mar"},{"date":"2027-02-01","cents":100,"period":"feb"}]}`

test "payroll says which periods it used" {
  expect answer(each(200, 201), held) == :posted(["feb", "mar"])
}

test "an answer about anything else settles nothing" {
  expect answer(200, each("", "<html>", held.replace("100", "101"), held.replace(".1", ".2")))
    is :unknown(_)
  expect answer(200, each(held.replace(`:"ANN"`, `:"BO"`), held.replace("02-02", "02-03")))
    is :unknown(_)
  expect answer(each(202, 401, 409, 422, 500), held) is :unknown(_)
}

test "a refusal has to name the adjustment" {
  expect answer(422, `{"id":"Y.ANN.1","refused":"who?"}`) == :refused("who?")
  expect answer(422, `{"id":"Y.ANN.2","refused":"who?"}`) is :unknown(_)
}
