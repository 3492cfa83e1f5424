test "changes gather from the first one" {
  start = Clock.monotonic()
  var schedule = Schedule.new(30s)
  schedule.note_change("ANN", start)
  schedule.note_change("ANN", start + 29s)
  expect schedule.start_next(start + 29s) is none and schedule.start_next(start + 30s) == "ANN"

  schedule.note_change("ANN", start + 31s)
  expect schedule.start_next(start + 1h) is none

  schedule.finish("ANN", :settled, start + 32s)
  expect schedule.start_next(start + 1h) == "ANN"
}

test "a teacher whose request failed goes behind the others" {
  start = Clock.monotonic()
  var schedule = Schedule.new(0s)
  for number in 0..9 { schedule.note_change("T{number}", start + 1ms * number) }
  for number in 0..8 { expect schedule.start_next(start + 1s) == "T{number}" }
  expect schedule.start_next(start + 1s) is none

  schedule.finish("T0", :failed, start + 10s)
  expect schedule.start_next(start + 1h) == "T8"
}

test "retries slow down to one in five minutes" {
  var now = Clock.monotonic(), schedule = Schedule.new(0s)
  schedule.note_change("ANN", now)
  for seconds in [2, 4, 8, 16, 32, 64, 128, 256, 300, 300] {
    expect schedule.start_next(now) == "ANN"
    schedule.finish("ANN", :failed, now)
    now = now + 1s * seconds
    expect schedule.start_next(now - 1ms) is none
  }
}

test "in a hurry, a retry waits at most 15 seconds" {
  start = Clock.monotonic()
  var schedule = Schedule.new(0s)
  schedule.note_change("ANN", start)
  expect schedule.start_next(start) == "ANN"
  schedule.finish("ANN", :refused, start)
  schedule.hurry(start)
  schedule.hurry(start + 10s)
  expect schedule.start_next(start + 14s) is none and schedule.start_next(start + 15s) == "ANN"
}
