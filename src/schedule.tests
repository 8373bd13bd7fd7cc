fn step_with(seconds: Seconds, seconds_before: [Seconds]) -> Step {
  warnings = seconds_before.map(it => Warning { seconds_before: it, text: "{it} to go" })
  Step { name: "Circle", picture: "circle.png", seconds, warnings }
}

fn Step.describe(self, elapsed_ms: Int) -> Text {
  due = @warning_at(@planned_countdown() else panic("it has no end"), elapsed_ms) else return "none"
  "{due.text}, for {due.ms_left} ms"
}

test "a warning is shown from when it's due, for 30 seconds" {
  step = step_with(600, [120])
  expect step.describe(479_999) == "none"
  expect step.describe(480_000) == "120 to go, for 30000 ms"
  expect step.describe(509_999) == "120 to go, for 1 ms"
  expect step.describe(510_000) == "none"
}

test "a warning is cut short by the next one, and by the step's planned end" {
  step = step_with(20, [20, 5])
  expect step.describe(0) == "20 to go, for 15000 ms"
  expect step.describe(15_000) == "5 to go, for 5000 ms"
  expect step.describe(each(20_000, Int.max_value(), -1)) == "none"
}

test "the next change is the next time that a warning appears or expires" {
  step = step_with(600, [120, 10])
  countdown = Countdown { from_ms: 600_000 }
  changes = [0, 480_000, 510_000, 590_000, 600_000].map(ms => step.ms_until_change(countdown, ms))
  expect changes == [480_000, 30_000, 80_000, 10_000, none]
  expect step_with(0, []).ms_until_change(countdown, 0) is none
}
