expect parse("advance 7\r") == :advance(7)
expect parse(each("", "advance", "advance ", "advance x", "advance 1 2", "load 1", "staff")) is none
expect parse([0xff]) is none

test "a change of time takes 1 to 86,400 seconds, and any other whole number is out of range" {
  seconds: GivenSeconds = each(1, 86_400)
  expect parse("end_in 7 {seconds}") == :adjust(7, :end_in(seconds))
  expect parse("extend 7 {seconds}") == :adjust(7, :extend(seconds))
  command = each("end_in", "extend")
  huge = "9".repeat(30)
  expect parse("{command} 7 {each("0", "-1", "86401", huge, "-{huge}")}") == :seconds_out_of_range
}

test "a change of time with a missing or extra word, or a number that isn't whole, is a bad line" {
  words =
    each("", " ", " 1", " 1 ", " 1 60 1", " 1 60 ", " 1  60", " 1 1.5", " 1 1e2", " x 60", " x 0")
  command = each("end_in", "extend")
  expect parse("{command}{words}") is none
  expect parse("{command} 1 {"9".repeat(30)}x") is none
}

test "pause and resume take just a revision" {
  expect parse("pause 7") == :adjust(7, :pause) and parse("resume 7") == :adjust(7, :resume)
  expect parse(each("pause", "resume") + each("", " ", " 1 ", " 1 60", " 1.0", " x")) is none
}

test "undo takes just a revision, as advance does" {
  expect parse("undo 7") == :undo(7)
  expect parse("undo" + each("", " ", " 1 ", " 1 2", " 1.0", " x", " " + "9".repeat(30))) is none
}

test "no line makes the parser panic" (line: List<u8>) { _ = parse(line) }

fn plan_with(members: Str) -> Text {
  `{"steps":[{"name":"Art","picture":"art.png",` + members + "}]}"
}

fn warnings_at(seconds_before: [Int]) -> Text {
  warnings = seconds_before.map(it => "\{\"seconds_before\":{it},\"text\":\"Soon\"}")
  plan_with("\"seconds\":60,\"warnings\":[{warnings.join(",")}]")
}

test "warnings have to be inside their step, in order, and at different times" {
  expect parse_plan(warnings_at([60, 30, 1])).steps[0].warnings.size == 3
  expect parse_plan(warnings_at([30, each(61, 31, 30, 0, -1)])) fails json.Error { .. }
  expect parse_plan(warnings_at([61])) fails json.Error { .. }
}

expect parse_plan(plan_with(`"warning":[]`)) fails json.Error { .. }

// ## A schedule's limits, as README.md gives them

fn is_accepted(plan_json: Str) -> Bool {
  _ = parse_plan(plan_json) catch _ { return false }
  true
}

fn plan_of(step_count: Size, index: Int) -> Text {
  steps = List.filled(step_count, `{"name":"Art","picture":"art.png"}`)
  "\{\"steps\":[{steps.join(",")}],\"index\":{index}}"
}

// A schedule that has a name, a picture and a warning's text, with `original` replaced.
fn plan_replacing(original: Str, replacement: Str) -> Text {
  warnings_at([30]).replace(original, replacement)
}

test "a schedule has 1 to 200 steps" {
  expect is_accepted(plan_of(each(1, 200), 0))
  expect not is_accepted(plan_of(each(0, 201), 0))
}

test "a schedule can begin at any of its steps, and nowhere else" {
  step_count = each(1, 200)
  expect parse_plan(plan_of(step_count, step_count - 1)).index == step_count - 1
  expect not is_accepted(plan_of(step_count, each(-1, step_count)))
}

test "a name or a text takes 1 to 200 bytes, and a picture 1 to 1,000" {
  (original, limit) = each(("Art", 200), ("Soon", 200), ("art.png", 1_000))
  expect is_accepted(plan_replacing(original, "x".repeat(each(1, limit))))
  expect not is_accepted(plan_replacing(original, "x".repeat(each(0, limit + 1))))
}

test "those limits count bytes, however a character is written" {
  full = each("é", `\u00e9`).repeat(100)
  expect is_accepted(plan_replacing("Art", full))
  expect not is_accepted(plan_replacing("Art", full + "x"))
}

test "a step is planned to last up to a day" {
  expect is_accepted(plan_with("\"seconds\":{each(0, 86_400)}"))
  expect not is_accepted(plan_with("\"seconds\":{each(-1, 86_401)}"))
}

test "a step has up to 10 warnings" {
  expect is_accepted(warnings_at(List.filled_by(each(0, 10), i => 60 - i)))
  expect not is_accepted(warnings_at(List.filled_by(11, i => 60 - i)))
}

test "a step with no planned length may have warnings for up to a day before its end" {
  length = each("", `"seconds":0,`)
  expect is_accepted(warnings_at([86_400, 1]).replace(`"seconds":60,`, length))
  expect not is_accepted(warnings_at([each(0, 86_401)]).replace(`"seconds":60,`, length))
}
