expect parse("advance 7\r") == :advance(7)
expect parse(each("", "advance", "advance ", "advance x", "advance 1 2", "load 1", "staff")) is none
expect parse([0xff]) is none

test "no line makes the parser panic" (line: List<u8>) { _ = parse(line) }

fn plan_with(members: Str) -> Text {
  `{"steps":[{"name":"Art","picture":"art.png",` + members + "}]}"
}

fn warnings_at(seconds_before: [Int]) -> Text {
  warnings = seconds_before.map(it => "\{\"seconds_before\":{it},\"text\":\"Soon\"}")
  plan_with("\"seconds\":60,\"warnings\":[{warnings.join(",")}]")
}

test "warnings have to be inside their step, in order, and at different times" {
  expect parse_plan(warnings_at([60, 30, 1])).steps[0].warnings.size == 3
  expect parse_plan(warnings_at([30, each(61, 31, 30, 0, -1)])) fails json.Error { .. }
  expect parse_plan(warnings_at([61])) fails json.Error { .. }
}

expect parse_plan(plan_with(`"warning":[]`)) fails json.Error { .. }
