// The lines that clients and the server send. README.md describes them.
import json { Json }
import ./classroom { Plan, Refusal, View }

pub const max_line_size = 1 << 20  // This has room for the largest schedule.

// A schedule is still JSON here, since a mistake in one doesn't end the connection.
pub type Command = load(revision: Int, plan_json: Text)

// Returns none if the line isn't a command.
pub fn parse(line: [u8]) -> Command? {
  (word, rest) = (try line.utf8()).trim_suffix("\r").cut(' ')
  match word {
    "load" => {
      (revision, plan_json) = (try rest).cut(' ')
      :load(try revision.to_int(), try plan_json)
    }
    else => none
  }
}

// An unknown field is an error, so that a misspelled one isn't silently dropped.
pub fn parse_plan(plan_json: Str) -> Plan { json.decode_strict<Plan>(plan_json) }

// Why the server ends a connection.
pub type Goodbye = bad_line | too_long

pub type Message =
  | view(View)
  | ok(revision: Int)
  | refused(Refusal)
  | invalid(reason: Text)
  | unconfirmed
  | bye(Goodbye)

pub fn Message.line(self) -> Text {
  match self {
    :view(view) => "view {json.encode(view)}\n"
    :ok(revision) => "ok {revision}\n"
    :refused(refusal) => "refused {refusal.name}\n"
    :invalid(reason) => "invalid {json.quote(reason)}\n"
    :unconfirmed => "unconfirmed\n"
    :bye(goodbye) => "bye {goodbye.name}\n"
  }
}
