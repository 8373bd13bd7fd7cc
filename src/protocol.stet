// The lines that clients and the server send. README.md describes them.
import json { Json }
import ./access { Role }
import ./classroom { Plan, Refusal, View }
import ./countdown { Adjustment, GivenSeconds }
import ./screen { WarningId }

// Only staff need room for a schedule.
pub fn max_line_size(role: Role?) -> Size {
  if role == :staff { 1 << 20 } else { 1 << 10 }
}

// A schedule is still JSON here, since a mistake in one doesn't end the connection.
pub type Command =
  | sign_in(role: Role, token: Text)
  | load(revision: Int, plan_json: Text)
  | advance(revision: Int)
  | undo(revision: Int)
  | adjust(revision: Int, adjustment: Adjustment)
  | seconds_out_of_range  // an `end_in` or an `extend`, which doesn't end the connection either
  | seen(WarningId)
  | ping

// `role` is none for a client that hasn't signed in.
pub fn Command.is_allowed_for(self, role: Role?) -> Bool {
  claim if role == :staff { result == (self is not :sign_in(_, _)) }
  claim if role is none { result == (self is :sign_in(_, _)) }
  claim if role == :student { result == (self is :seen(_) | :ping) }

  match self {
    :sign_in(_, _) => role is none
    :load(_, _) | :advance(_) | :undo(_) | :adjust(_, _) | :seconds_out_of_range => role == :staff
    :seen(_) | :ping => role is not none
  }
}

// Returns none if the line isn't a command.
pub fn parse(line: [u8]) -> Command? {
  (word, rest) = (try line.utf8()).trim_suffix("\r").cut(' ')
  match word {
    "student" => :sign_in(:student, try rest)
    "staff" => :sign_in(:staff, try rest)
    "load" => {
      (revision, plan_json) = (try rest).cut(' ')
      :load(try parse_number(revision), try plan_json)
    }
    "advance" => :advance(try parse_number(try rest))
    "undo" => :undo(try parse_number(try rest))
    "end_in" => parse_new_end(try rest, seconds => :end_in(seconds))
    "extend" => parse_new_end(try rest, seconds => :extend(seconds))
    "pause" => :adjust(try parse_time_change_number(try rest), :pause)
    "resume" => :adjust(try parse_time_change_number(try rest), :resume)
    "seen" => {
      (revision, index) = (try rest).cut(' ')
      :seen(WarningId { revision: try parse_number(revision), index: try parse_number(try index) })
    }
    "ping" if rest is none => :ping
    else => none
  }
}

// Reads the REVISION and SECONDS of an `end_in` or an `extend`.
fn parse_new_end(words: Str, adjustment: fn(GivenSeconds) -> Adjustment) -> Command? {
  (revision_word, seconds_word) = words.cut(' ')
  revision = try parse_time_change_number(revision_word)
  number = try parse_time_change_number(try seconds_word)
  seconds = GivenSeconds.of(number) else return :seconds_out_of_range
  :adjust(revision, adjustment(seconds))
}

// The commands are meant to differ over a whole number that doesn't fit in an Int, and clients may
// rely on either answer. In a `load`, an `advance`, an `undo` or a `seen`, it's a bad line.
fn parse_number(word: Str) -> Int? { word.to_int() }

// In a change of time, it's read as the largest Int. So the connection stays open, and the reply is
// that the revision is stale or the seconds are out of range.
fn parse_time_change_number(word: Str) -> Int? {
  word.parse_int() catch e {
    if e is :malformed { none } else { Int.max_value() }
  }
}

// An unknown field is an error, so that a misspelled one isn't silently dropped.
pub fn parse_plan(plan_json: Str) -> Plan { json.decode_strict<Plan>(plan_json) }

// Why the server ends a connection.
pub type Goodbye = bad_line | too_long | bad_token | not_allowed | full

pub type Message =
  | view(View)
  | ok(revision: Int)
  | refused(Refusal)
  | invalid(reason: Text)
  | unconfirmed
  | pong
  | bye(Goodbye)

pub fn Message.line(self) -> Text {
  match self {
    :view(view) => "view {json.encode(view)}\n"
    :ok(revision) => "ok {revision}\n"
    :refused(refusal) => "refused {refusal.name}\n"
    :invalid(reason) => "invalid {json.quote(reason)}\n"
    :unconfirmed => "unconfirmed\n"
    :pong => "pong\n"
    :bye(goodbye) => "bye {goodbye.name}\n"
  }
}
