// The lines that clients and the server send. README.md describes them.
import json { Json }
import ./access { Role }
import ./classroom { Plan, Refusal, View }
import ./countdown { Adjustment, GivenSeconds }
import ./screen { WarningId }

// Only staff need room for a schedule.
pub fn max_line_size(role: Role?) -> Size {
  if role == :staff { 1 << 20 } else { 1 << 10 }
}

// A schedule is still JSON here, since a mistake in one doesn't end the connection.
pub type Command =
  | sign_in(role: Role, token: Text)
  | load(revision: Int, plan_json: Text)
  | advance(revision: Int)
  | undo(revision: Int)
  | adjust(revision: Int, adjustment: Adjustment?)  // none if its seconds are out of range
  | seen(WarningId)
  | ping

// `role` is none for a client that hasn't signed in.
pub fn Command.is_allowed_for(self, role: Role?) -> Bool {
  claim if role == :staff { result == (self is not :sign_in(_, _)) }
  claim if role is none { result == (self is :sign_in(_, _)) }
  claim if role == :student { result == (self is :seen(_) | :ping) }

  match self {
    :sign_in(_, _) => role is none
    :load(_, _) | :advance(_) | :undo(_) | :adjust(_, _) => role == :staff
    :seen(_) | :ping => role is not none
  }
}

// Returns none if the line isn't a command.
pub fn parse(line: [u8]) -> Command? {
  (word, rest) = (try line.utf8()).trim_suffix("\r").cut(' ')
  match word {
    "student" => :sign_in(:student, try rest)
    "staff" => :sign_in(:staff, try rest)
    "load" => {
      (revision, plan_json) = (try rest).cut(' ')
      :load(try revision.to_int(), try plan_json)
    }
    "advance" => :advance(try (try rest).to_int())
    "undo" => :undo(try (try rest).to_int())
    "end_in" => {
      (revision, seconds) = try parse_revision_and_seconds(try rest)
      :adjust(revision, seconds.map(it => Adjustment.end_in(it)))
    }
    "extend" => {
      (revision, seconds) = try parse_revision_and_seconds(try rest)
      :adjust(revision, seconds.map(it => Adjustment.extend(it)))
    }
    "pause" => :adjust(try parse_whole(try rest), :pause)
    "resume" => :adjust(try parse_whole(try rest), :resume)
    "seen" => {
      (revision, index) = (try rest).cut(' ')
      :seen(WarningId { revision: try revision.to_int(), index: try (try index).to_int() })
    }
    "ping" if rest is none => :ping
    else => none
  }
}

fn parse_revision_and_seconds(words: Str) -> (Int, GivenSeconds?)? {
  (revision, seconds) = words.cut(' ')
  (try parse_whole(revision), GivenSeconds.of(try parse_whole(try seconds)))
}

// A number that doesn't fit in an Int is still whole, so it isn't a bad line. It's read as the
// largest Int, which is neither a revision nor a length of time.
fn parse_whole(word: Str) -> Int? {
  word.parse_int() catch e {
    if e is :malformed { none } else { Int.max_value() }
  }
}

// An unknown field is an error, so that a misspelled one isn't silently dropped.
pub fn parse_plan(plan_json: Str) -> Plan { json.decode_strict<Plan>(plan_json) }

// Why the server ends a connection.
pub type Goodbye = bad_line | too_long | bad_token | not_allowed | full

pub type Message =
  | view(View)
  | ok(revision: Int)
  | refused(Refusal)
  | invalid(reason: Text)
  | unconfirmed
  | pong
  | bye(Goodbye)

pub fn Message.line(self) -> Text {
  match self {
    :view(view) => "view {json.encode(view)}\n"
    :ok(revision) => "ok {revision}\n"
    :refused(refusal) => "refused {refusal.name}\n"
    :invalid(reason) => "invalid {json.quote(reason)}\n"
    :unconfirmed => "unconfirmed\n"
    :pong => "pong\n"
    :bye(goodbye) => "bye {goodbye.name}\n"
  }
}
