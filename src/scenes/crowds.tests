// Who makes way when there's no more room.
import tasks
import unix { FakeProcess, Process }
import server/scenarios { kill, start, wait, write_bytes }
import ./helpers/freezer { Freezer, Freezes }
import ./helpers/server {
  classmate_token, join_as_staff, join_as_student, last_words, receive, send, staff_token,
  student_token, with_punctual_server, with_server,
}
import ./helpers/views { empty_view }

with scenarios, Process = FakeProcess.new(), Freezer = Freezes.new()

test "strangers can't keep the class out" {
  with_server(() => {
    _ = join_as_student("sam")
    _ = tasks.map_index(500, i => receive("stranger-{i}"))
    expect join_as_staff("teacher") == empty_view
    expect send("sam", "ping\n") == "pong\n"
    goodbyes = tasks.map_index(500, i => receive("stranger-{i}")).filter(it => it != "")
    expect goodbyes == ["bye full\n"]
  })
}

test "strangers who won't hang up can't keep the class waiting" {
  with_punctual_server(() => {
    _ = tasks.map_index(700, i => write_bytes("stranger-{i}", "", 1ms))
    expect join_as_student("sam") == empty_view
  })
}

test "whatever a crowd is sent away for, a device that comes after it is served at once" {
  set_time_limit(120s)
  with_punctual_server(() => {
    _ = join_as_staff("teacher")
    line = each("s", "hello\n", "ping\n", "staff guess\n", " ".repeat(1_025))
    _ = tasks.map_index(700, i => write_bytes("stranger-{i}", line, 1ms))
    expect join_as_student("sam") == empty_view
    expect send("teacher", "ping\n") == "pong\n"
  })
}

test "a student's device that opens 500 connections can't lock the teacher out" {
  with_server(() => {
    _ = tasks.map_index(500, i => join_as_student("sam-{i}"))
    expect join_as_staff("teacher") == empty_view
  })
}

const sign_ins: List<Text> = [
  "staff {staff_token}\n",
  "student {student_token}\n",
  "student {classmate_token}\n",
]

test "whoever fills the room, it's only their own connections that are turned away" {
  set_time_limit(120s)
  with_server(() => {
    greedy = sign_ins[each(0..sign_ins.size)]
    others = sign_ins.filter(it => it != greedy)
    for i, sign_in in others { expect send("early-{i}", sign_in) == empty_view }
    replies = tasks.map_index(498, i => send("greedy-{i}", greedy))
    expect replies.all(it => it == empty_view)
    expect send("greedy-again", greedy) == empty_view

    for i, sign_in in others { expect send("late-{i}", sign_in) == empty_view }
    for i in 0..others.size {
      expect send("early-{i}", "ping\n") == "pong\n" and send("late-{i}", "ping\n") == "pong\n"
    }

    goodbyes = tasks.map_index(498, i => receive("greedy-{i}")).filter(it => it != "")
    expect goodbyes == ["bye full\n"; 3]
  })
}

// ## Dead connections

fn own_token(device: Int) -> Text { "device-{device}-token-0123456789" }

fn own_sign_in(device: Int) -> Text { "student {own_token(device)}\n" }

// Devices 0 to 500 each have a name of their own.
fn named_tokens() -> Text {
  List.filled_by(501, i => "device-{i}:{own_token(i)}").join(",")
}

fn with_named_devices(scenario: fn()) {
  with_punctual_server(() => {
    kill()
    start(["STUDENT_TOKENS={named_tokens()}"])
    scenario()
  })
}

fn has_ended(connection: Str) -> Bool { write_bytes(connection, "", 200ms).is_closed() }

test "500 devices that went silent all get back in, and a 501st name is the one turned away" {
  set_time_limit(120s)
  with_named_devices(() => {
    expect tasks.map_index(500, i => send("old-{i}", own_sign_in(i))).all(it => it == empty_view)
    wait(3s)

    // They connect first.
    if each(true, false) { _ = tasks.map_index(500, i => receive("new-{i}")) }
    expect tasks.map_index(500, i => send("new-{i}", own_sign_in(i))).all(it => it == empty_view)
    expect tasks.map_index(500, i => has_ended("old-{i}")).all(it => it)
    expect last_words("extra", own_sign_in(500)) == "bye full\n"
    expect tasks.map_index(500, i => send("new-{i}", "ping\n")).all(it => it == "pong\n")
  })
}

test "of the names with the most connections, the one that's been silent longest makes way" {
  set_time_limit(120s)
  with_named_devices(() => {
    _ = tasks.map_index(492, i => send("only-{i}", own_sign_in(i)))
    for (name, device) in [("a1", 492), ("a2", 492), ("b1", 493), ("c1", 494), ("b2", 493)] {
      _ = send(name, own_sign_in(device))
    }

    for (name, device) in [("c2", 494), ("b3", 493), ("c3", 494)] {
      _ = send(name, own_sign_in(device))
    }

    _ = send("b1", "ping\n")
    for device, name in ["c1", "b2", "a1"] {
      expect send("late-{device}", own_sign_in(495 + device)) == empty_view
      expect last_words(name, "") == "bye full\n"
    }
  })
}

test "if every name has one connection, the last to sign in is turned away, whenever it connected" {
  set_time_limit(120s)
  with_named_devices(() => {
    _ = receive("slow")
    _ = tasks.map_index(500, i => send("prompt-{i}", own_sign_in(i)))
    expect last_words("slow", own_sign_in(500)) == "bye full\n"
    expect tasks.map_index(500, i => send("prompt-{i}", "ping\n")).all(it => it == "pong\n")
  })
}

test "a student and a member of staff who share a name each keep their one connection" {
  set_time_limit(120s)
  with_punctual_server(() => {
    kill()
    start(["STUDENT_TOKENS=lee:{student_token},{named_tokens()}"])
    lees: List<Text> = ["staff {staff_token}\n", "student {student_token}\n"]
    sign_in = lees + List.filled_by(498, i => own_sign_in(i))
    expect tasks.map_index(500, i => send("only-{i}", sign_in[i])).all(it => it == empty_view)
    expect last_words("extra", own_sign_in(500)) == "bye full\n"
    expect tasks.map_index(500, i => send("only-{i}", "ping\n")).all(it => it == "pong\n")
  })
}

type DroppedCount = Int where 1 <= it <= 500
type SignInDelayMs = Int where 0 <= it <= 4_000

// Those that drop all connect again before any of them signs in. The rest have been just as quiet.
test "however many of 500 devices drop, and however they return, none is kept out or sent away" (
  dropped_counts: [DroppedCount; 2],
  delay_ms: SignInDelayMs,
  is_last_first: Bool,
) {
  set_time_limit(120s)
  with_named_devices(() => {
    var live = List.filled_by(500, i => "first-{i}")
    _ = tasks.map_index(500, i => send(live[i], own_sign_in(i)))
    for outage, count in dropped_counts {
      for i in 0..count { live[i] = "after-{outage}-{i}" }
      _ = tasks.map_index(count, i => write_bytes(live[i], "", 1ms))
      wait(Duration.from_ms(delay_ms))
      replies = tasks.map_index(count, turn => {
        i = if is_last_first { count - 1 - turn } else { turn }
        send(live[i], own_sign_in(i))
      })

      expect replies.count(it => it == empty_view) == count
    }

    expect tasks.map(live, it => send(it, "ping\n")).count(it => it == "pong\n") == 500
  })
}
