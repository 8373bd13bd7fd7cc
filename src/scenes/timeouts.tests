// Clients that are slow to sign in, go silent or stop reading.
import unix { FakeProcess, Process }
import server/scenarios { wait, write_bytes }
import ./helpers/freezer { Freezer, Freezes }
import ./helpers/lesson { Lesson }
import ./helpers/schedules { morning }
import ./helpers/server {
  join_as_staff, join_as_student, last_words, receive, send, with_punctual_server, with_server,
}
import ./helpers/views { empty_view }

with scenarios, Process = FakeProcess.new(), Freezer = Freezes.new()

test "a client that pings stays connected, and a silent one is dropped" {
  with_server(() => {
    for name in ["sam", "kit"] { _ = join_as_student(name) }
    for _ in 0..4 {
      wait(5s)
      expect send("sam", "ping\n") == "pong\n"
    }

    expect last_words("kit", "") == ""
  })
}

test "a client has five seconds to sign in, however it spends them" {
  with_server(() => {
    for _ in 0..4 { expect not write_bytes("stranger", "s", 1s).is_closed() }

    wait(1.5s)
    expect last_words("stranger", "") == ""
  })
}

// A scene connects at once, and each line takes 1 ms to arrive.
test "a client can sign in until just before its five seconds are up" {
  with_punctual_server(() => {
    lesson = Lesson()
    _ = receive("sam")
    (sent_at, reply) = each((4.998s, empty_view), (4.999s, ""))
    lesson.wait_until(sent_at)
    expect join_as_student("sam") == reply
  })
}

test "a client can be silent for just under 15 seconds" {
  with_punctual_server(() => {
    lesson = Lesson()
    _ = join_as_student("sam")
    (silence, reply) = each((14.999s, "pong\n"), (15.001s, ""))
    lesson.wait_until(silence)
    expect send("sam", "ping\n") == reply
  })
}

test "a client that stops reading is dropped, and holds nobody else up" {
  with_server(() => {
    _ = join_as_student("sam")
    _ = join_as_staff("teacher")
    schedule = morning.replace("circle.png", "x".repeat(1_000))
    for revision in 0..130 {
      expect send("teacher", "load {revision} {schedule}\n").starts_with("ok ")
    }

    expect not last_words("sam", "").contains(`"revision":130`)
  })
}
