// Who may do what, and what a stranger can learn.
import unix { FakeProcess, Process }
import server/scenarios { checkpoint, count_writes_containing, send_sigterm, start }
import ./helpers/days { begin_day }
import ./helpers/freezer { Freezer, Freezes }
import ./helpers/schedules { morning }
import ./helpers/server {
  join_as_staff, join_as_student, last_words, receive, send, staff_token, student_token,
  with_server,
}
import ./helpers/views { empty_view }

with scenarios, Process = FakeProcess.new(), Freezer = Freezes.new()

test "a client is shown nothing until it gives a token for its role" {
  with_server(() => {
    expect receive("stranger") == ""
    _ = join_as_staff("teacher")
    _ = send("teacher", "load 0 {morning}\n")
    expect receive("stranger") == ""

    line = each("student guess", "student ", "staff {student_token}", "student {staff_token}")
    expect last_words("stranger", "{line}\n") == "bye bad_token\n"
  })
}

test "only staff can load or advance a schedule, undo an advance, or change a step's time" {
  with_server(() => {
    command = each(
      "load 0 {morning}",
      "advance 0",
      "undo 0",
      "end_in 0 60",
      "extend 0 0",
      "pause 0",
      "resume 0",
    ) + "\n"
    expect last_words("stranger", command) == "bye not_allowed\n"
    _ = join_as_student("sam")
    expect last_words("sam", command) == "bye not_allowed\n"
    expect join_as_student("kit") == empty_view
  })
}

test "a student can't become staff by signing in again, or by a command after a bad token" {
  with_server(() => {
    _ = join_as_student("sam")
    commands = "staff {staff_token}\nload 0 {morning}\n"
    expect last_words("sam", commands) == "bye not_allowed\n"
    expect last_words("stranger", "staff guess\n{commands}") == "bye bad_token\n"
    expect join_as_student("kit") == empty_view
  })
}

test "what a stranger hears doesn't depend on the schedule, or on how close a guess is" {
  with_server(() => {
    if each(true, false) { begin_day(morning) }
    (line, goodbye) = each(
      ("advance 0", "not_allowed"),
      ("advance 1", "not_allowed"),
      ("load 1 {morning}", "not_allowed"),
      ("undo 1", "not_allowed"),
      ("end_in 1 60", "not_allowed"),
      ("seen 1 0", "not_allowed"),
      ("ping", "not_allowed"),
      ("staff {staff_token[..staff_token.size - 1]}", "bad_token"),
      ("staff {staff_token}0", "bad_token"),
      ("staff lee", "bad_token"),
    )
    expect last_words("stranger", "{line}\n") == "bye {goodbye}\n"
  })
}

test "no token is logged or saved, even one that's sent by mistake" {
  with_server(() => {
    since = checkpoint()
    begin_day(morning)
    _ = join_as_student("sam")
    _ = last_words("sam", "student {student_token}\n")
    _ = last_words("kit", "staff {student_token}\n")
    _ = last_words("aide", "{each("student", "staf")} {staff_token}\n")
    for token in [staff_token, student_token] {
      expect since.places_reached(token).is_empty() and count_writes_containing(token) == 0
    }
  })
}

test "the server doesn't start if a student's token is also a staff token" {
  with_server(() => {
    send_sigterm()
    since = checkpoint()
    start(["STUDENT_TOKENS=sam:{staff_token}"])
    expect since.exit_codes() == [2]
  })
}
