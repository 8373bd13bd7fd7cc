// How lines are read: in pieces, too long, or not commands at all.
import unix { FakeProcess, Process }
import server/scenarios
import ./helpers/freezer { Freezer, Freezes }
import ./helpers/lesson { with_watched_lesson }
import ./helpers/schedules { morning, short_plan }
import ./helpers/server {
  join_as_staff, join_as_student, last_words, send, staff_token, student_token, with_server,
}
import ./helpers/views { circle, empty_view, view }

with scenarios, Process = FakeProcess.new(), Freezer = Freezes.new()

test "a command may arrive in pieces" {
  with_server(() => {
    _ = join_as_staff("teacher")
    expect send("teacher", "lo") == ""
    expect send("teacher", "ad 0 {morning}\r\n") == "ok 1\n" + view(1, circle)
  })
}

test "a line that isn't a command ends the connection, and the lines after it aren't run" {
  with_server(() => {
    _ = join_as_staff("teacher")
    expect last_words("teacher", "POST / HTTP/1.1\r\nload 0 {morning}\n") == "bye bad_line\n"
    expect join_as_student("sam") == empty_view
  })
}

test "only staff can send a long line" {
  with_server(() => {
    padding = " ".repeat(1_025)
    expect last_words("stranger", padding) == "bye too_long\n"
    _ = join_as_staff("teacher")
    expect send("teacher", "load 0 {padding}{morning}\n") == "ok 1\n" + view(1, circle)
  })
}

test "a line may take 1 KiB, or 1 MiB for staff, and no more" {
  with_server(() => {
    (sign_in, limit) = each(("student {student_token}", 1_024), ("staff {staff_token}", 1_048_576))
    _ = send("client", "{sign_in}\n")
    longest = "seen 0 ".pad_end(limit, '0')
    expect send("client", "{longest}\nping\n") == "pong\n"
    expect last_words("client", "{longest}0\nping\n") == "bye too_long\n"
  })
}

test "a number of thirty digits is a bad line, except in a change of time, where it's stale" {
  with_watched_lesson(short_plan, lesson => {
    (command, reply) = each(
      ("advance N", "bye bad_line"),
      ("undo N", "bye bad_line"),
      ("seen N 0", "bye bad_line"),
      ("seen 1 N", "bye bad_line"),
      ("load N {short_plan}", "bye bad_line"),
      ("pause N", "refused stale"),
      ("resume N", "refused stale"),
      ("extend N 60", "refused stale"),
      ("end_in N 60", "refused stale"),
    )
    expect lesson.command(10s, command.replace("N", "9".repeat(30))) == reply
  })
}
