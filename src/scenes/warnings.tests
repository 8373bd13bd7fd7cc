// When a warning is shown, and how one that is over is kept from a device.
import unix { FakeProcess, Process }
import server/scenarios { power_loss, start, wait }
import ./helpers/freezer { Freezer, Freezes }
import ./helpers/lesson { Lesson, with_lesson, with_watched_lesson }
import ./helpers/schedules { lesson_plan, morning, timed_morning }
import ./helpers/server {
  join_as_staff, join_as_student, last_words, press, receive, rejoin_as_student, reply_to, send,
  staff_token, with_punctual_server,
}
import ./helpers/views { circle, play, save_ms, snack, timer, view, warning }

with scenarios, Process = FakeProcess.new(), Freezer = Freezes.new()

test "a connected device is sent each warning when it's due, and then a view without one" {
  with_lesson(timed_morning, lesson => {
    lesson.wait_until(0.5s)
    expect join_as_student("sam") == view(1, circle, timer(7_500))
    lesson.wait_until(2s)
    expect receive("sam")
      == view(1, circle, timer(6_000 - save_ms), warning(0, "Snack soon", 3_000 - save_ms))
    _ = send("sam", "seen 1 0\n")
    lesson.wait_until(5s)
    expect receive("sam")
      == view(1, circle, timer(3_000 - save_ms), warning(1, "Tidy up", 3_000 - save_ms))
    _ = send("sam", "seen 1 1\n")
    lesson.wait_until(8s)
    expect receive("sam") == view(1, circle, timer(0))
  })
}

test "a device that connects late gets only what's left of the warning that's due" {
  with_lesson(timed_morning, lesson => {
    lesson.wait_until(7s)
    expect join_as_student("sam") == view(1, circle, timer(1_000), warning(1, "Tidy up", 1_000))
    lesson.wait_until(8s)
    expect join_as_student("kit") == view(1, circle, timer(0))
  })
}

test "advancing early cancels the step's warnings" {
  with_lesson(timed_morning, lesson => {
    _ = join_as_student("sam")
    wait(1s)
    _ = send("teacher", "advance 1\n")
    lesson.wait_until(9s)
    expect receive("sam") == view(2, snack)
  })
}

test "a device that confirmed a warning stays connected when its step ends" {
  with_lesson(timed_morning, lesson => {
    lesson.wait_until(3s)
    expect join_as_student("sam") == view(1, circle, timer(5_000), warning(0, "Snack soon", 2_000))
    _ = send("sam", "seen 1 0\n")
    _ = press("teacher", 1)
    expect receive("sam") == view(2, snack)
  })
}

test "a warning that isn't confirmed in time ends the connection" {
  with_lesson(timed_morning, lesson => {
    lesson.wait_until(3s)
    expect join_as_student("sam") == view(1, circle, timer(5_000), warning(0, "Snack soon", 2_000))
    _ = send("sam", each("", "seen 1 1\n", "seen 0 0\n"))
    if each(true, false) { _ = press("teacher", 1) } else { lesson.wait_until(5s) }
    expect last_words("sam", "") == ""
  })
}

test "a device that connects just as its step ends isn't sent that step's warning" {
  with_lesson(timed_morning, lesson => {
    lesson.wait_until(3s)
    expect send("aide", "staff {staff_token}\nadvance 1\n") == "ok 2\n" + view(2, snack)
  })
}

test "a command that's refused doesn't disconnect a device that has yet to confirm" {
  with_lesson(timed_morning, lesson => {
    lesson.wait_until(3s)
    expect join_as_student("sam") == view(1, circle, timer(5_000), warning(0, "Snack soon", 2_000))
    expect reply_to("teacher", each("advance 0", "load 0 {morning}", "pause 0")) == "refused stale"
    expect send("sam", "ping\n") == "pong\n"
  })
}

test "a step that begins with a warning takes just one save" {
  with_punctual_server(() => {
    _ = join_as_staff("teacher")
    schedule = timed_morning.replace(":6,", ":8,")
    lesson = Lesson()
    expect send("teacher", "load 0 {schedule}\n")
      == "ok 1\n"
        + view(1, circle, timer(8_000 - save_ms), warning(0, "Snack soon", 5_000 - save_ms))

    power_loss()
    start([])
    lesson.wait_until(0.5s)
    expect join_as_student("sam") == view(1, circle, timer(7_500))
  })
}

test "a device that reconnects on waking shows the new step, and not the warning that it missed" {
  with_watched_lesson(lesson_plan, lesson => {
    expect lesson.views_by(479s).is_empty()
    expect lesson.command(482s, "advance 1") == "ok 2"
    lesson.wait_until(485s)
    expect rejoin_as_student("sam") == view(2, play)
    expect lesson.views_by(545s).is_empty()
  })
}
