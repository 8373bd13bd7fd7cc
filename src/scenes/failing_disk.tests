// Saves that fail, or are cut short by a crash or a power loss.
import unix { FakeProcess, Process }
import server/scenarios { kill, move_clock, power_loss, set_disk_fault, start, wait }
import ./helpers/days { begin_day, begin_day_at_recess, begin_paused_day }
import ./helpers/freezer { Freezer, Freezes }
import ./helpers/lesson { with_lesson, with_watched_lesson }
import ./helpers/schedules { lesson_plan, morning, timed_morning, undo_plan }
import ./helpers/server { join_as_staff, join_as_student, receive, reply_to, send, with_server }
import ./helpers/views { circle, ms_left_in, play, recess, save_ms, snack, timer, view, warning }

with scenarios, Process = FakeProcess.new(), Freezer = Freezes.new()

test "a press that can't be saved isn't shown, and can be tried again" {
  with_server(() => {
    begin_day(morning)
    wait(1s)
    set_disk_fault(:full)
    expect send("teacher", "advance 1\n") == "unconfirmed\n"
    expect join_as_student("sam") == view(1, circle)

    set_disk_fault(:ok)
    wait(5s)
    expect send("teacher", "advance 1\n") == "ok 2\n" + view(2, snack)
  })
}

test "a pause that can't be saved leaves the time running, and can be tried again" {
  with_watched_lesson(lesson_plan, lesson => {
    set_disk_fault(:full)
    expect lesson.command(10s, "pause 1") == "unconfirmed"
    expect lesson.view_on_joining(11s) == view(1, circle, timer(589_000))
    set_disk_fault(:ok)
    expect lesson.command(20s, "pause 1") == "ok 2"
    expect lesson.views_by(21s) == [view(2, circle, timer(580_000, paused: true))]
  })
}

test "an undo that can't be saved isn't shown, and loses no time when it's tried again" {
  with_watched_lesson(undo_plan, lesson => {
    expect lesson.command(10s, "advance 1") == "ok 2"
    set_disk_fault(:full)
    expect lesson.command(20s, "undo 2") == "unconfirmed"
    expect lesson.view_on_joining(21s) == view(2, play)
    set_disk_fault(:ok)
    expect lesson.command(30s, "undo 2") == "ok 3"
    expect lesson.views_by(31s) == [view(2, play), view(3, circle, timer(570_000 - save_ms))]
  })
}

test "a step that's shown after a failed save and a crash survives a power failure" {
  with_server(() => {
    begin_day(morning)
    wait(1s)
    set_disk_fault(:error)
    expect send("teacher", "advance 1\n") == "unconfirmed\n"
    kill()
    set_disk_fault(:ok)
    start([])
    shown = join_as_student("sam")
    expect shown == view(1, circle) or shown == view(2, snack)  // The press was unconfirmed.

    power_loss()
    start([])
    expect join_as_student("kit") == shown
  })
}

// "teacher" sends `command`, which should change the view from `before` to `after`, and "sam"
// watches. The test runs many times, with a crash, a power loss or a bad disk at each write and
// sync in turn.
fn expect_kept_and_done_once(command: Str, before: Str, after: Str) {
  heard = simulate(() => send("teacher", "{command}\n") + receive("sam"))

  wait(5s)  // A slow sync may still be under way.
  now_showing = join_as_staff("aide")
  was_told = heard != "" and heard != "unconfirmed\n"
  expect now_showing == after or (now_showing == before and not was_told)

  wait(1s)
  _ = reply_to("aide", command)
  expect join_as_student("kit") == after
}

test "whatever fails, a step that was shown is kept, and a repeated press moves once" {
  with_server(() => {
    begin_day(morning)
    _ = join_as_student("sam")
    wait(1s)
    expect_kept_and_done_once("advance 1", before: view(1, circle), after: view(2, snack))
  })
}

test "whatever fails, an extension that was shown is kept, and a repeated one adds its time once" {
  with_server(() => {
    kept_ms = begin_paused_day()
    expect_kept_and_done_once(
      "extend 2 60",
      before: view(2, circle, timer(kept_ms, paused: true)),
      after: view(3, circle, timer(kept_ms + 60_000, paused: true)),
    )
  })
}

test "whatever fails, an undo that was shown is kept, and a repeated one goes back one step" {
  with_server(() => {
    begin_day_at_recess()
    expect_kept_and_done_once("undo 3", before: view(3, recess), after: view(4, snack))
  })
}

// ## Saving the step's time

test "a warning is still shown if the disk is full, and its expiry is saved once there's room" {
  with_lesson(timed_morning, lesson => {
    set_disk_fault(:full)
    lesson.wait_until(6s)
    expect join_as_student("sam") == view(1, circle, timer(2_000), warning(1, "Tidy up", 2_000))
    set_disk_fault(:ok)
    lesson.wait_until(8.1s)
    power_loss()
    move_clock(-2s)
    start([])
    expect join_as_student("kit") == view(1, circle, timer(0))
  })
}

test "the class goes on while its time can't be saved, and that's saved once the disk works" {
  with_watched_lesson(lesson_plan, lesson => {
    lesson.move_date(5s, -1h)
    set_disk_fault(each(:full, :error))
    expect lesson.view_on_joining(20s) == view(1, circle, timer(580_000))
    expect lesson.views_by(100s).is_empty()
    set_disk_fault(:ok)
    lesson.run_until(200s)
    lesson.restart_at(200s)
    expect 399_000 <= ms_left_in(lesson.view_on_joining(201s)) <= 429_000
  })
}
