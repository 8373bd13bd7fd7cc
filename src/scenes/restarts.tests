// What a restart keeps, and what it may lose if the date is wrong.
import unix { FakeProcess, Process }
import server/scenarios {
  checkpoint, count_writes_containing, kill, move_clock, power_loss, run_command, send_sigterm,
  set_disk_fault, start, wait,
}
import ./helpers/days { begin_day }
import ./helpers/freezer { Freezer, Freezes }
import ./helpers/lesson { Lesson, with_lesson, with_watched_lesson }
import ./helpers/schedules {
  lesson_plan, morning, short_plan, timed_morning, timed_morning_warning, timed_play_plan,
}
import ./helpers/server {
  join_as_staff, join_as_student, press, receive, rejoin_as_student, send, with_punctual_server,
  with_server,
}
import ./helpers/views {
  circle, circle_of_two, first_join_ms, ms_left_in, play, save_ms, timer, view, warning,
  warning_text_in,
}

with scenarios, Process = FakeProcess.new(), Freezer = Freezes.new()

test "the schedule survives a power failure and a shutdown" {
  with_server(() => {
    _ = join_as_staff("teacher")
    _ = send("teacher", "load 0 {morning}\n")
    power_loss()
    start([])
    expect join_as_student("sam") == view(1, circle)

    since = checkpoint()
    send_sigterm()
    expect since.exit_codes() == [0] and checkpoint().at - since.at < 1_000
    start([])
    expect join_as_student("kit") == view(1, circle)
  })
}

test "a step's time keeps running while the server is down" {
  with_lesson(timed_morning, lesson => {
    power_loss()
    lesson.wait_until(5s)
    start([])
    lesson.wait_until(7s)
    expect join_as_student("sam") == view(1, circle, timer(1_000), warning(1, "Tidy up", 1_000))
  })
}

test "a changed time keeps running through a restart, whose first second takes no press" {
  with_watched_lesson(lesson_plan, lesson => {
    expect lesson.command(10s, "end_in 1 120") == "ok 2"
    power_loss()
    wait(10s)
    start([])
    _ = rejoin_as_student("sam")
    expect lesson.command(20.8s, each("advance 2", "end_in 2 60")) == "refused too_soon"
    expect lesson.view_on_joining(25s) == view(2, circle, timer(105_000))
    expect lesson.views_by(71s)
      == [view(2, circle, timer(60_000 - save_ms), warning(1, "One minute", 30_000 - save_ms))]
  })
}

test "a restart's first second takes a load, though it takes no advance" {
  with_watched_lesson(short_plan, lesson => {
    lesson.run_until(100s)
    lesson.restart_at(110s)
    expect lesson.command(110.5s, "advance 1\nload 1 {short_plan}") == "refused too_soon\nok 2"
    expect lesson.view_on_joining(120.5s) == view(2, circle_of_two, timer(590_000))
  })
}

test "a second server on the same data folder exits with 3, and the first goes on" {
  with_watched_lesson(short_plan, lesson => {
    expect run_command("--listen 127.0.0.1:8091 --data data").exit_code == 3
    expect lesson.view_on_joining(100s) == view(1, circle_of_two, timer(500_000))
  })
}

test "nothing more is saved once no timer is running, and one that ran out stays at zero" {
  with_watched_lesson(lesson_plan, lesson => {
    lesson.move_date(1s, -1h)
    (command, revision, shown) = each(
      ("pause 1", 2, view(2, circle, timer(598_000, paused: true))),
      ("end_in 1 40", 2, view(2, circle, timer(0))),
      ("end_in 1 40\nadvance 2", 3, view(3, play)),
    )
    expect lesson.command(2s, command).ends_with("ok {revision}")
    lesson.run_until(72s)
    write_count = count_writes_containing("Circle")
    lesson.run_until(200s)
    expect count_writes_containing("Circle") == write_count > 0
    lesson.restart_at(200s)
    expect lesson.view_on_joining(201s) == shown
  })
}

// ## Warnings

test "a restart ends the warning that was showing, and the next one comes on time" {
  with_lesson(timed_morning, lesson => {
    lesson.wait_until(3s)
    kill()
    start([])
    lesson.wait_until(4s)
    expect join_as_student("sam") == view(1, circle, timer(4_000))
    lesson.wait_until(5s)
    expect receive("sam")
      == view(1, circle, timer(3_000 - save_ms), warning(1, "Tidy up", 3_000 - save_ms))
  })
}

test "restarting with the date set back doesn't bring a warning back" {
  with_lesson(timed_morning, lesson => {
    // The power fails just before the last warning's expiry has been saved, or well after.
    (stopped_at, saved_ms) = each((8.001s, 5_000), (9.1s, 8_000))
    lesson.wait_until(stopped_at)
    power_loss()
    move_clock(each(-3s, -6s, -1h))
    start([])
    elapsed_ms = max(saved_ms + first_join_ms, lesson.elapsed_ms())
    expect join_as_student("sam") == view(1, circle, timer(max(8_000 - elapsed_ms, 0)))
    wait(9s)
    expect receive("sam") == ""
  })
}

test "a warning that expired while the server was down isn't shown again, whatever the date says" {
  with_lesson(timed_morning, lesson => {
    lesson.wait_until(7s)
    expect join_as_student("sam") == view(1, circle, timer(1_000), warning(1, "Tidy up", 1_000))
    power_loss()
    wait(10s)
    move_clock(each(-10s, -12s, -14s, -1h))
    start([])

    // The time resumes from the warning's start, unless the date says that more has passed.
    elapsed_ms = max(5_000 + first_join_ms, lesson.elapsed_ms())
    expect join_as_student("kit") == view(1, circle, timer(8_000 - elapsed_ms))
    wait(9s)
    expect receive("kit") == ""
  })
}

test "a device hears a warning once, whether the power fails before, during or after its save" {
  with_lesson(timed_morning, lesson => {
    _ = join_as_student("sam")
    set_disk_fault(:slow(1s), optional: true)
    lesson.wait_until(each(1.5s, 2.2s, 4.2s))
    heard = receive("sam")
    power_loss()
    set_disk_fault(:ok)
    move_clock(Duration.from_ms(2_500 - lesson.elapsed_ms()))
    start([])
    expect (heard + join_as_student("kit")).count("Snack soon") == 1
  })
}

// ## Time, when the date has changed

test "time spent down is counted in a step that began just after the date was set back" {
  with_punctual_server(() => {
    begin_day(morning)
    move_clock(-50s)
    _ = send("teacher", "load 1 {timed_morning}\n")
    kill()
    wait(9s)
    start([])
    expect join_as_student("sam") == view(2, circle, timer(0))
    wait(3s)
    expect receive("sam") == ""
  })
}

type DateMoveSeconds = Int where -120 <= it <= 120
type AwaySeconds = Int where 0 <= it <= 9

test "whatever the date did before a step began, a restart finds the step's true time" (
  move: DateMoveSeconds,
  down: AwaySeconds,
) {
  with_punctual_server(() => {
    begin_day(morning)
    move_clock(Duration.from_seconds(move))
    lesson = Lesson()
    _ = send("teacher", "load 1 {timed_morning}\n")
    kill()
    lesson.wait_until(Duration.from_seconds(down) + 200ms)
    start([])
    expect warning_text_in(join_as_student("sam")) == timed_morning_warning(down)
  })
}

test "with the date set back, a restart loses at most 30 seconds, and no view is sent for that" {
  with_watched_lesson(lesson_plan, lesson => {
    lesson.move_date(50s, -1h)
    expect lesson.views_by(399.5s).is_empty()
    lesson.run_until(400s)
    lesson.restart_at(400s)
    expect 189_000 <= ms_left_in(lesson.view_on_joining(411s)) <= 219_000
  })
}

test "with the date set back, a restart loses at most 30 seconds of the step that an undo finds" {
  with_watched_lesson(lesson_plan, lesson => {
    lesson.move_date(50s, -1h)
    expect lesson.command(100s, "advance 1") == "ok 2"
    lesson.run_until(520s)
    lesson.restart_at(520s)
    expect lesson.command(530s, "undo 2") == "ok 3"
    shown = lesson.view_on_joining(531s)
    expect shown.contains(circle) and 69_000 <= ms_left_in(shown) <= 99_000
  })
}

test "if the date is put right while the server is down, a restart finds the true time" {
  with_watched_lesson(lesson_plan, lesson => {
    lesson.move_date(50s, -1h)
    lesson.run_until(200s)
    kill()
    lesson.move_date(201s, 1h)
    lesson.wait_until(210s)
    start([])
    lesson.wait_until(211s)
    expect join_as_student("kit") == view(1, circle, timer(389_000))
  })
}

type Stop = kill | power_loss | sigterm

// A press advances from Circle, or undoes that. The date can be set back while the server is down.
type Mishap = press | date_set_back | date_put_right | restart(Stop, sets_date_back: Bool)

type QuietMs = Int where 2_000 <= it <= 95_000

test "whatever the date does, each restart loses at most 30 seconds of running time, and adds none" (
  mishaps: [(QuietMs, Mishap); 6],
  is_play_timed: Bool,
) {
  with_watched_lesson(if is_play_timed { timed_play_plan(900) } else { lesson_plan }, lesson => {
    var time = 0s, behind = 0s, revision = 1, may_lose = 0s
    for (quiet_ms, mishap) in mishaps {
      time += Duration.from_ms(quiet_ms)
      lesson.run_until(time)
      match mishap {
        :press => {
          command = if revision % 2 == 1 { "advance" } else { "undo" }
          expect lesson.command(time, "{command} {revision}") == "ok {revision + 1}"
          revision += 1
        }
        :date_set_back => {
          lesson.move_date(time, -1h)
          behind += 1h
        }
        :date_put_right => lesson.move_date(time, replace(edit behind, 0s))
        :restart(stop, sets_date_back) => {
          match stop {
            :kill => kill()
            :power_loss => power_loss()
            :sigterm => send_sigterm()
          }

          if sets_date_back {
            lesson.move_date(time, -1h)
            behind += 1h
          }

          start([])
          _ = rejoin_as_student("sam")
          may_lose += 30s
        }
      }
    }

    if revision % 2 == 0 {
      expect lesson.command(time + 2s, "undo {revision}").starts_with("ok")
    }

    true_left = 600s - (time + 3s)
    shown_left = Duration.from_ms(ms_left_in(lesson.view_on_joining(time + 3s)))
    expect true_left <= shown_left <= true_left + may_lose
  })
}
