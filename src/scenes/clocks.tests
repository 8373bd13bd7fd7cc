// A running server whose date is changed, whose machine sleeps, or which is frozen.
import unix { FakeProcess, Process }
import server/scenarios { close, move_clock, power_loss, start, wait }
import ./helpers/freezer { Freezer, Freezes }
import ./helpers/lesson { with_lesson, with_watched_lesson }
import ./helpers/schedules { lesson_plan, timed_morning, timed_morning_warning }
import ./helpers/server { join_as_staff, join_as_student, put_machine_to_sleep, receive, send }
import ./helpers/views { circle, ms_left_in, save_ms, timer, view, warning, warning_text_in }

with scenarios, Process = FakeProcess.new(), Freezer = Freezes.new()

// ## The date

test "setting the date back doesn't bring a warning back" {
  with_lesson(timed_morning, lesson => {
    lesson.wait_until(9s)
    move_clock(-6s)
    expect join_as_student("sam") == view(1, circle, timer(0))
  })
}

test "warnings that the date has jumped past aren't shown" {
  with_lesson(timed_morning, lesson => {
    _ = join_as_student("sam")
    move_clock(1h)
    lesson.wait_until(9s)
    expect receive("sam") == ""
  })
}

test "a warning that the date has jumped past is taken down within a second" {
  with_lesson(timed_morning, lesson => {
    lesson.wait_until(2.1s)
    expect join_as_student("sam") == view(1, circle, timer(5_900), warning(0, "Snack soon", 2_900))
    _ = send("sam", "seen 1 0\n")
    move_clock(1h)
    wait(800ms)
    expect receive("sam") == view(1, circle, timer(0))
  })
}

test "a paused step keeps exactly its time, whatever the date does" {
  with_watched_lesson(lesson_plan, lesson => {
    expect lesson.command(10.123s, "pause 1") == "ok 2"
    move_clock(each(-24h, -5s, 5s, 24h))
    if each(true, false) {
      power_loss()
      start([])
    }

    wait(2s)
    expect join_as_staff("aide") == view(2, circle, timer(589_877, paused: true))
    expect send("aide", "resume 2\n") == "ok 3\n" + view(3, circle, timer(589_877 - save_ms))
  })
}

// ## Sleep

test "a warning that expired while the machine was asleep is gone, even if the date was set back" {
  with_lesson(timed_morning, lesson => {
    lesson.wait_until(3s)
    expect join_as_student("sam") == view(1, circle, timer(5_000), warning(0, "Snack soon", 2_000))
    close("sam")
    move_clock(-1h)
    put_machine_to_sleep(10m)
    expect join_as_student("sam") == view(1, circle, timer(0))
  })
}

type SetBackSeconds = Int where 0 <= it <= 7_200
type SpellSeconds = Int where 0 <= it <= 3
type Happening = awake(SpellSeconds) | asleep(SpellSeconds) | date_set_back(SetBackSeconds)

test "a step's time is all that has passed, awake or asleep, however the date is set back" (
  happenings: [Happening; 5],
) {
  with_lesson(timed_morning, _ => {
    var seconds = 0
    for index, happening in happenings {
      match happening {
        :awake(spell) => {
          wait(Duration.from_seconds(spell))
          seconds += spell
        }
        :asleep(spell) => {
          put_machine_to_sleep(Duration.from_seconds(spell))
          seconds += spell
        }
        :date_set_back(by) => move_clock(Duration.from_seconds(-by))
      }

      // All of these looks take less than a second together.
      expect warning_text_in(join_as_student("sam-{index}")) == timed_morning_warning(seconds)
    }
  })
}

// ## Freezes

test "a freeze among a device's pings counts once" {
  with_watched_lesson(lesson_plan, lesson => {
    _ = lesson.freeze_during(each(0..8), 0s, () => {
      for _ in 0..3 { expect send("sam", "ping\n") == "pong\n" }
    })

    expect lesson.view_on_joining(30s) == view(1, circle, timer(570_000))
    expect lesson.views_by(479s).is_empty()
    expect lesson.views_by(481s)
      == [view(1, circle, timer(120_000 - save_ms), warning(0, "Two minutes", 30_000 - save_ms))]
  })
}

// No command reads the clocks this often.
const max_readings = 24

// Staff send `before` at 5 s, `command` at 10 s and `after` at 25 s. A command takes effect either
// before a freeze or after it, and the last two columns give the seconds left at 30 s for each.
table Interruption | before: Str | command: Str   | after: Str | if_before: Int | if_after: Int {
  ping             | "ping"      | "ping"         | "ping"     | 570            | 570
  undone_advance   | "ping"      | "advance 1"    | "undo 2"   | 570            | 570
  undo             | "advance 1" | "undo 2"       | "ping"     | 570            | 570
  extend           | "ping"      | "extend 1 60"  | "ping"     | 630            | 630
  end_in           | "ping"      | "end_in 1 200" | "ping"     | 180            | 192
  pause            | "ping"      | "pause 1"      | "ping"     | 590            | 578
  resume           | "pause 1"   | "resume 2"     | "ping"     | 575            | 587
  advance          | "advance 1" | "advance 2"    | "ping"     | 280            | 292
  load             | "ping"      | "load 1 #"     | "ping"     | 580            | 592
}

test "a freeze at any instant of any command counts once, even if the date is set back in it" {
  set_time_limit(120s)
  with_watched_lesson(lesson_plan, lesson => {
    case = each(Interruption.all)
    readings = each(0..=max_readings)
    date_set_back = each(0s, 1h)
    _ = lesson.command(5s, case.before)
    _ = join_as_staff("aide")
    was_during = lesson.freeze_during(readings, date_set_back, () => {
      _ = send("aide", case.command.replace("#", lesson_plan) + "\n")
    })

    expect readings < max_readings or not was_during

    _ = lesson.command(25s, case.after)
    ms_left = ms_left_in(lesson.view_on_joining(30s))
    expect ms_left == case.if_before * 1_000 or ms_left == case.if_after * 1_000

    // What was saved has to be right too, as long as the date can say how long the server was down.
    if date_set_back > 0s { return }
    lesson.restart_at(31s)
    expect ms_left_in(lesson.view_on_joining(35s))
      == ms_left - if case is :pause { 0 } else { 5_000 }
  })
}
