// `end_in`, `extend`, `pause` and `resume`.
import unix { FakeProcess, Process }
import server/scenarios { kill, start }
import ./helpers/freezer { Freezer, Freezes }
import ./helpers/lesson { with_watched_lesson }
import ./helpers/schedules { lesson_plan }
import ./helpers/server {
  join_as_staff, join_as_student, last_words, rejoin_as_student, reply_to, with_server,
}
import ./helpers/views { circle, late_snack, play, save_ms, timer, view, warning }

with scenarios, Process = FakeProcess.new(), Freezer = Freezes.new()

test "a step that's ended early gives the warning for its new time at once, and the next in turn" {
  with_watched_lesson(lesson_plan, lesson => {
    expect lesson.command(100s, "end_in 1 120") == "ok 2"
    expect lesson.view_on_joining(300s) == view(2, circle, timer(0))
    expect lesson.views_by(301s) == [
      view(2, circle, timer(120_000 - save_ms), warning(0, "Two minutes", 30_000 - save_ms)),
      view(2, circle, timer(90_000 - save_ms)),
      view(2, circle, timer(60_000 - save_ms), warning(1, "One minute", 30_000 - save_ms)),
      view(2, circle, timer(30_000 - save_ms)),
    ]
  })
}

test "a warning for more than the new time left is skipped" {
  with_watched_lesson(lesson_plan, lesson => {
    expect lesson.command(100s, "end_in 1 110") == "ok 2"
    expect lesson.view_on_joining(105s) == view(2, circle, timer(105_000))
    expect lesson.views_by(151s) == [
      view(2, circle, timer(110_000 - save_ms)),
      view(2, circle, timer(60_000 - save_ms), warning(1, "One minute", 30_000 - save_ms)),
    ]
  })
}

test "a step with no planned length gives no warning until staff give it an end" {
  with_watched_lesson(lesson_plan, lesson => {
    expect lesson.command(2s, "advance 1") == "ok 2"
    expect lesson.command(100s, "end_in 2 60") == "ok 3"
    expect lesson.views_by(101s) == [
      view(2, play),
      view(3, play, timer(60_000 - save_ms), warning(0, "Tidy up", 30_000 - save_ms)),
    ]
  })
}

test "extending ends the warning that's showing, and gives it anew before the new end" {
  with_watched_lesson(lesson_plan, lesson => {
    expect lesson.views_by(485s)
      == [view(1, circle, timer(120_000 - save_ms), warning(0, "Two minutes", 30_000 - save_ms))]
    expect join_as_student("kit").contains("Two minutes")
    expect lesson.command(490s, "extend 1 300") == "ok 2"
    expect last_words("kit", "") == ""  // It hadn't confirmed the warning.
    expect lesson.views_by(779s) == [view(2, circle, timer(410_000 - save_ms))]
    expect lesson.views_by(781s)
      == [view(2, circle, timer(120_000 - save_ms), warning(0, "Two minutes", 30_000 - save_ms))]
    expect lesson.views_by(811s) == [view(2, circle, timer(90_000 - save_ms))]
  })
}

test "extending a step whose time has run out counts from zero" {
  with_watched_lesson(lesson_plan, lesson => {
    expect lesson.command(2s, "end_in 1 1") == "ok 2"
    expect lesson.command(50s, "extend 2 60") == "ok 3"
    expect lesson.views_by(51s) == [
      view(2, circle, timer(1_000 - save_ms)),
      view(3, circle, timer(60_000 - save_ms), warning(1, "One minute", 30_000 - save_ms)),
    ]
  })
}

test "a step can be extended to a day, and no further" {
  with_watched_lesson(lesson_plan, lesson => {
    expect lesson.command(0.5s, "extend 1 86400") == "refused over_a_day"
    expect lesson.command(9.999s, "extend 1 85810") == "refused over_a_day"
    expect lesson.command(11s, "extend 1 85811") == "ok 2"
    expect lesson.views_by(12s) == [view(2, circle, timer(86_400_000 - save_ms))]
  })
}

test "a pause ends its warning for good, and keeps its time through a restart" {
  with_watched_lesson(lesson_plan, lesson => {
    expect lesson.command(490s, "pause 1") == "ok 2"
    expect lesson.views_by(491s) == [
      view(1, circle, timer(120_000 - save_ms), warning(0, "Two minutes", 30_000 - save_ms)),
      view(2, circle, timer(110_000, paused: true)),
    ]
    kill()
    start([])
    expect rejoin_as_student("sam") == view(2, circle, timer(110_000, paused: true))
    expect lesson.view_on_joining(1_000s) == view(2, circle, timer(110_000, paused: true))
    expect lesson.command(1_001s, "pause 2") == "refused already_paused"
    expect lesson.command(1_010s, "resume 2") == "ok 3"
    expect lesson.views_by(1_061s) == [
      view(3, circle, timer(110_000 - save_ms)),
      view(3, circle, timer(60_000 - save_ms), warning(1, "One minute", 30_000 - save_ms)),
    ]
  })
}

test "a step that's extended while paused stays paused, and warns on resuming" {
  with_watched_lesson(lesson_plan, lesson => {
    _ = lesson.views_by(699s)
    expect lesson.command(700s, "pause 1") == "ok 2"
    expect lesson.command(710s, "extend 2 120") == "ok 3"
    expect lesson.command(720s, "resume 3") == "ok 4"
    expect lesson.views_by(721s) == [
      view(2, circle, timer(0, paused: true)),
      view(3, circle, timer(120_000, paused: true)),
      view(4, circle, timer(120_000 - save_ms), warning(0, "Two minutes", 30_000 - save_ms)),
    ]
  })
}

test "advancing during a pause begins the next step with its own planned time, if it has any" {
  with_watched_lesson(lesson_plan, lesson => {
    expect lesson.command(10s, "pause 1") == "ok 2"
    expect lesson.command(20s, "advance 2") == "ok 3"
    expect lesson.command(29s, "extend 3 60\npause 3\nresume 3").lines() == ["refused no_timer"; 3]
    expect lesson.command(30s, "end_in 3 60") == "ok 4"
    expect lesson.command(40s, "advance 4") == "ok 5"
    expect lesson.views_by(41s) == [
      view(2, circle, timer(590_000, paused: true)),
      view(3, play),
      view(4, play, timer(60_000 - save_ms), warning(0, "Tidy up", 30_000 - save_ms)),
      view(5, late_snack, timer(300_000 - save_ms)),
    ]
  })
}

test "a load or a new end also ends a pause" {
  with_watched_lesson(lesson_plan, lesson => {
    expect lesson.command(10s, "pause 1") == "ok 2"
    (command, ms_left) = each(("load 2 {lesson_plan}", 600_000), ("end_in 2 200", 200_000))
    expect lesson.command(20s, command) == "ok 3"
    expect lesson.views_by(21s)
      == [view(2, circle, timer(590_000, paused: true)), view(3, circle, timer(ms_left - save_ms))]
  })
}

test "a change of time that fails changes nothing" {
  with_watched_lesson(lesson_plan, lesson => {
    expect lesson.command(8s, each("end_in 1 0", "extend 7 86401")).starts_with("invalid \"")
    expect lesson.command(8.2s, "extend 1 85900") == "refused over_a_day"
    expect lesson.command(8.4s, "resume 1") == "refused not_paused"
    expect lesson.command(8.6s, "end_in 1 soon") == "bye bad_line"
    expect last_words("sam", "pause 1\n") == "bye not_allowed\n"
    expect lesson.view_on_joining(10s) == view(1, circle, timer(590_000))
  })
}

test "a change of time waits for its revision's first second, and an advance for its step's" {
  with_watched_lesson(lesson_plan, lesson => {
    expect lesson.command(0.9s, "end_in 1 300") == "refused too_soon"
    expect lesson.command(1.002s, "end_in 1 300") == "ok 2"
    expect lesson.command(2.003s, "end_in 2 200") == "refused too_soon"
    expect lesson.command(2.2s, "end_in 2 200\nadvance 2\nadvance 3") == "ok 3\nrefused stale\nok 4"
    expect lesson.command(2.5s, "advance 4\nend_in 4 60") == "refused too_soon\nrefused too_soon"
    expect lesson.views_by(3s) == [view(2, circle, timer(300_000 - save_ms)), view(4, play)]
  })
}

test "a change of time needs a schedule, the current revision and seconds that are in range" {
  with_server(() => {
    _ = join_as_staff("teacher")
    expect reply_to("teacher", "end_in 1 0") == `invalid "seconds has to be from 1 to 86400"`
    expect reply_to("teacher", "end_in {each("1", "9".repeat(30))} 60") == "refused stale"
    command = each("end_in 0 60", "extend 0 60", "pause 0", "resume 0")
    expect reply_to("teacher", command) == "refused no_schedule"
  })
}
