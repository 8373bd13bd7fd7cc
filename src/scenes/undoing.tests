// Taking back an advance.
import unix { FakeProcess, Process }
import server/scenarios { move_clock, power_loss, set_disk_fault, start, wait }
import ./helpers/days { begin_day }
import ./helpers/freezer { Freezer, Freezes }
import ./helpers/lesson { Lesson, with_lesson, with_watched_lesson }
import ./helpers/schedules { morning, short_plan, timed_play_plan, undo_plan }
import ./helpers/server {
  join_as_staff, join_as_student, last_words, put_machine_to_sleep, receive, reply_to, send,
  staff_token, with_server,
}
import ./helpers/views {
  circle, circle_of_two, first_join_ms, late_snack, play, save_ms, timer, view, warning,
}

with scenarios, Process = FakeProcess.new(), Freezer = Freezes.new()

test "an undo finds the earlier step's time still running, and its warnings come on time" {
  with_watched_lesson(undo_plan, lesson => {
    expect lesson.command(100s, "advance 1") == "ok 2"
    expect lesson.command(110s, "undo 2") == "ok 3"
    expect lesson.views_by(479s) == [view(2, play), view(3, circle, timer(490_000 - save_ms))]
    expect lesson.views_by(481s)
      == [view(3, circle, timer(120_000 - save_ms), warning(0, "Two minutes", 30_000 - save_ms))]
    expect lesson.views_by(511s) == [view(3, circle, timer(90_000 - save_ms))]  // It wasn't reset.
  })
}

test "after an undo, a warning that came due since the advance shows for what's left of it" {
  with_watched_lesson(undo_plan, lesson => {
    expect lesson.command(470s, "advance 1") == "ok 2"
    expect lesson.command(490s, "undo 2") == "ok 3"
    expect lesson.views_by(541s) == [
      view(2, play),
      view(3, circle, timer(110_000 - save_ms), warning(0, "Two minutes", 20_000 - save_ms)),
      view(3, circle, timer(90_000 - save_ms)),
      view(3, circle, timer(60_000 - save_ms), warning(1, "One minute", 30_000 - save_ms)),
    ]
  })
}

test "after an undo, a warning that passed since the advance isn't shown" {
  with_watched_lesson(undo_plan, lesson => {
    expect lesson.command(470s, "advance 1") == "ok 2"
    expect lesson.command(520s, "undo 2") == "ok 3"
    expect lesson.views_by(541s) == [
      view(2, play),
      view(3, circle, timer(80_000 - save_ms)),
      view(3, circle, timer(60_000 - save_ms), warning(1, "One minute", 30_000 - save_ms)),
    ]
  })
}

test "an undo has no deadline, even once the earlier step's time has run out" {
  with_watched_lesson(undo_plan, lesson => {
    expect lesson.command(470s, "advance 1") == "ok 2"
    expect lesson.command(700s, "undo 2") == "ok 3"
    expect lesson.views_by(740s) == [view(2, play), view(3, circle, timer(0))]
  })
}

test "an undo doesn't bring back the warning that the advance took down" {
  with_watched_lesson(undo_plan, lesson => {
    expect lesson.command(485s, "advance 1") == "ok 2"
    expect lesson.views_by(486s) == [
      view(1, circle, timer(120_000 - save_ms), warning(0, "Two minutes", 30_000 - save_ms)),
      view(2, play),
    ]
    if each(true, false) { lesson.restart_at(487s) }
    expect lesson.command(490s, "undo 2") == "ok 3"
    expect lesson.view_on_joining(495s) == view(3, circle, timer(105_000))
    expect lesson.views_by(496s) == [view(3, circle, timer(110_000 - save_ms))]
    if each(true, false) { lesson.restart_at(497s) }
    expect lesson.view_on_joining(500s) == view(3, circle, timer(100_000))
    expect lesson.views_by(541s)
      == [view(3, circle, timer(60_000 - save_ms), warning(1, "One minute", 30_000 - save_ms))]
  })
}

test "an undo finds a paused step still paused, with the same time left" {
  with_watched_lesson(undo_plan, lesson => {
    expect lesson.command(100s, "pause 1") == "ok 2"
    expect lesson.command(110s, "advance 2") == "ok 3"
    expect lesson.command(200s, "undo 3") == "ok 4"
    expect lesson.command(210s, "resume 4") == "ok 5"
    expect lesson.views_by(591s) == [
      view(2, circle, timer(500_000, paused: true)),
      view(3, play),
      view(4, circle, timer(500_000, paused: true)),
      view(5, circle, timer(500_000 - save_ms)),
      view(5, circle, timer(120_000 - save_ms), warning(0, "Two minutes", 30_000 - save_ms)),
    ]
  })
}

test "an undo finds a step that was extended while paused, and its warning waits for the resume" {
  with_watched_lesson(short_plan, lesson => {
    expect lesson.command(700s, "pause 1") == "ok 2"
    expect lesson.command(710s, "extend 2 120") == "ok 3"
    expect lesson.command(720s, "advance 3") == "ok 4"
    expect lesson.command(730s, "undo 4") == "ok 5"
    expect lesson.view_on_joining(735s) == view(5, circle_of_two, timer(120_000, paused: true))
    expect lesson.command(740s, "resume 5") == "ok 6"
    expect lesson.view_on_joining(745s)
      == view(6, circle_of_two, timer(115_000), warning(0, "Two minutes", 25_000))
  })
}

test "an undo keeps the end that staff gave, through a restart before it and one after" {
  with_watched_lesson(undo_plan, lesson => {
    expect lesson.command(100s, "end_in 1 200") == "ok 2"
    expect lesson.command(110s, "advance 2") == "ok 3"
    expect lesson.views_by(120s) == [view(2, circle, timer(200_000 - save_ms)), view(3, play)]
    lesson.restart_at(130s)
    expect lesson.command(130.5s, "undo 3") == "refused too_soon"
    expect lesson.view_on_joining(131s) == view(3, play)
    expect lesson.command(150s, "undo 3") == "ok 4"
    expect lesson.views_by(159s) == [view(4, circle, timer(150_000 - save_ms))]
    lesson.restart_at(160s)
    expect lesson.view_on_joining(170s) == view(4, circle, timer(130_000))
    expect lesson.views_by(181s)
      == [view(4, circle, timer(120_000 - save_ms), warning(0, "Two minutes", 30_000 - save_ms))]
  })
}

test "an undo ends the mistaken step's warning, goes back once, and lets that step begin afresh" {
  with_watched_lesson(undo_plan, lesson => {
    expect lesson.command(10s, "advance 1") == "ok 2"
    expect lesson.command(20s, "advance 2") == "ok 3"
    expect lesson.views_by(29s) == [view(2, play), view(3, late_snack, timer(300_000 - save_ms))]
    wash_hands = warning(0, "Wash hands", 30_000 - save_ms)
    expect lesson.views_by(31s) == [view(3, late_snack, timer(290_000 - save_ms), wash_hands)]
    expect join_as_student("kit").contains("Wash hands")
    expect lesson.command(35s, "undo 3") == "ok 4"
    expect last_words("kit", "") == ""  // It hadn't confirmed the warning.
    expect lesson.command(40s, "undo 4") == "refused nothing_to_undo"
    expect lesson.command(50s, "advance 4") == "ok 5"
    expect lesson.views_by(61s) == [
      view(4, play),
      view(5, late_snack, timer(300_000 - save_ms)),
      view(5, late_snack, timer(290_000 - save_ms), wash_hands),
    ]
  })
}

test "only an advance can be undone, and only by staff" {
  with_watched_lesson(undo_plan, lesson => {
    expect lesson.command(10s, "undo 1") == "refused nothing_to_undo"
    expect lesson.command(20s, "advance 1") == "ok 2"
    expect lesson.command(30s, "end_in 2 90") == "ok 3"
    expect lesson.command(40s, "undo 3") == "refused nothing_to_undo"
    expect lesson.command(40.2s, "undo") == "bye bad_line"
    expect last_words("sam", "undo 3\n") == "bye not_allowed\n"
    expect lesson.view_on_joining(41s) == view(3, play, timer(79_000))
  })
}

test "an undo needs the current revision, a schedule, and no load since the advance" {
  with_server(() => {
    _ = join_as_staff("aide")
    expect reply_to("aide", "undo 1\nundo 0") == "refused stale\nrefused no_schedule"
    begin_day(morning)
    wait(1s)
    expect reply_to("teacher", "advance 1\nload 2 {morning}\nundo 2\nundo 3")
      == "ok 2\nok 3\nrefused stale\nrefused nothing_to_undo"
  })
}

// ## With a restart or a wrong date

test "a restart ends a warning that an undo showed, whatever the date says" {
  with_watched_lesson(undo_plan, lesson => {
    expect lesson.command(470s, "advance 1") == "ok 2"
    expect lesson.views_by(475s) == [view(2, play)]
    lesson.restart_at(485s)
    expect lesson.command(490s, "undo 2") == "ok 3"
    expect lesson.views_by(491s)
      == [view(3, circle, timer(110_000 - save_ms), warning(0, "Two minutes", 20_000 - save_ms))]
    power_loss()
    move_clock(each(0s, -15s, -1h))
    start([])
    elapsed_ms = max(490_000 + first_join_ms, lesson.elapsed_ms())
    expect join_as_student("kit") == view(3, circle, timer(600_000 - elapsed_ms))
    wait(12s)
    expect receive("kit") == ""
  })
}

test "a restart that ends the mistaken step's warning hides none of the earlier step's" {
  with_watched_lesson(timed_play_plan(70), lesson => {
    expect lesson.command(100s, "advance 1") == "ok 2"
    expect lesson.views_by(111s).last()
      == view(2, play, timer(60_000 - save_ms), warning(0, "Tidy up", 30_000 - save_ms))
    lesson.run_until(115s)
    lesson.restart_at(115s)
    expect lesson.command(120s, "undo 2") == "ok 3"
    expect lesson.view_on_joining(485s)
      == view(3, circle, timer(115_000), warning(0, "Two minutes", 25_000))
  })
}

test "with the date set back, a restart resumes the earlier step from the latest save" {
  with_watched_lesson(timed_play_plan(70), lesson => {
    expect lesson.command(100s, "advance 1") == "ok 2"
    (stopped_at, saved_ms) = each((105s, 100_000), (115s, 110_000))  // Play warns at 110 s.
    lesson.run_until(stopped_at)
    power_loss()
    move_clock(-1h)
    start([])
    after_restart = Lesson()
    wait(2s)
    expect reply_to("aide", "staff {staff_token}\nundo 2") == "ok 3"
    after_restart.wait_until(5s)
    expect join_as_student("kit") == view(3, circle, timer(595_000 - saved_ms - first_join_ms))
  })
}

// The date is set back, or put right again, before the advance, before the undo and after it.
test "an undone advance neither gives nor takes time, however slow the disk or wrong the date" {
  with_lesson(undo_plan, lesson => {
    set_disk_fault(:slow(each(1ms, 1.5s)))
    var behind = 0s
    for turn, command in ["advance 1", "undo 2", "ping"] {
      wait(4s)
      was_behind = replace(edit behind, each(0s, 1h))
      move_clock(was_behind - behind)
      if turn == 1 { put_machine_to_sleep(20s) }
      _ = send("tablet-{turn}", "staff {staff_token}\n{command}\n")
    }

    elapsed_ms = lesson.elapsed_ms() + behind.ms()
    expect join_as_student("sam") == view(3, circle, timer(600_000 - elapsed_ms))
  })
}

test "a date that jumps forward before an undo moves the earlier step's time too" {
  with_watched_lesson(undo_plan, lesson => {
    expect lesson.command(10s, "advance 1") == "ok 2"
    move_clock(100s)
    _ = send("sam", "ping\n")
    move_clock(-100s)  // Setting it back again doesn't rewind that.
    expect lesson.command(20s, "undo 2") == "ok 3"
    expect lesson.view_on_joining(21s) == view(3, circle, timer(479_000))
  })
}

test "an undo finds a paused step's time left, after a change of date and a restart" {
  with_watched_lesson(short_plan, lesson => {
    expect lesson.command(100s, "pause 1") == "ok 2"
    expect lesson.command(110s, "advance 2") == "ok 3"
    lesson.move_date(115s, each(1h, -1h))
    lesson.run_until(120s)
    lesson.restart_at(130s)
    expect lesson.command(140s, "undo 3") == "ok 4"
    expect lesson.view_on_joining(145s) == view(4, circle_of_two, timer(500_000, paused: true))
  })
}
