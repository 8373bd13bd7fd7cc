// These tests run the real main on a simulated network, disk and clock.
import tasks
import unix { FakeProcess, Process }
import server/scenarios { kill, move_clock, power_loss, set_disk_fault, start, wait, write_bytes }
import ./scenes/helpers/days { begin_day }
import ./scenes/helpers/freezer { Freezer, Freezes }
import ./scenes/helpers/lesson { Lesson, with_lesson, with_watched_lesson }
import ./scenes/helpers/schedules { morning, timed_play_plan, undo_plan }
import ./scenes/helpers/server {
  classmate_token, join_as_staff, join_as_student, last_words, put_machine_to_sleep, receive,
  reply_to, send, staff_token, student_token, with_punctual_server, with_server,
}
import ./scenes/helpers/views {
  circle, empty_view, first_join_ms, late_snack, play, save_ms, timer, view, warning,
}

with scenarios, Process = FakeProcess.new(), Freezer = Freezes.new()

// ## Undoing an advance

test "an undo finds the earlier step's time still running, and its warnings come on time" {
  with_watched_lesson(undo_plan, lesson => {
    expect lesson.command(100s, "advance 1") == "ok 2"
    expect lesson.command(110s, "undo 2") == "ok 3"
    expect lesson.views_by(479s) == [view(2, play), view(3, circle, timer(490_000 - save_ms))]
    expect lesson.views_by(481s)
      == [view(3, circle, timer(120_000 - save_ms), warning(0, "Two minutes", 30_000 - save_ms))]
    expect lesson.views_by(511s) == [view(3, circle, timer(90_000 - save_ms))]  // It wasn't reset.
  })
}

test "after an undo, a warning that came due since the advance shows for what's left of it" {
  with_watched_lesson(undo_plan, lesson => {
    expect lesson.command(470s, "advance 1") == "ok 2"
    expect lesson.command(490s, "undo 2") == "ok 3"
    expect lesson.views_by(541s) == [
      view(2, play),
      view(3, circle, timer(110_000 - save_ms), warning(0, "Two minutes", 20_000 - save_ms)),
      view(3, circle, timer(90_000 - save_ms)),
      view(3, circle, timer(60_000 - save_ms), warning(1, "One minute", 30_000 - save_ms)),
    ]
  })
}

test "after an undo, a warning that passed since the advance isn't shown" {
  with_watched_lesson(undo_plan, lesson => {
    expect lesson.command(470s, "advance 1") == "ok 2"
    expect lesson.command(520s, "undo 2") == "ok 3"
    expect lesson.views_by(541s) == [
      view(2, play),
      view(3, circle, timer(80_000 - save_ms)),
      view(3, circle, timer(60_000 - save_ms), warning(1, "One minute", 30_000 - save_ms)),
    ]
  })
}

test "an undo has no deadline, even once the earlier step's time has run out" {
  with_watched_lesson(undo_plan, lesson => {
    expect lesson.command(470s, "advance 1") == "ok 2"
    expect lesson.command(700s, "undo 2") == "ok 3"
    expect lesson.views_by(740s) == [view(2, play), view(3, circle, timer(0))]
  })
}

test "an undo doesn't bring back the warning that the advance took down" {
  with_watched_lesson(undo_plan, lesson => {
    expect lesson.command(485s, "advance 1") == "ok 2"
    expect lesson.views_by(486s) == [
      view(1, circle, timer(120_000 - save_ms), warning(0, "Two minutes", 30_000 - save_ms)),
      view(2, play),
    ]
    if each(true, false) { lesson.restart_at(487s) }
    expect lesson.command(490s, "undo 2") == "ok 3"
    expect lesson.view_on_joining(495s) == view(3, circle, timer(105_000))
    expect lesson.views_by(496s) == [view(3, circle, timer(110_000 - save_ms))]
    if each(true, false) { lesson.restart_at(497s) }
    expect lesson.view_on_joining(500s) == view(3, circle, timer(100_000))
    expect lesson.views_by(541s)
      == [view(3, circle, timer(60_000 - save_ms), warning(1, "One minute", 30_000 - save_ms))]
  })
}

test "an undo finds a paused step still paused, with the same time left" {
  with_watched_lesson(undo_plan, lesson => {
    expect lesson.command(100s, "pause 1") == "ok 2"
    expect lesson.command(110s, "advance 2") == "ok 3"
    expect lesson.command(200s, "undo 3") == "ok 4"
    expect lesson.command(210s, "resume 4") == "ok 5"
    expect lesson.views_by(591s) == [
      view(2, circle, timer(500_000, paused: true)),
      view(3, play),
      view(4, circle, timer(500_000, paused: true)),
      view(5, circle, timer(500_000 - save_ms)),
      view(5, circle, timer(120_000 - save_ms), warning(0, "Two minutes", 30_000 - save_ms)),
    ]
  })
}

test "an undo keeps the end that staff gave, through a restart before it and one after" {
  with_watched_lesson(undo_plan, lesson => {
    expect lesson.command(100s, "end_in 1 200") == "ok 2"
    expect lesson.command(110s, "advance 2") == "ok 3"
    expect lesson.views_by(120s) == [view(2, circle, timer(200_000 - save_ms)), view(3, play)]
    lesson.restart_at(130s)
    expect lesson.command(130.5s, "undo 3") == "refused too_soon"
    expect lesson.view_on_joining(131s) == view(3, play)
    expect lesson.command(150s, "undo 3") == "ok 4"
    expect lesson.views_by(159s) == [view(4, circle, timer(150_000 - save_ms))]
    lesson.restart_at(160s)
    expect lesson.view_on_joining(170s) == view(4, circle, timer(130_000))
    expect lesson.views_by(181s)
      == [view(4, circle, timer(120_000 - save_ms), warning(0, "Two minutes", 30_000 - save_ms))]
  })
}

test "an undo ends the mistaken step's warning, goes back once, and lets that step begin afresh" {
  with_watched_lesson(undo_plan, lesson => {
    expect lesson.command(10s, "advance 1") == "ok 2"
    expect lesson.command(20s, "advance 2") == "ok 3"
    expect lesson.views_by(29s) == [view(2, play), view(3, late_snack, timer(300_000 - save_ms))]
    wash_hands = warning(0, "Wash hands", 30_000 - save_ms)
    expect lesson.views_by(31s) == [view(3, late_snack, timer(290_000 - save_ms), wash_hands)]
    expect join_as_student("kit").contains("Wash hands")
    expect lesson.command(35s, "undo 3") == "ok 4"
    expect last_words("kit", "") == ""  // It hadn't confirmed the warning.
    expect lesson.command(40s, "undo 4") == "refused nothing_to_undo"
    expect lesson.command(50s, "advance 4") == "ok 5"
    expect lesson.views_by(61s) == [
      view(4, play),
      view(5, late_snack, timer(300_000 - save_ms)),
      view(5, late_snack, timer(290_000 - save_ms), wash_hands),
    ]
  })
}

test "only an advance can be undone, and only by staff" {
  with_watched_lesson(undo_plan, lesson => {
    expect lesson.command(10s, "undo 1") == "refused nothing_to_undo"
    expect lesson.command(20s, "advance 1") == "ok 2"
    expect lesson.command(30s, "end_in 2 90") == "ok 3"
    expect lesson.command(40s, "undo 3") == "refused nothing_to_undo"
    expect lesson.command(40.2s, "undo") == "bye bad_line"
    expect last_words("sam", "undo 3\n") == "bye not_allowed\n"
    expect lesson.view_on_joining(41s) == view(3, play, timer(79_000))
  })
}

test "an undo needs the current revision, a schedule, and no load since the advance" {
  with_server(() => {
    _ = join_as_staff("aide")
    expect reply_to("aide", "undo 1\nundo 0") == "refused stale\nrefused no_schedule"
    begin_day(morning)
    wait(1s)
    expect reply_to("teacher", "advance 1\nload 2 {morning}\nundo 2\nundo 3")
      == "ok 2\nok 3\nrefused stale\nrefused nothing_to_undo"
  })
}

test "a restart ends a warning that an undo showed, whatever the date says" {
  with_watched_lesson(undo_plan, lesson => {
    expect lesson.command(470s, "advance 1") == "ok 2"
    expect lesson.views_by(475s) == [view(2, play)]
    lesson.restart_at(485s)
    expect lesson.command(490s, "undo 2") == "ok 3"
    expect lesson.views_by(491s)
      == [view(3, circle, timer(110_000 - save_ms), warning(0, "Two minutes", 20_000 - save_ms))]
    power_loss()
    move_clock(each(0s, -15s, -1h))
    start([])
    elapsed_ms = max(490_000 + first_join_ms, lesson.elapsed_ms())
    expect join_as_student("kit") == view(3, circle, timer(600_000 - elapsed_ms))
    wait(12s)
    expect receive("kit") == ""
  })
}

test "a restart that ends the mistaken step's warning hides none of the earlier step's" {
  with_watched_lesson(timed_play_plan(70), lesson => {
    expect lesson.command(100s, "advance 1") == "ok 2"
    expect lesson.views_by(111s).last()
      == view(2, play, timer(60_000 - save_ms), warning(0, "Tidy up", 30_000 - save_ms))
    lesson.run_until(115s)
    lesson.restart_at(115s)
    expect lesson.command(120s, "undo 2") == "ok 3"
    expect lesson.view_on_joining(485s)
      == view(3, circle, timer(115_000), warning(0, "Two minutes", 25_000))
  })
}

test "with the date set back, a restart resumes the earlier step from the latest save" {
  with_watched_lesson(timed_play_plan(70), lesson => {
    expect lesson.command(100s, "advance 1") == "ok 2"
    (stopped_at, saved_ms) = each((105s, 100_000), (115s, 110_000))  // Play warns at 110 s.
    lesson.run_until(stopped_at)
    power_loss()
    move_clock(-1h)
    start([])
    after_restart = Lesson()
    wait(2s)
    expect reply_to("aide", "staff {staff_token}\nundo 2") == "ok 3"
    after_restart.wait_until(5s)
    expect join_as_student("kit") == view(3, circle, timer(595_000 - saved_ms - first_join_ms))
  })
}

// The date is set back, or put right again, before the advance, before the undo and after it.
test "an undone advance neither gives nor takes time, however slow the disk or wrong the date" {
  with_lesson(undo_plan, lesson => {
    set_disk_fault(:slow(each(1ms, 1.5s)))
    var behind = 0s
    for turn, command in ["advance 1", "undo 2", "ping"] {
      wait(4s)
      was_behind = replace(edit behind, each(0s, 1h))
      move_clock(was_behind - behind)
      if turn == 1 { put_machine_to_sleep(20s) }
      _ = send("tablet-{turn}", "staff {staff_token}\n{command}\n")
    }

    elapsed_ms = lesson.elapsed_ms() + behind.ms()
    expect join_as_student("sam") == view(3, circle, timer(600_000 - elapsed_ms))
  })
}

test "a date that jumps forward before an undo moves the earlier step's time too" {
  with_watched_lesson(undo_plan, lesson => {
    expect lesson.command(10s, "advance 1") == "ok 2"
    move_clock(100s)
    _ = send("sam", "ping\n")
    move_clock(-100s)  // Setting it back again doesn't rewind that.
    expect lesson.command(20s, "undo 2") == "ok 3"
    expect lesson.view_on_joining(21s) == view(3, circle, timer(479_000))
  })
}

// ## Clients that misbehave

test "a client that pings stays connected, and a silent one is dropped" {
  with_server(() => {
    for name in ["sam", "kit"] { _ = join_as_student(name) }
    for _ in 0..4 {
      wait(5s)
      expect send("sam", "ping\n") == "pong\n"
    }

    expect last_words("kit", "") == ""
  })
}

test "a client has five seconds to sign in, however it spends them" {
  with_server(() => {
    for _ in 0..4 { expect not write_bytes("stranger", "s", 1s).is_closed() }

    wait(1.5s)
    expect last_words("stranger", "") == ""
  })
}

// A scene connects at once, and each line takes 1 ms to arrive.
test "a client can sign in until just before its five seconds are up" {
  with_punctual_server(() => {
    lesson = Lesson()
    _ = receive("sam")
    (sent_at, reply) = each((4.998s, empty_view), (4.999s, ""))
    lesson.wait_until(sent_at)
    expect join_as_student("sam") == reply
  })
}

test "a client can be silent for just under 15 seconds" {
  with_punctual_server(() => {
    lesson = Lesson()
    _ = join_as_student("sam")
    (silence, reply) = each((14.999s, "pong\n"), (15.001s, ""))
    lesson.wait_until(silence)
    expect send("sam", "ping\n") == reply
  })
}

test "a client that stops reading is dropped, and holds nobody else up" {
  with_server(() => {
    _ = join_as_student("sam")
    _ = join_as_staff("teacher")
    schedule = morning.replace("circle.png", "x".repeat(1_000))
    for revision in 0..130 {
      expect send("teacher", "load {revision} {schedule}\n").starts_with("ok ")
    }

    expect not last_words("sam", "").contains(`"revision":130`)
  })
}

test "strangers can't keep the class out" {
  with_server(() => {
    _ = join_as_student("sam")
    _ = tasks.map_index(500, i => receive("stranger-{i}"))
    expect join_as_staff("teacher") == empty_view
    expect send("sam", "ping\n") == "pong\n"
    goodbyes = tasks.map_index(500, i => receive("stranger-{i}")).filter(it => it != "")
    expect goodbyes == ["bye full\n"]
  })
}

test "strangers who won't hang up can't keep the class waiting" {
  with_punctual_server(() => {
    _ = tasks.map_index(700, i => write_bytes("stranger-{i}", "", 1ms))
    expect join_as_student("sam") == empty_view
  })
}

test "whatever a crowd is sent away for, a device that comes after it is served at once" {
  set_time_limit(120s)
  with_punctual_server(() => {
    _ = join_as_staff("teacher")
    line = each("s", "hello\n", "ping\n", "staff guess\n", " ".repeat(1_025))
    _ = tasks.map_index(700, i => write_bytes("stranger-{i}", line, 1ms))
    expect join_as_student("sam") == empty_view
    expect send("teacher", "ping\n") == "pong\n"
  })
}

test "a student's device that opens 500 connections can't lock the teacher out" {
  with_server(() => {
    _ = tasks.map_index(500, i => join_as_student("sam-{i}"))
    expect join_as_staff("teacher") == empty_view
  })
}

const sign_ins: List<Text> = [
  "staff {staff_token}\n",
  "student {student_token}\n",
  "student {classmate_token}\n",
]

test "whoever fills the room, it's only their own connections that are turned away" {
  set_time_limit(120s)
  with_server(() => {
    greedy = sign_ins[each(0..sign_ins.size)]
    others = sign_ins.filter(it => it != greedy)
    for i, sign_in in others { expect send("early-{i}", sign_in) == empty_view }
    replies = tasks.map_index(498, i => send("greedy-{i}", greedy))
    expect replies.all(it => it == empty_view)
    expect send("greedy-again", greedy) == empty_view

    for i, sign_in in others { expect send("late-{i}", sign_in) == empty_view }
    for i in 0..others.size {
      expect send("early-{i}", "ping\n") == "pong\n" and send("late-{i}", "ping\n") == "pong\n"
    }

    goodbyes = tasks.map_index(498, i => receive("greedy-{i}")).filter(it => it != "")
    expect goodbyes == ["bye full\n"; 3]
  })
}

// ## Dead connections

fn own_token(device: Int) -> Text { "device-{device}-token-0123456789" }
fn own_sign_in(device: Int) -> Text { "student {own_token(device)}\n" }

// Devices 0 to 500 each have a name of their own.
fn with_named_devices(scenario: fn()) {
  with_punctual_server(() => {
    kill()
    start(["STUDENT_TOKENS={List.filled_by(501, i => "device-{i}:{own_token(i)}").join(",")}"])
    scenario()
  })
}

fn has_ended(connection: Str) -> Bool { write_bytes(connection, "", 200ms).is_closed() }

test "500 devices that went silent all get back in, and a 501st name is the one turned away" {
  set_time_limit(120s)
  with_named_devices(() => {
    expect tasks.map_index(500, i => send("old-{i}", own_sign_in(i))).all(it => it == empty_view)
    wait(3s)

    // They connect first.
    if each(true, false) { _ = tasks.map_index(500, i => receive("new-{i}")) }
    expect tasks.map_index(500, i => send("new-{i}", own_sign_in(i))).all(it => it == empty_view)
    expect tasks.map_index(500, i => has_ended("old-{i}")).all(it => it)
    expect last_words("extra", own_sign_in(500)) == "bye full\n"
    expect tasks.map_index(500, i => send("new-{i}", "ping\n")).all(it => it == "pong\n")
  })
}

test "of the names with the most connections, the one that's been silent longest makes way" {
  set_time_limit(120s)
  with_named_devices(() => {
    _ = tasks.map_index(492, i => send("only-{i}", own_sign_in(i)))
    for (name, device) in [("a1", 492), ("a2", 492), ("b1", 493), ("c1", 494), ("b2", 493)] {
      _ = send(name, own_sign_in(device))
    }

    for (name, device) in [("c2", 494), ("b3", 493), ("c3", 494)] {
      _ = send(name, own_sign_in(device))
    }

    _ = send("b1", "ping\n")
    for device, name in ["c1", "b2", "a1"] {
      expect send("late-{device}", own_sign_in(495 + device)) == empty_view
      expect last_words(name, "") == "bye full\n"
    }
  })
}

test "if every name has one connection, the last to sign in is turned away, whenever it connected" {
  set_time_limit(120s)
  with_named_devices(() => {
    _ = receive("slow")
    _ = tasks.map_index(500, i => send("prompt-{i}", own_sign_in(i)))
    expect last_words("slow", own_sign_in(500)) == "bye full\n"
    expect tasks.map_index(500, i => send("prompt-{i}", "ping\n")).all(it => it == "pong\n")
  })
}

type DroppedCount = Int where 1 <= it <= 500
type SignInDelayMs = Int where 0 <= it <= 4_000

// Those that drop all connect again before any of them signs in. The rest have been just as quiet.
test "however many of 500 devices drop, and however they return, none is kept out or sent away" (
  dropped_counts: [DroppedCount; 2],
  delay_ms: SignInDelayMs,
  is_last_first: Bool,
) {
  set_time_limit(120s)
  with_named_devices(() => {
    var live = List.filled_by(500, i => "first-{i}")
    _ = tasks.map_index(500, i => send(live[i], own_sign_in(i)))
    for outage, count in dropped_counts {
      for i in 0..count { live[i] = "after-{outage}-{i}" }
      _ = tasks.map_index(count, i => write_bytes(live[i], "", 1ms))
      wait(Duration.from_ms(delay_ms))
      replies = tasks.map_index(count, turn => {
        i = if is_last_first { count - 1 - turn } else { turn }
        send(live[i], own_sign_in(i))
      })

      expect replies.count(it => it == empty_view) == count
    }

    expect tasks.map(live, it => send(it, "ping\n")).count(it => it == "pong\n") == 500
  })
}
