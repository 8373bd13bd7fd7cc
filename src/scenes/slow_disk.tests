// Saves that take seconds. They may delay what devices show, and never make it wrong.
import tasks
import unix { FakeProcess, Process }
import server/scenarios { power_loss, set_disk_fault, start, wait, write_bytes }
import ./helpers/days { begin_day }
import ./helpers/freezer { Freezer, Freezes }
import ./helpers/lesson { Lesson, with_lesson, with_watched_lesson }
import ./helpers/schedules { lesson_plan, morning, timed_morning }
import ./helpers/server {
  join_as_staff, join_as_student, last_words, press, receive, reply_to, send, student_token,
  with_punctual_server, with_server,
}
import ./helpers/views { circle, ms_left_in, save_ms, snack, timer, view, warning }

with scenarios, Process = FakeProcess.new(), Freezer = Freezes.new()

test "a device that connects during a slow save waits, and is shown the new step" {
  with_server(() => {
    begin_day(morning)
    wait(1s)
    set_disk_fault(:slow(2s))
    expect send("teacher", "advance 1\n") == ""
    expect join_as_student("sam") == ""
    wait(2s)
    expect receive("sam") == view(2, snack)
  })
}

test "a slow save neither adds time to an extension nor takes any away" {
  with_watched_lesson(lesson_plan, lesson => {
    set_disk_fault(:slow(3s))
    _ = lesson.command(10s, "extend 1 60")
    expect lesson.view_on_joining(14s) == view(2, circle, timer(646_000))
  })
}

// ## Warnings

test "a warning waits for a slow disk, and isn't sent if it's over by then" {
  with_lesson(timed_morning, lesson => {
    _ = join_as_student("sam")
    set_disk_fault(:slow(3.5s))
    lesson.wait_until(13s)
    expect receive("sam") == ""
    expect send("sam", "ping\n") == "pong\n"
  })
}

test "a slow disk doesn't hold up the reset that discards an expired warning" {
  with_lesson(timed_morning, lesson => {
    lesson.wait_until(3s)
    expect join_as_student("sam") == view(1, circle, timer(5_000), warning(0, "Snack soon", 2_000))
    set_disk_fault(:slow(2s))
    lesson.wait_until(5s)
    expect last_words("sam", "") == ""
  })
}

test "a warning that's still on its way isn't left to expire while a command is saved slowly" {
  with_lesson(timed_morning, lesson => {
    lesson.wait_until(3s)
    expect join_as_student("sam") == view(1, circle, timer(5_000), warning(0, "Snack soon", 2_000))
    set_disk_fault(:slow(6s))
    _ = send("teacher", each("advance 1\n", "load 1 {morning}\n", "pause 1\n"))
    lesson.wait_until(5s)
    expect last_words("sam", "") == ""
  })
}

// ## The second in which a press is too soon

test "a step has to be shown for a second before a press counts, even if its warning held it up" {
  with_punctual_server(() => {
    _ = join_as_staff("teacher")
    set_disk_fault(:slow(3s))
    schedule = timed_morning.replace(`"seconds":8`, `"seconds":60`).replace(":6,", ":59,")
    expect write_bytes("teacher", "load 0 {schedule}\n", 10s).contains("Snack soon")
    expect press("teacher", 1) == "refused too_soon"
  })
}

test "a press in a step's first second doesn't count, even if a slow save holds it up" {
  with_punctual_server(() => {
    set_disk_fault(:slow(1.5s))
    _ = join_as_staff("teacher")
    lesson = Lesson()

    // The step is shown after 1.5 s, and its warning is due at 2.
    _ = send("teacher", "load 0 {timed_morning}\n")
    lesson.wait_until(2.1s)
    _ = press("teacher", 1)
    lesson.wait_until(10s)
    expect join_as_student("sam") == view(1, circle, timer(0))
  })
}

// A scene hears a view 100 ms after it arrives, and a press takes 1 ms to get back.
type PressDelayMs = Int where 0 <= it <= 890

type ShortSyncMs = Int where 0 <= it <= 2_500

test "however slow the disk is, a press within a second of a step's first view does nothing" (
  sync_ms: ShortSyncMs,
  delay_ms: PressDelayMs,
) {
  with_punctual_server(() => {
    _ = join_as_staff("teacher")
    set_disk_fault(:slow(Duration.from_ms(sync_ms)))
    expect write_bytes("teacher", "load 0 {timed_morning}\n", 10s).contains("Circle")
    wait(Duration.from_ms(delay_ms))
    _ = press("teacher", 1)
    wait(12s)
    expect join_as_student("sam") == view(1, circle, timer(0))
  })
}

// ## Clients' silence

test "a device that signs in during a slow save isn't dropped for being late" {
  with_punctual_server(() => {
    begin_day(morning)
    wait(1s)
    _ = receive("sam")
    set_disk_fault(:slow(6s))
    _ = press("teacher", 1)
    _ = join_as_student("sam")
    wait(6s)
    expect receive("sam") == view(2, snack)
  })
}

// These connections ping every 4 seconds, confirm the first warning, and have to stay open.
fn keep_pinging(connections: [Str], ping_count: Int) {
  for _ in 0..ping_count {
    wait(4s)
    for name in connections {
      expect not write_bytes(name, "seen 1 0\nping\n", 200ms).is_closed()
    }
  }
}

type SyncMs = Int where 0 <= it <= 40_000

// The server saves a press, a load, or the start of a warning that lasts for 30 seconds.
type SaveCause = press | load | warning

test "however slow a save is, only a client's own silence gets it dropped" (
  sync_ms: SyncMs,
  cause: SaveCause,
) {
  with_punctual_server(() => {
    begin_day(timed_morning.replace(`"seconds":8`, `"seconds":600`).replace(":6,", ":598,"))
    wait(1s)
    for name in ["sam", "kit"] { _ = join_as_student(name) }
    _ = receive("ana")
    set_disk_fault(:slow(Duration.from_ms(sync_ms)), optional: true)
    match cause {
      :press => _ = press("teacher", 1)
      :load => _ = reply_to("teacher", "load 1 {morning}")
      :warning => wait(500ms)
    }

    set_disk_fault(:ok)
    (first_reply, _) = tasks.all(
      () => write_bytes("ana", "student {student_token}\n", 1m),
      () => keep_pinging(["teacher", "sam"], sync_ms / 4_000 + 5),
    )
    expect first_reply.bytes().starts_with("view ")
    expect write_bytes("kit", "", 1s).is_closed()
  })
}

// ## Saving the step's time

test "a slow disk and a warning that's unconfirmed don't stop time being saved, or cost a reset" {
  with_watched_lesson(lesson_plan, lesson => {
    lesson.move_date(50s, -1h)
    expect lesson.views_by(481s)
      == [view(1, circle, timer(120_000 - save_ms), warning(0, "Two minutes", 30_000 - save_ms))]
    set_disk_fault(:slow(3s))
    expect join_as_student("kit").contains("Two minutes")
    for second in 482..510 {
      lesson.run_until(Duration.from_seconds(second))
      expect send("kit", "ping\n") == "pong\n"
    }

    lesson.run_until(512s)  // The warning's expiry has yet to be saved.
    power_loss()
    set_disk_fault(:ok)
    start([])
    expect 87_000 <= ms_left_in(join_as_student("ana")) <= 88_000 + 30_000
  })
}

// Every few saves the store tidies its files, which holds the whole server up for several syncs.
test "however slowly the time is saved, a device that pings is neither dropped nor sent a view" {
  with_watched_lesson(lesson_plan, lesson => {
    set_disk_fault(:slow(each(3s, 7s, 20s, 40s)))
    while lesson.elapsed_ms() < 200_000 {
      wait(4s)
      expect write_bytes("sam", "ping\n", 5m).bytes().utf8_lossy() == "pong\n"
    }
  })
}

test "a command that arrives while the time is being saved waits for that, and keeps its own time" {
  with_watched_lesson(lesson_plan, lesson => {
    set_disk_fault(:slow(3s))
    _ = lesson.command(17s, "extend 1 60")  // The time is saved from 15 or 16 s on.
    expect lesson.view_on_joining(22s) == view(2, circle, timer(638_000))
    set_disk_fault(:ok)
    lesson.restart_at(23s)
    expect lesson.view_on_joining(25s) == view(2, circle, timer(635_000))
  })
}
