// Loading a schedule, and advancing through it.
import unix { FakeProcess, Process }
import server/scenarios { close, wait }
import ./helpers/days { begin_day }
import ./helpers/freezer { Freezer, Freezes }
import ./helpers/lesson { Lesson }
import ./helpers/schedules { morning, morning_from }
import ./helpers/server {
  join_as_staff, join_as_student, receive, send, with_punctual_server, with_server,
}
import ./helpers/views { circle, empty_view, recess, save_ms, snack, timer, view }

with scenarios, Process = FakeProcess.new(), Freezer = Freezes.new()

test "a schedule that's loaded reaches every device, and one that connects later" {
  with_server(() => {
    expect join_as_staff("teacher") == empty_view
    expect join_as_student("sam") == empty_view
    expect send("teacher", "load 0 {morning}\n") == "ok 1\n" + view(1, circle)
    expect receive("sam") == view(1, circle)

    close("sam")
    expect join_as_student("sam") == view(1, circle)
  })
}

test "a load that's sent twice, or that can't be read, changes nothing" {
  with_server(() => {
    _ = join_as_staff("teacher")
    _ = send("teacher", "load 0 {morning}\n")
    expect send("teacher", "load 0 {morning}\n") == "refused stale\n"
    expect send("teacher", "load 1 \{\"steps\":[]}\n").starts_with("invalid ")
    expect join_as_student("sam") == view(1, circle)
  })
}

test "staff can go back by loading the schedule at an earlier step" {
  with_server(() => {
    begin_day(morning_from(2))
    expect join_as_student("sam") == view(1, recess)
    _ = send("teacher", "load 1 {morning_from(1)}\n")
    expect receive("sam") == view(2, snack)
    expect send("teacher", "load 2 {morning_from(3)}\n").starts_with("invalid ")
  })
}

test "staff advance a step at a time, and stop at the last one" {
  with_server(() => {
    _ = join_as_staff("aide")
    expect send("aide", "advance 0\n") == "refused no_schedule\n"
    begin_day(morning)
    _ = join_as_student("sam")

    wait(1s)
    expect send("teacher", "advance 1\n") == "ok 2\n" + view(2, snack)
    expect receive("sam") == view(2, snack)
    wait(1s)
    expect send("teacher", "advance 2\n") == "ok 3\n" + view(3, recess)
    wait(1s)
    expect send("teacher", "advance 3\n") == "refused last_step\n"
  })
}

test "a device that missed some steps is shown only the current one" {
  with_server(() => {
    begin_day(morning)
    _ = join_as_student("sam")
    close("sam")
    for revision in [1, 2] {
      wait(1s)
      _ = send("teacher", "advance {revision}\n")
    }

    expect join_as_student("sam") == view(3, recess)
  })
}

test "a second press does nothing, whether or not its tablet had updated" {
  with_server(() => {
    begin_day(morning)
    _ = join_as_staff("aide")
    wait(1s)
    _ = send("teacher", "advance 1\n")
    expect receive("aide") == view(2, snack)
    expect send("aide", "advance 2\n") == "refused too_soon\n"

    wait(2s)
    expect send("aide", "advance 1\n") == "refused stale\n"
    expect join_as_student("sam") == view(2, snack)
  })
}

test "a step's timer is right as it's sent, stops at zero, and causes no view by itself" {
  with_punctual_server(() => {
    _ = join_as_staff("teacher")
    lesson = Lesson()
    schedule = morning.replace(`"circle.png"`, `"circle.png","seconds":5`)
    expect send("teacher", "load 0 {schedule}\n")
      == "ok 1\n" + view(1, circle, timer(5_000 - save_ms))
    lesson.wait_until(4.999s)
    expect join_as_student("sam") == view(1, circle, timer(1))
    lesson.wait_until(7s)
    expect join_as_student("kit") == view(1, circle, timer(0))
    expect receive("teacher") == "" and receive("sam") == ""
  })
}
