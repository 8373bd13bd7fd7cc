// The ways that a scene can begin, if it doesn't expect exact times. Each connects "teacher".
import server/scenarios { wait }
import ./schedules { lesson_plan, morning }
import ./server { join_as_staff, join_as_student, press, reply_to, send }
import ./views { ms_left_in, recess, view }

// Loads the first schedule.
pub fn begin_day(schedule: Str) {
  _ = join_as_staff("teacher")
  expect send("teacher", "load 0 {schedule}\n").starts_with("ok 1\n")
}

// Advances to Recess, as revision 3, and connects "sam".
pub fn begin_day_at_recess() {
  begin_day(morning)
  for revision in [1, 2] {
    wait(1s)
    expect press("teacher", revision) == "ok {revision + 1}"
  }

  wait(1s)
  expect join_as_student("sam") == view(3, recess)
}

// Pauses Circle as revision 2, connects "sam", and returns the time left. A simulation reorders
// tasks, so it can't be known to the millisecond when the server will read a command.
pub fn begin_paused_day() -> Int {
  begin_day(lesson_plan)
  wait(1s)
  expect reply_to("teacher", "pause 1") == "ok 2"
  wait(1s)
  ms_left_in(join_as_student("sam"))
}
