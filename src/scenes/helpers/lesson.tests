// Keeps the time in a scene that expects exact times. They count from when a schedule was loaded.
import json
import server/scenarios { checkpoint, close, kill, move_clock, start, wait }
import ./freezer { Freezer }
import ./schedules { short_plan }
import ./server {
  join_as_staff, join_as_student, receive, rejoin_as_student, reply_to, send, staff_token,
  with_punctual_server,
}
import ./views { circle, circle_of_two, save_ms, timer, view }

pub type Lesson {
  started_at: Int,         // by the scene's date, in milliseconds
  views: List<Text> = [],  // what "sam" has been sent, in a watched lesson
}

// For a test that loads its own schedule, or times something else. Times count from now.
pub fn Lesson.new() -> Lesson { Lesson { started_at: checkpoint().at } }

// "teacher" has loaded `plan`, and is the only one connected.
pub fn with_lesson(plan: Str, scenario: fn(edit Lesson)) {
  with_punctual_server(() => {
    _ = join_as_staff("teacher")
    var lesson = Lesson()
    expect reply_to("teacher", "load 0 {plan}") == "ok 1"
    scenario(edit lesson)
  })
}

// This goes by the date, so it's out by any `move_clock`. `move_date` allows for the change.
pub fn Lesson.elapsed_ms(self) -> Int { checkpoint().at - @started_at }

// Nobody pings meanwhile.
pub fn Lesson.wait_until(self, time: Duration) { wait(time - Duration.from_ms(@elapsed_ms())) }

// ## A lesson that a device watches

// `plan` begins with a Circle of 600 seconds. The only one connected is "sam", which pings and
// confirms its warnings whenever one of the methods below lets time pass.
pub fn with_watched_lesson(plan: Str, scenario: fn(edit Lesson)) {
  with_punctual_server(() => {
    _ = join_as_staff("teacher")
    _ = join_as_student("sam")
    var lesson = Lesson()
    _ = send("teacher", "load 0 {plan}\n")
    close("teacher")
    first_step = if plan == short_plan { circle_of_two } else { circle }
    expect receive("sam") == view(1, first_step, timer(600_000 - save_ms))
    scenario(edit lesson)
  })
}

fn Lesson.listen(edit self) {
  heard = send("sam", "ping\n")
  expect heard.contains("pong\n")
  for line in heard.lines() {
    shown = json.parse(line.strip_prefix("view ") else continue)
    @views.push("{line}\n")
    index = shown.at("warning").at("index").as_int() else continue
    _ = send("sam", "seen {shown.at("revision").int()} {index}\n")
  }
}

pub fn Lesson.run_until(edit self, time: Duration) {
  while @elapsed_ms() + 5_000 < time.ms() {
    wait(4s)
    @listen()
  }

  @wait_until(time)
}

// The views that the device has been sent by this time, since the last call.
pub fn Lesson.views_by(edit self, time: Duration) -> List<Text> {
  @run_until(time)
  @listen()
  replace(edit @views, [])
}

// A tablet connects at this time and sends a command. Returns the reply.
pub fn Lesson.command(edit self, time: Duration, command: Str) -> Text {
  @run_until(time)
  reply = reply_to("tablet", "staff {staff_token}\n{command}")
  close("tablet")
  reply
}

// What a device is shown if it connects at this time.
pub fn Lesson.view_on_joining(edit self, time: Duration) -> Text {
  @run_until(time)
  first_view = join_as_student("visitor")
  close("visitor")
  first_view
}

// The server is killed now, and started again at this time.
pub fn Lesson.restart_at(edit self, time: Duration) {
  kill()
  @wait_until(time)
  start([])
  _ = rejoin_as_student("sam")
}

// Changes the date at this time. The lesson's times stay true times.
pub fn Lesson.move_date(edit self, time: Duration, by: Duration) {
  @run_until(time)
  move_clock(by)
  @started_at += by.ms()
}

// The server is frozen for 12 seconds during `work`, which begins at 10 s, after this many readings
// of a clock. Returns false if the work took too few for that, so that the freeze came just after.
pub fn Lesson.freeze_during(
  edit self,
  readings: Size,
  date_set_back: Duration,
  work: fn(),
) -> Bool {
  _ = @views_by(9.5s)
  @run_until(10s)
  Freezer.plan(readings, 12s, date_set_back)
  work()
  @started_at -= 12_000
  not Freezer.finish()
}
