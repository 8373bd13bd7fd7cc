// Keeps the time in a scene.
import json
import server/scenarios { checkpoint, close, kill, move_clock, start, wait }
import ./schedules { lesson_plan }
import ./server {
  join_as_staff, join_as_student, receive, rejoin_as_student, reply_to, send, staff_token,
  with_punctual_server,
}
import ./views { circle, save_ms, timer, view }

// A class that follows `lesson_plan` or one with the same Circle, with a device that pings and
// confirms its warnings. Times count from when the plan was loaded.
pub type Lesson { pub started_at: Int, views: List<Text> = [] }

pub fn with_lesson(scenario: fn(edit Lesson)) { with_lesson_of(lesson_plan, scenario) }

pub fn with_lesson_of(plan: Str, scenario: fn(edit Lesson)) {
  with_punctual_server(() => {
    _ = join_as_staff("teacher")
    _ = join_as_student("sam")
    var lesson = Lesson { started_at: checkpoint().at }
    _ = send("teacher", "load 0 {plan}\n")
    close("teacher")
    expect receive("sam") == view(1, circle, timer(600_000 - save_ms))
    scenario(edit lesson)
  })
}

fn Lesson.listen(edit self) {
  heard = send("sam", "ping\n")
  expect heard.contains("pong\n")
  for line in heard.lines() {
    shown = json.parse(line.strip_prefix("view ") else continue)
    @views.push("{line}\n")
    index = shown.at("warning").at("index").as_int() else continue
    _ = send("sam", "seen {shown.at("revision").int()} {index}\n")
  }
}

pub fn Lesson.run_until(edit self, time: Duration) {
  until = @started_at + time.ms()
  while checkpoint().at + 5_000 < until {
    wait(4s)
    @listen()
  }

  wait_until(until)
}

// The views that the device has been sent by this time, since the last call.
pub fn Lesson.views_by(edit self, time: Duration) -> List<Text> {
  @run_until(time)
  @listen()
  replace(edit @views, [])
}

// A tablet connects at this time and sends a command. Returns the reply.
pub fn Lesson.command(edit self, time: Duration, command: Str) -> Text {
  @run_until(time)
  reply = reply_to("tablet", "staff {staff_token}\n{command}")
  close("tablet")
  reply
}

// What a device is shown if it connects at this time.
pub fn Lesson.view_on_joining(edit self, time: Duration) -> Text {
  @run_until(time)
  first_view = join_as_student("visitor")
  close("visitor")
  first_view
}

// The server is killed now, and started again at this time.
pub fn Lesson.restart_at(edit self, time: Duration) {
  kill()
  wait_until(@started_at + time.ms())
  start([])
  _ = rejoin_as_student("sam")
}

// The lesson's times stay true times.
pub fn Lesson.move_date(edit self, time: Duration, by: Duration) {
  @run_until(time)
  move_clock(by)
  @started_at += by.ms()
}

pub fn wait_until(at_ms: Int) { wait(Duration.from_ms(at_ms - checkpoint().at)) }
