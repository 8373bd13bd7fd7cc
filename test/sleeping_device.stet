// Checks on real sockets that a device which follows README.md shows nothing old when it wakes.
// What has reached a device's operating system can still be read after a reset, which a scene's
// network doesn't allow.
import json
import net
import settings
import tasks
import ./harness { Client, staff_token, start_server, stop_server, student_token }

// The warning is due a second after the load.
const schedule = `{"steps":[{"name":"Circle","picture":"circle.png","seconds":121,`
  + `"warnings":[{"seconds_before":120,"text":"Two minutes"}]},`
  + `{"name":"Play","picture":"play.png"}]}`

// As README.md says, a device that couldn't read for over a second discards what's waiting and
// reconnects. Returns the first view that it then shows.
fn wake(take device: Client, port: net.Port) -> Text {
  _ = take device
  var woken = Client(port, "student {student_token}")
  woken.next_line()
}

fn main() {
  port = settings.port("PORT") else panic("PORT isn't set")
  server = start_server(port)
  var teacher = Client(port, "staff {staff_token}")
  teacher.expect_line(`view {"revision":0}`)
  teacher.socket.add("load 0 {schedule}\n")
  teacher.expect_line("ok 1")
  teacher.expect_line(`view {"revision":1,`)
  var device = Client(port, "student {student_token}")
  device.expect_line(`view {"revision":1,`)

  // The device sleeps through the warning and an advance.
  if not teacher.next_line().contains("Two minutes") { panic("the warning wasn't sent") }
  teacher.socket.add("seen 1 0\n")
  _ = tasks.sleep(1.1s)
  teacher.socket.add("advance 1\n")
  teacher.expect_line("ok 2")
  teacher.expect_line(`view {"revision":2,`)
  shown = wake(device, port)
  if not shown.contains("Play") or shown.contains("warning") { panic("it showed {shown}") }

  // Another sleeps through a change of time, and for two seconds after it.
  var classmate = Client(port, "student {student_token}")
  classmate.expect_line(`view {"revision":2,`)
  _ = tasks.sleep(1.1s)
  teacher.socket.add("end_in 2 20\n")
  teacher.expect_line("ok 3")
  _ = tasks.sleep(2s)
  timed = wake(classmate, port)
  ms_left = json.parse(timed.trim_prefix("view ")).at("timer").at("ms_left").int()
  if ms_left > 18_000 { panic("it showed {timed}") }
  stop_server(server)
}
