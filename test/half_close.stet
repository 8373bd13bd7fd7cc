// Checks that a tablet which closes its sending side straight after a command still gets its reply.
// A scene can only close both sides.
import net
import settings
import tasks
import ./harness { Client, staff_token, start_server, stop_server, student_token }

const schedule = `{"steps":[{"name":"Circle","picture":"circle.png","seconds":600},`
  + `{"name":"Play","picture":"play.png"}]}`

fn main() {
  port = settings.port("PORT") else panic("PORT isn't set")
  server = start_server(port)
  var tablet = Client(port, "staff {staff_token}")
  tablet.expect_line(`view {"revision":0}`)
  tablet.socket.add("load 0 {schedule}\n")
  tablet.expect_line("ok 1")
  tablet.expect_line(`view {"revision":1,`)
  var device = Client(port, "student {student_token}")
  device.expect_line(`view {"revision":1,`)

  _ = tasks.sleep(1.1s)
  tablet.socket.add("advance 1\n")
  Net.shutdown(tablet.socket)
  tablet.expect_line("ok 2")
  tablet.expect_end()
  device.expect_line(`view {"revision":2,"step":{"index":1,"count":2,"name":"Play",`)
  stop_server(server)
}
