// Checks on real sockets that a warning which is stuck on its way to a device doesn't arrive late.
// The device stops reading, so TCP keeps the warning in the server's operating system, as it does
// for one that's out of range.
import exec
import net
import settings
import sockets { Sockets }
import tasks
import ./harness { Client, staff_token, start_server, stop_server, student_token }

// What happens while the warning is stuck. `nothing` shows that it would otherwise arrive.
type Ending = nothing | advance | undo | load | pause | expiry | half_close | shutdown | crash

// The pongs overflow the device's small buffer, but fit in the server's operating system.
const ping_count = 4_000

fn stalled_device(port: net.Port) -> net.Conn {
  :ok(socket) = Sockets.open(:ipv4) else panic("can't open a socket")
  :done = Sockets.set_option(socket, :receive_buffer, :number(2_048)) else panic("can't set that")
  :connected = Sockets.connect(socket, "127.0.0.1", port) else panic("can't connect")
  socket.add("student {student_token}\n" + "ping\n".repeat(ping_count))
  socket
}

// Reads until the warning arrives or the connection ends.
fn receives_warning(socket: net.Conn) -> Bool {
  var received = List<u8>()
  while not received.contains("Tidy up") {
    match tasks.limit_waits(10s, () => Net.read(socket, edit received, 1 << 16)) {
      :ok(_) => {}
      :closed | :malformed => return false
      else => panic("the device was neither sent the warning nor disconnected")
    }
  }

  true
}

// Art's warning is due as soon as it begins, and lasts for `seconds`.
fn schedule(seconds: Int, index: Int) -> Text {
  `{"steps":[{"name":"Circle","picture":"circle.png"},`
    + `{"name":"Art","picture":"art.png","seconds":#,`.replace("#", "{seconds}")
    + `"warnings":[{"seconds_before":#,"text":"Tidy up"}]},`.replace("#", "{seconds}")
    + `{"name":"Snack","picture":"snack.png"}],"index":#}`.replace("#", "{index}")
}

// Returns once the server has acted on all that any client sent before this.
fn catch_up(edit teacher: Client) {
  for _ in 0..3 {
    teacher.socket.add("ping\n")
    while teacher.next_line() != "pong" {}
  }
}

fn check(port: net.Port, ending: Ending) {
  server = start_server(port, "data-{ending.name}")
  var teacher = Client(port, "staff {staff_token}")
  teacher.expect_line(`view {"revision":0}`)
  device = stalled_device(port)
  catch_up(edit teacher)

  // Art has to be reached by an advance if that's to be undone.
  (first_index, revision) = if ending is :undo { (0, 2) } else { (1, 1) }
  teacher.socket.add("load 0 {schedule(if ending is :expiry { 3 } else { 30 }, first_index)}\n")
  teacher.expect_line("ok 1")
  if ending is :undo {
    teacher.expect_line(`view {"revision":1,`)
    _ = tasks.sleep(1.1s)
    teacher.socket.add("advance 1\n")
    teacher.expect_line("ok 2")
  }

  if not teacher.next_line().contains("Tidy up") { panic("the warning wasn't sent") }
  teacher.socket.add("seen {revision} 0\n")
  catch_up(edit teacher)

  match ending {
    :nothing => {}
    :advance | :pause | :half_close => {
      if ending is :half_close { Net.shutdown(device) }
      _ = tasks.sleep(1.1s)
      teacher.socket.add(if ending is :pause { "pause 1\n" } else { "advance 1\n" })
      teacher.expect_line("ok 2")
    }
    :undo => {
      _ = tasks.sleep(1.1s)
      teacher.socket.add("undo 2\n")
      teacher.expect_line("ok 3")
    }
    :load => {
      teacher.socket.add(`load 1 {"steps":[{"name":"Drill","picture":"drill.png"}]}` + "\n")
      teacher.expect_line("ok 2")
    }
    :expiry => teacher.expect_line(`view {"revision":1,`)
    :shutdown => stop_server(server)
    :crash => if exec.stop(server, :kill, 10s) is not :killed(_) { panic("the server lived") }
  }

  if receives_warning(device) != (ending is :nothing) {
    panic("the device's warning was wrong after: {ending.name}")
  }

  if ending is not :shutdown | :crash { stop_server(server) }
}

fn main() {
  port = settings.port("PORT") else panic("PORT isn't set")
  for ending in Ending.all { check(port, ending) }
}
