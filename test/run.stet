// Runs the built server on real sockets, with the largest schedule and as many clients as it takes.
// Tests of behavior, races and failures are in src/.
import settings
import tasks
import ./harness { Client, own_token, staff_token, start_server, stop_server, student_token }

// No warning comes due during this run.
fn largest_schedule() -> Text {
  label = "n".repeat(200)
  picture = "p".repeat(1_000)
  warnings =
    List.filled_by(10, i => "\{\"seconds_before\":{10 - i},\"text\":\"{label}\"}").join(",")
  step =
    "\{\"name\":\"{label}\",\"picture\":\"{picture}\",\"seconds\":86400,\"warnings\":[{warnings}]}"
  "\{\"steps\":[{List.filled(200, step).join(",")}],\"index\":198}"
}

// Each tablet gets a reply and a view, in either order.
fn send_together(edit tablets: [Client], command: Str, reply: Str) {
  for tablet in tablets { tablet.socket.add("{command}\n") }
  var lines = List<Text>()
  for edit tablet in tablets { lines.extend([tablet.next_line(), tablet.next_line()]) }
  if lines.count(line => line == reply) != 1 or lines.count(line => line == "refused stale") != 4 {
    panic("five presses didn't count as one")
  }
}

fn main() {
  port = settings.port("PORT") else panic("PORT isn't set")
  server = start_server(port)
  var tablets = List<Client>(), devices = List<Client>()
  for _ in 0..5 { tablets.push(Client(port, "staff {staff_token}")) }
  for edit tablet in tablets { tablet.expect_line(`view {"revision":0}`) }
  tablets[0].socket.add("load 0 {largest_schedule()}\n")
  tablets[0].expect_line("ok 1")

  for i in 0..495 { devices.push(Client(port, "student {own_token(i)}")) }
  first_view = `view {"revision":1,"step":{"index":198,"count":200,`
  for edit tablet in tablets { tablet.expect_line(first_view) }
  for edit device in devices { device.expect_line(first_view) }

  var revision = 1
  for command in [
    "advance #", "undo #", "advance #", "end_in # 1000", "pause #", "resume #", "extend # 85000",
    "pause #",
  ] {
    _ = tasks.sleep(1.1s)
    send_together(edit tablets, command.replace("#", "{revision}"), "ok {revision + 1}")
    revision += 1
    index = if command == "undo #" { 198 } else { 199 }
    for edit device in devices {
      device.expect_line(
        "view \{\"revision\":{revision},\"step\":\{\"index\":{index},\"count\":200,"
      )
    }

    // Nobody may be silent for 15 seconds.
    for edit device in devices { device.socket.add("ping\n") }
    for edit device in devices { device.expect_line("pong") }
  }

  var latecomer = Client(port, "staff {staff_token}")
  paused_view = latecomer.next_line()
  if not paused_view.starts_with(`view {"revision":9,`)
      or not paused_view.ends_with(`"paused":true}}`) {
    panic("the step isn't paused")
  }

  stop_server(server)
  restarted = start_server(port)
  var returning = Client(port, "student {student_token}")
  returning.expect_line(paused_view)
  stop_server(restarted)
}
