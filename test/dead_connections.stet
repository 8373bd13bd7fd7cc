// Checks on real sockets that 500 devices get back in together, past their own dead connections.
import net
import settings
import ./harness { Client, own_token, start_server, stop_server }

// Every device connects before any of them signs in.
fn join_together(port: net.Port) -> List<Client> {
  var devices = List<Client>()
  for _ in 0..500 { devices.push(Client.connect(port)) }
  for i, device in devices { device.socket.add("student {own_token(i)}\n") }
  for edit device in devices { device.expect_line(`view {"revision":0}`) }
  devices
}

fn main() {
  port = settings.port("PORT") else panic("PORT isn't set")
  server = start_server(port)
  _dead = join_together(port)
  var devices = join_together(port)
  var one_too_many = Client(port, "student {own_token(500)}")
  one_too_many.expect_line("bye full")
  for device in devices { device.socket.add("ping\n") }
  for edit device in devices { device.expect_line("pong") }
  stop_server(server)
}
