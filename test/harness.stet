// What the scripts in this folder share: the built server, and a client on a real socket.
import exec
import net
import streams
import tasks

pub const staff_token = "staff-token-0123456789"
pub const student_token = "student-token-0123456789"

// The built server also knows this many devices that each have a name of their own.
const named_device_count = 501

pub fn own_token(device: Int) -> Text { "device-{device}-token-0123456789" }

pub type Client { pub socket: net.Conn, lines: streams.LineReader }

pub fn Client.connect(port: net.Port) -> Client {
  Client { socket: net.connect("127.0.0.1", port), lines: streams.LineReader.new(1 << 16) }
}

pub fn Client.new(port: net.Port, sign_in: Str) -> Client {
  client = Client.connect(port)
  client.socket.add("{sign_in}\n")
  client
}

pub fn Client.next_line(edit self) -> Text {
  if not tasks.limit_waits(10s, () => @socket.next_line(edit @lines)) { panic("it closed") }
  @lines.line().utf8_lossy()
}

pub fn Client.expect_line(edit self, start: Str) {
  line = @next_line()
  if not line.starts_with(start) { panic("expected {start}, but got {line}") }
}

// Views may come first, since the server sends them until it notices that the client has closed.
pub fn Client.expect_end(edit self) {
  while tasks.limit_waits(10s, () => @socket.next_line(edit @lines)) {
    if not @lines.line().starts_with("view ") { panic("the connection didn't end") }
  }
}

pub fn start_server(
  port: net.Port,
  folder: Str = "data",
  log: exec.Stdio = :inherit,
  limits: List<exec.ResourceLimit> = [],
) -> exec.Child {
  program = Env.get("PROGRAM") else panic("PROGRAM isn't set")
  command = exec.any_program(program, ["--listen", "127.0.0.1:{port}", "--data", folder])
  named_devices = List.filled_by(named_device_count, i => "device-{i}:{own_token(i)}").join(",")
  options = exec.Start {
    output: :pipe,
    error: log,
    limits,
    env: [
      exec.Variable { name: "STAFF_TOKENS", value: "lee:{staff_token}" },
      exec.Variable { name: "STUDENT_TOKENS", value: "sam:{student_token},{named_devices}" },
    ],
  }

  :started(server) = exec.start(command, options) else panic("the server didn't start")
  if Exec.stream(server, :output)?.next() is none { panic("the server didn't start") }
  server
}

pub fn stop_server(server: exec.Child) {
  if exec.stop(server, :term, 10s) is not :exited(0) { panic("the server didn't stop cleanly") }
}
