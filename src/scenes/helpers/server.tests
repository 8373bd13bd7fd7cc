// Runs the real main on a simulated network, disk and clock, and talks to it.
import fake_net
import sim
import unix { FakeProcess, Process }
import server/scenarios { close, move_clock, write_bytes }
import ./freezer { FreezableClocks, Freezer, Freezes }
import /src/main

with scenarios, Process = FakeProcess.new(), Freezer = Freezes.new()

pub const staff_token = "staff-token-0123456789"
pub const student_token = "student-token-0123456789"
pub const classmate_token = "classmate-token-0123456789"

fn freezable_main() -> u8 {
  with Clock = FreezableClocks {}, Process = FreezableClocks {} { main.main() }
}

pub fn with_server(scenario: fn()) {
  scenarios.run(
    freezable_main,
    settings: [
      "--listen",
      "127.0.0.1:8090",
      "--data",
      "data",
      "STAFF_TOKENS=lee:{staff_token}",
      "STUDENT_TOKENS=sam:{student_token},kit:{classmate_token}",
    ],
    scenario,
  )
}

// For a test that expects exact times, so that no task resumes late and the network takes no time.
pub fn with_punctual_server(scenario: fn()) {
  sim.set_max_delay(0ms)
  with_server(() => {
    fake_net.Network.set_faults(fake_net.no_faults)
    scenario()
  })
}

// The date and the uptime both count a sleep. The monotonic clock, which times clients, doesn't.
pub fn put_machine_to_sleep(time: Duration) {
  Process.time_asleep += time
  move_clock(time)
}

// ## Talking to it

// Sends text on the named connection, which stays open, and returns what comes back. That takes
// 100 ms, or 200 ms if nothing comes.
pub fn send(connection: Str, text: Str) -> Text {
  write_bytes(connection, text, 200ms).bytes().utf8_lossy()
}

pub fn receive(connection: Str) -> Text { send(connection, "") }

// Sends text that should end the connection, and returns all that came back.
pub fn last_words(connection: Str, text: Str) -> Text {
  reply = write_bytes(connection, text, 1s)
  expect reply.is_closed()
  reply.bytes().utf8_lossy()
}

// Sends a command, and returns the reply without the views around it.
pub fn reply_to(tablet: Str, command: Str) -> Text {
  lines = send(tablet, "{command}\n").lines()
  lines.filter(line => not line.starts_with("view ")).join("\n")
}

pub fn press(tablet: Str, revision: Int) -> Text { reply_to(tablet, "advance {revision}") }

// These sign in on a new connection, and return the first view.
pub fn join_as_staff(connection: Str) -> Text { send(connection, "staff {staff_token}\n") }

pub fn join_as_student(connection: Str) -> Text { send(connection, "student {student_token}\n") }

// For a device whose connection has ended, as it does in a restart.
pub fn rejoin_as_student(connection: Str) -> Text {
  close(connection)
  join_as_student(connection)
}
