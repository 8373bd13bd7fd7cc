// Checks that the class goes on if whatever reads the server's log stops reading.
import exec
import net
import settings
import tasks
import ./harness { Client, staff_token, start_server, stop_server, student_token }

// No file may grow past this, so saving a large schedule fails, and that's logged.
const max_file_size = 100_000

fn large_schedule() -> Text {
  step = "\{\"name\":\"Art\",\"picture\":\"{"p".repeat(1_000)}\"}"
  "\{\"steps\":[{List.filled(200, step).join(",")}]}"
}

fn main() {
  port = settings.port("PORT") else panic("PORT isn't set")
  :ok(_unread, log) = Exec.pipe() else panic("can't make a pipe")
  limit = exec.ResourceLimit { resource: :file_size, soft: max_file_size, hard: max_file_size }
  server = start_server(port, log: :conn(log.id()), limits: [limit])
  var teacher = Client(port, "staff {staff_token}")
  teacher.expect_line(`view {"revision":0}`)

  // This is more than the pipe holds.
  _ = tasks.limit_waits(500ms, () => Net.write(log, "x".repeat(4 << 20)))

  teacher.socket.add("load 0 {large_schedule()}\n")
  teacher.expect_line("unconfirmed")
  var device = Client(port, "student {student_token}")
  device.expect_line(`view {"revision":0}`)
  stop_server(server)
}
