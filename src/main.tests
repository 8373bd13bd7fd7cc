// These tests run the real main on a simulated network, disk and clock.
import server/scenarios { checkpoint, close, power_loss, send_sigterm, start, write_bytes }

with scenarios

const staff_token = "staff-token-0123456789"
const student_token = "student-token-0123456789"

const morning = `{"steps":[`
  + `{"name":"Circle","picture":"circle.png"},`
  + `{"name":"Snack","picture":"snack.png"},`
  + `{"name":"Recess","picture":"recess.png"}]}`

const circle = `"step":{"index":0,"count":3,"name":"Circle","picture":"circle.png"}`

// The line that shows these members of a view.
fn view(revision: Int, members: Str) -> Text { "view \{\"revision\":{revision},{members}}\n" }

const empty_view = `view {"revision":0}` + "\n"

fn with_server(scenario: fn()) {
  scenarios.run(
    main,
    settings: [
      "--listen",
      "127.0.0.1:8090",
      "--data",
      "data",
      "STAFF_TOKENS=lee:{staff_token}",
      "STUDENT_TOKENS=sam:{student_token}",
    ],
    scenario,
  )
}

// Sends text on the named connection, which stays open, and returns what comes back. That takes
// 100 ms, or 200 ms if nothing comes.
fn send(connection: Str, text: Str) -> Text {
  write_bytes(connection, text, 200ms).bytes().utf8_lossy()
}

fn receive(connection: Str) -> Text { send(connection, "") }

// These sign in on a new connection, and return the first view.
fn join_as_staff(connection: Str) -> Text { send(connection, "staff {staff_token}\n") }
fn join_as_student(connection: Str) -> Text { send(connection, "student {student_token}\n") }

// Sends text that should end the connection, and returns all that came back.
fn last_words(connection: Str, text: Str) -> Text {
  reply = write_bytes(connection, text, 1s)
  expect reply.is_closed()
  reply.bytes().utf8_lossy()
}

test "a schedule that's loaded reaches every device, and one that connects later" {
  with_server(() => {
    expect join_as_staff("teacher") == empty_view
    expect join_as_student("sam") == empty_view
    expect send("teacher", "load 0 {morning}\n") == "ok 1\n" + view(1, circle)
    expect receive("sam") == view(1, circle)

    close("sam")
    expect join_as_student("sam") == view(1, circle)
  })
}

test "a load that's sent twice, or that can't be read, changes nothing" {
  with_server(() => {
    _ = join_as_staff("teacher")
    _ = send("teacher", "load 0 {morning}\n")
    expect send("teacher", "load 0 {morning}\n") == "refused stale\n"
    expect send("teacher", "load 1 \{\"steps\":[]}\n").starts_with("invalid ")
    expect join_as_student("sam") == view(1, circle)
  })
}

test "a command may arrive in pieces" {
  with_server(() => {
    _ = join_as_staff("teacher")
    expect send("teacher", "lo") == ""
    expect send("teacher", "ad 0 {morning}\r\n") == "ok 1\n" + view(1, circle)
  })
}

test "a line that isn't a command ends the connection, and the lines after it aren't run" {
  with_server(() => {
    _ = join_as_staff("teacher")
    expect last_words("teacher", "POST / HTTP/1.1\r\nload 0 {morning}\n") == "bye bad_line\n"
    expect join_as_student("sam") == empty_view
  })
}

test "the schedule survives a power failure and a shutdown" {
  with_server(() => {
    _ = join_as_staff("teacher")
    _ = send("teacher", "load 0 {morning}\n")
    power_loss()
    start([])
    expect join_as_student("sam") == view(1, circle)

    since = checkpoint()
    send_sigterm()
    expect since.exit_codes() == [0] and checkpoint().at - since.at < 1_000
    start([])
    expect join_as_student("kit") == view(1, circle)
  })
}

// ## Who may do what

test "a client is shown nothing until it gives a token for its role" {
  with_server(() => {
    expect receive("stranger") == ""
    _ = join_as_staff("teacher")
    _ = send("teacher", "load 0 {morning}\n")
    expect receive("stranger") == ""

    line = each("student guess", "student ", "staff {student_token}", "student {staff_token}")
    expect last_words("stranger", "{line}\n") == "bye bad_token\n"
  })
}

test "only staff can load a schedule" {
  with_server(() => {
    expect last_words("stranger", "load 0 {morning}\n") == "bye not_allowed\n"
    _ = join_as_student("sam")
    expect last_words("sam", "load 0 {morning}\n") == "bye not_allowed\n"
    expect join_as_student("kit") == empty_view
  })
}

test "only staff can send a long line" {
  with_server(() => {
    padding = " ".repeat(1_025)
    expect last_words("stranger", padding) == "bye too_long\n"
    _ = join_as_staff("teacher")
    expect send("teacher", "load 0 {padding}{morning}\n") == "ok 1\n" + view(1, circle)
  })
}

test "the server doesn't start if a student's token is also a staff token" {
  with_server(() => {
    send_sigterm()
    since = checkpoint()
    start(["STUDENT_TOKENS=sam:{staff_token}"])
    expect since.exit_codes() == [2]
  })
}
