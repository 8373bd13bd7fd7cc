// These tests run the real main on a simulated network, disk and clock.
import server/scenarios { checkpoint, close, power_loss, send_sigterm, start, write_bytes }

with scenarios

const morning = `{"steps":[`
  + `{"name":"Circle","picture":"circle.png"},`
  + `{"name":"Snack","picture":"snack.png"},`
  + `{"name":"Recess","picture":"recess.png"}]}`

const circle = `"step":{"index":0,"count":3,"name":"Circle","picture":"circle.png"}`

// The line that shows these members of a view.
fn view(revision: Int, members: Str) -> Text { "view \{\"revision\":{revision},{members}}\n" }

const empty_view = `view {"revision":0}` + "\n"

fn with_server(scenario: fn()) {
  scenarios.run(main, settings: ["--listen", "127.0.0.1:8090", "--data", "data"], scenario)
}

// Sends text on the named connection, which stays open, and returns what comes back. That takes
// 100 ms, or 200 ms if nothing comes.
fn send(connection: Str, text: Str) -> Text {
  write_bytes(connection, text, 200ms).bytes().utf8_lossy()
}

fn receive(connection: Str) -> Text { send(connection, "") }

test "a schedule that's loaded reaches every device, and one that connects later" {
  with_server(() => {
    for name in ["teacher", "sam"] { expect receive(name) == empty_view }
    expect send("teacher", "load 0 {morning}\n") == "ok 1\n" + view(1, circle)
    expect receive("sam") == view(1, circle)

    close("sam")
    expect receive("sam") == view(1, circle)
  })
}

test "a load that's sent twice, or that can't be read, changes nothing" {
  with_server(() => {
    _ = receive("teacher")
    _ = send("teacher", "load 0 {morning}\n")
    expect send("teacher", "load 0 {morning}\n") == "refused stale\n"
    expect send("teacher", "load 1 \{\"steps\":[]}\n").starts_with("invalid ")
    expect receive("sam") == view(1, circle)
  })
}

test "a command may arrive in pieces" {
  with_server(() => {
    _ = receive("teacher")
    expect send("teacher", "lo") == ""
    expect send("teacher", "ad 0 {morning}\r\n") == "ok 1\n" + view(1, circle)
  })
}

test "a line that isn't a command ends the connection, and the lines after it aren't run" {
  with_server(() => {
    _ = receive("teacher")
    reply = write_bytes("teacher", "POST / HTTP/1.1\r\nload 0 {morning}\n", 1s)
    expect reply.bytes() == "bye bad_line\n" and reply.is_closed()
    expect receive("sam") == empty_view
  })
}

test "the schedule survives a power failure and a shutdown" {
  with_server(() => {
    _ = receive("teacher")
    _ = send("teacher", "load 0 {morning}\n")
    power_loss()
    start([])
    expect receive("sam") == view(1, circle)

    since = checkpoint()
    send_sigterm()
    expect since.exit_codes() == [0] and checkpoint().at - since.at < 1_000
    start([])
    expect receive("kit") == view(1, circle)
  })
}
