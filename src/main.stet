// visual-schedule --listen HOST:PORT --data DIR
//
// Keeps a classroom's devices showing the current step of its picture schedule. README.md describes
// the protocol. STAFF_TOKENS and STUDENT_TOKENS list who may connect.
import cli
import conns
import net
import serving
import sockets
import system
import server/saved_state
import ./access { Access }
import ./autosave
import ./classroom { Classroom }
import ./clients
import ./hub
import ./state { database }

// The hub's claims about what's saved and sent can't be got around.
claim never uses saved_state.Database.change except [state.change]
claim never uses conns.Conns.send except [clients.Clients.send]

// These two differ, since each lets off all that its functions call. The first says why a save can
// be made: for a client's command, for a warning, or to keep the running time. The second says how:
// every save that the loop waits for goes through Hub.save, which requires that no warning is
// unconfirmed.
claim never uses state.change except [
  hub.Hub.run_command,
  hub.Hub.save_warning_change,
  autosave.save_running_time,
]

claim never uses state.change except [hub.Hub.save, autosave.save_running_time]

// The server never begins a revision by itself.
claim never uses Classroom.load except [hub.Hub.run_command]
claim never uses Classroom.advance except [hub.Hub.run_command]
claim never uses Classroom.undo except [hub.Hub.run_command]
claim never uses Classroom.adjust except [hub.Hub.run_command]

const shutdown_timeout = 5s

data Options is cli.Cli {
  listen: net.Address,  // where devices and tablets connect
  data: cli.File,       // the folder that holds the schedule and the class's place in it
}

fn serve(address: net.Address, access: Access) {
  listener = net.listen(address.host, address.port)
  port = LocalPort.of_conn(listener) else address.port.number()
  Console.line("listening on {address.line_with_port(port)}")
  hub.run(listener, access)
}

// README.md lists the exit codes. This is pub so that the scenes can run it.
pub fn main() {
  system.private_file_modes()  // so that this machine's other users can't read what it saves
  options = cli.read<Options>("visual-schedule")
  access = Access.from_env()
  _serving = serving.begin()  // so that a log which nobody reads can't hold the class up
  with saved_state.Store = database.open_in(options.data.path()) {
    _ = sockets.until_signal([:term, :int], shutdown_timeout, () => {
      database.upkeep().run(() => serve(options.listen, access))
    })
  }
}
