// visual-schedule --listen HOST:PORT --data DIR
//
// Keeps a classroom's devices showing the current step of its picture schedule. README.md describes
// the protocol. STAFF_TOKENS and STUDENT_TOKENS list who may connect.
import cli
import conns
import net
import serving
import sockets
import system
import server/saved_state
import ./access { Access }
import ./autosave
import ./clients
import ./hub
import ./state { database }

// The hub's claims about what's saved and sent can't be got around.
claim never uses saved_state.Database.change except [state.change]
claim never uses state.change except [hub.Hub.run_command, hub.Hub.save_progress, autosave.save]
claim never uses state.change except [hub.Hub.save, autosave.save]
claim never uses conns.Conns.send except [clients.Clients.send]

const shutdown_timeout = 5s

data Options is cli.Cli {
  listen: net.Address,  // where devices and tablets connect
  data: cli.File,       // the folder that holds the schedule and the class's place in it
}

fn serve(address: net.Address, access: Access) {
  listener = net.listen(address.host, address.port)
  port = LocalPort.of_conn(listener) else address.port.number()
  Console.line("listening on {address.line_with_port(port)}")
  hub.run(listener, access)
}

// The exit code is 2 for a bad setting, 3 if the data is in use, 4 if it's damaged, and 1 for any
// other failure.
pub fn main() {
  system.private_file_modes()  // so that this machine's other users can't read what it saves
  options = cli.read<Options>("visual-schedule")
  access = Access.from_env()
  _serving = serving.begin()  // so that a log which nobody reads can't hold the class up
  with saved_state.Store = database.open_in(options.data.path()) {
    _ = sockets.until_signal([:term, :int], shutdown_timeout, () => {
      database.upkeep().run(() => serve(options.listen, access))
    })
  }
}
