// Every connection: accepting it, reading its commands, sending to it and ending it. Nothing here
// reads a clock, and each `now` is by the one that times clients.
import conns { Conns }
import net
import tasks
import ./access { Access, Pass, Role }
import ./classroom { View }
import ./protocol { Command, Goodbye, Message }
import ./screen { Screen, WarningId }
import ./seating { Seat }

const sign_in_timeout = 5s
const silence_timeout = 15s  // Clients ping every 5 seconds.
const max_clients = 500
const max_closing = 50  // connections that are given time to hear a goodbye

// This many can wait to sign in. The room may be full of dead connections, with every device back
// at the door at once.
const doorway_size = max_clients

const limits = conns.Limits {
  max_connections: max_clients + doorway_size + max_closing + 10,  // so it can always accept more
  max_unsent_bytes: 64 << 10,  // A client that falls further behind than this is dropped.
  idle_timeout: forever,  // Its timer would count what we send as a sign of life.
  write_timeout: 30s,
}

pub type ClientId = Int

type Client {
  socket: net.ConnId,
  // When it last sent anything. Until it signs in, this stays at when it connected.
  heard_at: MonotonicTime,
  pass: Pass? = none,    // There's none until it signs in.
  input: List<u8> = [],  // the start of a line that hasn't all arrived
  screen: Screen = Screen.new(),
}

fn Client.deadline(self) -> MonotonicTime {
  @heard_at + if @pass is none { sign_in_timeout } else { silence_timeout }
}

// A connection that's closing is still in `connections`, but no longer in `served`.
pub type Clients {
  connections: Conns<ClientId> = Conns<ClientId>.new(limits),
  served: Map<ClientId, Client> = Map(),
  closing: Deque<ClientId> = Deque(),  // the latest to be closed, which may have ended since
  last_id: ClientId = 0,
}

pub fn Clients.new() -> Clients { Clients {} }

// There's none for a client that hasn't signed in, or is no longer served.
pub fn Clients.role_of(self, id: ClientId) -> Role? {
  // The hub's claims about who may do what go by this, so it can only be a pass's role.
  claim result == @served.get(id)?.pass?.role

  client = try @served.get(id)
  client.pass?.role
}

// ## Arriving

// Writes what's waiting to be sent, and waits for something to happen.
pub fn Clients.wait(edit self, listener: net.Conn, timeout: Duration) {
  tasks.limit_waits(timeout, () => @connections.wait_and_accept([listener.id()]))
}

pub fn Clients.next_event(edit self) -> conns.Event<ClientId>? { @connections.next() }

pub fn Clients.accept(edit self, take socket: net.Conn, now: MonotonicTime) {
  // If the server is killed, the operating system would otherwise go on delivering its warnings.
  Net.reset_on_close(socket)
  @last_id += 1
  client = Client { socket: socket.id(), heard_at: now }
  if not @connections.add(@last_id, take socket) { return }
  @served[@last_id] = client

  // The oldest stranger makes way, so that strangers can't keep the class out.
  strangers = @served.filter_map((id, it) => if it.pass is none { id } else { none })
  if strangers.size > doorway_size {
    @dismiss(strangers.min() else panic("there are strangers"), :full)
  }
}

pub fn Clients.sign_in(
  edit self,
  id: ClientId,
  access: Access,
  role: Role,
  token: Str,
  now: MonotonicTime,
) {
  edit client = @served.get(id) else return
  pass = access.admit(client.socket, role, token) else return @dismiss(id, :bad_token)
  client.pass = pass
  client.heard_at = now
  @make_room(id)
}

// If too many have signed in, one of them is sent away. That's never an owner's only connection,
// unless it's the newcomer's.
fn Clients.make_room(edit self, newcomer: ClientId) {
  if @served.count((_, client) => client.pass is not none) <= max_clients { return }

  seats = @served.filter_map((id, client) => {
    pass = try client.pass
    Seat { id, owner: (pass.role, pass.name), heard_at: client.heard_at }
  })

  @dismiss(seating.find_spare(seats)?.id else newcomer, :full)
}

// ## Receiving

// Adds `part` to the client's line, and returns the command if that ends it. It also returns none
// if the connection has ended, as it does after a line that's too long or isn't a command.
pub fn Clients.read(
  edit self,
  id: ClientId,
  part: [u8],
  ends_line: Bool,
  now: MonotonicTime,
) -> Command? {
  edit client = try @served.get(id)
  if client.pass is not none { client.heard_at = now }
  if client.input.size + part.size > protocol.max_line_size(client.pass?.role) {
    @dismiss(id, :too_long)
    return none
  }

  client.input.extend(part)
  if not ends_line { return none }

  // A bad line ends the connection, since the client may be speaking some other protocol.
  command = protocol.parse(replace(edit client.input, []))
  if command is none { @dismiss(id, :bad_line) }
  command
}

pub fn Clients.confirm(edit self, id: ClientId, warning: WarningId) {
  if edit @served.get(id) is some(client) { client.screen.confirm(warning) }
}

// ## Sending

// Sends the current view to each client that has signed in and doesn't have it. Nothing is
// written until the loop waits, so this has to come between the last change and that wait.
pub fn Clients.show(edit self, view: View) {
  for id in @served.keys() {
    edit client = @served.get(id) else continue
    if client.pass is none { continue }
    match client.screen.update(view) {
      :up_to_date => {}
      :send => @send(id, :view(view))
      :reset => @drop(id)
    }
  }
}

pub fn Clients.send(edit self, id: ClientId, message: Message) {
  if @connections.send(id, message.line()) is not :queued { @drop(id) }
}

// ## Ending a connection

// A device that loses the network doesn't close its connection.
pub fn Clients.drop_silent(edit self, now: MonotonicTime) {
  silent = @served.filter_map((id, client) => if client.deadline() <= now { id } else { none })
  for id in silent { @drop(id) }
}

pub spec fn Clients.have_all_confirmed(self) -> Bool {
  @served.all((_, client) => client.screen.unconfirmed is none)
}

// Discards every warning that may still be on its way to a device.
pub fn Clients.drop_unconfirmed(edit self) {
  claim @have_all_confirmed()

  for id, client in @served {
    if client.screen.unconfirmed is not none { @connections.abort(id) }
  }

  @served.retain((_, client) => client.screen.unconfirmed is none)
}

pub fn Clients.dismiss(edit self, id: ClientId, reason: Goodbye) {
  @send(id, :bye(reason))
  @close(id)
}

// Ends a connection once what's waiting for it has been sent, unless that may include a warning,
// which nothing would then stop from arriving late.
pub fn Clients.close(edit self, id: ClientId) {
  client = @served.swap_remove(id) else return
  if client.screen.unconfirmed is not none { return @connections.abort(id) }

  @connections.close(id)
  @closing.push_back(id)
  if @closing.size > max_closing and @closing.pop_front() is some(oldest) {
    @connections.abort(oldest)
  }
}

// For a connection that has already ended.
pub fn Clients.forget(edit self, id: ClientId) { _ = @served.swap_remove(id) }

// Resets a connection, which discards what's waiting for it, here and in the operating system.
fn Clients.drop(edit self, id: ClientId) {
  @forget(id)
  @connections.abort(id)
}
