// The event loop, which holds every connection. Each round handles what has arrived, and then
// brings every client up to date.
import conns { Conns }
import error
import net
import tasks
import ./access { Access, Pass, Role }
import ./autosave
import ./board { Board }
import ./classroom { Classroom, Progress, Refusal, View }
import ./clocks { ListeningClock, uptime }
import ./countdown { Adjustment }
import ./protocol { Command, Goodbye, Message }
import ./screen { Screen, WarningId }
import ./seating { Seat }
import ./state { Change }
import ./stopwatch { Reading, Uptime }

const sign_in_timeout = 5s
const silence_timeout = 15s  // Clients ping every 5 seconds.
const max_clients = 500
const max_closing = 50  // connections that are given time to hear a goodbye

// This many can wait to sign in. The room may be full of dead connections, with every device back
// at the door at once.
const doorway_size = max_clients

// The loop runs at least this often, to notice a silent client, a sleep or a date that has jumped.
const max_wait = 1s

const limits = conns.Limits {
  max_connections: max_clients + doorway_size + max_closing + 10,  // so it can always accept more
  max_unsent_bytes: 64 << 10,  // A client that falls further behind than this is dropped.
  idle_timeout: forever,  // Its timer would count what we send as a sign of life.
  write_timeout: 30s,
}

type ClientId = Int

type Client {
  socket: net.ConnId,
  deadline: MonotonicTime,  // when it's dropped, unless it signs in or, after that, sends anything
  pass: Pass? = none,       // There's none until it signs in.
  input: List<u8> = [],     // the start of a line that hasn't all arrived
  screen: Screen = Screen.new(),
}

// A connection that's closing is still in `connections`, but no longer in `clients`.
type Hub {
  access: Access,
  board: Board,
  commanded_at: Uptime = 0s,        // when the loop read the latest command that it tried to save
  last_warning: WarningId? = none,  // the one that was due at the revision's latest save
  connections: Conns<ClientId> = Conns<ClientId>.new(limits),
  clients: Map<ClientId, Client> = Map(),
  closing: Deque<ClientId> = Deque(),  // the latest to be closed, which may have ended since
  last_id: ClientId = 0,
  listening: ListeningClock = ListeningClock(),
}

// Serves clients until the task is canceled.
pub fn run(listener: net.Conn, access: Access) {
  autosave.run_beside(request_save => run_rounds(listener, access, request_save))
}

fn run_rounds(listener: net.Conn, access: Access, request_save: fn(Progress)) {
  // A view only goes to a client that has signed in, and is the one that was just worked out.
  claim before Hub.send(hub, id, message) {
    if message is :view(sent) {
      hub.clients.get(id)?.pass is not none and last Board.view returned latest and sent == latest
    }
  }

  // The loop only has the date along with the uptime of the same instant.
  claim never uses Clock.now except [clocks.read_both, state.change]

  board = state.read(room => Board.resume(room, uptime()))
  var hub = Hub { access, board }
  while not tasks.is_canceled() {
    now = hub.update_board().uptime
    hub.drop_silent_clients()
    view = state.read(room => hub.board.view(room, now))
    warning = screen.warning_in(view)
    if replace(edit hub.last_warning, warning) != warning {
      hub.save_progress(now)
      continue  // Time has passed, so the view may be out of date.
    }

    progress = hub.board.stopwatch.progress(now)
    if state.read(room => room.is_behind(progress)) { request_save(progress) }

    hub.board.guard.mark_shown(hub.listening.now())
    hub.update_clients(view)
    hub.wait_for_events(listener, hub.next_round(now) - uptime())
    while hub.connections.next() is some(event) { hub.handle(take event) }
  }
}

// ## Time

// Moves the board on if another revision has begun, and returns the time to read it at.
fn Hub.update_board(edit self) -> Reading {
  if @board.stopwatch.revision != state.read(room => room.revision) {
    @board = state.read(room => @board.next(room, @commanded_at))
    @last_warning = screen.warning_in(state.read(room => @board.view_at(room, room.timing.elapsed)))
  }

  now = clocks.read_both()
  @board.stopwatch.catch_up(now)
  now
}

// Saves the revision's time when a warning appears or expires, and before devices hear of that, so
// that no restart can show it again.
fn Hub.save_progress(edit self, now: Uptime) {
  claim never uses Classroom.load
  claim never uses Classroom.advance
  claim never uses Classroom.undo
  claim never uses Classroom.adjust

  @drop_unconfirmed_clients()  // Any warning that they were sent is over.
  progress = @board.stopwatch.progress(now)
  _ = @save(room => room.record_progress(progress))  // The class goes on if this fails.
}

// When the round that updated the clients at `now` has to be followed by another.
fn Hub.next_round(self, now: Uptime) -> Uptime {
  elapsed = @board.stopwatch.elapsed(now)
  until_change_ms = state.read(room => room.ms_until_change(elapsed)) else return now + max_wait
  now + min(Duration.from_ms(until_change_ms), max_wait)
}

// ## Receiving

fn Hub.wait_for_events(edit self, listener: net.Conn, timeout: Duration) {
  // The wait can only take longer than `max_wait` if the whole server is held up.
  @listening.count_at_most(max_wait, () => {
    tasks.limit_waits(timeout, () => @connections.wait_and_accept([listener.id()]))
  })
}

fn Hub.handle(edit self, take event: conns.Event<ClientId>) {
  match take event {
    :accepted(socket, _) => @accept(take socket)
    :data(id, bytes) => @receive(id, bytes)
    :read_closed(id) => @close(id)
    :closed(id, _) => _ = @clients.swap_remove(id)
    :writable(_) => {}
  }
}

fn Hub.accept(edit self, take socket: net.Conn) {
  // If the server is killed, the operating system would otherwise go on delivering its warnings.
  Net.reset_on_close(socket)
  @last_id += 1
  client = Client { socket: socket.id(), deadline: @listening.now() + sign_in_timeout }
  if not @connections.add(@last_id, take socket) { return }
  @clients[@last_id] = client

  // The oldest stranger makes way, so that strangers can't keep the class out.
  strangers = @clients.filter_map((id, it) => if it.pass is none { id } else { none })
  if strangers.size > doorway_size {
    @dismiss(strangers.min() else panic("there are strangers"), :full)
  }
}

// If too many have signed in, one of them is sent away. That's never an owner's only connection,
// unless it's the newcomer's.
fn Hub.make_room(edit self, newcomer: ClientId) {
  if @clients.count((_, client) => client.pass is not none) <= max_clients { return }

  seats = @clients.filter_map((id, client) => {
    pass = try client.pass
    Seat { id, owner: (pass.role, pass.name), heard_at: client.deadline - silence_timeout }
  })

  @dismiss(seating.find_spare(seats)?.id else newcomer, :full)
}

// Runs each line that these bytes complete, unless an earlier one ends the connection.
fn Hub.receive(edit self, id: ClientId, bytes: [u8]) {
  now = @listening.now()
  var unread = bytes
  loop {
    edit client = @clients.get(id) else return
    if client.pass is not none { client.deadline = now + silence_timeout }
    (part, rest) = unread.cut('\n')
    if client.input.size + part.size > protocol.max_line_size(client.pass?.role) {
      return @dismiss(id, :too_long)
    }

    client.input.extend(part)
    unread = rest else return

    // A bad line ends the connection, since the client may be speaking some other protocol.
    command = protocol.parse(replace(edit client.input, [])) else return @dismiss(id, :bad_line)
    @run_command(id, command, now)
  }
}

fn Hub.run_command(edit self, id: ClientId, command: Command, heard_at: MonotonicTime) {
  // Nothing is saved for a client that hasn't signed in as staff.
  claim before state.change(_) { (old self).clients.get(id)?.pass?.role == :staff }

  // A client only hears `ok` about a change that's on disk.
  claim before Hub.send(_, _, message) {
    if message is :ok(revision) { last state.change returned revision }
  }

  edit client = @clients.get(id) else return
  if not command.is_allowed_for(client.pass?.role) { return @dismiss(id, :not_allowed) }

  match command {
    :sign_in(role, token) => {
      pass = @access.admit(client.socket, role, token) else return @dismiss(id, :bad_token)
      client.pass = pass
      client.deadline = heard_at + silence_timeout
      @make_room(id)
    }
    :load(revision, plan_json) => @send(id, @load(revision, plan_json))
    :advance(revision) => @send(id, @advance(revision))
    :undo(revision) => @send(id, @undo(revision))
    :adjust(revision, adjustment) => @send(id, @adjust(revision, adjustment))
    :seconds_out_of_range =>
      @send(id, :invalid("seconds has to be from 1 to {countdown.max_seconds_left}"))
    :seen(warning) => client.screen.confirm(warning)
    :ping => @send(id, :pong)
  }
}

fn Hub.load(edit self, revision: Int, plan_json: Str) -> Message {
  plan = protocol.parse_plan(plan_json) catch e { return :invalid("{e}") }
  now = @update_board()
  @begin_revision(now, room => room.load(revision, plan, now.date))
}

fn Hub.advance(edit self, revision: Int) -> Message {
  now = @update_board()
  shown_for = @board.guard.step_shown_for(@listening.now())
  elapsed = @board.stopwatch.elapsed(now.uptime)
  @begin_revision(now, room => room.advance(revision, elapsed, shown_for, now.date))
}

fn Hub.undo(edit self, revision: Int) -> Message {
  now = @update_board()
  shown_for = @board.guard.step_shown_for(@listening.now())
  elapsed = @board.stopwatch.elapsed_if_undone(now.uptime)
  @begin_revision(now, room => room.undo(revision, elapsed, shown_for))
}

fn Hub.adjust(edit self, revision: Int, adjustment: Adjustment) -> Message {
  now = @update_board()
  shown_for = @board.guard.revision_shown_for(@listening.now())
  elapsed = @board.stopwatch.elapsed(now.uptime)
  @begin_revision(now, room => room.adjust(revision, adjustment, elapsed, shown_for, now.date))
}

// Ends the current revision, and its warning with it, unless `apply` refuses. The next one counts
// from `now` by both clocks, so no time is gained or lost however long the save takes.
fn Hub.begin_revision(edit self, now: Reading, apply: Change) -> Message {
  claim result is :ok(_) | :refused(_) | :unconfirmed

  // Try it on a copy first, so that nobody is reset over a command that's refused.
  var draft = state.read(room => room)
  apply(edit draft) catch refusal { return :refused(refusal) }

  @commanded_at = now.uptime
  @drop_unconfirmed_clients()
  @save(apply)
}

// Returns the reply to a change. The loop waits for the disk, so changes are made one at a time.
fn Hub.save(edit self, apply: Change) -> Message {
  // Nobody can be reset during that wait, so a warning that was on its way could arrive late.
  proved require @clients.all((_, client) => client.screen.unconfirmed is none)

  // `ok` is only said of a change that's on disk.
  claim if result is :ok(revision) { state.change returned revision }
  claim result is :ok(_) | :refused(_) | :unconfirmed

  @listening.count_at_most(0s, () => Message.ok(state.change(apply)) catch e {
    match e {
      Refusal(refusal) => :refused(refusal)
      error.Error(failure) => {
        Log.line("can't save a change: {failure}")
        :unconfirmed
      }
    }
  })
}

// ## Sending

// Sends the current view to each client that has signed in and doesn't have it. Nothing is
// written until the loop waits, so this has to come between the last change and that wait.
fn Hub.update_clients(edit self, view: View) {
  for id in @clients.keys() {
    edit client = @clients.get(id) else continue
    if client.pass is none { continue }
    match client.screen.update(view) {
      :up_to_date => {}
      :send => @send(id, :view(view))
      :reset => @drop(id)
    }
  }
}

fn Hub.send(edit self, id: ClientId, message: Message) {
  if @connections.send(id, message.line()) is not :queued { @drop(id) }
}

// ## Ending a connection

// A device that loses the network doesn't close its connection.
fn Hub.drop_silent_clients(edit self) {
  now = @listening.now()
  silent = @clients.filter_map((id, client) => if client.deadline <= now { id } else { none })
  for id in silent { @drop(id) }
}

// Discards every warning that may still be on its way to a device.
fn Hub.drop_unconfirmed_clients(edit self) {
  claim @clients.all((_, client) => client.screen.unconfirmed is none)

  for id, client in @clients {
    if client.screen.unconfirmed is not none { @connections.abort(id) }
  }

  @clients.retain((_, client) => client.screen.unconfirmed is none)
}

fn Hub.dismiss(edit self, id: ClientId, reason: Goodbye) {
  @send(id, :bye(reason))
  @close(id)
}

// Ends a connection once what's waiting for it has been sent, unless that may include a warning,
// which nothing would then stop from arriving late.
fn Hub.close(edit self, id: ClientId) {
  client = @clients.swap_remove(id) else return
  if client.screen.unconfirmed is not none { return @connections.abort(id) }

  @connections.close(id)
  @closing.push_back(id)
  if @closing.size > max_closing and @closing.pop_front() is some(oldest) {
    @connections.abort(oldest)
  }
}

// Resets a connection, which discards what's waiting for it, here and in the operating system.
fn Hub.drop(edit self, id: ClientId) {
  _ = @clients.swap_remove(id)
  @connections.abort(id)
}
