// The event loop. Each round handles what has arrived, and then brings every client up to date.
import conns
import error
import net
import tasks
import ./access { Access }
import ./autosave
import ./board { Board }
import ./classroom { Progress, Refusal }
import ./clients { ClientId, Clients }
import ./clocks { ListeningClock, uptime }
import ./countdown
import ./protocol { Command, Message }
import ./screen { WarningId }
import ./staff { Action, Request }
import ./state { Change }
import ./stopwatch { Reading, Uptime }

// The loop runs at least this often, to notice a silent client, a sleep or a date that has jumped.
const max_wait = 1s

type Hub {
  access: Access,
  board: Board,
  commanded_at: Uptime = 0s,        // when the loop read the latest command that it tried to save
  last_warning: WarningId? = none,  // the one that was due at the revision's latest save
  clients: Clients = Clients(),
  listening: ListeningClock = ListeningClock(),
}

// Serves clients until the task is canceled.
pub fn run(listener: net.Conn, access: Access) {
  autosave.run_beside(request_save => run_rounds(listener, access, request_save))
}

fn run_rounds(listener: net.Conn, access: Access, request_save: fn(Progress)) {
  // A view only goes to a client that has signed in, and is the one that was just worked out.
  claim before Clients.send(served, id, message) {
    if message is :view(sent) {
      served.role_of(id) is not none and last Board.view returned latest and sent == latest
    }
  }

  // The loop only has the date along with the uptime of the same instant.
  claim never uses Clock.now except [clocks.read_both, state.change]

  board = state.read(room => Board.resume(room, uptime()))
  var hub = Hub { access, board }
  while not tasks.is_canceled() {
    now = hub.update_board().uptime
    hub.clients.drop_silent(hub.listening.now())
    view = state.read(room => hub.board.view(room, now))
    warning = screen.warning_in(view)
    if replace(edit hub.last_warning, warning) != warning {
      hub.save_warning_change(now)
      continue  // Time has passed, so the view may be out of date.
    }

    progress = hub.board.stopwatch.progress(now)
    if state.read(room => room.is_behind(progress)) { request_save(progress) }

    hub.board.guard.mark_shown(hub.listening.now())
    hub.clients.show(view)
    hub.wait_for_events(listener, hub.next_round(now) - uptime())
    while hub.clients.next_event() is some(event) { hub.handle(take event) }
  }
}

// ## Time

// Moves the board on if another revision has begun, and returns the time to read it at.
fn Hub.update_board(edit self) -> Reading {
  if @board.stopwatch.revision != state.read(room => room.revision) {
    @board = state.read(room => @board.next(room, @commanded_at))
    @last_warning = screen.warning_in(state.read(room => @board.view_at(room, room.timing.elapsed)))
  }

  now = clocks.read_both()
  @board.stopwatch.catch_up(now)
  now
}

// When the round that updated the clients at `now` has to be followed by another.
fn Hub.next_round(self, now: Uptime) -> Uptime {
  elapsed = @board.stopwatch.elapsed(now)
  until_change_ms = state.read(room => room.ms_until_change(elapsed)) else return now + max_wait
  now + min(Duration.from_ms(until_change_ms), max_wait)
}

// ## Receiving

fn Hub.wait_for_events(edit self, listener: net.Conn, timeout: Duration) {
  // The wait can only take longer than `max_wait` if the whole server is held up.
  @listening.count_at_most(max_wait, () => @clients.wait(listener, timeout))
}

fn Hub.handle(edit self, take event: conns.Event<ClientId>) {
  match take event {
    :accepted(socket, _) => @clients.accept(take socket, @listening.now())
    :data(id, bytes) => @receive(id, bytes)
    :read_closed(id) => @clients.close(id)
    :closed(id, _) => @clients.forget(id)
    :writable(_) => {}
  }
}

// Runs each line that these bytes complete, unless an earlier one ends the connection.
fn Hub.receive(edit self, id: ClientId, bytes: [u8]) {
  now = @listening.now()
  var unread = bytes
  loop {
    (part, rest) = unread.cut('\n')
    command = @clients.read(id, part, ends_line: rest is not none, now: now) else return
    @run_command(id, command, now)
    unread = rest else return
  }
}

fn Hub.run_command(edit self, id: ClientId, command: Command, heard_at: MonotonicTime) {
  // Nothing is saved for a client that hasn't signed in as staff.
  claim before state.change(_) { (old self).clients.role_of(id) == :staff }

  // A client only hears `ok` about a change that's on disk.
  claim before Clients.send(_, _, message) {
    if message is :ok(revision) { last state.change returned revision }
  }

  if not command.is_allowed_for(@clients.role_of(id)) { return @clients.dismiss(id, :not_allowed) }

  match command {
    :sign_in(role, token) => @clients.sign_in(id, @access, role, token, heard_at)
    :load(revision, plan_json) => @clients.send(id, @load(revision, plan_json))
    :advance(revision) => @clients.send(id, @carry_out(revision, :advance))
    :undo(revision) => @clients.send(id, @carry_out(revision, :undo))
    :adjust(revision, adjustment) => @clients.send(id, @carry_out(revision, :adjust(adjustment)))
    :seconds_out_of_range =>
      @clients.send(id, :invalid("seconds has to be from 1 to {countdown.max_seconds_left}"))
    :seen(warning) => @clients.confirm(id, warning)
    :ping => @clients.send(id, :pong)
  }
}

// ## Changing the classroom

fn Hub.load(edit self, seen_revision: Int, plan_json: Str) -> Message {
  plan = protocol.parse_plan(plan_json) catch e { return :invalid("{e}") }
  @carry_out(seen_revision, :load(plan))
}

// Ends the current revision, and its warning with it, unless the action is refused. The next one
// counts from now by both clocks, so no time is gained or lost however long the save takes.
fn Hub.carry_out(edit self, seen_revision: Int, take action: Action) -> Message {
  claim result is :ok(_) | :refused(_) | :unconfirmed

  read_at = @update_board()
  request = Request { action, seen_revision, read_at, listening_time: @listening.now() }
  board = copy @board

  // Try it on a copy first, so that nobody is reset over a command that's refused.
  var draft = state.read(room => room)
  request.apply(edit draft, board) catch refusal { return :refused(refusal) }

  @commanded_at = read_at.uptime
  @clients.drop_unconfirmed()
  @save(room => request.apply(edit room, board))
}

// Saves the revision's time when a warning appears or expires, and before devices hear of that, so
// that no restart can show it again. Unlike autosave's, this save has to be waited for.
fn Hub.save_warning_change(edit self, now: Uptime) {
  @clients.drop_unconfirmed()  // Any warning that they were sent is over.
  progress = @board.stopwatch.progress(now)
  _ = @save(room => room.record_progress(progress))  // The class goes on if this fails.
}

// Returns the reply to a change. The loop waits for the disk, so changes are made one at a time.
fn Hub.save(edit self, apply: Change) -> Message {
  // Nobody can be reset during that wait, so a warning that was on its way could arrive late.
  proved require @clients.have_all_confirmed()

  // `ok` is only said of a change that's on disk.
  claim if result is :ok(revision) { state.change returned revision }
  claim result is :ok(_) | :refused(_) | :unconfirmed

  @listening.count_at_most(0s, () => Message.ok(state.change(apply)) catch e {
    match e {
      Refusal(refusal) => :refused(refusal)
      error.Error(failure) => {
        Log.line("can't save a change: {failure}")
        :unconfirmed
      }
    }
  })
}
