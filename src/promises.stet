// The program's main promises, each of which spans several commands. The server runs none of this.
// Each function plays a story through the real rules, and returns whether the promise was kept. Its
// `claim result` proves that it's kept for all arguments.
import ./board { Board }
import ./classroom { Classroom, Progress }
import ./countdown { Adjustment }
import ./stopwatch { Reading, Uptime }

// A command isn't too soon once what it changes has been shown for this long.
const long_enough = 1s

// ## A command that's repeated counts once

// The revision that a command names, and what the clocks say as it arrives.
pub data Press { seen_revision: Int, elapsed: Duration, shown_for: Duration, date: Moment }

fn step_index(room: Classroom) -> Int { room.plan?.index else 0 }

// No activity is skipped because two people pressed advance on the same step, however far apart
// their presses arrive.
pub fn double_press_skips_nothing(take room: Classroom, first: Press, second: Press) -> Bool {
  require first.seen_revision == second.seen_revision
  claim result

  before = step_index(room)
  room.advance(first.seen_revision, first.elapsed, first.shown_for, first.date) catch _ {}
  room.advance(second.seen_revision, second.elapsed, second.shown_for, second.date) catch _ {}
  step_index(room) <= before + 1
}

// However many undos arrive, and whichever revisions they name, the class goes back just one step.
pub fn undos_go_back_once(take room: Classroom, undos: [Press]) -> Bool {
  claim result

  before = step_index(room)
  for undo in undos {
    invariant step_index(room) == before
      or (step_index(room) == before - 1 and room.begun_by is :undo(_))

    room.undo(undo.seen_revision, undo.elapsed, undo.shown_for) catch _ {}
  }

  step_index(room) >= before - 1
}

// The time changes once if two people change it on the same revision, or a tablet sends its command
// again.
pub fn double_change_counts_once(
  take room: Classroom,
  first: Press,
  first_change: Adjustment,
  second: Press,
  second_change: Adjustment,
) -> Bool {
  require first.seen_revision == second.seen_revision
  claim result

  adjust(edit room, first, first_change) catch _ { return true }
  once = room.view(0s)
  adjust(edit room, second, second_change) catch _ {}
  room.view(0s) == once
}

fn adjust(edit room: Classroom, press: Press, change: Adjustment) {
  room.adjust(press.seen_revision, change, press.elapsed, press.shown_for, press.date)
}

// ## A warning that's gone doesn't come back
// `warned_at`, `paused_at` and `advanced_at` are times since the revision began.

pub type Wait = Duration where it >= 0s

// Whether a warning has nothing more to come in the countdown that follows a pause.
spec fn is_past(room: Classroom, seconds_before: Int) -> Bool {
  room.timing.adjusted is some(countdown)
    and countdown.is_continued
    and countdown.from_ms <= seconds_before * 1_000
}

// A warning that was shown before a pause is never shown after it, however often staff then resume
// and pause, after each of `waits`.
pub fn pausing_replays_nothing(
  take room: Classroom,
  warned_at: Duration,
  paused_at: Duration,
  waits: [Wait],
  last_wait: Wait,
  date: Moment,
) -> Bool {
  require 0s <= warned_at <= paused_at
  claim result

  plan = copy room.plan else return true
  shown = room.view(warned_at).warning else return true
  room.adjust(room.revision, :pause, paused_at, long_enough, date) catch _ { return false }
  for wait in waits {
    invariant room.plan == plan
      and is_past(room, plan.steps[plan.index].warnings[shown.index].seconds_before)

    adjustment: Adjustment = if room.countdown()?.is_paused == true { :resume } else { :pause }
    room.adjust(room.revision, adjustment, wait, long_enough, date) catch _ { return false }
  }

  room.view(last_wait).warning?.index != shown.index
}

// Once the step's time has been saved with a warning showing, no later run of the server shows that
// warning, whatever the date says.
pub fn restart_replays_nothing(
  saved: Classroom,
  warned_at: Duration,
  restart: Uptime,
  look: Reading,
) -> Bool {
  require warned_at <= saved.timing.elapsed, restart <= look.uptime
  claim result

  shown = saved.view(warned_at).warning else return true
  var board = Board.resume(saved, restart)
  board.stopwatch.catch_up(look)
  board.view(saved, look.uptime).warning?.index != shown.index
}

// A warning that was shown before an advance isn't shown after the undo, even if the server
// restarts in between, whatever the date says.
pub fn undoing_replays_nothing(
  take room: Classroom,
  warned_at: Duration,
  advanced_at: Duration,
  advance_date: Moment,
  restart: Uptime,
  undo: Reading,
) -> Bool {
  require warned_at <= advanced_at, restart <= undo.uptime
  claim result

  shown = room.view(warned_at).warning else return true
  room.advance(room.revision, advanced_at, long_enough, advance_date) catch _ { return true }
  var board = Board.resume(room, restart)
  board.stopwatch.catch_up(undo)
  undo_with(edit room, board, undo.uptime) catch _ { return false }
  board.next(room, undo.uptime).view(room, undo.uptime).warning?.index != shown.index
}

fn undo_with(edit room: Classroom, board: Board, now: Uptime) {
  room.undo(room.revision, board.stopwatch.elapsed_if_undone(now), long_enough)
}

// ## An undo or a restart loses next to nothing

// Devices show the step, the timer and the warning that they would if an undone advance had never
// been made, except for a warning that was showing at the press. Between the two commands, and then
// again, the clocks say anything at all.
pub fn undone_advance_changes_nothing(
  unpressed: Classroom,
  before: Board,
  advance: Reading,
  advance_saved: Uptime,
  meanwhile: [Reading],
  undo: Uptime,
  undo_saved: Uptime,
  look: Reading,
) -> Bool {
  require before.stopwatch.elapsed(advance.uptime) >= unpressed.timing.elapsed
  claim result

  var room = unpressed, board = copy before, unpressed_watch = copy before.stopwatch
  advanced_at = board.stopwatch.elapsed(advance.uptime)
  taken_down = room.view(advanced_at).warning?.index
  room.advance(room.revision, advanced_at, long_enough, advance.date) catch _ { return true }
  board = board.next(room, advance_saved)
  for reading in meanwhile {
    invariant board.stopwatch.if_undone == unpressed_watch.tally

    board.stopwatch.catch_up(reading)
    unpressed_watch.catch_up(reading)
  }

  undo_with(edit room, board, undo) catch _ { return false }
  board = board.next(room, undo_saved)
  board.stopwatch.catch_up(look)
  unpressed_watch.catch_up(look)

  shown = board.view(room, look.uptime)
  due = unpressed.view(unpressed_watch.elapsed(look.uptime))
  shown.step == due.step
    and shown.timer == due.timer
    and shown.warning == if due.warning?.index == taken_down { none } else { due.warning }
}

// After an undo, every warning of the earlier step is shown when it's due, except one that the
// advance took down. That holds even if the server restarts in between, whatever the mistaken step
// had got to by then.
pub fn undoing_loses_no_warning(
  unpressed: Classroom,
  advanced_at: Duration,
  advance_date: Moment,
  saved: Progress,
  restart: Uptime,
  undo: Reading,
  look: Reading,
) -> Bool {
  require advanced_at >= unpressed.timing.elapsed
  claim result

  var room = unpressed
  taken_down = room.view(advanced_at).warning?.index
  room.advance(room.revision, advanced_at, long_enough, advance_date) catch _ { return true }
  room.record_progress(saved)

  var board = Board.resume(room, restart)
  board.stopwatch.catch_up(undo)
  undo_with(edit room, board, undo.uptime) catch _ { return false }
  board = board.next(room, undo.uptime)
  board.stopwatch.catch_up(look)

  due = unpressed.view(board.stopwatch.elapsed(look.uptime)).warning
  due?.index == taken_down or board.view(room, look.uptime).warning == due
}

// After a restart, an undo would carry on from no earlier than the date at the latest save, as the
// mistaken step's time gives it. Between the advance and that save, the date says anything at all.
pub fn restart_counts_the_mistaken_step(
  take room: Classroom,
  first_start: Uptime,
  advance: Reading,
  meanwhile: [Reading],
  save: Uptime,
  restart: Uptime,
) -> Bool {
  require 0s <= first_start <= advance.uptime <= save
  require meanwhile.all(it => advance.uptime <= it.uptime <= save)
  claim result

  earlier_start = room.timing.started_at
  var board = Board.resume(room, first_start)
  board.stopwatch.catch_up(advance)
  advanced_at = board.stopwatch.elapsed(advance.uptime)
  room.advance(room.revision, advanced_at, long_enough, advance.date) catch _ { return true }
  board = board.next(room, advance.uptime)
  for reading in meanwhile {
    invariant board.stopwatch.elapsed_if_undone(save)
      >= (advance.date - earlier_start) + board.stopwatch.elapsed(save)

    board.stopwatch.catch_up(reading)
  }

  room.record_progress(board.stopwatch.progress(save))
  Board.resume(room, restart).stopwatch.elapsed_if_undone(restart)
    >= (room.timing.started_at + room.timing.elapsed) - earlier_start
}

// Whenever the loop asks for no save, a restart would leave a timer with no more time than it had
// 15 seconds before, whatever the date says. That goes for the current step, and the one that an
// undo would go back to.
pub fn restart_loses_little(take room: Classroom, reached: Progress, restart: Reading) -> Bool {
  claim result

  if room.is_behind(reached) { return true }
  now = restart.uptime
  var board = Board.resume(room, now)
  board.stopwatch.catch_up(restart)
  if board.view(room, now).timer is some(resumed)
      and room.view(reached.elapsed - 15s).timer is some(allowed)
      and resumed.ms_left > allowed.ms_left {
    return false
  }

  undo_with(edit room, board, now) catch _ { return true }
  undone = board.next(room, now).view(room, now).timer else return true
  room.view(reached.if_undone - 15s).timer is some(allowed) and undone.ms_left <= allowed.ms_left
}
