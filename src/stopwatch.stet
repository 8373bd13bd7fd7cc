// Times the current revision. Neither clock would do alone, since each could bring back a warning
// that has expired: the date can be set back, and the steady clock starts again with the machine.
// So this goes by whichever has counted more.
import ./classroom { Classroom, Progress, View }

// A reading of the steady clock: the time since the machine started, including any that it spent
// asleep, which a MonotonicTime leaves out.
pub type Uptime = Duration

// The time since `started_at`, by both clocks.
type Tally {
  started_at: Moment,
  counted_from: Uptime,
  missed: Duration,  // the part that the steady clock didn't count
}

fn Tally.new(started_at: Moment, progress: Duration, now: Uptime) -> Tally {
  Tally { started_at, counted_from: now, missed: progress }
}

fn Tally.elapsed(self, now: Uptime) -> Duration { (now - @counted_from) + @missed }

fn Tally.catch_up(edit self, now: Uptime, date: Moment) {
  @missed = max(@missed, (date - @started_at) - (now - @counted_from))
}

pub type Stopwatch {
  pub readonly revision: Int,  // which one it's timing
  tally: Tally,
  // The tally that an advance ended runs on here, so an undo finds it as if nothing had happened.
  // With nothing to undo, this is the same as `tally`.
  if_undone: Tally,
  shown_at: MonotonicTime? = none,       // when this run of the server first sent it to devices
  step_shown_at: MonotonicTime? = none,  // the same, for any revision of its step
  // The warning that was showing when the server last stopped, or at an advance that was undone.
  interrupted: Size? = none,
}

// For a revision that has just begun.
pub fn Stopwatch.new(room: Classroom, now: Uptime) -> Stopwatch {
  // It times the room's revision, from the progress that was saved.
  claim result.revision == room.revision and result.tally.started_at == room.started_at
  claim result.elapsed(now) == room.progress
  claim result.tally.counted_from == now and result.interrupted is none
  claim result.shown_at is none and result.step_shown_at is none

  // An undo would carry on from no earlier than was saved for it, or than the date at that save.
  claim if room.begun_by is :advance(earlier) {
    result.if_undone.started_at == earlier.started_at
      and result.if_undone.counted_from == now
      and result.elapsed_if_undone(now) == max(
        max(earlier.progress, room.progress_if_undone),
        (room.started_at + room.progress) - earlier.started_at,
      )
  }

  tally = Tally(room.started_at, room.progress, now)
  var if_undone = tally
  if room.begun_by is :advance(earlier) {
    if_undone = Tally(earlier.started_at, max(earlier.progress, room.progress_if_undone), now)

    // That much is known to have passed, even in a folder that has no `progress_if_undone`.
    if_undone.catch_up(now, room.started_at + room.progress)
  }

  Stopwatch { revision: room.revision, tally, if_undone }
}

// For the revision after this one, which began at `now`. A change of time doesn't begin a step, and
// an undo doesn't start the time again.
pub fn Stopwatch.next(self, room: Classroom, now: Uptime) -> Stopwatch {
  claim match room.begun_by {
    :advance(_) => identical(result, Stopwatch { ..Stopwatch(room, now), if_undone: @tally })
    :undo(advanced_at) => result.revision == room.revision
      and result.tally == @if_undone
      and result.shown_at is none
      and result.interrupted == room.view(advanced_at).warning?.index
    :other => identical(Stopwatch { ..result, step_shown_at: none }, Stopwatch(room, now))
  }

  spec is_change_of_time = room.begun_by is :other and room.adjusted is not none
  claim result.step_shown_at == if is_change_of_time { @step_shown_at } else { none }

  fresh = Stopwatch(room, now)
  match room.begun_by {
    :advance(_) => Stopwatch { ..fresh, if_undone: @tally }
    :undo(advanced_at) => Stopwatch {
      ..fresh,
      tally: @if_undone,
      if_undone: @if_undone,
      interrupted: room.view(advanced_at).warning?.index,  // It expired at the advance.
    }
    :other if room.adjusted is none => fresh
    :other => Stopwatch { ..fresh, step_shown_at: @step_shown_at }
  }
}

// For the revision that a server finds when it starts. Nothing says for sure how long it was down,
// so a warning that was showing may have expired since, whatever the date says.
pub fn Stopwatch.resume(room: Classroom, now: Uptime) -> Stopwatch {
  claim identical(Stopwatch { ..result, interrupted: none }, Stopwatch(room, now))
  claim result.interrupted == room.view(room.progress).warning?.index

  Stopwatch { ..Stopwatch(room, now), interrupted: room.view(room.progress).warning?.index }
}

// How long this run of the server has been showing the revision, by the clock that times clients.
pub fn Stopwatch.shown_for(self, now: MonotonicTime) -> Duration {
  claim result == if @shown_at is some(first) { now - first } else { 0s }

  now - (@shown_at else now)
}

pub fn Stopwatch.step_shown_for(self, now: MonotonicTime) -> Duration {
  claim result == if @step_shown_at is some(first) { now - first } else { 0s }

  now - (@step_shown_at else now)
}

pub fn Stopwatch.mark_shown(edit self, now: MonotonicTime) {
  claim identical(self, Stopwatch {
    ..old self,
    shown_at: old @shown_at else now,
    step_shown_at: old @step_shown_at else now,
  })

  if @shown_at is none { @shown_at = now }
  if @step_shown_at is none { @step_shown_at = now }
}

// The revision's time.
pub fn Stopwatch.elapsed(self, now: Uptime) -> Duration { @tally.elapsed(now) }

// The time that the revision would start from if staff undid an advance now.
pub fn Stopwatch.elapsed_if_undone(self, now: Uptime) -> Duration { @if_undone.elapsed(now) }

pub fn Stopwatch.progress(self, now: Uptime) -> Progress {
  Progress { revision: @revision, elapsed: @elapsed(now), if_undone: @elapsed_if_undone(now) }
}

// Left alone, a stopwatch neither stands still nor runs fast.
pub proof fn keeps_pace(watch: Stopwatch, now: Uptime, later: Uptime) {
  require watch.tally.counted_from <= now <= later, watch.tally.missed >= 0s

  claim watch.elapsed(later) == watch.elapsed(now) + (later - now)
}

// `now` and `date` have to be from the same instant.
pub fn Stopwatch.catch_up(edit self, now: Uptime, date: Moment) {
  // Whatever the date does, the revision's time never goes back.
  claim every later: Uptime {
    if later >= now { @elapsed(later) >= (old self).elapsed(now) }
  }

  // It jumps only if the date is ahead of it, and then exactly to the date.
  claim if now >= @tally.counted_from {
    @elapsed(now) == max((old self).elapsed(now), date - @tally.started_at)
  }

  // So does the time that an undo would carry on.
  claim if now >= @if_undone.counted_from {
    @elapsed_if_undone(now) == max((old self).elapsed_if_undone(now), date - @if_undone.started_at)
  }

  // No change of date lets a second press count sooner, or changes which revision is being timed.
  claim identical(self, Stopwatch {
    ..old self,
    tally: Tally { ..old @tally, missed: @tally.missed },
    if_undone: Tally { ..old @if_undone, missed: @if_undone.missed },
  })

  @tally.catch_up(now, date)
  @if_undone.catch_up(now, date)
}

// What devices should show now.
pub fn Stopwatch.view(self, room: Classroom, now: Uptime) -> View {
  spec due = room.view(@elapsed(now))

  claim result.revision == due.revision and result.step == due.step and result.timer == due.timer
  claim if due.warning?.index == @interrupted {
    result.warning is none
  } else {
    result.warning == due.warning
  }

  @view_at(room, @elapsed(now))
}

// What devices are shown when the revision's time is `elapsed`.
pub fn Stopwatch.view_at(self, room: Classroom, elapsed: Duration) -> View {
  view = room.view(elapsed)
  if view.warning?.index == @interrupted { View { ..view, warning: none } } else { view }
}

// Once the step's time has been saved with a warning showing, no later run of the server shows that
// warning, whatever the date says. This is here for its claim, and nothing calls it.
pub fn restart_replays_nothing(
  saved: Classroom,
  warned_at: Duration,
  restarted_at: Uptime,
  now: Uptime,
  date: Moment,
) -> Bool {
  require warned_at <= saved.progress, restarted_at <= now
  claim result

  shown = saved.view(warned_at).warning else return true
  var watch = Stopwatch.resume(saved, restarted_at)
  watch.catch_up(now, date)
  watch.view(saved, now).warning?.index != shown.index
}

// Whenever the loop asks for no save, a restart would leave a timer with no more time than it had
// 15 seconds before, whatever the date says. That goes for the current step, and the one that an
// undo would go back to. This is here for its claim, and nothing calls it.
pub fn restart_loses_little(
  take room: Classroom,
  reached: Progress,
  now: Uptime,
  date: Moment,
) -> Bool {
  claim result

  if room.is_behind(reached) { return true }
  var watch = Stopwatch.resume(room, now)
  watch.catch_up(now, date)
  if watch.view(room, now).timer is some(resumed)
      and room.view(reached.elapsed - 15s).timer is some(allowed)
      and resumed.ms_left > allowed.ms_left {
    return false
  }

  room.undo(room.revision, watch.elapsed_if_undone(now), 1s) catch _ { return true }
  undone = watch.next(room, now).view(room, now).timer else return true
  room.view(reached.if_undone - 15s).timer is some(allowed) and undone.ms_left <= allowed.ms_left
}

// Devices show the step, the timer and the warning that they would if an undone advance had never
// been made, except for a warning that was showing at the press. `at` has the steady clock as the
// advance is read, as it has been saved, and the same for the undo. Between the two, and then
// again, the clocks say anything at all. This is here for its claim, and nothing calls it.
pub fn undone_advance_changes_nothing(
  unpressed: Classroom,
  before: Stopwatch,
  at: (Uptime, Uptime, Uptime, Uptime),
  pressed_on: Moment,
  readings: [(Uptime, Moment)],
  now: Uptime,
  date: Moment,
) -> Bool {
  require before.elapsed(at.0) >= unpressed.progress
  claim result

  var room = unpressed, watch = copy before, unpressed_watch = copy before
  taken_down = room.view(watch.elapsed(at.0)).warning?.index
  room.advance(room.revision, watch.elapsed(at.0), 1s, pressed_on) catch _ { return true }
  watch = watch.next(room, at.1)
  for (uptime, moment) in readings {
    invariant watch.if_undone == unpressed_watch.tally

    watch.catch_up(uptime, moment)
    unpressed_watch.catch_up(uptime, moment)
  }

  room.undo(room.revision, watch.elapsed_if_undone(at.2), 1s) catch _ { return false }
  watch = watch.next(room, at.3)
  watch.catch_up(now, date)
  unpressed_watch.catch_up(now, date)

  shown = watch.view(room, now)
  due = unpressed.view(unpressed_watch.elapsed(now))
  shown.step == due.step
    and shown.timer == due.timer
    and shown.warning == if due.warning?.index == taken_down { none } else { due.warning }
}

// A warning that was shown before an advance isn't shown after the undo, even if the server
// restarts in between, whatever the date says. This is here for its claim, and nothing calls it.
pub fn undoing_replays_nothing(
  take room: Classroom,
  warned_at: Duration,
  advanced_at: Duration,
  restarted_at: Uptime,
  now: Uptime,
  dates: (Moment, Moment),
) -> Bool {
  require warned_at <= advanced_at, restarted_at <= now
  claim result

  shown = room.view(warned_at).warning else return true
  room.advance(room.revision, advanced_at, 1s, dates.0) catch _ { return true }
  var watch = Stopwatch.resume(room, restarted_at)
  watch.catch_up(now, dates.1)
  room.undo(room.revision, watch.elapsed_if_undone(now), 1s) catch _ { return false }
  watch.next(room, now).view(room, now).warning?.index != shown.index
}

// After an undo, every warning of the earlier step is shown when it's due, except one that the
// advance took down. That holds even if the server restarts in between, whatever the mistaken step
// had got to by then. This is here for its claim, and nothing calls it.
pub fn undoing_loses_no_warning(
  unpressed: Classroom,
  advanced_at: Duration,
  saved: Progress,
  at: (Uptime, Uptime, Uptime),     // the restart, the undo, and any look at the view after it
  dates: (Moment, Moment, Moment),  // the advance, the undo, and that look
) -> Bool {
  require advanced_at >= unpressed.progress
  claim result

  var room = unpressed
  taken_down = room.view(advanced_at).warning?.index
  room.advance(room.revision, advanced_at, 1s, dates.0) catch _ { return true }
  room.record_progress(saved)

  var watch = Stopwatch.resume(room, at.0)
  watch.catch_up(at.1, dates.1)
  room.undo(room.revision, watch.elapsed_if_undone(at.1), 1s) catch _ { return false }
  watch = watch.next(room, at.1)
  watch.catch_up(at.2, dates.2)

  due = unpressed.view(watch.elapsed(at.2)).warning
  due?.index == taken_down or watch.view(room, at.2).warning == due
}
