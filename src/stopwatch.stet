// Times the current revision. Neither clock would do alone, since each could bring back a warning
// that has expired: the date can be set back, and the steady clock starts again with the machine.
// So this goes by whichever has counted more.
import ./classroom { Classroom, Progress, Timing, View }

// A reading of the steady clock: the time since the machine started, including any that it spent
// asleep, which a MonotonicTime leaves out.
pub type Uptime = Duration

// What both clocks said in the same millisecond.
pub data Reading { uptime: Uptime, date: Moment }

// The time since `started_at`, by both clocks.
pub type Tally {
  started_at: Moment,
  counted_from: Uptime,
  missed: Duration,  // the part that the steady clock didn't count
}

fn Tally.new(saved: Timing, now: Uptime) -> Tally {
  Tally { started_at: saved.started_at, counted_from: now, missed: saved.elapsed }
}

fn Tally.elapsed(self, now: Uptime) -> Duration { (now - @counted_from) + @missed }

fn Tally.catch_up(edit self, now: Reading) {
  @missed = max(@missed, (now.date - @started_at) - (now.uptime - @counted_from))
}

pub type Stopwatch {
  pub readonly revision: Int,  // which one it's timing
  pub readonly tally: Tally,
  // The tally that an advance ended runs on here, so an undo finds it as if nothing had happened.
  // With nothing to undo, this is the same as `tally`.
  pub readonly if_undone: Tally,
  shown_at: MonotonicTime? = none,       // when this run of the server first sent it to devices
  step_shown_at: MonotonicTime? = none,  // the same, for any revision of its step
  // The warning that was showing when the server last stopped, or at an advance that was undone.
  interrupted: Size? = none,
}

// For a revision that has just begun.
pub fn Stopwatch.new(room: Classroom, now: Uptime) -> Stopwatch {
  // It times the room's revision, from the time that was saved.
  claim result.revision == room.revision and result.tally.started_at == room.timing.started_at
  claim result.elapsed(now) == room.timing.elapsed
  claim result.tally.counted_from == now and result.interrupted is none
  claim result.shown_at is none and result.step_shown_at is none

  // An undo would carry on from the time that was saved for it.
  claim if room.begun_by is :advance(earlier, _) {
    result.if_undone.started_at == earlier.started_at
      and result.if_undone.counted_from == now
      and result.elapsed_if_undone(now) == earlier.elapsed
  }

  tally = Tally(room.timing, now)
  if_undone = if room.begun_by is :advance(earlier, _) { Tally(earlier, now) } else { tally }
  Stopwatch { revision: room.revision, tally, if_undone }
}

// For the revision after this one, which began at `now`. A change of time doesn't begin a step, and
// an undo doesn't start the time again.
pub fn Stopwatch.next(self, room: Classroom, now: Uptime) -> Stopwatch {
  claim match room.begun_by {
    :advance(_, _) => identical(result, Stopwatch { ..Stopwatch(room, now), if_undone: @tally })
    :undo(advanced_at) => result.revision == room.revision
      and result.tally == @if_undone
      and result.shown_at is none
      and result.interrupted == room.view(advanced_at).warning?.index
    :load | :change_of_time =>
      identical(Stopwatch { ..result, step_shown_at: none }, Stopwatch(room, now))
  }

  claim result.step_shown_at == if room.begun_by is :change_of_time { @step_shown_at } else { none }

  fresh = Stopwatch(room, now)
  match room.begun_by {
    :advance(_, _) => Stopwatch { ..fresh, if_undone: @tally }
    :undo(advanced_at) => Stopwatch {
      ..fresh,
      tally: @if_undone,
      if_undone: @if_undone,
      interrupted: room.view(advanced_at).warning?.index,  // It expired at the advance.
    }
    :load => fresh
    :change_of_time => Stopwatch { ..fresh, step_shown_at: @step_shown_at }
  }
}

// For the revision that a server finds when it starts. Nothing says for sure how long it was down,
// so a warning that was showing may have expired since, whatever the date says.
pub fn Stopwatch.resume(room: Classroom, now: Uptime) -> Stopwatch {
  claim identical(Stopwatch { ..result, interrupted: none }, Stopwatch(room, now))
  claim result.interrupted == room.view(room.timing.elapsed).warning?.index

  Stopwatch { ..Stopwatch(room, now), interrupted: room.view(room.timing.elapsed).warning?.index }
}

// How long this run of the server has been showing the revision, by the clock that times clients.
pub fn Stopwatch.shown_for(self, now: MonotonicTime) -> Duration {
  claim result == if @shown_at is some(first) { now - first } else { 0s }

  now - (@shown_at else now)
}

pub fn Stopwatch.step_shown_for(self, now: MonotonicTime) -> Duration {
  claim result == if @step_shown_at is some(first) { now - first } else { 0s }

  now - (@step_shown_at else now)
}

pub fn Stopwatch.mark_shown(edit self, now: MonotonicTime) {
  claim identical(self, Stopwatch {
    ..old self,
    shown_at: old @shown_at else now,
    step_shown_at: old @step_shown_at else now,
  })

  if @shown_at is none { @shown_at = now }
  if @step_shown_at is none { @step_shown_at = now }
}

// The revision's time.
pub fn Stopwatch.elapsed(self, now: Uptime) -> Duration { @tally.elapsed(now) }

// The time that the revision would start from if staff undid an advance now.
pub fn Stopwatch.elapsed_if_undone(self, now: Uptime) -> Duration { @if_undone.elapsed(now) }

pub fn Stopwatch.progress(self, now: Uptime) -> Progress {
  Progress { revision: @revision, elapsed: @elapsed(now), if_undone: @elapsed_if_undone(now) }
}

// Left alone, a stopwatch neither stands still nor runs fast.
pub proof fn keeps_pace(watch: Stopwatch, now: Uptime, later: Uptime) {
  require watch.tally.counted_from <= now <= later, watch.tally.missed >= 0s

  claim watch.elapsed(later) == watch.elapsed(now) + (later - now)
}

pub fn Stopwatch.catch_up(edit self, reading: Reading) {
  spec now = reading.uptime

  // Whatever the date does, the revision's time never goes back.
  claim every later: Uptime {
    if later >= now { @elapsed(later) >= (old self).elapsed(now) }
  }

  // It jumps only if the date is ahead of it, and then exactly to the date.
  claim if now >= @tally.counted_from {
    @elapsed(now) == max((old self).elapsed(now), reading.date - @tally.started_at)
  }

  // So does the time that an undo would carry on.
  claim if now >= @if_undone.counted_from {
    @elapsed_if_undone(now)
      == max((old self).elapsed_if_undone(now), reading.date - @if_undone.started_at)
  }

  // No change of date lets a second press count sooner, or changes which revision is being timed.
  claim identical(self, Stopwatch {
    ..old self,
    tally: Tally { ..old @tally, missed: @tally.missed },
    if_undone: Tally { ..old @if_undone, missed: @if_undone.missed },
  })

  @tally.catch_up(reading)
  @if_undone.catch_up(reading)
}

// What devices should show now.
pub fn Stopwatch.view(self, room: Classroom, now: Uptime) -> View {
  spec due = room.view(@elapsed(now))

  claim result.revision == due.revision and result.step == due.step and result.timer == due.timer
  claim if due.warning?.index == @interrupted {
    result.warning is none
  } else {
    result.warning == due.warning
  }

  @view_at(room, @elapsed(now))
}

// What devices are shown when the revision's time is `elapsed`.
pub fn Stopwatch.view_at(self, room: Classroom, elapsed: Duration) -> View {
  view = room.view(elapsed)
  if view.warning?.index == @interrupted { View { ..view, warning: none } } else { view }
}
