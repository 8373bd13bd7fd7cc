// Times the current revision. Neither the date nor the uptime would do alone, since each could
// bring back a warning that has expired: the date can be set back, and the uptime starts again with
// the machine. So this goes by whichever has counted more.
import ./classroom { Classroom, Progress, Timing }

// The time since the machine started, including any that it spent asleep, which a MonotonicTime
// leaves out.
pub type Uptime = Duration

// What both clocks said in the same millisecond.
pub data Reading { uptime: Uptime, date: Moment }

// The time since `started_at`, by both clocks.
pub type Tally {
  started_at: Moment,
  counted_from: Uptime,
  missed: Duration,  // the part that the uptime didn't count
}

fn Tally.new(saved: Timing, now: Uptime) -> Tally {
  Tally { started_at: saved.started_at, counted_from: now, missed: saved.elapsed }
}

fn Tally.elapsed(self, now: Uptime) -> Duration { (now - @counted_from) + @missed }

fn Tally.catch_up(edit self, now: Reading) {
  @missed = max(@missed, (now.date - @started_at) - (now.uptime - @counted_from))
}

pub type Stopwatch {
  pub readonly revision: Int,  // which one it's timing
  pub readonly tally: Tally,
  // The tally that an advance ended runs on here, so an undo finds it as if nothing had happened.
  // With nothing to undo, this is the same as `tally`.
  pub readonly if_undone: Tally,
}

// Starts from what was saved.
pub fn Stopwatch.new(room: Classroom, now: Uptime) -> Stopwatch {
  // It times the room's revision, from the time that was saved.
  claim result.revision == room.revision and result.tally.started_at == room.timing.started_at
  claim result.tally.counted_from == now and result.elapsed(now) == room.timing.elapsed

  // An undo would carry on from the time that was saved for it.
  claim if room.begun_by is :advance(earlier, _) {
    result.if_undone.started_at == earlier.started_at
      and result.if_undone.counted_from == now
      and result.elapsed_if_undone(now) == earlier.elapsed
  }

  tally = Tally(room.timing, now)
  if_undone = if room.begun_by is :advance(earlier, _) { Tally(earlier, now) } else { tally }
  Stopwatch { revision: room.revision, tally, if_undone }
}

// For the revision after this one, which began at `now`. An undo doesn't start the time again.
pub fn Stopwatch.next(self, room: Classroom, now: Uptime) -> Stopwatch {
  claim match room.begun_by {
    :load | :change_of_time => identical(result, Stopwatch(room, now))
    :advance(_, _) => identical(result, Stopwatch { ..Stopwatch(room, now), if_undone: @tally })
    :undo(_) => result.revision == room.revision and result.tally == @if_undone
  }

  fresh = Stopwatch(room, now)
  match room.begun_by {
    :load | :change_of_time => fresh
    :advance(_, _) => Stopwatch { ..fresh, if_undone: @tally }
    :undo(_) => Stopwatch { ..fresh, tally: @if_undone, if_undone: @if_undone }
  }
}

// The revision's time.
pub fn Stopwatch.elapsed(self, now: Uptime) -> Duration { @tally.elapsed(now) }

// The time that the revision would start from if staff undid an advance now.
pub fn Stopwatch.elapsed_if_undone(self, now: Uptime) -> Duration { @if_undone.elapsed(now) }

pub fn Stopwatch.progress(self, now: Uptime) -> Progress {
  Progress { revision: @revision, elapsed: @elapsed(now), if_undone: @elapsed_if_undone(now) }
}

// Left alone, a stopwatch neither stands still nor runs fast.
pub proof fn keeps_pace(watch: Stopwatch, now: Uptime, later: Uptime) {
  require watch.tally.counted_from <= now <= later, watch.tally.missed >= 0s

  claim watch.elapsed(later) == watch.elapsed(now) + (later - now)
}

pub fn Stopwatch.catch_up(edit self, reading: Reading) {
  spec now = reading.uptime

  // Whatever the date does, the revision's time never goes back.
  claim every later: Uptime {
    if later >= now { @elapsed(later) >= (old self).elapsed(now) }
  }

  // It jumps only if the date is ahead of it, and then exactly to the date.
  claim if now >= @tally.counted_from {
    @elapsed(now) == max((old self).elapsed(now), reading.date - @tally.started_at)
  }

  // So does the time that an undo would carry on.
  claim if now >= @if_undone.counted_from {
    @elapsed_if_undone(now)
      == max((old self).elapsed_if_undone(now), reading.date - @if_undone.started_at)
  }

  // No change of date changes which revision is being timed, or when it counts from.
  claim identical(self, Stopwatch {
    ..old self,
    tally: Tally { ..old @tally, missed: @tally.missed },
    if_undone: Tally { ..old @if_undone, missed: @if_undone.missed },
  })

  @tally.catch_up(reading)
  @if_undone.catch_up(reading)
}
