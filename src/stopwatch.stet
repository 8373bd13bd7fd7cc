// Times the current step. Neither clock would do alone, since each could bring back a warning that
// has expired: the date can be set back, and the steady clock stops while the machine is asleep and
// starts again with the server. So this goes by whichever has counted more.
import ./classroom { Classroom }

pub type Stopwatch {
  pub readonly revision: Int,  // which step it's timing
  started_at: Moment,
  shown_at: MonotonicTime,
  missed: Duration,  // the part of the step that the steady clock didn't count
}

pub fn Stopwatch.new(room: Classroom, now: MonotonicTime) -> Stopwatch {
  // It times the room's step, from the progress that was saved.
  claim result.revision == room.revision and result.started_at == room.started_at
  claim result.elapsed(now) == room.progress
  claim every later: MonotonicTime { result.shown_for(later) == later - now }

  Stopwatch {
    revision: room.revision,
    started_at: room.started_at,
    shown_at: now,
    missed: room.progress,
  }
}

// How long this run of the server has been showing the step.
pub fn Stopwatch.shown_for(self, now: MonotonicTime) -> Duration { now - @shown_at }

// The time since the step began.
pub fn Stopwatch.elapsed(self, now: MonotonicTime) -> Duration { @shown_for(now) + @missed }

// Left alone, a stopwatch neither stands still nor runs fast.
pub proof fn keeps_pace(watch: Stopwatch, now: MonotonicTime, later: MonotonicTime) {
  require watch.shown_for(now) >= 0s, watch.elapsed(now) >= 0s, now <= later

  claim watch.elapsed(later) == watch.elapsed(now) + (later - now)
}

pub fn Stopwatch.catch_up(edit self, now: MonotonicTime, date: Moment) {
  // Whatever the date does, the step's time never goes back.
  claim every later: MonotonicTime {
    if later >= now { @elapsed(later) >= (old self).elapsed(now) }
  }

  // It jumps only if the date is ahead of it, and then exactly to the date.
  claim if @shown_for(now) >= 0s {
    @elapsed(now) == max((old self).elapsed(now), date - @started_at)
  }

  // No change of date lets a second press count sooner, or changes which step is being timed.
  claim identical(self, Stopwatch { ..old self, missed: @missed })

  @missed = max(@missed, (date - @started_at) - @shown_for(now))
}
