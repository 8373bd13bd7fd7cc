// Times the current step. Neither clock would do alone, since each could bring back a warning that
// has expired: the date can be set back, and the steady clock stops while the machine is asleep and
// starts again with the server. So this goes by whichever has counted more.
import ./classroom { Classroom }

pub type Stopwatch {
  pub readonly revision: Int,  // which step it's timing
  started_at: Moment,
  shown_at: MonotonicTime,
  missed: Duration,  // the part of the step that the steady clock didn't count
}

pub fn Stopwatch.new(room: Classroom, now: MonotonicTime) -> Stopwatch {
  Stopwatch {
    revision: room.revision,
    started_at: room.started_at,
    shown_at: now,
    missed: room.progress,
  }
}

// How long this run of the server has been showing the step.
pub fn Stopwatch.shown_for(self, now: MonotonicTime) -> Duration { now - @shown_at }

// The time since the step began.
pub fn Stopwatch.elapsed(self, now: MonotonicTime) -> Duration { @shown_for(now) + @missed }

pub fn Stopwatch.catch_up(edit self, now: MonotonicTime, date: Moment) {
  // Whatever the date does, the step's time never goes back.
  claim every later: MonotonicTime {
    if later >= now { @elapsed(later) >= (old self).elapsed(now) }
  }

  @missed = max(@missed, (date - @started_at) - @shown_for(now))
}
