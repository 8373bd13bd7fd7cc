// Times the current step.

pub type Stopwatch {
  pub readonly revision: Int,  // which step it's timing
  shown_at: MonotonicTime,
}

pub fn Stopwatch.new(revision: Int, now: MonotonicTime) -> Stopwatch {
  Stopwatch { revision, shown_at: now }
}

// How long this run of the server has been showing the step.
pub fn Stopwatch.shown_for(self, now: MonotonicTime) -> Duration { now - @shown_at }
