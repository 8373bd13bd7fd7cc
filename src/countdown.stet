// The time that a step has left, and how staff change it. An `elapsed_ms` counts from when its
// countdown began.

pub const max_seconds_left = 24 * 60 * 60

pub type MsLeft = Int where 0 <= it <= max_seconds_left * 1_000
pub type GivenSeconds = Int where 1 <= it <= max_seconds_left

pub type Adjustment = end_in(GivenSeconds) | extend(GivenSeconds) | pause | resume

pub data Countdown {
  from_ms: MsLeft,
  is_paused: Bool = false,
  // Whether the time had already run down to `from_ms`, so that a warning for just then is over.
  is_continued: Bool = false,
}

// The time left as a device shows it. A device counts it down by itself.
pub data Timer { ms_left: Int, paused: Bool }

pub fn Countdown.ms_left(self, elapsed_ms: Int) -> Int {
  if @is_paused { @from_ms } else { max(@from_ms - elapsed_ms, 0) }
}

pub fn Countdown.timer(self, elapsed_ms: Int) -> Timer {
  Timer { ms_left: @ms_left(elapsed_ms), paused: @is_paused }
}

// How long after it began a running countdown reaches this many seconds.
pub fn Countdown.reaches_ms(self, seconds: Int) -> Int { @from_ms - seconds * 1_000 }

// Whether a warning for this many seconds before the end is given, when its time comes.
pub fn Countdown.gives_warning(self, seconds_before: Int) -> Bool {
  due_ms = @reaches_ms(seconds_before)
  not @is_paused and (due_ms > 0 or (due_ms == 0 and not @is_continued))
}
