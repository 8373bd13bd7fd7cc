// The time that a step has left. An `elapsed_ms` counts from when its countdown began.

const max_ms_left = 24 * 60 * 60 * 1_000

pub type MsLeft = Int where 0 <= it <= max_ms_left

pub data Countdown { from_ms: MsLeft }

// The time left as a device shows it. A device counts it down by itself.
pub data Timer { ms_left: Int, paused: Bool }

pub fn Countdown.ms_left(self, elapsed_ms: Int) -> Int { max(@from_ms - elapsed_ms, 0) }

pub fn Countdown.timer(self, elapsed_ms: Int) -> Timer {
  Timer { ms_left: @ms_left(elapsed_ms), paused: false }
}

// How long after it began the countdown reaches this many seconds.
pub fn Countdown.reaches_ms(self, seconds: Int) -> Int { @from_ms - seconds * 1_000 }
