// Reads the clocks: the two that time a step, and the one that times clients.
import unix { Process }
import ./stopwatch { Reading, Uptime }

pub fn uptime() -> Uptime {
  Duration.from_ms(Process.read_clock(:since_boot) / 1_000_000)
}

// The server can be frozen between any two readings. One clock would then seem to be ahead of the
// other, and the step would gain or lose the length of the freeze, so this tries again.
pub fn read_both() -> Reading {
  loop {
    reading = Reading { uptime: uptime(), date: Clock.now() }
    if uptime() == reading.uptime { return reading }
  }
}

// Clients are timed by this clock, which leaves out the time for which the loop was held up: by a
// save that it waited for, by a freeze, or by the store tidying its files. The loop reads nothing
// then, so it can't tell how soon after the delay began a ping or a press arrived.
pub type ListeningClock { time_held_up: Duration = 0s }

pub fn ListeningClock.new() -> ListeningClock { ListeningClock {} }

pub fn ListeningClock.now(self) -> MonotonicTime { Clock.monotonic() - @time_held_up }

// Runs `work`, and counts no more than `limit` of the time that it takes.
pub fn ListeningClock.count_at_most<T>(edit self, limit: Duration, work: fn() -> T) -> T {
  began_at = Clock.monotonic()
  result = work()
  @time_held_up += max(Clock.monotonic() - began_at - limit, 0s)
  result
}
