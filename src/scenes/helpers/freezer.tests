// Freezes a server in the middle of its work, as SIGSTOP can. A scene can only stop one that's
// waiting. All that a program can tell of a freeze is that every clock has moved on since it last
// read one, so that's what this does. The scene's own clock doesn't count the freeze.
import unix { Process, SystemClock }

pub shared port Freezer = Freezes { plan, finish, note_reading, time_frozen, date_moved }

type Freeze { readings_before: Size, length: Duration, date_set_back: Duration }

pub type Freezes { planned: Freeze? = none, total: Duration = 0s, total_set_back: Duration = 0s }

pub fn Freezes.new() -> Freezes { Freezes {} }

// The server will be frozen once it has read the date or its uptime this many more times. The
// date may be set back meanwhile.
pub fn Freezes.plan(edit self, readings_before: Size, length: Duration, date_set_back: Duration) {
  @planned = Freeze { readings_before, length, date_set_back }
}

// Freezes the server now, if the planned freeze has yet to come. Returns whether it had to.
pub fn Freezes.finish(edit self) -> Bool {
  freeze = @planned.take() else return false
  @total += freeze.length
  @total_set_back += freeze.date_set_back
  true
}

pub fn Freezes.note_reading(edit self) {
  edit freeze = @planned else return
  if freeze.readings_before > 0 { freeze.readings_before -= 1 } else { _ = @finish() }
}

pub fn Freezes.time_frozen(self) -> Duration { @total }
pub fn Freezes.date_moved(self) -> Duration { @total - @total_set_back }

pub data FreezableClocks {}

pub FreezableClocks is Clock {
  fn now(self) -> Moment {
    Freezer.note_reading()
    Clock.now() + Freezer.date_moved()
  }

  fn monotonic(self) -> MonotonicTime { Clock.monotonic() + Freezer.time_frozen() }
  fn monotonic_micros(self) -> Int { Clock.monotonic_micros() + Freezer.time_frozen().micros() }
}

pub FreezableClocks is Process {
  forward pid, user, group, identity, groups, is_alive, resource_limit, priority, host_name
  forward program_name, program_path, system, uname, cpu_count, cpus, resource_usage

  fn read_clock(self, which: SystemClock) -> Int {
    Freezer.note_reading()
    Process.read_clock(which) + Freezer.time_frozen().micros() * 1_000
  }
}
