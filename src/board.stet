// What the class is being shown. The saved classroom says most of that, and this holds the rest,
// which a restart loses.
import ./classroom { Classroom, View }
import ./press_guard { PressGuard }
import ./stopwatch { Stopwatch, Uptime }

pub type Board {
  pub stopwatch: Stopwatch,
  pub guard: PressGuard,
  // The index of a warning that stays down even while it's due. It's the one that was showing when
  // the server last stopped, or at an advance that was undone.
  hidden_warning: Size?,
}

// For the revision that a server finds when it starts. Nothing says for sure how long it was down,
// so a warning that was showing may have expired since, whatever the date says.
pub fn Board.resume(room: Classroom, now: Uptime) -> Board {
  claim identical(result.stopwatch, Stopwatch(room, now)) and identical(result.guard, PressGuard())
  claim result.hidden_warning == room.view(room.timing.elapsed).warning?.index

  Board {
    stopwatch: Stopwatch(room, now),
    guard: PressGuard(),
    hidden_warning: room.view(room.timing.elapsed).warning?.index,
  }
}

// For the revision after this one, which began at `now`.
pub fn Board.next(self, room: Classroom, now: Uptime) -> Board {
  claim identical(result.stopwatch, @stopwatch.next(room, now))
  claim identical(result.guard, @guard.next(room.begun_by))
  claim if room.begun_by is :undo(advanced_at) {
    result.hidden_warning == room.view(advanced_at).warning?.index
  } else {
    result.hidden_warning is none
  }

  hidden_warning: Size? = match room.begun_by {
    :undo(advanced_at) => room.view(advanced_at).warning?.index  // It expired at the advance.
    :load | :change_of_time | :advance(_, _) => none
  }

  Board { stopwatch: @stopwatch.next(room, now), guard: @guard.next(room.begun_by), hidden_warning }
}

// What devices should show now.
pub fn Board.view(self, room: Classroom, now: Uptime) -> View {
  spec due = room.view(@stopwatch.elapsed(now))

  claim result.revision == due.revision and result.step == due.step and result.timer == due.timer
  claim if due.warning?.index == @hidden_warning {
    result.warning is none
  } else {
    result.warning == due.warning
  }

  @view_at(room, @stopwatch.elapsed(now))
}

// What devices are shown when the revision's time is `elapsed`.
pub fn Board.view_at(self, room: Classroom, elapsed: Duration) -> View {
  view = room.view(elapsed)
  if view.warning?.index == @hidden_warning { View { ..view, warning: none } } else { view }
}
