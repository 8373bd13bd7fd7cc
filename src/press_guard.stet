// How long this run of the server has been showing the current revision and its step. The classroom
// refuses a press in their first second. This goes by the clock that times clients, so no change of
// date lets a press count sooner.
import ./classroom { Cause }

// Each of these is none until devices have been sent a view of it.
pub type PressGuard {
  pub readonly revision_shown_at: MonotonicTime? = none,
  pub readonly step_shown_at: MonotonicTime? = none,
}

pub fn PressGuard.new() -> PressGuard {
  claim result.revision_shown_at is none and result.step_shown_at is none

  PressGuard {}
}

// For the revision after this one. Only a change of time goes on showing the same step.
pub fn PressGuard.next(self, cause: Cause) -> PressGuard {
  claim result.revision_shown_at is none
  claim result.step_shown_at == if cause is :change_of_time { @step_shown_at } else { none }

  if cause is :change_of_time { PressGuard { step_shown_at: @step_shown_at } } else { PressGuard() }
}

pub fn PressGuard.mark_shown(edit self, now: MonotonicTime) {
  claim identical(self, PressGuard {
    revision_shown_at: old @revision_shown_at else now,
    step_shown_at: old @step_shown_at else now,
  })

  if @revision_shown_at is none { @revision_shown_at = now }
  if @step_shown_at is none { @step_shown_at = now }
}

pub fn PressGuard.revision_shown_for(self, now: MonotonicTime) -> Duration {
  claim result == if @revision_shown_at is some(first) { now - first } else { 0s }

  now - (@revision_shown_at else now)
}

pub fn PressGuard.step_shown_for(self, now: MonotonicTime) -> Duration {
  claim result == if @step_shown_at is some(first) { now - first } else { 0s }

  now - (@step_shown_at else now)
}
