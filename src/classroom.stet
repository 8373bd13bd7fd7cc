// The class's place in its schedule, and the rules for changing it. Nothing here waits or reads a
// clock.
import json { Json }
import server/store
import ./countdown { Adjustment, Countdown, MsLeft, Timer }
import ./old_layout { ClassroomV1 }
import ./schedule { DueWarning, Label, Picture, Step, Steps }

// A press this soon after a change appears was meant for what came before: the tablet updated while
// a finger was on its way down.
const settling_time = 1s

// How far a step's saved time may fall behind. A restart may lose 30 seconds, and this leaves the
// rest for the save.
const max_unsaved_time = 15s

// A schedule, and which of its steps the class is on.
pub data Plan { steps: Steps, index: Size = 0 }
  where index < steps.size, "index has to be one of the steps, counting from 0"

// How a revision is timed.
pub data Timing {
  // The revision's time counts from this. It's when the revision began, except that an undo carries
  // on the timing of the one before the advance.
  started_at: Moment,
  // The revision's time at the latest save. That's no earlier than when a warning last appeared or
  // expired, which is saved before devices hear.
  elapsed: Duration = 0s,
  // This began at `started_at`. It's none until staff change the step's time.
  adjusted: Countdown? = none,
}

// What began a revision. An advance keeps the timing of the revision that it ended, whose time goes
// on being saved in case of an undo. `advanced_at` is what that time was at the press.
pub type Cause =
  | load
  | change_of_time
  | advance(earlier: Timing, advanced_at: Duration)
  | undo(advanced_at: Duration)

// How far a revision's time has got, and the time that an undo would carry on. Neither can be
// worked out from the other, since a change of date may move just one of them.
pub data Progress { revision: Int, elapsed: Duration, if_undone: Duration }

pub type Classroom {
  // This goes up by one whenever a step begins, or staff change its time or undo an advance. A
  // command names the revision that its sender was looking at, so one that was overtaken, or sent
  // twice, does nothing.
  pub readonly revision: Int = 0,
  pub readonly plan: Plan? = none,  // There's none until staff load the first schedule.
  pub readonly timing: Timing = Timing { started_at: Moment.epoch() },
  pub readonly begun_by: Cause = :load,  // An empty classroom counts as freshly loaded.
}
  // An advance always leaves a step to go back to.
  claim if @begun_by is :advance(_, _) { @plan is some(plan) and plan.index > 0 }

pub Plan is Json

pub Classroom is store.Row {
  version = 2

  fn upgrade(take saved: ClassroomV1) -> Classroom {
    Classroom {
      revision: saved.revision,
      plan: saved.plan,
      timing: saved.timing(),
      begun_by: saved.cause(),
    }
  }
}

pub fn Classroom.new() -> Classroom { Classroom {} }

fn Timing.countdown(self, step: Step) -> Countdown? { @adjusted else step.planned_countdown() }

// The current step's countdown, if it has an end.
pub fn Classroom.countdown(self) -> Countdown? {
  // Until staff change it, it runs from the step's planned length.
  claim if @plan is some(plan) and @timing.adjusted is none {
    seconds = plan.steps[plan.index].seconds
    result
      == if seconds > 0 {
        Countdown { from_ms: seconds * 1_000, is_paused: false, is_continued: false }
      } else {
        none
      }
  } else {
    result == if @plan is none { none } else { @timing.adjusted }
  }

  plan = try @plan
  @timing.countdown(plan.steps[plan.index])
}

pub type Refusal =
  | stale
  | no_schedule
  | last_step
  | nothing_to_undo
  | no_timer
  | already_paused
  | not_paused
  | over_a_day
  | too_soon

fn Classroom.begin_revision(edit self, cause: Cause, timing: Timing) {
  proved require if cause is :advance(_, _) { @plan is some(plan) and plan.index > 0 }

  @revision += 1
  @begun_by = cause
  @timing = timing
}

// A time that's earlier than the saved one leaves that as it is.
fn Timing.brought_up_to(self, elapsed: Duration) -> Timing {
  Timing { ..self, elapsed: max(@elapsed, elapsed) }
}

// This does nothing if another revision has begun since `progress` was read.
pub fn Classroom.record_progress(edit self, progress: Progress) {
  claim if progress.revision != old @revision { identical(self, old self) }
  claim @revision == old @revision and identical(@plan, old @plan)
  claim if progress.revision == old @revision {
    @timing == Timing { ..old @timing, elapsed: max(old @timing.elapsed, progress.elapsed) }
      and @begun_by == match old @begun_by {
        :advance(earlier, advanced_at) => Cause.advance(
          Timing { ..earlier, elapsed: max(earlier.elapsed, progress.if_undone) },
          advanced_at,
        )
        else => old @begun_by
      }
  }

  if progress.revision != @revision { return }
  @timing = @timing.brought_up_to(progress.elapsed)
  if @begun_by is :advance(earlier, advanced_at) {
    @begun_by = :advance(earlier.brought_up_to(progress.if_undone), advanced_at)
  }
}

// There's nothing to lose in a step that has no end, is paused or was saved after it ran out.
fn Timing.is_behind(self, step: Step, elapsed: Duration) -> Bool {
  elapsed - @elapsed >= max_unsaved_time
    and @countdown(step) is some(running)
    and running.ms_left(elapsed.ms()) < running.ms_left(@elapsed.ms())
}

// Whether `progress` should be saved, for the current step or the one that an undo would go back
// to.
pub fn Classroom.is_behind(self, progress: Progress) -> Bool {
  Plan { steps, index } = @plan else return false
  @timing.is_behind(steps[index], progress.elapsed)
    or (@begun_by is :advance(earlier, _)
      and earlier.is_behind(steps[index - 1], progress.if_undone))
}

// Replaces the schedule, and begins the step that the plan names.
pub fn Classroom.load(edit self, seen_revision: Int, take plan: Plan, now: Moment) fails Refusal {
  claim succeeds == (seen_revision == old @revision)
  claim if succeeds {
    @plan == old plan
      and @revision == old @revision + 1
      and @timing == Timing { started_at: now, elapsed: 0s, adjusted: none }
      and @begun_by is :load
  }

  claim if fails { identical(self, old self) }

  if seen_revision != @revision { fail Refusal.stale }
  @begin_revision(:load, Timing { started_at: now })
  @plan = plan
}

// Moves to the next step. `elapsed` is the current revision's time, and `shown_for` is how long
// devices have been shown its step.
pub fn Classroom.advance(
  edit self,
  seen_revision: Int,
  elapsed: Duration,
  shown_for: Duration,
  now: Moment,
) fails Refusal {
  spec has_next_step = old @plan is some(before) and before.index + 1 < before.steps.size

  claim succeeds == (seen_revision == old @revision and has_next_step and shown_for >= 1s)
  claim if succeeds {
    @revision == old @revision + 1
      and @timing == Timing { started_at: now, elapsed: 0s, adjusted: none }
      and old @plan is some(before)
      and @plan is some(after)
      and after.index == before.index + 1
      and after.steps == before.steps
  }

  claim if succeeds {
    @begun_by is :advance(earlier, advanced_at)
      and advanced_at == max(old @timing.elapsed, elapsed)
      and earlier == Timing { ..old @timing, elapsed: advanced_at }
  }

  claim if fails { identical(self, old self) }

  if seen_revision != @revision { fail Refusal.stale }
  edit plan = @plan else fail Refusal.no_schedule
  if plan.index + 1 == plan.steps.size { fail Refusal.last_step }
  if shown_for < settling_time { fail Refusal.too_soon }
  plan.index += 1
  earlier = @timing.brought_up_to(elapsed)
  @begin_revision(:advance(earlier, advanced_at: earlier.elapsed), Timing { started_at: now })
}

// ## Undoing an advance

// Goes back to the step before the advance that began this revision. `elapsed` is what that step's
// revision's time would be by now, and `shown_for` is how long devices have been shown this step.
pub fn Classroom.undo(edit self, seen_revision: Int, elapsed: Duration, shown_for: Duration)
    fails Refusal {
  claim if seen_revision != old @revision {
    fails Refusal.stale
  } else if old @plan is none {
    fails Refusal.no_schedule
  } else if old @begun_by is not :advance(_, _) {
    fails Refusal.nothing_to_undo
  } else if shown_for < 1s {
    fails Refusal.too_soon
  } else {
    succeeds
  }

  claim if fails { identical(self, old self) }
  claim if succeeds {
    @revision == old @revision + 1
      and old @plan is some(before)
      and @plan is some(after)
      and after.index == before.index - 1
      and after.steps == before.steps
  }

  claim if succeeds {
    old @begun_by is :advance(earlier, advanced_at)
      and @timing == Timing { ..earlier, elapsed: max(earlier.elapsed, elapsed) }
      and @begun_by == :undo(advanced_at)
  }

  if seen_revision != @revision { fail Refusal.stale }
  edit plan = @plan else fail Refusal.no_schedule
  :advance(earlier, advanced_at) = @begun_by else fail Refusal.nothing_to_undo
  if shown_for < settling_time { fail Refusal.too_soon }
  plan.index -= 1
  @revision += 1
  @begun_by = :undo(advanced_at)
  @timing = earlier.brought_up_to(elapsed)
}

// ## Changing the step's time

// The countdown that an adjustment leaves the step with.
fn adjusted_countdown(current: Countdown?, adjustment: Adjustment, elapsed: Duration) -> Countdown
    fails Refusal {
  match adjustment {
    :end_in(seconds) => Countdown { from_ms: seconds * 1_000 }
    :extend(seconds) => {
      before = current else fail Refusal.no_timer
      from_ms =
        MsLeft.of(before.ms_left(elapsed.ms()) + seconds * 1_000) else fail Refusal.over_a_day
      Countdown { from_ms, is_paused: before.is_paused }
    }
    :pause => {
      before = current else fail Refusal.no_timer
      if before.is_paused { fail Refusal.already_paused }
      Countdown { from_ms: before.ms_left(elapsed.ms()), is_paused: true, is_continued: true }
    }
    :resume => {
      before = current else fail Refusal.no_timer
      if not before.is_paused { fail Refusal.not_paused }
      Countdown { ..before, is_paused: false }
    }
  }
}

// The first reason that applies for refusing a change of time, going by what devices are shown.
spec fn first_refusal(
  shown: View,
  seen_revision: Int,
  adjustment: Adjustment,
  shown_for: Duration,
) -> Refusal? {
  if seen_revision != shown.revision { return :stale }
  if shown.step is none { return :no_schedule }
  if shown.timer is none and adjustment is not :end_in(_) { return :no_timer }
  if adjustment is :pause and shown.timer?.paused == true { return :already_paused }
  if adjustment is :resume and shown.timer?.paused == false { return :not_paused }
  if adjustment is :extend(seconds)
      and shown.timer is some(timer)
      and timer.ms_left + seconds * 1_000 > 86_400_000 {
    return :over_a_day
  }

  if shown_for < 1s { :too_soon } else { none }
}

// `elapsed` is the current revision's time, and `shown_for` is how long devices have been shown
// that revision.
pub fn Classroom.adjust(
  edit self,
  seen_revision: Int,
  adjustment: Adjustment,
  elapsed: Duration,
  shown_for: Duration,
  now: Moment,
) fails Refusal {
  spec before = (old self).view(elapsed)
  spec refusal = first_refusal(before, seen_revision, adjustment, shown_for)

  claim if refusal is some(reason) { fails reason } else { succeeds }
  claim if fails { identical(self, old self) }
  claim if succeeds {
    @revision == old @revision + 1
      and @plan == old @plan
      and @timing.started_at == now
      and @timing.elapsed == 0s
      and @begun_by is :change_of_time
  }

  claim if succeeds {
    @view(0s).timer is some(after) and match adjustment {
      :end_in(seconds) => after.ms_left == seconds * 1_000 and not after.paused
      :extend(seconds) => before.timer is some(was)
        and after.ms_left == was.ms_left + seconds * 1_000
        and after.paused == was.paused
      :pause => after.ms_left == before.timer?.ms_left and after.paused
      :resume => after.ms_left == before.timer?.ms_left and not after.paused
    }
  }

  // Once the end has moved, a warning for just the new time left is a new one, even if it has to
  // wait for a resume.
  claim if succeeds {
    @countdown()?.is_continued == match adjustment {
      :end_in(_) | :extend(_) => false
      :pause => true
      :resume => (old self).countdown()?.is_continued
    }
  }

  if seen_revision != @revision { fail Refusal.stale }
  if @plan is none { fail Refusal.no_schedule }
  adjusted = adjusted_countdown(@countdown(), adjustment, elapsed)
  if shown_for < settling_time { fail Refusal.too_soon }
  @begin_revision(:change_of_time, Timing { started_at: now, adjusted })
}

// ## What devices show

pub data StepView { index: Size, count: Size, name: Label, picture: Picture }

// All that a device shows. Each view replaces the one before, so there's no history to replay.
pub data View {
  revision: Int,
  step: StepView? = none,
  warning: DueWarning? = none,
  timer: Timer? = none,
}

pub View is Json

// `elapsed` is the current revision's time.
pub fn Classroom.view(self, elapsed: Duration) -> View {
  claim result.revision == @revision
  claim (result.step is none) == (@plan is none)
  claim if @plan is some(plan) and result.step is some(shown) {
    shown.index == plan.index
      and shown.index < shown.count
      and shown.count == plan.steps.size
      and shown.name == plan.steps[plan.index].name
      and shown.picture == plan.steps[plan.index].picture
  }

  // A step that has an end shows its time left, which stops at zero and stands still in a pause.
  claim if @countdown() is some(countdown) {
    result.timer is some(timer)
      and timer.paused == countdown.is_paused
      and timer.ms_left == max(countdown.from_ms - if timer.paused { 0 } else { elapsed.ms() }, 0)
  } else {
    result.timer is none
  }

  // A warning tells the truth: the time left ran down to it less than 30 seconds ago, and hasn't
  // been paused or changed since.
  claim if result.warning is some(due) and @plan is some(plan) {
    announced_ms = plan.steps[plan.index].warnings[due.index].seconds_before * 1_000
    result.timer is some(timer)
      and not timer.paused
      and 0 <= announced_ms - timer.ms_left < 30_000
      and announced_ms - timer.ms_left <= elapsed.ms()
  }

  // The only warning in a view is the one that's due in the current step.
  claim if @plan is some(plan) and @countdown() is some(countdown) {
    result.warning == plan.steps[plan.index].warning_at(countdown, elapsed.ms())
  } else {
    result.warning is none
  }

  Plan { steps, index } = @plan else return View { revision: @revision }
  step = steps[index]
  shown = StepView { index, count: steps.size, name: step.name, picture: step.picture }
  countdown = @countdown() else return View { revision: @revision, step: shown }
  View {
    revision: @revision,
    step: shown,
    warning: step.warning_at(countdown, elapsed.ms()),
    timer: countdown.timer(elapsed.ms()),
  }
}

// How long until a warning appears or expires, if one ever will.
pub fn Classroom.ms_until_change(self, elapsed: Duration) -> Int? {
  claim if @plan is some(plan) and @countdown() is some(countdown) {
    plan.steps[plan.index].changes_next_in(countdown, elapsed.ms(), result)
  } else {
    result is none
  }

  plan = try @plan
  plan.steps[plan.index].ms_until_change(try @countdown(), elapsed.ms())
}
