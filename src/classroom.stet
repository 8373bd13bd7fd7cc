// The class's place in its schedule, and the rules for changing it. Nothing here waits or reads a
// clock.
import json { Json }
import server/store
import ./schedule { Label, Picture, Step, Steps }

// A press this soon after a step appears was meant for the step before: the tablet updated while a
// finger was on its way down.
const settling_time = 1s

// A schedule, and which of its steps the class is on.
pub data Plan { steps: Steps, index: Size = 0 }
  where index < steps.size, "index has to be one of the steps, counting from 0"

pub type Classroom {
  // This goes up by one whenever a step begins. A command names the revision that its sender was
  // looking at, so one that was overtaken, or sent twice, does nothing.
  pub readonly revision: Int = 0,
  pub readonly plan: Plan? = none,  // There's none until staff load the first schedule.
}

pub Plan is Json
pub Classroom is store.Row

pub fn Classroom.new() -> Classroom { Classroom {} }

pub type Refusal = stale | no_schedule | last_step | too_soon

// Replaces the schedule, and begins the step that the plan names.
pub fn Classroom.load(edit self, seen_revision: Int, take plan: Plan) fails Refusal {
  claim succeeds == (seen_revision == old @revision)
  claim if succeeds { @plan == old plan and @revision == old @revision + 1 }
  claim if fails { identical(self, old self) }

  if seen_revision != @revision { fail Refusal.stale }
  @plan = plan
  @revision += 1
}

// Moves to the next step. `shown_for` is how long devices have been shown the current one.
pub fn Classroom.advance(edit self, seen_revision: Int, shown_for: Duration) fails Refusal {
  spec has_next_step = old @plan is some(before) and before.index + 1 < before.steps.size

  claim succeeds == (seen_revision == old @revision and has_next_step and shown_for >= 1s)
  claim if succeeds {
    @revision == old @revision + 1
      and old @plan is some(before)
      and @plan is some(after)
      and after.index == before.index + 1
      and after.steps == before.steps
  }

  claim if fails { identical(self, old self) }

  if seen_revision != @revision { fail Refusal.stale }
  edit plan = @plan else fail Refusal.no_schedule
  if plan.index + 1 == plan.steps.size { fail Refusal.last_step }
  if shown_for < settling_time { fail Refusal.too_soon }
  plan.index += 1
  @revision += 1
}

// No activity is skipped because two people pressed advance on the same step, however far apart
// their presses arrive. This is here for its claim, and nothing calls it.
pub fn double_press_skips_nothing(
  take room: Classroom,
  seen_revision: Int,
  first: Duration,
  second: Duration,
) -> Bool {
  claim result

  before = room.plan?.index else 0
  room.advance(seen_revision, first) catch _ {}
  room.advance(seen_revision, second) catch _ {}
  (room.plan?.index else 0) <= before + 1
}

// ## What devices show

pub data StepView { index: Size, count: Size, name: Label, picture: Picture }

// All that a device shows. Each view replaces the one before, so there's no history to replay.
pub data View { revision: Int, step: StepView? = none }

pub View is Json

pub fn Classroom.view(self) -> View {
  claim result.revision == @revision
  claim (result.step is none) == (@plan is none)
  claim if @plan is some(plan) and result.step is some(shown) {
    shown.index == plan.index
      and shown.index < shown.count
      and shown.count == plan.steps.size
      and shown.name == plan.steps[plan.index].name
      and shown.picture == plan.steps[plan.index].picture
  }

  Plan { steps, index } = @plan else return View { revision: @revision }
  Step { name, picture } = steps[index]
  View { revision: @revision, step: StepView { index, count: steps.size, name, picture } }
}
