// The class's place in its schedule, and the rules for changing it. Nothing here waits or reads a
// clock.
import json { Json }
import server/store
import ./schedule { Label, Picture, Step, Steps }

// A schedule, and which of its steps the class is on.
pub data Plan { steps: Steps, index: Size = 0 }
  where index < steps.size, "index has to be one of the steps, counting from 0"

pub type Classroom {
  // This goes up by one whenever a step begins. A command names the revision that its sender was
  // looking at, so one that was overtaken, or sent twice, does nothing.
  pub readonly revision: Int = 0,
  pub readonly plan: Plan? = none,  // There's none until staff load the first schedule.
}

pub Plan is Json
pub Classroom is store.Row

pub fn Classroom.new() -> Classroom { Classroom {} }

pub type Refusal = stale

// Replaces the schedule, and begins the step that the plan names.
pub fn Classroom.load(edit self, seen_revision: Int, take plan: Plan) fails Refusal {
  claim succeeds == (seen_revision == old @revision)
  claim if succeeds { @plan == old plan and @revision == old @revision + 1 }
  claim if fails { identical(self, old self) }

  if seen_revision != @revision { fail Refusal.stale }
  @plan = plan
  @revision += 1
}

// ## What devices show

pub data StepView { index: Size, count: Size, name: Label, picture: Picture }

// All that a device shows. Each view replaces the one before, so there's no history to replay.
pub data View { revision: Int, step: StepView? = none }

pub View is Json

pub fn Classroom.view(self) -> View {
  claim result.revision == @revision
  claim (result.step is none) == (@plan is none)
  claim if @plan is some(plan) and result.step is some(shown) {
    shown.index == plan.index
      and shown.index < shown.count
      and shown.count == plan.steps.size
      and shown.name == plan.steps[plan.index].name
      and shown.picture == plan.steps[plan.index].picture
  }

  Plan { steps, index } = @plan else return View { revision: @revision }
  Step { name, picture } = steps[index]
  View { revision: @revision, step: StepView { index, count: steps.size, name, picture } }
}
