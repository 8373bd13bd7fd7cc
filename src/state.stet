// What's saved. Devices are only shown what's on disk, so a restart never takes them back a step.
import server/rules
import server/saved_state
import server/store
import ./classroom { Cause, Classroom, Plan, Refusal, Timing }

pub type State { classroom: Classroom = Classroom.new() }

pub State is store.Tables

fn is_one_step(from: Plan?, to: Plan?) -> Bool {
  from is some(first)
    and to is some(second)
    and second.index == first.index + 1
    and second.steps == first.steps
}

// These two leave out how far the time has got.
fn is_same_timing(from: Timing, to: Timing) -> Bool {
  to.started_at == from.started_at and to.adjusted == from.adjusted
}

fn is_same_cause(from: Cause, to: Cause) -> Bool {
  :advance(earlier, advanced_at) = from else return to == from
  to is :advance(kept, kept_at) and is_same_timing(earlier, kept) and kept_at == advanced_at
}

fn elapsed_if_undone(room: Classroom) -> Duration {
  if room.begun_by is :advance(earlier, _) { earlier.elapsed } else { 0s }
}

fn carries_on(from: Timing, to: Timing) -> Bool {
  is_same_timing(from, to) and to.elapsed >= from.elapsed
}

pub State is saved_state.Stored {
  // This runs after every change, and nothing is saved if a rule is broken. A command or a warning
  // names its step by the revision, so a revision has to mean one step and one end for good.
  fn rules(before: State, after: State, edit tx: saved_state.Tx) {
    (was, room) = (before.classroom, after.classroom)
    is_same_revision = room.revision == was.revision

    kept_order = tx.keeps_rule(
      "the revision stays the same or goes up by one",
      is_same_revision or (room.revision > was.revision and room.revision - 1 == was.revision),
    )
    proved require kept_order

    kept_step = tx.keeps_rule(
      "the schedule, the step and its timing change only with the revision",
      not is_same_revision
        or (room.plan == was.plan
          and is_same_timing(was.timing, room.timing)
          and is_same_cause(was.begun_by, room.begun_by)),
    )
    proved require kept_step

    kept_plan = tx.keeps_rule(
      "a change of time leaves the schedule and the step alone",
      room.timing.adjusted is none or room.plan == was.plan or room.begun_by is :undo(_),
    )
    proved require kept_plan

    kept_progress = tx.keeps_rule(
      "a revision's progress starts at zero and never goes back",
      if is_same_revision {
        room.timing.elapsed >= was.timing.elapsed
          and elapsed_if_undone(room) >= elapsed_if_undone(was)
      } else {
        (room.timing.elapsed == 0s or room.begun_by is :undo(_))
          and (room.begun_by is not :advance(earlier, advanced_at)
            or earlier.elapsed == advanced_at)
      },
    )
    proved require kept_progress

    kept_earlier = tx.keeps_rule(
      "an advance moves one step, and keeps the timing that it ends",
      match room.begun_by {
        :advance(earlier, _) =>
          is_same_revision or (is_one_step(was.plan, room.plan) and carries_on(was.timing, earlier))
        :undo(_) | :load | :change_of_time => true
      },
    )
    proved require kept_earlier

    // This takes the place of the two rules that let an undo off.
    kept_undo = tx.keeps_rule(
      "an undo goes back one step, and carries on the timing that the advance kept",
      match room.begun_by {
        :undo(advanced_at) if not is_same_revision => was.begun_by is :advance(earlier, pressed_at)
          and is_one_step(room.plan, was.plan)
          and carries_on(earlier, room.timing)
          and advanced_at == pressed_at
        else => true
      },
    )
    proved require kept_undo
  }
}

pub const database = saved_state.Database<State>.new()

pub fn read<T: Owned>(look: fn(Classroom) -> T) -> T { look(database.state().classroom) }

pub type Change = pure fn(edit Classroom) fails Refusal uses nothing

// Applies a change, waits until it's on disk, and returns the new revision.
pub fn change(apply: Change) -> Int {
  database.change(rules.no_caller(), (state, _) => {
    apply(edit state.classroom)
    state.classroom.revision
  })
}
