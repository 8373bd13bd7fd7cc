// What's saved. Devices are only shown what's on disk, so a restart never takes them back a step.
import server/rules
import server/saved_state
import server/store
import ./classroom { Classroom, Plan, Refusal, Timing }

pub type State { classroom: Classroom = Classroom.new() }

pub State is store.Tables

pub State is saved_state.Stored {
  // This runs after every change, and nothing is saved if a rule is broken. A command or a warning
  // names its step by the revision, so a revision has to mean one step and one end for good.
  fn rules(before: State, after: State, edit tx: saved_state.Tx) {
    (was, room) = (before.classroom, after.classroom)
    is_same_revision = room.revision == was.revision

    kept_order = tx.keeps_rule(
      "the revision stays the same or goes up by one",
      is_same_revision or (room.revision > was.revision and room.revision - 1 == was.revision),
    )
    proved require kept_order

    kept_step = tx.keeps_rule(
      "within a revision, only the saved times change",
      not is_same_revision or differs_only_in_times(was, room),
    )
    proved require kept_step

    kept_times = tx.keeps_rule(
      "within a revision, neither its time nor the time that an undo would carry on goes back",
      not is_same_revision
        or (room.timing.elapsed >= was.timing.elapsed
          and elapsed_if_undone(room) >= elapsed_if_undone(was)),
    )
    proved require kept_times

    // Each way of beginning a revision has one rule.
    if is_same_revision { return }
    match room.begun_by {
      :load => {
        kept_load = tx.keeps_rule("a load begins its step afresh", is_fresh(room.timing))
        proved require kept_load
      }
      :change_of_time => {
        kept_change = tx.keeps_rule(
          "a change of time counts from zero, and leaves the schedule and the step alone",
          room.timing.elapsed == 0s and room.plan == was.plan,
        )
        proved require kept_change
      }
      :advance(earlier, advanced_at) => {
        kept_advance = tx.keeps_rule(
          "an advance begins the next step afresh, and keeps the timing that it ends",
          is_one_step(was.plan, room.plan)
            and is_fresh(room.timing)
            and carries_on(was.timing, earlier)
            and advanced_at == earlier.elapsed,
        )
        proved require kept_advance
      }
      :undo(advanced_at) => {
        kept_undo = tx.keeps_rule(
          "an undo goes back one step, and carries on the timing that the advance kept",
          was.begun_by is :advance(earlier, kept_at)
            and is_one_step(room.plan, was.plan)
            and carries_on(earlier, room.timing)
            and advanced_at == kept_at,
        )
        proved require kept_undo
      }
    }
  }
}

fn is_one_step(from: Plan?, to: Plan?) -> Bool {
  from is some(first)
    and to is some(second)
    and second.index == first.index + 1
    and second.steps == first.steps
}

fn is_fresh(timing: Timing) -> Bool { timing.elapsed == 0s and timing.adjusted is none }

fn has_same_start(from: Timing, to: Timing) -> Bool {
  to.started_at == from.started_at and to.adjusted == from.adjusted
}

fn carries_on(from: Timing, to: Timing) -> Bool {
  has_same_start(from, to) and to.elapsed >= from.elapsed
}

fn differs_only_in_times(was: Classroom, room: Classroom) -> Bool {
  room.plan == was.plan and has_same_start(was.timing, room.timing) and match was.begun_by {
    :advance(earlier, advanced_at) => room.begun_by is :advance(kept, kept_at)
      and has_same_start(earlier, kept)
      and kept_at == advanced_at
    :load | :change_of_time | :undo(_) => room.begun_by == was.begun_by
  }
}

fn elapsed_if_undone(room: Classroom) -> Duration {
  if room.begun_by is :advance(earlier, _) { earlier.elapsed } else { 0s }
}

pub const database = saved_state.Database<State>.new()

pub fn read<T: Owned>(look: fn(Classroom) -> T) -> T { look(database.state().classroom) }

pub type Change = pure fn(edit Classroom) fails Refusal uses nothing

// Applies a change, waits until it's on disk, and returns the new revision.
pub fn change(apply: Change) -> Int {
  database.change(rules.no_caller(), (state, _) => {
    apply(edit state.classroom)
    state.classroom.revision
  })
}
