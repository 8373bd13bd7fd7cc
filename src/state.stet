// What's saved. Devices are only shown what's on disk, so a restart never takes them back a step.
import server/rules
import server/saved_state
import server/store
import ./classroom { Classroom, Refusal }

pub type State { classroom: Classroom = Classroom.new() }

pub State is store.Tables

pub State is saved_state.Stored {
  // This runs after every change, and nothing is saved if a rule is broken.
  fn rules(before: State, after: State, edit tx: saved_state.Tx) {
    tx.guard_rule(
      "the revision never goes back",
      after.classroom.revision >= before.classroom.revision,
    )
  }
}

pub const database = saved_state.Database<State>.new()

pub fn read<T: Owned>(look: fn(Classroom) -> T) -> T { look(database.state().classroom) }

// Applies a change at the current date, waits until it's on disk, and returns the new revision.
pub fn change(apply: pure fn(edit Classroom, Moment) fails Refusal uses nothing) -> Int {
  database.change(rules.no_caller(), (state, tx) => {
    apply(edit state.classroom, tx.now)
    state.classroom.revision
  })
}
