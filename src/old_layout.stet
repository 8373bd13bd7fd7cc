// The classroom as earlier servers saved it. These types describe data on disk, so leave them as
// they are. A field with a default is one that the oldest of those servers didn't save.
import server/store
import ./classroom { Cause, Plan, Timing }
import ./countdown { Countdown }

pub data TimingV1 { started_at: Moment, progress: Duration, adjusted: Countdown? }

// `other` is a load, a change of time, or anything that was saved before staff could undo.
pub type CauseV1 = advance(earlier: TimingV1) | undo(advanced_at: Duration) | other

pub type ClassroomV1 {
  pub readonly revision: Int = 0,
  pub readonly plan: Plan? = none,
  pub readonly started_at: Moment = Moment.epoch(),
  pub readonly progress: Duration = 0s,
  pub readonly adjusted: Countdown? = none,
  pub readonly begun_by: CauseV1 = :other,
  pub readonly progress_if_undone: Duration = 0s,
}
  claim if @begun_by is :advance(_) { @plan is some(plan) and plan.index > 0 }

pub ClassroomV1 is store.Row

pub fn ClassroomV1.timing(self) -> Timing {
  claim result.started_at == @started_at
    and result.elapsed == @progress
    and result.adjusted == @adjusted

  Timing { started_at: @started_at, elapsed: @progress, adjusted: @adjusted }
}

pub fn ClassroomV1.cause(self) -> Cause {
  // An undo would carry on from no earlier than the advance, than was saved for it since, or than
  // the date at the latest save.
  claim if @begun_by is :advance(was) {
    result is :advance(earlier, advanced_at)
      and advanced_at == was.progress
      and earlier.started_at == was.started_at
      and earlier.adjusted == was.adjusted
      and earlier.elapsed
        == max(max(was.progress, @progress_if_undone), (@started_at + @progress) - was.started_at)
  } else {
    result is not :advance(_, _)
  }

  match @begun_by {
    :advance(was) => {
      // That much is known to have passed, even if the server saved no `progress_if_undone`.
      by_date = (@started_at + @progress) - was.started_at
      elapsed = max(max(was.progress, @progress_if_undone), by_date)
      earlier = Timing { started_at: was.started_at, elapsed, adjusted: was.adjusted }
      :advance(earlier, advanced_at: was.progress)
    }
    :undo(advanced_at) => :undo(advanced_at)
    // An advance that kept nothing to go back to left the class just as a load would have.
    :other => if @adjusted is none { :load } else { :change_of_time }
  }
}
