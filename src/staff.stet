// Staff's commands, and the times that each one gives the classroom's rules.
import ./board { Board }
import ./classroom { Classroom, Plan, Refusal }
import ./countdown { Adjustment }
import ./stopwatch { Reading }

pub type Action = load(Plan) | advance | undo | adjust(Adjustment)

// A command as the loop reads it.
pub data Request {
  action: Action,
  seen_revision: Int,
  read_at: Reading,
  listening_time: MonotonicTime,  // the same instant, by the clock that times clients
}

// `board` has to be up to date at `read_at`.
pub fn Request.apply(self, edit room: Classroom, board: Board) fails Refusal {
  Reading { uptime, date } = @read_at
  elapsed = board.stopwatch.elapsed(uptime)
  step_shown_for = board.guard.step_shown_for(@listening_time)
  match @action {
    :load(plan) => room.load(@seen_revision, plan, date)
    :advance => room.advance(@seen_revision, elapsed, step_shown_for, date)
    :undo => room.undo(@seen_revision, board.stopwatch.elapsed_if_undone(uptime), step_shown_for)
    :adjust(adjustment) => {
      shown_for = board.guard.revision_shown_for(@listening_time)
      room.adjust(@seen_revision, adjustment, elapsed, shown_for, date)
    }
  }
}
