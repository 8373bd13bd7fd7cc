// Saves how far a step's time has got, so that a restart loses little of it even if the date is
// wrong. Nothing that devices are shown depends on these saves, so they're made beside the event
// loop. If it waited for them, it would have to reset every device with an unconfirmed warning.
import queue
import tasks
import ./classroom { Progress }
import ./state

const retry_delay = 5s

// Runs `work`, and gives it a function that asks for a save and returns at once. A request is
// dropped if a save is under way, so ask again for as long as the need lasts.
pub fn run_beside(work: fn(fn(Progress))) {
  queue.Queue<Progress>.new(1).with_handle(
    requests => tasks.cancel_when(
      () => work(progress => { _ = queue.try_put(requests, progress) }),
      () => {
        while queue.pop(requests) is :ok(progress) {
          save_running_time(progress)
          _ = queue.drain(requests)
        }
      },
    )
  )
}

fn save_running_time(progress: Progress) {
  _ = state.change(room => room.record_progress(progress)) catch e {
    Log.line("can't save the step's time: {e}")
    _ = tasks.sleep(retry_delay)
  }
}
