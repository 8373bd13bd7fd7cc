# Notes

## Open questions about the spec
None.

## Rules that must always hold
1. A device that connects or reconnects is shown exactly the current step, which is always one of the schedule's steps.
2. A warning tells the truth: it shows only in the 30 seconds after the time left reached its `seconds_before`, and never during a pause.
3. A warning that has ended never comes back, whether by pausing, resuming, reconnecting or restarting. After `end_in` or `extend` the end has moved, so the warnings that follow are new ones.
4. A warning is never sent after its step has ended. If the advance is undone, the step carries on.
5. When two staff advance, undo or change the time together, or a tablet sends its command again, it takes effect once.
6. Only staff can move or change the schedule, or change a step's time.
7. A restart never takes the class back to an earlier step. With a working disk, it loses at most 30 seconds of the time that the server was running.
8. Neither a frozen server nor an advance that's undone gives a step time or takes any away.
9. With at most 500 devices, each with its own name, a dead connection never keeps one out.

The owner accepts the limits on these that README.md and the lines below give: time spent down with a wrong date, a date set forward, a failing disk, a press or a view that arrives late, and a stuck warning while the server is frozen.

## Other rules
- Advancing or loading begins a step afresh, with all of its warnings, even during a pause or if the class was already on it. Nothing resets the schedule overnight.
- The warnings of a step with no planned length wait until staff give it an end.
- A warning that came due before a pause or an advance, or in the same millisecond, doesn't appear after the resume or the undo.
- A warning is shown even if the disk won't save that it was.
- A device with an unconfirmed warning is reset as soon as staff's command starts to be saved, even if the save then fails.
- A new step or a change of time counts from when the server reads the command, and not from when it has been saved.
- An advance, an undo or a change of time in the first second after the server starts is refused as too soon.
- Setting the date forward moves a running step's time forward, so its warnings come early or not at all. The jump alone sends no view, so devices' countdowns are out until the next one.
- While a change, or the start or end of a warning, is being saved, the server answers nobody. A slow disk delays what devices show, and never makes it wrong.
- That wait doesn't count toward a client's time to sign in, its silence, or the second that a step or a revision has to be shown for. Nor does all but a second of any other time for which an idle server is held up, as by a freeze or by the store tidying its files.
- A running timer is saved when a warning appears or expires, and whenever it has gone 15 seconds without a save. So is the one that an undo would go back to. The 15-second saves reset no device and send no view, and the server goes on answering during one, unless another save is waiting behind it or the store is tidying its files. One that fails is logged, and tried again after 5 seconds.
- Log lines that aren't read in time are dropped, so that the class doesn't wait for them.
