# Notes

## Open questions about the spec
None.

## Rules that must always hold
1. A device that connects or reconnects is shown exactly the current step.
2. A warning that has expired is never shown again. After `end_in` or `extend` the end has moved, so the warnings that follow are new ones.
3. A warning is never sent after its step has ended. If the advance is undone, the step carries on.
4. When two staff members press advance at the same moment, the schedule moves forward once.
5. The current step is always one of the schedule's steps.
6. Only staff can move or change the schedule, or change a step's time.
7. Restarting the server never takes the class back to an earlier step.
8. A warning tells the truth: it shows only in the 30 seconds after the time left reached its `seconds_before`, and never during a pause.
9. When two staff change the time together, or a tablet sends its command again, the time changes once.
10. Pausing, resuming, reconnecting and restarting never bring back a warning that has ended.
11. An advance that's undone neither gives the earlier step time nor takes any away.
12. When two staff undo together, or a tablet sends its undo again, the class goes back just one step.
13. A frozen server neither gives a step time nor takes any away.
14. With a working disk, a restart loses at most 30 seconds of the time that the server was running.
15. With at most 500 devices, each with its own name, a dead connection never keeps one out.

The owner accepts the limits on these that README.md and the lines below give: time spent down with a wrong date, a date set forward, a failing disk, a press or a view that arrives late, and a stuck warning while the server is frozen.

## Other rules
- Only staff end a step, even when its time has run out.
- A warning appears when the running time left reaches its `seconds_before`. It expires after 30 seconds, or sooner if the next warning is due, the time runs out or staff's command is accepted. A device that connects before then gets it for the time that's left.
- After `end_in` or `extend`, a warning whose `seconds_before` is more than the new time left is skipped. One that equals it appears at once, or on resuming. The rest appear in their turn, even if they were given earlier in the step.
- A warning that came due before a pause, or in the same millisecond, doesn't appear on resuming.
- An undo has no deadline, and takes back only the advance that began the current revision. The earlier step carries on with the end, the pause and the time left that it would have had without that press.
- A warning that came due before an advance, or in the same millisecond, doesn't appear after an undo. One that came due since appears for what's left of it, even if the server restarted in between.
- The warnings of a step with no planned length wait until staff give it an end.
- A restart ends the warning that was showing. The step's later warnings still come.
- A warning is shown even if the disk won't save that it was.
- Presses made while looking at the same revision count once, however late they arrive. So do two advances, or two changes of time, that arrive less than a second apart. An advance may follow a change of time at once. An undo waits for a second after its advance, and an advance or a change of time for a second after an undo.
- A new step or a change of time counts from when the server reads the command, and not from when it has been saved.
- While a change, or the start or end of a warning, is being saved, the server answers nobody. A slow disk delays what devices show, and never makes it wrong. That time doesn't count toward a client's time to sign in, its silence, or the second that a step or a revision has to be shown for. Nor does all but a second of any other time for which an idle server is held up, as by a freeze or by the store tidying its files.
- Unless it's paused, a step's time keeps running while the server is down or its machine is asleep, and setting the date back doesn't rewind it. If the date has been set back since the revision began, time spent down isn't fully counted, and the remaining warnings come late. A restart resumes from no earlier than the latest save.
- An undo carries on the earlier revision's time, so for that step it's a date set back since that revision began that counts.
- A running timer is saved when a warning appears or expires, and whenever it has gone 15 seconds without a save. So is the one that an undo would go back to. The 15-second saves reset no device and send no view, and the server goes on answering during one, unless another save is waiting behind it or the store is tidying its files. One that fails is logged, and tried again after 5 seconds.
- Setting the date forward moves a running step's time forward, so its warnings come early or not at all. The jump alone sends no view, so devices' countdowns are out until the next one.
- A paused step keeps exactly its time left, through any restart or change of date.
- A device with an unconfirmed warning is reset as soon as staff's command starts to be saved, even if the save then fails.
- Advancing or loading begins a step afresh, with its planned length running and all of its warnings, even during a pause or if the class was already on it.
- Log lines that aren't read in time are dropped, so that the class doesn't wait for them.
- An advance, an undo or a change of time in the first second after the server starts is refused as too soon.
- The class stays on the last step until staff undo the advance or load another schedule. Nothing resets it overnight.
