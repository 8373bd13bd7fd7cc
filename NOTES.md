# Notes

## Open questions about the spec
- **When is a warning due, if staff move the schedule by hand?** A step may have a planned length, and each of its warnings is due a given time before that runs out. Only staff end a step, even when it runs late.
- **When has a warning expired?** After 30 seconds, or sooner if the next warning is due, the planned length runs out or the step ends. A device that connects before then gets it for the time that's left.
- **Does a warning carry on after the server restarts?** Not one that was already showing. The server can't be sure how long it was down, and losing the rest of a warning is safer than replaying one.
- **Should a step's later warnings still come after a restart?** They do, timed by the date. If that has been set back, as on a machine with no clock battery, they come late, perhaps after their planned time has passed. The alternative is no more warnings until the next step, which would close this gap and the next, but cost a warning at any restart.
- **Is a warning shown if the disk won't save that it was?** Yes, since a student needs it. But if the server then restarts in that step with the date set back, it can break rule 2. The alternative is no warnings while the disk is failing. README.md lists the limits of that rule and of rule 3.
- **What is "the same moment"?** Presses made while looking at the same step count once, however late they arrive. So do presses less than a second apart, since a tablet can update while a finger is on its way down. But the server goes by when such a press arrives, so it counts if the network holds it up, or if it's sent again after a lost reply. README.md asks tablets to ignore it themselves. The alternative is for each press to say how long its step had been on screen, which changes the protocol.
- **Where do schedules and pictures come from?** Staff load a schedule from a tablet, and the whole room follows it. A picture is a name or an address that devices know how to show. The server holds no images.

## Rules that must always hold
1. A device that connects or reconnects is shown exactly the current step.
2. A warning that has expired is never shown again.
3. A warning is never sent after its step has ended.
4. When two staff members press advance at the same moment, the schedule moves forward once.
5. The current step is always one of the schedule's steps.
6. Only staff can move or change the schedule.
7. Restarting the server never takes the class back to an earlier step.

## Other rules
- While a change, or the start or end of a warning, is being saved, the server answers nobody. A slow disk delays what devices show, and never makes it wrong. That time doesn't count toward a client's time to sign in, its silence, or the second that a step has to be shown for.
- A step's time keeps running while the server is down or its machine is asleep, and setting the date back doesn't rewind it. If the date has been set back since the step began, time spent down isn't fully counted, and the remaining warnings come late. A restart resumes from no earlier than when a warning last appeared or expired.
- Setting the date forward moves the step's time forward, so its warnings come early or not at all.
- A device with an unconfirmed warning is reset as soon as a press or a load starts to be saved, even if the save then fails.
- Loading a schedule begins its step afresh, with all of that step's warnings, even if the class was already on it.
- Log lines that aren't read in time are dropped, so that the class doesn't wait for them.
- A press in the first second after the server starts is refused as too soon.
- The class stays on the last step until staff load another schedule. Nothing resets it overnight.
