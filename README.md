# Visual Schedule Sync

A TCP server that keeps a classroom's devices showing the current step of its picture schedule, with warnings such as "Two minutes until snack". Staff advance the schedule from their tablets, and can take back a mistaken press or say when a step will really end. A device that reconnects is shown what's happening now, and no warning that has passed.

## Running it

    stet build
    export STAFF_TOKENS=lee:example-staff-token STUDENT_TOKENS=sam:example-student-token
    tmp/main --listen 127.0.0.1:7400 --data data

Each variable is a list of `name:token` pairs, with commas between them. For real use, make each token from 16 random bytes. Traffic isn't encrypted, so keep it on a network that you trust. One server runs one classroom, and keeps its schedule, its place and the step's time in the data folder.

To play the teacher, run this in bash:

    exec 3<>/dev/tcp/127.0.0.1/7400
    echo 'staff example-staff-token' >&3
    echo 'load 0 {"steps":[{"name":"Circle","picture":"circle.png","seconds":121,"warnings":[{"seconds_before":120,"text":"Two minutes until snack"}]},{"name":"Snack","picture":"snack.png"}]}' >&3
    sleep 2; printf 'seen 1 0\nadvance 1\n' >&3
    timeout 1 cat <&3

## The protocol
Every message is one line of UTF-8.

| A client sends | Who | The server answers |
|-|-|-|
| `student TOKEN` or `staff TOKEN` | anyone, first, within 5 seconds | a view |
| `ping` | everyone, every 5 seconds | `pong` |
| `seen REVISION INDEX` | everyone, at once, for a view that has a warning. INDEX is the warning's | nothing |
| `advance REVISION`, `undo REVISION` | staff | a reply |
| `load REVISION SCHEDULE` | staff | a reply |
| `end_in REVISION SECONDS`, `extend REVISION SECONDS` | staff | a reply |
| `pause REVISION`, `resume REVISION` | staff | a reply |

**A view** is all that a device shows, and replaces the one before. The server sends one whenever a step begins, staff change its time or undo an advance, or a warning appears or expires. It has no `warning` unless one is due, no `timer` unless the step has an end, and no `step` until a schedule is loaded.

    view {"revision":1,"step":{"index":0,"count":2,"name":"Circle","picture":"circle.png"},"warning":{"index":0,"text":"Two minutes until snack","ms_left":30000},"timer":{"ms_left":120000,"paused":false}}

If several views arrive together, a device should show only the last. It counts the timer down to zero by itself, unless that's paused. It should take a warning down after the warning's `ms_left` or when its connection ends, and reconnect if a ping goes unanswered.

**After more than a second in which it couldn't read, as in sleep, a device must discard what's waiting and reconnect.** The server can't know when a device reads, so what's waiting may be a warning that has ended or a timer that's out of date.

**A revision** goes up by one whenever a step begins, or staff change its time or undo an advance. A tablet sends the one that was on its screen at the press, so it's safe to send the same command again after a lost reply. It should ignore an advance or an undo in the first second after its step changes, and a change of time in the first second after its revision does. The server refuses those too, but can only go by when they arrive.

**A schedule** is JSON, as in the example above. It has 1 to 200 `steps`, and an optional `index` of the step to begin, from 0. A step has a `name` and a `picture`, and may have a planned length in `seconds` (up to a day) and up to 10 `warnings`, earliest first. A warning's `seconds_before` is from 1 to its step's `seconds`, or to a day if those are missing or 0. A name or a text may take 200 bytes, and a picture 1,000.

**A step's time** starts from its planned length, if it has one, and only staff end the step. SECONDS is from 1 to 86,400.
- `end_in` sets the time left and ends any pause. It also works on a step with no planned length.
- `extend` adds to the time left, which is zero once it has run out. A paused step stays paused.
- `pause` stops the time left from running, and `resume` lets it run on.

Each of these ends the warning that's showing. Warnings follow the time left, so after `end_in` or `extend` they're given anew, except those for more than the new time left. Pausing and resuming never gives one twice.

**An undo** takes back the advance that began the current revision, however long ago that was, and even after a restart. The earlier step carries on as if that press had never been made: running time has kept counting, down to zero, a paused step is still paused, and an end that staff gave it is kept. A warning that has come due since shows for what's left of it, but one that the advance took down stays down. Advancing again begins the next step afresh.

| Reply | Meaning |
|-|-|
| `ok REVISION` | The change is saved. |
| `refused stale` | That isn't the current revision. Usually someone else pressed first. |
| `refused no_schedule` | No schedule has been loaded. |
| `refused last_step` | There's no next step. |
| `refused nothing_to_undo` | The revision was begun by a load, a change of time or an undo. |
| `refused no_timer` | The step has no end, so there's nothing to extend, pause or resume. |
| `refused already_paused`, `refused not_paused` | The pause or the resume isn't needed. |
| `refused over_a_day` | Extending would leave more than 86,400 seconds. |
| `refused too_soon` | The step has been showing for less than a second. For a change of time, it's the revision that counts. |
| `invalid "REASON"` | The schedule has a mistake, or SECONDS is out of range. |
| `unconfirmed` | The save failed, though it may yet take effect. Send the command again. |

`invalid` comes before any refusal, and a refusal gives the first of those reasons that applies.

**The server closes a connection** after `bye bad_token`, `bye not_allowed`, `bye bad_line`, `bye too_long` (1 KiB, or 1 MiB for staff) or `bye full`. There's room for 500 clients. When a sign-in makes more, the server looks at the names with the most connections. If that's two or more each, whichever of their connections has been silent longest is sent away, the oldest on a tie. If every name has just one, the newcomer is. So give each device a name and a token of its own, and its dead connections won't keep it out. Another 500 can always be waiting to sign in, and past that the oldest makes way. The server needs to be allowed 1,100 open files for all of those.

**It resets a connection** that's silent for 15 seconds, stops reading, or hasn't confirmed a warning by the time it expires or staff end its step, go back from it or change its time. That discards the warning, which TCP would otherwise deliver late. A reset also takes the place of a `bye` if a warning is unconfirmed, or if a crowd is being sent away.

## What's proved
Most of the proofs are about the functions that decide what to do. That the event loop gives them the right state and times, and acts on their answers, is only tested.

**What devices show**
- A view shows the current step's name and picture, and its index is within the schedule.
- A view has a timer exactly when its step has an end. It runs down from the planned length or from what staff set, stops at zero, and stands still during a pause, whatever the clocks say.
- A view has a warning exactly when one of the current step's is due and hasn't expired. There are two exceptions: a restart ends the warning that was showing, and an undo doesn't bring back the one that the advance took down. The earlier step's other warnings still come, even if the server restarted between the advance and its undo.
- A warning shows only in the 30 seconds after the time left ran down to its `seconds_before`, and never during a pause.
- The server works out exactly when a warning will next appear or expire.
- It decides to reset a device over a warning exactly when that warning is over and the device hasn't confirmed it.

**A warning that's gone doesn't come back**
- later in the same revision,
- after a pause, however often staff resume and pause,
- after an undo, if it was shown before the advance, even if the server restarted in between,
- or after a restart, whatever the date says, provided that a save succeeded while it showed or since.

**Staff's commands**
- An advance moves exactly one step if it names the current revision, there's a next step and the current one has been showing for a second. Otherwise it changes nothing. Two advances on the same revision never move two steps.
- Advancing or loading begins a step with its planned length, running.
- A change of time or an undo is refused for exactly the reasons in the table of replies, in that order, and then changes nothing.
- A change of time that's accepted leaves exactly the time described above, paused or running, on the same step. Two changes on the same revision count once.
- An undo that's accepted goes back exactly one step. More undos straight after it go back no further.
- If the server kept running, an undo leaves the step, the timer and the warning just as they'd be without the advance, whatever the clocks did, except for a warning that was showing at the press.

**Keeping time**
- Running time keeps pace with the machine's time since boot. It jumps only when the date says that more has passed, and then by exactly that much. Setting the date back never rewinds it while the server runs.
- A restart carries on from the time that was last saved. An undo after a restart carries on the earlier step from no earlier than the advance, or than was saved for it since.
- The server decides to save whenever a restart could leave a timer with more than it had 15 seconds before, for the current step and for the one that an undo would go back to. That the save is then made in time is only tested.

**What's saved,** which is also checked at every save
- The revision stays the same or goes up by one.
- Only a new revision can change the schedule, the step, its end, when its time counts from, or what an undo would go back to.
- A change of time leaves the schedule and the step alone.
- An advance moves one step, and saves the timing of the step that it ends. An undo goes back one step, to that timing.
- The time that a revision has run never goes down, and nor does the time that an undo would carry on. A revision's time starts at zero, or after an undo at no less than it was at the advance.

**The event loop**
- A command saves nothing unless its client has signed in as staff, which takes a token from the staff list. The server never loads, advances, undoes or changes a step's time by itself.
- A view is only sent to a client that has signed in, and it's the latest one that the loop worked out.
- Before the loop begins a save that it waits for, it stops serving every client with an unconfirmed warning. That its connection is reset then, and that the others stay, is only tested.
- When too many have signed in, the connection that's chosen to make way is the one described above. Its name has another, and none that has been silent for longer. That the loop gives that choice the right names and times, and turns the newcomer away if there's no such connection, is only tested.
- A change is only answered with `ok` once its save has reported success. That a failed save is reported as one is only tested.

The proofs take the word of Stet's libraries for the store, the sockets and comparing tokens. A schedule's sizes and its starting index are checked as it's read.

## What's only tested
- **The rest of the event loop:** that it accepts a valid command, gives the functions above the right state and times, wakes when it should, saves before it sends a warning, and reaches every device. Simulated mornings are checked against a plain model, with devices that drop off, new schedules, undos, changes of time, changes of date and power failures.
- **That a step's time counts sleep and time spent down,** before an undo too, and that a slow save neither gets a client dropped nor lets an early press count.
- **That a restart loses at most 30 seconds of running time,** with the date set back, a slow disk or a warning that's unconfirmed, and that no device is reset or sent a view for the saves that see to it.
- **That a freeze counts once,** tried at every reading of a clock during each of staff's commands.
- **That the class can't be kept out** by a crowd of strangers, by one name's connections, by its own dead connections when all 500 devices return at once, or by a log that nobody reads.
- **Races** among presses, undos, loads and changes of time from several tablets.
- **That what's saved survives** crashes and bad disks, so that a restart never goes back a step, or loses an undo or a change of time. An undo or a load that was `unconfirmed` may still take effect at a restart.
- **That a reset keeps a warning from arriving.** On real sockets, a warning that's stuck in the server's operating system is discarded when it expires, its step ends, is paused or is undone, or the server is stopped or killed.
- **That a device which reconnects on waking** shows no old warning or timer, on real sockets.
- **Reading tokens and lines, and writing replies,** with the limits on a schedule's sizes, SECONDS, a line's length and a client's silence tried on both sides of each edge. The built server is run with the largest schedule and 500 clients.
- **That a stranger's replies don't depend on the schedule,** and that no token is logged or saved.

## Where a warning or a timer can still be late
- The server can't recall a warning that has already left its machine.
- A view that's delayed leaves the device's timer out by that delay until the next view.
- A server that's frozen, or held up by a very slow disk, can't discard a warning that it was about to send or that's stuck in its operating system, so that warning can arrive after it has expired.
- If the disk fails to save that a warning was shown, and the server restarts with the date set back before another save succeeds, that warning can show again after it has expired.
- Only the date can say how long the server was down. If it has been set back since the revision began, or the one that an undo carries on, a restart may lose the time spent down, and up to 30 seconds from before it stopped, or more if the disk was failing or took seconds to sync. The warnings that hadn't yet been shown then come late.

## Upgrading
A data folder from an older server opens at the same step and time, with nothing to undo if that server had no `undo`. Once staff have advanced or changed a time, that older server may refuse the folder.
