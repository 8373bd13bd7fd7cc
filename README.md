# Visual Schedule Sync

Some students rely on a picture schedule, which shows what the class is doing now and warns them before it changes, as in "Two minutes until snack". This program is a TCP server that keeps all of a classroom's devices showing the same step of that schedule. Staff advance it from their tablets, and can take back a mistaken press or say when a step will really end. A device that drops off the network and comes back is shown what's happening now, and no warning that has passed.

This project is only the server. The apps on the devices talk to it by the protocol below.

## Trying it
You need two terminals. In the first, build the server and start it from the project's folder:

    stet build
    export STAFF_TOKENS=lee:example-staff-token STUDENT_TOKENS=sam:example-student-token
    tmp/main --listen 127.0.0.1:7400 --data data

It logs a few messages, which the next section explains, and prints `listening on 127.0.0.1:7400`. Leave it running.

In the second terminal, paste this into bash to play the teacher. It signs in, loads a schedule of two steps, confirms the warning that comes a second later, and advances to Snack.

    exec 3<>/dev/tcp/127.0.0.1/7400
    echo 'staff example-staff-token' >&3; head -n 1 <&3
    echo 'load 0 {"steps":[{"name":"Circle","picture":"circle.png","seconds":121,"warnings":[{"seconds_before":120,"text":"Two minutes until snack"}]},{"name":"Snack","picture":"snack.png"}]}' >&3
    sleep 2; printf 'seen 1 0\nadvance 1\n' >&3
    timeout 1 cat <&3

It prints what the server sent, though your times may differ by a few milliseconds. Every connected device is sent the same `view` lines.

    view {"revision":0}
    ok 1
    view {"revision":1,"step":{"index":0,"count":2,"name":"Circle","picture":"circle.png"},"timer":{"ms_left":120999,"paused":false}}
    view {"revision":1,"step":{"index":0,"count":2,"name":"Circle","picture":"circle.png"},"warning":{"index":0,"text":"Two minutes until snack","ms_left":29998},"timer":{"ms_left":119998,"paused":false}}
    ok 2
    view {"revision":2,"step":{"index":1,"count":2,"name":"Snack","picture":"snack.png"}}

Ctrl-C stops the server. It remembers that the class is on Snack, so remove the folder `data` before you try the example again.

## Running it for a class
One server runs one classroom, and keeps its schedule, its place and the step's time in the data folder. `STAFF_TOKENS` and `STUDENT_TOKENS` are each a list of `name:token` pairs, with commas between them. For real use, make each token from 16 random bytes. Traffic isn't encrypted, so keep it on a network that you trust.

The messages that the server logs as it starts name two optional variables. Neither message is an error.
- **`DATA_THERE`.** On its first start, the server warns that the folder has no data, and says that it has made an empty store. From then on, set `DATA_THERE=1`. If the path is ever wrong or the disk is missing, the server will then refuse to start, where it would otherwise start with no schedule.
- **`BACKUP_SENT`.** At every start, the server says that it knows of no backup on another machine. If staff can simply load the schedule again, set `BACKUP_SENT=none` to end that message. If you send backups with `stet deploy backup`, set it to the folder that gets their receipts.

| Exit code | Meaning |
|-|-|
| 0 | It was stopped by Ctrl-C or SIGTERM. |
| 2 | A setting is wrong, or `DATA_THERE` is set and the data is missing. |
| 3 | Another server is using the data folder. |
| 4 | The data is damaged, or this server can't read it. |
| 101, 102 | It crashed, or ran out of memory. |
| 143 | It was stopped partway through a save. |
| 1 | Something else failed, as when the port is in use. |

**When you upgrade,** a data folder from an older server opens with the same step, time and undo. There's nothing to undo if that server had no `undo`. Once this server has saved anything, older ones refuse the folder, so copy it first if you may want to go back.

## The protocol
Every message is one line of UTF-8.

| A client sends | Who | The server answers |
|-|-|-|
| `student TOKEN` or `staff TOKEN` | anyone, first, within 5 seconds | a view |
| `ping` | everyone, every 5 seconds | `pong` |
| `seen REVISION INDEX` | everyone, at once, for a view that has a warning. INDEX is the warning's | nothing |
| `advance REVISION`, `undo REVISION` | staff | a reply |
| `load REVISION SCHEDULE` | staff | a reply |
| `end_in REVISION SECONDS`, `extend REVISION SECONDS` | staff | a reply |
| `pause REVISION`, `resume REVISION` | staff | a reply |

**A view** is all that a device shows, and replaces the one before. The server sends one whenever a step begins, staff change its time or undo an advance, or a warning appears or expires. It has no `warning` unless one is due, no `timer` unless the step has an end, and no `step` until a schedule is loaded.

    view {"revision":1,"step":{"index":0,"count":2,"name":"Circle","picture":"circle.png"},"warning":{"index":0,"text":"Two minutes until snack","ms_left":30000},"timer":{"ms_left":120000,"paused":false}}

If several views arrive together, a device should show only the last. It counts the timer down to zero by itself, unless that's paused. It should take a warning down after the warning's `ms_left` or when its connection ends, and reconnect if a ping goes unanswered.

**After more than a second in which it couldn't read, as in sleep, a device must discard what's waiting and reconnect.** The server can't know when a device reads, so what's waiting may be a warning that has ended or a timer that's out of date.

**A revision** goes up by one whenever a step begins, or staff change its time or undo an advance. A tablet sends the one that was on its screen at the press, so it's safe to send the same command again after a lost reply. It should ignore an advance or an undo in the first second after its step changes, and a change of time in the first second after its revision does. The server refuses those too, but can only go by when they arrive.

**A schedule** is JSON, as in the example above. It has 1 to 200 `steps`, and an optional `index` of the step to begin, from 0. A step has a `name` and a `picture`, and may have a planned length in `seconds` (up to a day) and up to 10 `warnings`, earliest first. A warning's `seconds_before` is from 1 to its step's `seconds`, or to a day if those are missing or 0. A name or a text may take 200 bytes, and a picture 1,000.

**A warning** appears when the running time left reaches its `seconds_before`. It expires after 30 seconds, or sooner if the next one is due, the time runs out, staff's command is accepted or the server restarts. A device that connects before then gets it for the time that's left.

**A step's time** starts from its planned length, if it has one, and only staff end the step. It keeps running while the server is down or its machine is asleep, and setting the date back doesn't rewind it. A paused step keeps exactly its time left. SECONDS is from 1 to 86,400.
- `end_in` sets the time left and ends any pause. It also works on a step with no planned length.
- `extend` adds to the time left, which is zero once it has run out. A paused step stays paused.
- `pause` stops the time left from running, and `resume` lets it run on.

Each of these ends the warning that's showing. Warnings follow the time left, so after `end_in` or `extend` they're given anew, except those for more than the new time left. One for just that time appears at once, or on resuming. Pausing and resuming never gives one twice.

**An undo** takes back the advance that began the current revision, however long ago that was, and even after a restart. The earlier step carries on as if that press had never been made: running time has kept counting, down to zero, a paused step is still paused, and an end that staff gave it is kept. A warning that has come due since shows for what's left of it, but one that the advance took down stays down. Advancing again begins the next step afresh.

| Reply | Meaning |
|-|-|
| `ok REVISION` | The change is saved. |
| `refused stale` | That isn't the current revision. Usually someone else pressed first. |
| `refused no_schedule` | No schedule has been loaded. |
| `refused last_step` | There's no next step. |
| `refused nothing_to_undo` | The revision was begun by a load, a change of time or an undo. |
| `refused no_timer` | The step has no end, so there's nothing to extend, pause or resume. |
| `refused already_paused`, `refused not_paused` | The pause or the resume isn't needed. |
| `refused over_a_day` | Extending would leave more than 86,400 seconds. |
| `refused too_soon` | The step has been showing for less than a second. For a change of time, it's the revision that counts. |
| `invalid "REASON"` | The schedule has a mistake, or SECONDS is out of range. |
| `unconfirmed` | The save failed, though it may yet take effect. Send the command again. |

`invalid` comes before any refusal, and a refusal gives the first of those reasons that applies.

**The server closes a connection** after `bye bad_token`, `bye not_allowed`, `bye bad_line`, `bye too_long` (1 KiB, or 1 MiB for staff) or `bye full`. There's room for 500 clients. When a sign-in makes more, the server looks at the names with the most connections. If that's two or more each, whichever of their connections has been silent longest is sent away, the oldest on a tie. If every name has just one, the newcomer is. So give each device a name and a token of its own, and its dead connections won't keep it out. Another 500 can always be waiting to sign in, and past that the oldest makes way. The server needs to be allowed 1,100 open files for all of those.

**It resets a connection** that's silent for 15 seconds, stops reading, or hasn't confirmed a warning by the time it expires or staff end its step, go back from it or change its time. That discards the warning, which TCP would otherwise deliver late. A reset also takes the place of a `bye` if a warning is unconfirmed, or if a crowd is being sent away.

## What's proved
The compiler proves these for every input. Most are about the functions that decide what to do. That the event loop gives those functions the right state and times, and acts on their answers, is only tested.

- **A view is right.** It shows the current step, which is always within the schedule. It has a timer exactly when the step has an end, and that timer stops at zero and stands still during a pause.
- **A warning tells the truth.** A view has one exactly when it's due and hasn't expired, unless a restart or an undone advance took it down. The server works out exactly when a warning will next appear or expire, and which devices have to be reset over a warning.
- **A warning that's gone doesn't come back** later in its revision, after a pause or after an undo. Nor does it after a restart, whatever the date says, provided that a save succeeded while it showed or since.
- **Staff's commands follow their rules.** Each is accepted exactly when it should be, and then leaves the step and the time described above. One that's refused changes nothing. Two advances, or two changes of time, on the same revision count once, and several undos go back one step.
- **An undo loses nothing.** If the server kept running, devices show just what they would have without the advance, except for a warning that was showing at the press. If it restarted, the earlier step's other warnings still come.
- **The date can't rewind a step while the server runs.** Its time keeps pace with the machine's, and jumps only when the date says that more has passed. A restart carries on from the latest save, and the server decides to save whenever a restart could give a timer more than 15 seconds back.
- **Every save follows the rules.** Only a new revision changes the schedule, the step or its end, and within a revision no saved time goes back. These rules are also checked as each save is made.
- **Only staff change the class.** That takes a token from the staff list, and the server never does it by itself. Staff hear `ok` only once the save has reported success, and only a client that has signed in is sent a view.
- **In a full room, the connection that's chosen to make way** is the one described above, so its name always has another.

The proofs take the word of Stet's libraries for the store, the sockets and comparing tokens. A schedule's sizes and its starting index are checked as it's read.

## What's only tested
- **The event loop** wakes on time, saves before it sends a warning, reports a failed save and reaches every device. Simulated mornings, with devices that drop off and power that fails, are checked against a plain model.
- **Commands that race** from several tablets take effect once, and an advance or a load that's refused is given the right reason.
- **What's saved survives** crashes and bad disks, and older servers' folders open. An `unconfirmed` command may still take effect at a restart.
- **A step keeps true time** through sleep, freezes, slow saves and time spent down. A restart loses at most 30 seconds of running time, even with the date set back.
- **A reset keeps an old warning from arriving,** and a device that reconnects on waking shows nothing old. Both are tried on real sockets.
- **The class can't be kept out** by strangers, by one name's connections, by its own dead connections or by a log that nobody reads. The built server is run with the largest schedule and 500 clients.
- **Lines are read and written as described,** and the limits on sizes, SECONDS and silence are tried on both sides of each edge. A stranger learns nothing of the schedule, and no token is logged or saved.

To check all of this, run `stet prove --thorough` and then `stet test --thorough --scripts`.

## Where a warning or a timer can still be late
- The server can't recall a warning that has already left its machine.
- A view that's delayed leaves the device's timer out by that delay until the next view.
- A server that's frozen, or held up by a very slow disk, can't discard a warning that it was about to send or that's stuck in its operating system, so that warning can arrive after it has expired.
- If the disk fails to save that a warning was shown, and the server restarts with the date set back before another save succeeds, that warning can show again after it has expired.
- Only the date can say how long the server was down. If it has been set back since the revision began, or the one that an undo carries on, a restart may lose the time spent down, and up to 30 seconds from before it stopped, or more if the disk was failing or took seconds to sync. The warnings that hadn't yet been shown then come late.
