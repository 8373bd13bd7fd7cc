# Visual Schedule Sync

A TCP server that keeps a classroom's devices showing the current step of its picture schedule, with warnings such as "Two minutes until snack". Staff advance the schedule from their tablets. A device that reconnects is shown what's happening now, and no warning that has passed.

## Running it

    stet build
    export STAFF_TOKENS=lee:example-staff-token STUDENT_TOKENS=sam:example-student-token
    tmp/main --listen 127.0.0.1:7400 --data data

Each variable is a list of `name:token` pairs, with commas between them. For real use, make each token from 16 random bytes. Traffic isn't encrypted, so keep it on a network that you trust. One server runs one classroom, and keeps its schedule and its place in the data folder.

To play the teacher, run this in bash:

    exec 3<>/dev/tcp/127.0.0.1/7400
    echo 'staff example-staff-token' >&3
    echo 'load 0 {"steps":[{"name":"Circle","picture":"circle.png","seconds":121,"warnings":[{"seconds_before":120,"text":"Two minutes until snack"}]},{"name":"Snack","picture":"snack.png"}]}' >&3
    sleep 2; printf 'seen 1 0\nadvance 1\n' >&3
    timeout 1 cat <&3

## The protocol
Every message is one line of UTF-8.

| A client sends | Who | The server answers |
|-|-|-|
| `student TOKEN` or `staff TOKEN` | anyone, first, within 5 seconds | a view |
| `ping` | everyone, every 5 seconds | `pong` |
| `seen REVISION INDEX` | everyone, at once, for a view that has a warning. INDEX is the warning's | nothing |
| `advance REVISION` | staff | a reply |
| `load REVISION SCHEDULE` | staff | a reply |

**A view** is all that a device shows, and replaces the one before. The server sends one whenever a step begins, or a warning appears or expires. It has no `warning` unless one is due, and no `step` until a schedule is loaded.

    view {"revision":1,"step":{"index":0,"count":2,"name":"Circle","picture":"circle.png"},"warning":{"index":0,"text":"Two minutes until snack","ms_left":30000}}

If several views arrive together, a device should show only the last. It should take a warning down after `ms_left` or when its connection ends, and reconnect if a ping goes unanswered.

**A revision** goes up by one whenever a step begins. A tablet sends the one that was on its screen at the press, so it's safe to send the same command again after a lost reply.

**A schedule** is JSON, as in the example above. It has 1 to 200 `steps`, and an optional `index` of the step to begin, from 0. To undo a mistaken press, load it again with the earlier index. A step has a `name` and a `picture`, and may have a planned length in `seconds` (up to a day) and up to 10 `warnings`, earliest first. A name or a text may take 200 bytes, and a picture 1,000.

| Reply | Meaning |
|-|-|
| `ok REVISION` | The change is saved. |
| `refused stale` | That isn't the current revision. Usually someone else pressed first. |
| `refused too_soon` | The step has been showing for less than a second. |
| `refused last_step`, `refused no_schedule` | There's no next step. |
| `invalid "REASON"` | The schedule has a mistake. |
| `unconfirmed` | The save failed, though it may yet take effect. Send the command again. |

**The server closes a connection** after `bye bad_token`, `bye not_allowed`, `bye bad_line`, `bye too_long` (1 KiB, or 1 MiB for staff) or `bye full` (500 clients, where one that hasn't signed in goes first). It resets a connection that's silent for 15 seconds, stops reading, or hasn't confirmed a warning by the time it's over. That discards the warning, which TCP would otherwise deliver late.

## What's proved
These are about the functions that make each decision.
- A view shows the current step's name and picture, and its index is within the schedule.
- A view has a warning exactly when one of the current step's is due and hasn't expired. Once a warning is gone, no later time in that step brings it back, and a change of date can't rewind the step's time while the server runs.
- A press moves exactly one step if it names the current revision, there's a next step and the current one has been showing for a second. Otherwise it changes nothing. Two presses on the same revision never move two steps.
- The decision to reset a connection over a warning is made exactly when that warning is unconfirmed and over.
- `load` and `advance` are allowed only for a client that signed in as staff.

A schedule's sizes and its starting index are checked as it's read, and every save checks that the revision doesn't go back.

## What's only tested
The event loop that feeds those functions and acts on their answers is only tested. That includes checking tokens, parsing and writing lines, timing, that a reset keeps a warning from arriving, simultaneous presses from several tablets, and surviving crashes and bad disks. Simulated devices that drop off and reconnect are checked against a plain model, and the built server is run with the largest schedule and 500 clients.

The server can't recall a warning that has already reached a device.
