# Reviews

## 2027-01-07, at ae638af
**No bug found.**

### What was tried
- **Random days against a separate model,** on 40 built servers in real time: about 2,300 commands, with 203 accepted undos and 194 restarts. Every reply, step, timer and warning matched.
- **Odd input:** escapes, repeated and unknown fields, huge numbers, 900 KB of nesting, malformed commands, and commands from students and strangers.
- **The largest schedule with 490 devices.** Five tablets advancing or undoing together moved one step, in about 10 ms. After 600 loads, peak memory was 18 MB and the folder 3 MB. With 1,024 open files allowed, 3,000 silent strangers kept nobody out.
- **Storage:** folders from three older builds, a disk that fails and recovers, a second server through a link, and a folder that's removed or replaced while in use. Files that were damaged, missing or cut short were refused or did no harm, except that a cut in the last save went back one step, which was logged.
- **Time:** a server frozen for 20 seconds, and in simulation, dates set back by an hour and forward by up to a century.

### For the owner to decide
README.md or NOTES.md names each of these, so none is counted as a bug. Each was reproduced. Circle has 600 seconds, with warnings at 120 and 60 before its end.

1. **An undo doesn't bring back the warning that the mistaken advance took down.** This is the open question in NOTES.md. A warning that had shown for 0.1 s stayed down after an undo 1.5 s later, with 28 s of it left. The ticket asks for what devices would show without the press. A warning is lost this way even if no device was ever sent it, as when it came due while the server was frozen and the advance was waiting.
2. **After a date set back and a restart, an undo can give the earlier step minutes.** Set the date back an hour at 50 s, advance at 100 s, restart at 520 s and undo at 530 s. At 531 s Circle has 489 s left, so its warnings come seven minutes late. The true figure is 69 s, and the same day without the press gives 79 s. The server was up for all that lost time. The owner accepted a restart with the date set back before there was an undo, and this goes against rule 11.
3. **A device that has stopped reading can still show an old warning.** It's sent one, and staff advance a second later. When it reads again, it gets that warning with `"ms_left":30000`, and only then the reset. A tablet app that wakes from sleep could flash it. README.md doesn't tell devices to check that the connection is still open before they show a warning.
4. **Already accepted, and as described:** a date set forward by an hour takes Circle to zero with no warning and no view. With the disk full from 470 s and a restart at 515 s with the date 30 s back, the expired warning shows again for 25 s.

### What's called proved
Two slips, each planted in a copy, left every claim proved and made a sentence of README.md false. The committed program has neither, and README.md now says where the proofs stop.
- `Stopwatch.next` carries a restart's interrupted warning over an undo, which hides one of the earlier step's warnings. **Every test in src/ passes too.** To see it, restart while the mistaken step's warning 0 is showing, undo, and wait for the earlier step's warning 0.
- `state.change` hides a failed save, so staff hear `ok`. Four tests catch it.

## 2027-01-07, a second review, at 91eb0e3
**One bug found, and it's rare.**

### The bug: a busy server that's frozen can count the freeze twice
- **Input:** load Circle with 140 seconds and a warning at 120 before its end. Have a device send a few hundred pings, and at once send the server SIGSTOP. Send SIGCONT 12 seconds later, and connect a device. Nobody changes the date.
- **Right answer:** 128 s left and no warning, since 12 s have passed. README.md says that running time keeps pace with the machine's, and jumps only when the date says that more has passed. Rule 8 says that a warning tells the truth.
- **What it did:** it sent `"timer":{"ms_left":115996,…}` and the two-minute warning, 8 s before that was due. The step had lost 12 s, and didn't get them back. A pause kept the wrong figure. So did a restart, which also ended the warning.
- **How often:** 3 times in 5,400 tries, on 200 servers side by side. Short freezes find it sooner. While one device sent `seen` without a break, 2 of 2,273 freezes moved the timer, by 30 and 60 ms, which was each one's length. It didn't show in 928 freezes of an idle server, or in 928 with a device that waited for each pong.

### What else was tried
All of it was on the built server, and none of it found a bug.
- **891 kills and SIGTERMs at random moments,** among 9,450 loads of the largest schedule. Every restart had the last revision that got `ok`, or the one being saved.
- **Failing system calls:** a sync that fails or takes 45 s, a full or read-only disk, and SIGTERM during a slow save. An undo after that SIGTERM had the right time.
- **Floods** of connections, wrong tokens, pings and `seen`, from up to 480 of one student's connections. A warning was at most 20 ms late, and the teacher waited under 0.3 s. With only 256 open files allowed, 400 silent strangers held a newcomer up for 5 s, which was logged.
- **Going back to two older builds, and forward again,** after each of a load, an advance, an undo and a pause. The older build either refused the folder or opened it correctly, and nothing was lost.
- **Clients that close their sending side,** a command cut short, CRLF, HTTP, and schedules with nulls, fractions, control characters or 28,000 warnings.

### For the owner to decide
Each was reproduced. The first review's are still open.

1. **A view that arrives late leaves the device's timer wrong.** A device that read nothing for 12 s after `end_in 1 20` got a timer of 20 s, with 8 s left. Its connection stayed open, and a pong carries no time, so it's out until the next view. Only warnings are guarded against arriving late.
2. **A frozen server can't discard a stuck warning.** With a warning waiting in its operating system, the server got SIGSTOP. The device read the warning 3.5 s after it had expired, with no reset. README.md's "Where a warning can still be late" doesn't name this.
3. **Dead connections can keep reconnecting devices out for 15 s.** 300 devices, each with its own name, went silent and reconnected, as when the Wi-Fi restarts. 101 got `bye full`, since a name loses its newest connection and keeps the dead one. That's as README.md says, and it takes about 250 devices or more.
