# Reviews

## 2027-01-07, at ae638af
**No bug found.**

### What was tried
- **Random days against a separate model,** on 40 built servers in real time: about 2,300 commands, with 203 accepted undos and 194 restarts. Every reply, step, timer and warning matched.
- **Odd input:** escapes, repeated and unknown fields, huge numbers, 900 KB of nesting, malformed commands, and commands from students and strangers.
- **The largest schedule with 490 devices.** Five tablets advancing or undoing together moved one step, in about 10 ms. After 600 loads, peak memory was 18 MB and the folder 3 MB. With 1,024 open files allowed, 3,000 silent strangers kept nobody out.
- **Storage:** folders from three older builds, a disk that fails and recovers, a second server through a link, and a folder that's removed or replaced while in use. Files that were damaged, missing or cut short were refused or did no harm, except that a cut in the last save went back one step, which was logged.
- **Time:** a server frozen for 20 seconds, and in simulation, dates set back by an hour and forward by up to a century.

### For the owner to decide
README.md or NOTES.md names each of these, so none is counted as a bug. Each was reproduced. Circle has 600 seconds, with warnings at 120 and 60 before its end.

1. **An undo doesn't bring back the warning that the mistaken advance took down.** This is the open question in NOTES.md. A warning that had shown for 0.1 s stayed down after an undo 1.5 s later, with 28 s of it left. The ticket asks for what devices would show without the press. A warning is lost this way even if no device was ever sent it, as when it came due while the server was frozen and the advance was waiting.
2. **After a date set back and a restart, an undo can give the earlier step minutes.** Set the date back an hour at 50 s, advance at 100 s, restart at 520 s and undo at 530 s. At 531 s Circle has 489 s left, so its warnings come seven minutes late. The true figure is 69 s, and the same day without the press gives 79 s. The server was up for all that lost time. The owner accepted a restart with the date set back before there was an undo, and this goes against rule 11.
3. **A device that has stopped reading can still show an old warning.** It's sent one, and staff advance a second later. When it reads again, it gets that warning with `"ms_left":30000`, and only then the reset. A tablet app that wakes from sleep could flash it. README.md doesn't tell devices to check that the connection is still open before they show a warning.
4. **Already accepted, and as described:** a date set forward by an hour takes Circle to zero with no warning and no view. With the disk full from 470 s and a restart at 515 s with the date 30 s back, the expired warning shows again for 25 s.

### What's called proved
Two slips, each planted in a copy, left every claim proved and made a sentence of README.md false. The committed program has neither, and README.md now says where the proofs stop.
- `Stopwatch.next` carries a restart's interrupted warning over an undo, which hides one of the earlier step's warnings. **Every test in src/ passes too.** To see it, restart while the mistaken step's warning 0 is showing, undo, and wait for the earlier step's warning 0.
- `state.change` hides a failed save, so staff hear `ok`. Four tests catch it.
