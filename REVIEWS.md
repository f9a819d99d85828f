# Reviews

## 2027-01-09, at ff4afe7
Two bugs. Neither loses a counted run or miscounts one.

### Bugs
**1. Under `run`, one Ctrl-C reaches the program twice, which cuts its cleanup short.** With this as
app.py, type `lastwords run notes python3 app.py` at a terminal, and press Ctrl-C once.

    import time
    try:
        time.sleep(100)
    except KeyboardInterrupt:
        time.sleep(0.5); open("saved", "w").close()

- Right: the program is interrupted once, writes `saved` and exits with 0. It did so in 10 tries of
  10 without the keeper. The user asked once, and a keeper of notes shouldn't cost its program data.
- Seen: a second SIGINT interrupts the cleanup, and `saved` was written in 0 tries of 10. `run`
  exits with 130, and the report says "orderly shutdown", with one "asked to stop by SIGINT". One
  SIGTERM to the process group also reaches the program twice.

**2. Minor: `retire` and `init` exit with 101 if they can't print,** as when their log is on a full
disk. Try `lastwords retire notes 1 > /dev/full`, or `lastwords init new > /dev/full`.

- Right: 125, which README.md gives for the keeper's own failure, and which `report` gives here.
- Seen: "The program couldn't write its standard output." and 101, after the groups were retired.

### Gaps for the owner to decide
Each was seen. All but the last two are named in README.md or NOTES.md.

- **One bad header block loses the whole history, and stops the program from starting.** After one
  changed byte or three failed reads there, `report` and `run` exit with 125, though both copies of
  the counts are sound. NOTES.md allows that, but its rule 7 says "never".
- **A retry loop of `begin`s still wipes out the clues.** After `begin firmware-update`, `note lost
  the phone` and 1,000 of `begin connect`, the example has 31 copies of `begin connect` and neither
  clue. This is the open question in NOTES.md.
- **A crash can be called orderly.** If the disk fails once `shutdown` is saved, a later `begin` and
  SIGSEGV only get a warning on standard error. And `record` can't see a crash after the mark.
- **A reboot can be called a flat battery.** At 4%, that happens if `run` is asked to stop and is
  then killed, or if SIGHUP ends `record`, however long before the reboot.
- **A finished activity can be blamed.** With 10 ms syncs, the program wrote `begin sync`, 500 notes
  and `end sync`, and the keeper was killed a second later. The run is unknown "during sync".
- **A passing crowd hides the activity that hung.** After `begin flash`, 16 other `begin`s, 16 notes,
  the 16 `end`s and a crash, the group names no activity. The example warns of one forgotten.
- **A streak's own counts can push out its line.** With `--slots 16`, 8 open activities and a
  reading, 123,456 lines of `note retry` leave six counts and no word of what was repeated.
- **A streak wears a failing disk.** While syncs failed, 10,000 equal lines caused 10,000 retries.
- **A first word of over 38 bytes can split a group.** `com.example.tracker.sync.PhoneSyncWorker`
  gets one group when `a` follows it, and another when `upload-history` does.
- **`run` doesn't hand on descriptors above 3,** so `lastwords run notes cat <(echo hi)` fails, as
  would a program that's given its socket that way. Nor does it start a script that has no `#!`.
- **A line that begins with 256 spaces is dropped,** and isn't kept as unrecognized.

### What else was tried, and held
- 1,800 random runs against a separate model of the slots, streaks, labels and totals, with versions
  and retires among them. Streaks of up to 300,000 lines stayed exact under a hail of signals.
- A kill or an error at each write, sync and lock of a start and of a `retire`, and three failed
  reads of each block. Four loops of `run`, `retire` and `report` at once counted each run once.
- Real ten-minute runs in which a reading expires, alone and in a streak, or the gauge repeats it.
  A gauge that appears late, and readings of 5% and 6%. Reboots were faked by editing the boot id.
- A file that's cut short, replaced in use or reached by a link, a keeper inside a keeper, a report
  piped into `record`, closed streams, `nohup`, and odd names, options and lines.
- The largest file, nearly full: a start and either report each take under 0.1 s.

### What's called proved
Three slips, made in a scratch copy, left every claim true: a repeated `note` is never counted, a
gauge's reading doesn't end a streak, and a start picks another run's notes out of the slots. The
committed code has none of them, but README.md called them proved.
