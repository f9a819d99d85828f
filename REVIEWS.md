# Reviews

## 2027-01-09, at ff4afe7
Two bugs. Neither loses a counted run or miscounts one.

### Bugs
**1. Under `run`, one Ctrl-C reaches the program twice, which cuts its cleanup short.** With this as
app.py, type `lastwords run notes python3 app.py` at a terminal, and press Ctrl-C once.

    import time
    try:
        time.sleep(100)
    except KeyboardInterrupt:
        time.sleep(0.5); open("saved", "w").close()

- Right: the program is interrupted once, writes `saved` and exits with 0. It did so in 10 tries of
  10 without the keeper. The user asked once, and a keeper of notes shouldn't cost its program data.
- Seen: a second SIGINT interrupts the cleanup, and `saved` was written in 0 tries of 10. `run`
  exits with 130, and the report says "orderly shutdown", with one "asked to stop by SIGINT". One
  SIGTERM to the process group also reaches the program twice.

**2. Minor: `retire` and `init` exit with 101 if they can't print,** as when their log is on a full
disk. Try `lastwords retire notes 1 > /dev/full`, or `lastwords init new > /dev/full`.

- Right: 125, which README.md gives for the keeper's own failure, and which `report` gives here.
- Seen: "The program couldn't write its standard output." and 101, after the groups were retired.

### Gaps for the owner to decide
Each was seen. All but the last two are named in README.md or NOTES.md.

- **One bad header block loses the whole history, and stops the program from starting.** After one
  changed byte or three failed reads there, `report` and `run` exit with 125, though both copies of
  the counts are sound. NOTES.md allows that, but its rule 7 says "never".
- **A retry loop of `begin`s still wipes out the clues.** After `begin firmware-update`, `note lost
  the phone` and 1,000 of `begin connect`, the example has 31 copies of `begin connect` and neither
  clue. This is the open question in NOTES.md.
- **A crash can be called orderly.** If the disk fails once `shutdown` is saved, a later `begin` and
  SIGSEGV only get a warning on standard error. And `record` can't see a crash after the mark.
- **A reboot can be called a flat battery.** At 4%, that happens if `run` is asked to stop and is
  then killed, or if SIGHUP ends `record`, however long before the reboot.
- **A finished activity can be blamed.** With 10 ms syncs, the program wrote `begin sync`, 500 notes
  and `end sync`, and the keeper was killed a second later. The run is unknown "during sync".
- **A passing crowd hides the activity that hung.** After `begin flash`, 16 other `begin`s, 16 notes,
  the 16 `end`s and a crash, the group names no activity. The example warns of one forgotten.
- **A streak's own counts can push out its line.** With `--slots 16`, 8 open activities and a
  reading, 123,456 lines of `note retry` leave six counts and no word of what was repeated.
- **A streak wears a failing disk.** While syncs failed, 10,000 equal lines caused 10,000 retries.
- **A first word of over 38 bytes can split a group.** `com.example.tracker.sync.PhoneSyncWorker`
  gets one group when `a` follows it, and another when `upload-history` does.
- **`run` doesn't hand on descriptors above 3,** so `lastwords run notes cat <(echo hi)` fails, as
  would a program that's given its socket that way. Nor does it start a script that has no `#!`.
- **A line that begins with 256 spaces is dropped,** and isn't kept as unrecognized.

### What else was tried, and held
- 1,800 random runs against a separate model of the slots, streaks, labels and totals, with versions
  and retires among them. Streaks of up to 300,000 lines stayed exact under a hail of signals.
- A kill or an error at each write, sync and lock of a start and of a `retire`, and three failed
  reads of each block. Four loops of `run`, `retire` and `report` at once counted each run once.
- Real ten-minute runs in which a reading expires, alone and in a streak, or the gauge repeats it.
  A gauge that appears late, and readings of 5% and 6%. Reboots were faked by editing the boot id.
- A file that's cut short, replaced in use or reached by a link, a keeper inside a keeper, a report
  piped into `record`, closed streams, `nohup`, and odd names, options and lines.
- The largest file, nearly full: a start and either report each take under 0.1 s.

### What's called proved
Three slips, made in a scratch copy, left every claim true: a repeated `note` is never counted, a
gauge's reading doesn't end a streak, and a start picks another run's notes out of the slots. The
committed code has none of them, but README.md called them proved.

## 2027-01-09, second review, at b82947f
Two more bugs. Neither loses a counted run. The code is the same as in the review above, so its two
bugs are still there.

### Bugs
**1. On a tracker that sleeps, a reset on a full battery is called a flat battery, and a flat battery
is called unknown.** Nothing was really suspended. A ptrace shim moved the keeper's date and its time
since boot forward and left its monotonic clock alone, as a suspend does. A reboot was a SIGKILL to
the keeper, and then a start that the shim gave another boot id. Both cases use
`lastwords run notes --battery cell PROGRAM`, with `cell` at 4% and `Discharging`.

The program writes `begin resume`. The device sleeps for 8 hours on its charger, wakes with `cell` at
100% and `Full`, hangs for 20 seconds, and reboots.

- Right: unknown, during `resume`. README.md asks for a recent reading, and NOTES.md says that an old
  low one isn't blamed for a later reset. With a hang of 35 seconds, that's what the report says.
- Seen: "1 x battery ran out", under no activity, on a reading that was 8 hours old. The example
  shows no sign of its age. So a hang on waking after a night's charge is hidden for good.

The device wakes for one second each minute, and the program writes `begin pulse` and `end pulse`.
`cell` falls to 0% over 20 minutes, and the device dies.

- Right: "battery ran out". NOTES.md says that the battery is read every 30 seconds, and noted when
  it changes.
- Seen: "unknown (the machine had rebooted)". The only reading is the 4% from the start of the run,
  though the keeper noted lines at all 20 wakings. In a longer run, the next came after 29.5 minutes.

**2. `run` lets SIGPIPE kill a program that was started with it ignored,** as systemd starts a service
by default. This isn't about the keeper's own output.

    trap '' PIPE
    lastwords run notes sh -c 'kill -PIPE $$; echo lived'

- Right: it prints `lived` and exits with 0, as it does alone or under `nohup` or `timeout`. A keeper
  of notes shouldn't cause the restarts that it counts. An ignored SIGHUP or SIGTERM does stay ignored.
- Seen: nothing is printed, `run` exits with 141, and the report says "killed by SIGPIPE". A C program
  that writes to a socket whose peer has gone got EPIPE and carried on when alone, and died under
  `run`. An ignored SIGXFSZ or SIGCHLD isn't handed on either.

### Gaps for the owner to decide
Each was seen.

- **The keeper's own readings wipe out a hang's clues.** With `--battery` steady at 80%, the program
  wrote `note lost the phone`, `begin sync` and `note waiting for lock`, hung for three hours (by the
  shim's clocks) and aborted. The example has `begin sync`, 30 equal readings and neither note.
- **A gauge that hangs stops the keeper.** With a FIFO as `capacity`, standing in for a stuck driver,
  the program wrote `begin sync` and crashed. The keeper noted neither, and outlasted a SIGTERM. Once
  it was killed, the run was unknown, with no notes.
- **A watchdog's SIGABRT kills the keeper, and isn't passed on.** systemd sends that to a hung service.
  The run is unknown, and the program is killed with no chance to dump core. SIGALRM and SIGPWR do
  the same.
- **`run` only watches its own child.** Behind a shell script with no `exec`, a SIGSEGV is "exited
  with 139", and a SIGTERM is an orderly shutdown while the real program runs on. A program that forks
  into the background has ended its run, and dies at its next note.
- **Whoever can read the file can keep the program from starting.** A shared `lockf` on a read-only
  descriptor makes `run` exit with 125 and "another keeper is using it". If the lock leaves out byte
  0, `run` waits until it's released, even after SIGTERM. With a umask of 022, anyone can read it.
- **An idle `run` wakes about once a second,** which may matter on a small battery.

### What else was tried, and held
- 1,600 power cuts, made by replaying the real writes of starts and retires and tearing one by
  sectors. Each of 800 crashes ended up counted once, under its version. After two cuts in a row, a
  report may show a run as uncounted again until the next start. 5,000 flipped bits outside the header
  changed no group.
- 180 files from three earlier releases, built from the history, report and count as they did there.
  Rollbacks fail as README.md warns.
- 18,000 SIGTERMs to the keeper or its group, idle or in a streak, most under load: all were orderly.
- Dates from 1969 to 2232, a date that goes backward, a run of ten years, and a grace that lapses in
  sleep. A gauge whose link appears late and then changes.
- 37,000 reports beside floods of notes: none was slow or saw damage, and the keeper didn't grow.
- 3,000 labels of control characters, odd spaces and bad UTF-8: each `end` found its `begin`, and no
  control character reached the report.
- Ctrl-Z and `fg`, a stopped program, nonblocking input, a full or broken standard error, an 8-second
  sync during a request to stop, odd values of `--grace`, and `init` killed, failing or run 20 at once.
