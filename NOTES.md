# Notes

## Rules that must always hold
1. Each ended run is counted exactly once, as grouped, ungrouped or retired. That holds even if the
   next run dies while examining it, a block can't be read, or a `retire` overlaps other commands.
2. A flood of one failure never evicts another group's only example.
3. An ending without enough evidence is labeled unknown. A run with notes that couldn't be read is
   never called orderly or a flat battery.
4. An activity that finished is never blamed, and nor is any in a run with notes that couldn't be
   read. One that didn't finish isn't pushed out by chatter.
5. Nothing that was already counted is lost to a kill or a power cut at any moment, or to one bad
   block, wherever it is.
6. The file never grows, so a full disk doesn't stop the notes.
7. The keeper changes no file but the note file, whatever its program's arguments name. A file that
   isn't a note file is refused, and never changed.
8. A request to stop that has lapsed never makes an ending orderly.
9. A run is never put down to a version other than its own, whichever start counts it.
10. `retire` never removes a group that has a counted run after RUN, so nothing is dropped that the
    export didn't have. A kill or a power cut leaves it wholly done or not done.
11. A count of a repeated line never says more lines than the program wrote, and the one that ends a
    streak is exact. A streak never hides how a run ended, when the keeper saw it end.
12. A reading from before a sleep of over ten minutes is never blamed for a reset that comes over
    two seconds after waking. The exception is a `battery` line that's written just as the sleep
    begins, too late for an idle keeper to read it, which stays trusted.

## Other rules

### Lines and slots
- Each note is synced in turn, and the ending last. A program that writes faster than the disk waits
  on its pipe. If the keeper dies before it has caught up, a crash that it saw is unknown. A mark
  that's still unread when `record`'s grace runs out is lost too.
- An `end` has to repeat its `begin`'s whole label, and closes the newest activity that has it.
- A line that makes no sense, or that's cut off before its newline, is kept as unrecognized. So is a
  mark or a reading whose line has more text after its first 256 bytes.
- A new note replaces the oldest, other than unfinished activities, the latest battery reading and a
  standing mark.
- Any other note that was written between two readings parts their rows, even if it's the keeper's
  own, or has been replaced since.

### Repeated lines
- A streak's count includes its first line, and blank lines don't interrupt it. Any other note ends
  it, even the keeper's own. The final count comes first, unless it's 1 or has just been noted.
- Once an `end` finishes no activity that's still in the slots, its repeats are counted from the
  last one that got a note. The mark that `run` writes for its program isn't a line, so it's never
  counted with the program's own.
- A count has the time at which it was noted, and is replaced as any note is.

### The battery
- A reading is recent if it's at most ten minutes older than the run's last note. A request to stop
  doesn't count against a flat battery, so a reboot at 4% that kills the keeper before the program
  has ended is taken for one.
- The gauge's reading is noted when it changes, or else every five minutes, counting time asleep. A
  status that the kernel doesn't know isn't taken for discharging.
- An expiry is noted once. If a reading is due too, that makes it needless. But a low, discharging
  reading expires first, in case the gauge hangs.
- If the device sleeps for over ten minutes while the keeper is busy with notes, the program's
  readings are noted as "power source unknown" until the keeper next finds the pipe empty.

### Starting and stopping the program
- If the note file can't be used, `run` doesn't start the program. A second keeper on the same file
  is refused, and isn't a run.
- A program that's missing gives exit code 127, and one that can't be run gives 126.
- With SIGPIPE ignored, `run`'s child is briefly /bin/sh and then `lastwords --relay`, before it
  becomes the program. That flag isn't for users. A relay that fails writes `\0not started\0` to
  descriptor 3, so a program that writes just that and then exits counts as not started.
- A signal from before the program was started is always passed on, even from a key. The program is
  killed if its keeper is.
- `run`'s grace begins when the latest SIGTERM or SIGINT is passed on, or for Ctrl-C when it's
  noted, and goes on while the device sleeps. The keeper does nothing to the program when it runs
  out. A later exit is judged as if nobody had asked, and with no mark, even code 0 is `exited`.
  Requests are always noted, and a program's own mark never lapses.
- A request to stop counts if the keeper finds it at the same look as the program's end, though it
  can't be passed on, since Ctrl-C reaches both and the program may be the first to react. The
  keeper looks after each 1,024 bytes of lines, so a clean exit just before a request, behind a
  backlog, is orderly. A later request changes nothing.
- `record` exits with 0 at the end of its input, or with 143 or 130 if its grace runs out, which
  only counts time awake. That counts as the end of its input, and so does a read that fails, so
  neither is a flat battery.

### Counts and examples
- A start that dies while examining the previous run is a run too, and the next start counts it as
  unknown. One that dies before its first write leaves nothing to count.
- Incidents are only similar if they have the same ending, down to the signal or the exit code. The
  example of a run with damaged notes lists the activities that have no `end`, under a warning.
- A new group that finds every place taken gets a latest example's: the orderly shutdowns' first,
  and then that of the group that has been quiet longest.
- A version that leaves the list loses its counts within the groups too, but its runs stay in the
  totals, and its examples keep their version. A version's counts by cause include ungrouped and
  retired runs.
- The word after `--firmware` is the version, even if it begins with a dash.
- A report shows the oldest uncounted run apart from the counts. Only the next start can tell that
  the machine rebooted, so until then a flat battery shows as unknown, with its last reading.

### Retiring
- RUN is written in digits alone, and may have any number of them.
- A failure that returns after its group was retired starts a new group.
- `retire` saves the counts even if it removes nothing. So it mends them as a start does, and makes
  sure of an earlier `retire` that was cut short. After a failure it may be done or not, and can be
  run again.
- A start and a `retire`, or two `retire`s, take turns, and wait for as long as that takes. A keeper
  that has finished starting holds nobody up.

### A failing disk
- If the disk fails during a run, the program goes on, and the notes are kept in memory and retried.
  If they're never saved, `record` exits with 125.
- Slots that missed a write which a later note got past, or that were half rewritten when the power
  was cut, count as damaged.
- A block is 4 KiB, and there's no pause between the tries to read it. If a bad one is in a copy of
  the counts, the other copy is used. In the unused end of a copy, it loses nothing.
- A bad block is assumed to refuse a write to only part of it, and to read again once it's written
  whole. A start mends one even in an unused end, and fails if the disk refuses that write too.
- Any change to the first block, even to its unused end, is damage. Only a start mends it, and if
  the disk refuses that, the start warns and goes on.
- A file with a bad header is only taken for a note file if an intact copy of the counts has a spare
  header, which gives that copy's place and the file's exact size. `init`, each start and each
  `retire` write the spares. To start afresh from a file that's refused, remove it and run `init`.
- The space is reserved by writing it. A file system that never overwrites in place, such as Btrfs
  or UBIFS, still needs a little free room.
