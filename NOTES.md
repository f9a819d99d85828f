# Notes

## Rules that must always hold
1. Each ended run is counted exactly once, even if the next run dies while examining it.
2. A flood of one failure never evicts another group's only example.
3. An ending without enough evidence is labeled unknown.
4. An activity that finished is never blamed, and one that didn't isn't pushed out by chatter.
5. A kill or a power cut at any moment loses nothing that was already counted.
6. The file never grows, so a full disk doesn't stop the notes.
7. An unreadable block never loses a run that was already counted, and never gets one counted twice.
8. A run with notes that couldn't be read is never called orderly or a flat battery, and no activity
   is blamed for it.
9. A request to stop that has lapsed never makes an ending orderly.
10. A run is never put down to a version other than its own, whichever start counts it.
11. `retire` never removes a group that has a counted run after RUN, so nothing is dropped that the
    export didn't have.
12. A kill or a power cut leaves a `retire` wholly done or not done. Whatever it overlaps, each run
    stays counted exactly once, as grouped, ungrouped or retired.
13. The keeper changes no file but the note file, whatever its program's arguments name.
14. A count of a repeated line never says more lines than the program wrote, and the one that ends a
    streak is exact.
15. A streak never hides how a run ended, when the keeper saw it end.
16. A reading from before a sleep of over ten minutes is never blamed for a reset that comes over two
    seconds after waking.
17. One bad block, wherever it is, never loses a counted run.
18. A file that isn't a note file is refused, and never changed.

## Other rules
- Each note is synced in turn, and the ending last. A program that writes faster than the disk waits
  on its pipe. If the keeper dies before it has caught up, a crash that it saw is unknown. A mark
  that's still unread when `record`'s grace runs out is lost too.
- A line that would give the same note as the line before it continues a streak, and gets no note.
  So lines that only differ in what a note leaves out are the same, and blank lines don't interrupt.
  The count includes the first line, and is noted at 10, 100, 1,000 and so on.
- Any other note ends a streak, even the keeper's own. The final count comes first, unless it's 1 or
  has just been noted. If the keeper dies first, the last count that it wrote stands.
- A battery reading, a `begin`, and an `end` that finishes an activity that's still in the slots
  always get a note. Further `end`s are counted from the last one that got a note. The mark that
  `run` writes for its program isn't a line, so it's never counted with the program's own.
- A count has the time at which it was noted. It's replaced as any note is, and may outlast its line.
- A start that dies while examining the previous run is a run too, and the next start counts it as
  unknown. One that dies before its first write leaves nothing to count.
- A flat battery needs all of these: the last reading was low and discharging, it was at most ten
  minutes older than the last note, no slot is damaged, and the machine had rebooted by the next
  start. A reboot alone is unknown. A request to stop doesn't count against it, so a reboot at 4%
  that kills the keeper before the program has ended is taken for a flat battery.
- Incidents are similar if they have the same ending, and their newest unfinished activities begin
  with the same word. Orderly and flat-battery endings ignore the activity.
- A run with damaged notes is grouped by its ending alone. Its example still lists the activities
  that have no `end`, under a warning.
- Only `retire` removes a group. A run that would need a new one, when there's no room, is counted
  under its cause, without an example, and stays that way after a `retire`.
- A run has the version that its own start was given, if any. One that's counted as an interrupted
  start has none. Versions don't split groups or change endings.
- Four versions at most are listed. When a fifth is counted, the one whose last run is oldest loses
  its counts, also within the groups, and starts from nothing if it returns. Totals stay, and
  examples keep their versions. A version's counts by cause include ungrouped and retired runs.
- The word after `--firmware` is the version, even if it begins with a dash.
- `retire` frees its groups' places, with one still held for each cause that has no group. A failure
  that returns starts a new group. It isn't a run, and leaves uncounted runs and their notes alone.
- `retire`'s RUN is written in digits alone, and may have any number of them. If it exceeds the
  counted runs, the exit is 125 and nothing is written.
- Otherwise `retire` saves the counts even if it removes nothing. So it mends them as a start does,
  and makes sure of an earlier `retire` that was cut short. After any other failure it may be done
  or not, and can be run again.
- A start and a `retire`, or two `retire`s, take turns, and wait for as long as that takes. A keeper
  that has finished starting holds nobody up. An earlier release's start doesn't take turns.
- If the note file can't be used, `run` doesn't start the program, and exits with 125.
- A new note replaces the oldest, other than unfinished activities, the latest battery reading and a
  standing mark. Unfinished activities may hold half the slots. Beyond that the oldest are
  forgotten, and the report says how many.
- But if the slots are full and one row of readings holds more than half, any new note replaces that
  row's oldest. Any other note that was written between two readings parts their rows, even if it's
  the keeper's own, or has been replaced since.
- An `end` has to repeat its `begin`'s whole label, and closes the newest activity that has it.
- A line that makes no sense, or that's cut off before its newline, is kept as unrecognized. So is a
  mark or a reading whose line has more text after its first 256 bytes.
- A clean exit is code 0, or SIGTERM or SIGINT, or a shell's 143 or 130. If the program ends that way
  within `run`'s grace of the latest SIGTERM or SIGINT that it got, the keeper writes the
  shutdown mark for it. A later exit is judged as if nobody had asked, and with no mark, even code 0
  is `exited`. Requests are always noted, and a program's own mark never lapses.
- A request to stop counts if the keeper finds it at the same look as the program's end, though it
  can't be passed on, since Ctrl-C reaches both and the program may be the first to react. The keeper
  looks after each 1,024 bytes of lines, so a clean exit just before a request, behind a backlog, is
  orderly. A later request changes nothing.
- `run`'s grace begins when the signal is passed on, or for Ctrl-C when it's noted, and goes on while
  the device sleeps. The keeper does nothing to the program when it runs out.
- A signal from before the program was started is always passed on, even from a key. The program is
  killed if its keeper is.
- A program that's missing gives exit code 127, and one that can't be run gives 126.
- With SIGPIPE ignored, `run`'s child is briefly /bin/sh and then `lastwords --relay`, before it
  becomes the program. That flag isn't for users. A relay that fails writes `\0not started\0` to
  descriptor 3, so a program that writes just that and then exits counts as not started.
- `record` exits with 0 at the end of its input, or with 143 or 130 if its grace runs out. That
  counts as the end of its input, and so does a read that fails, so neither is a flat battery.
- The battery is read every 30 seconds, and noted when it changes or every five minutes. A status
  that the kernel doesn't know isn't taken for discharging. If no reading has come for ten minutes,
  the keeper notes that once, so that an old low reading isn't blamed for a later reset. Time asleep
  counts towards all three, and what's due comes before the next line.
- If a reading and an expiry are both due, the reading makes the expiry needless. But a low,
  discharging one expires first, in case the gauge hangs.
- If the device sleeps for over ten minutes while the keeper is busy with notes, the program's
  readings are noted as "power source unknown" until the keeper next finds the pipe empty.
- A new group that finds every place taken gets a latest example's: the orderly shutdowns' first, and
  then that of the group that has been quiet longest. One place is held for each cause.
- If the disk fails during a run, the program goes on, and the notes are kept in memory and retried.
  If they're never saved, the run is judged by those that were, and `record` exits with 125.
- Slots that missed a write which a later note got past, or that were half rewritten when the power
  was cut, count as damaged.
- A read that fails is tried three times in all, with no pause. A 4 KiB block that still can't be
  read counts as damaged bytes, and the command warns on standard error and goes on. In the slots,
  the run is damaged, and is judged by the notes that can be read. In one copy of the counts, the
  other is used. In the unused ends of the copies, nothing is lost.
- Such a block is assumed to refuse a write to only part of it, and to read again once it's written
  whole. A start writes it whole, even in an unused end, and fails if the disk refuses that too.
- The space is reserved by writing it. A file system that never overwrites in place, such as Btrfs or
  UBIFS, still needs a little free room.
- A second keeper on the same file is refused, and isn't a run.
- Any change to the first block, even to its unused end, is damage. Only a start mends it, and if the
  disk refuses that, the start warns and goes on. `retire` leaves it as it is.
- A file with a bad header is only taken for a note file if an intact copy of the counts has a spare
  header, which gives that copy's place and the file's exact size. `init`, each start and each
  `retire` write the spares.
- Any other file with a bad header is refused, and left as it is. So is one whose copies of the
  counts are both damaged or can't be read. To start afresh, remove it and run `init` again.
- An earlier release's file is used in place, at the same size. A release from before versions
  refuses a file that this one has made or changed. One from before streaks refuses a file with a
  count in an example, and takes a count in the slots for damage.
- A report shows the oldest uncounted run apart from the counts. Only the next start can tell that
  the machine rebooted, so until then a flat battery shows as unknown, with its last reading.
