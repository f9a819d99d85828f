# Notes

## Open questions about the spec
- **Is a start that dies while examining the previous run a run too?** Taken as yes, since a boot
  loop is worth knowing about. A start saves its number before it examines anything, and the next
  one counts it as unknown. One that dies before that first write leaves nothing to count.
- **What is enough evidence of a flat battery?** Taken as all of these: the last reading was low and
  discharging, it was at most ten minutes older than the last note, no slot is damaged, and the
  machine had rebooted by the next start. A reboot alone is unknown, since a watchdog, a kernel panic
  and a loose contact all look the same.
- **Which incidents are similar?** Taken as those with the same ending, whose newest unfinished
  activities begin with the same word. Orderly and flat-battery endings ignore the activity.
- **What if there are more groups than room?** No group is ever dropped. A run that would need a new
  one is counted under its cause, without an example.
- **Should the tracker's program start if the note file can't be used?** Taken as no, since that run
  could never be counted. The keeper exits with a code of its own, so a boot script can choose.

## Rules that must always hold
1. Each ended run is counted exactly once, even if the next run dies while examining it.
2. A flood of one failure never evicts another group's only example.
3. An ending without enough evidence is labeled unknown.
4. An activity that finished is never blamed, and one that didn't isn't pushed out by chatter.
5. A kill or a power cut at any moment loses nothing that was already counted.
6. The file never grows, so a full disk doesn't stop the notes.
