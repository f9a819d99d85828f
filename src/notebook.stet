// Turns what happens in a run into its notes, with counts in place of repeated lines.
import ./notes { Battery, Event }
import ./recorder { Recorder }
import ./streak { Streak }

pub type Notebook { recorder: Recorder, streak: Streak }

pub fn Notebook.new(take recorder: Recorder) -> Notebook {
  Notebook { recorder, streak: Streak.new() }
}

// Notes something that the keeper saw for itself.
pub fn Notebook.note(edit self, event: Event) {
  claim last Recorder.note_at(_, noted) returned _ and noted == event
  claim before Recorder.note_at(_, noted) {
    last Streak.interrupt returned wanted and wanted.get(Recorder.note_at.calls.size) == noted
  }

  for due in @streak.interrupt(event) { @recorder.note(due) }
}

// A reading is never counted, even if it's the program's. It's noted under the time at which it was
// taken, since the device may sleep before it gets its turn at the disk.
pub fn Notebook.note_reading(edit self, battery: Battery, since_boot: Duration) {
  claim last Recorder.note_at(_, noted, at) returned _
    and noted == :battery(battery)
    and at == since_boot
  claim before Recorder.note_at(_, noted) {
    last Streak.interrupt returned wanted and wanted.get(Recorder.note_at.calls.size) == noted
  }

  for due in @streak.interrupt(:battery(battery)) { @recorder.note_at(due, since_boot) }
}

// Notes or counts any other line from the program. A count may be overwritten, or die with the
// keeper, so it can't stand in for a line that begins or finishes an activity.
pub fn Notebook.note_line(edit self, line: Event) {
  proved require line is not :battery(_)
  claim if (old @recorder.ring).changes_activities(line) {
    last Recorder.note_at(_, noted) returned _ and noted == line
  }

  // It makes each note that the streak calls for, in order.
  claim last Streak.add_line returned wanted and Recorder.note_at.calls.size >= wanted.size
  claim before Recorder.note_at(_, noted) {
    last Streak.add_line(_, given, _) returned wanted
      and given == line
      and (wanted.is_empty() or wanted.get(Recorder.note_at.calls.size) == noted)
  }

  needs_note = @recorder.ring.changes_activities(line)
  due = @streak.add_line(line, needs_note)
  for event in due { @recorder.note(event) }

  // A note would have retried any that the disk refused.
  if due.is_empty() { @recorder.catch_up() }
}

// Retries the notes that the disk refused, if there are any.
pub fn Notebook.catch_up(edit self) { @recorder.catch_up() }

pub fn Notebook.is_behind(self) -> Bool { @recorder.is_behind() }
