// Reconstructs what a run was doing from the notes that it left.
import ./notes { Battery, Label, Note }

// The notes of one run that survived, oldest first.
pub data Trace {
  notes: List<Note> = [],
  // A slot couldn't be read, or a note that should have survived is missing.
  is_damaged: Bool = false,
  // How many activities had to give up their slots before they had ended.
  forgotten: Size = 0,
}

pub data Activity { label: Label, since: Duration }
pub data Reading { battery: Battery, at: Duration }

fn Trace.is_closed(self, begin: Note) -> Bool { @notes.any(note => note.closes == begin.number) }

pub spec fn Trace.is_unfinished(self, begin: Note) -> Bool {
  begin.event is :begin(_) and every note in @notes { note.closes != begin.number }
}

spec fn is_begun_by(activity: Activity, note: Note) -> Bool {
  note.event == :begin(activity.label) and note.at == activity.since
}

// Returns the activities that began and didn't end, oldest first.
pub fn Trace.unfinished(self) -> List<Activity> {
  claim every activity in result {
    any note in @notes { @is_unfinished(note) and is_begun_by(activity, note) }
  }

  claim every note in @notes {
    not @is_unfinished(note) or any activity in result { is_begun_by(activity, note) }
  }

  claim match @notes.last_where(note => @is_unfinished(note)) {
    some(newest) => result.last() is some(activity) and is_begun_by(activity, newest)
    none => result.is_empty()
  }

  @notes.filter_map(note => if note.event is :begin(label) and not @is_closed(note) {
    Activity { label, since: note.at }
  } else {
    none
  })
}

pub fn Trace.last_reading(self) -> Reading? {
  note = try @notes.last_where(each => each.event is :battery(_))
  if note.event is :battery(battery) { Reading { battery, at: note.at } } else { none }
}

// A program that begins something after its shutdown mark has evidently changed its mind.
pub fn Trace.has_shutdown_mark(self) -> Bool {
  @notes.last_where(note => note.event is :shutdown | :begin(_))?.event == :shutdown
}
