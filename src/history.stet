// What would be known of a run if none of its notes were ever overwritten. Only proofs use this.
import ./notes { Label, Note }

pub spec data History {
  unfinished: List<Note> = [],  // the `begin` of each activity that hasn't ended
  mark: Note? = none,           // the shutdown mark, unless something has begun since
  reading: Note? = none,        // the last battery reading
}

pub spec fn begins(note: Note, label: Str) -> Bool {
  note.event is :begin(begun) and begun == label
}

// An `end` finishes the newest unfinished activity that has its label.
pub spec fn History.is_finished_by(self, begin: Note, label: Str) -> Bool {
  begins(begin, label)
    and every other in @unfinished { not begins(other, label) or other.number <= begin.number }
}

pub spec fn History.followed_by(self, note: Note) -> History {
  match note.event {
    :begin(_) => History { ..self, unfinished: @unfinished + [note], mark: none }
    :end(label) => History {
      ..self,
      unfinished: @unfinished.filter(begin => not @is_finished_by(begin, label)),
    }
    :shutdown => History { ..self, mark: note }
    :battery(_) => History { ..self, reading: note }
    else => self
  }
}
