// What ties a Ring's slots to the whole history of its run.
part of ring

spec fn is_numbered(entries: [Entry], next_number: Int) -> Bool {
  entries.all_distinct(entry => entry.note.number)
    and every entry in entries { entry.note.number < next_number }
}

// A `begin` is live until it has ended, and after that its `end` is in a slot for as long as it is.
spec fn tracks_activities(entries: [Entry], unfinished: [Note]) -> Bool {
  every entry in entries {
    if entry.note.event is :begin(_) {
      entry.is_live == unfinished.has(entry.note)
        and (entry.is_live or any other in entries { other.note.closes == entry.note.number })
    }
  }
}

spec fn has_true_ends(entries: [Entry], unfinished: [Note]) -> Bool {
  every entry in entries {
    if entry.note.closes is some(number) {
      entry.note.event is :end(_)
        and number < entry.note.number
        and every begin in unfinished { begin.number != number }
    }
  }
}

// The activities that have been forgotten are the oldest.
spec fn keeps_activities(entries: [Entry], unfinished: [Note], forgotten: Int) -> Bool {
  every begin in unfinished {
    (any entry in entries { entry.note == begin })
      or (forgotten > 0 and every entry in entries {
        not entry.is_unfinished() or begin.number < entry.note.number
      })
  }
}

spec fn has_only_needed_live(entries: [Entry]) -> Bool {
  every entry in entries {
    not entry.is_live or entry.note.event is :begin(_) | :battery(_) | :shutdown
  }
}

// A mark that no longer stands is in a slot only for as long as a note that superseded it.
spec fn tracks_mark(entries: [Entry], mark: Note?) -> Bool {
  (every entry in entries {
    if entry.note.event is :shutdown {
      entry.is_live == (mark == entry.note)
        and (entry.is_live or any other in entries {
          other.note.event is :shutdown | :begin(_) and other.note.number > entry.note.number
        })
    }
  })
    and if mark is some(standing) {
      standing.event is :shutdown
        and (any entry in entries { entry.note == standing })
        and every entry in entries {
          entry.note.event is not :shutdown | :begin(_) or entry.note.number <= standing.number
        }
    }
}

spec fn tracks_reading(entries: [Entry], reading: Note?) -> Bool {
  (every entry in entries {
    if entry.note.event is :battery(_) {
      entry.is_live == (reading == entry.note)
        and reading is some(last)
        and entry.note.number <= last.number
    }
  })
    and if reading is some(last) {
      last.event is :battery(_) and any entry in entries { entry.note == last }
    }
}

proof fn unfinished_slots_are_few(entries: [Entry], unfinished: [Note]) {
  require entries.all_distinct(entry => entry.note.number), tracks_activities(entries, unfinished)

  claim entries.count(entry => entry.is_unfinished()) <= unfinished.size

  pigeonhole(entries.filter(entry => entry.is_unfinished()), entry => entry.note, unfinished)
}
