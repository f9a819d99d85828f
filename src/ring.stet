// Chooses the slot for each note. A new note replaces the oldest one that the next start can do
// without, so an activity that hangs for days is still there under a flood of others.
//
// A note is released before the one that supersedes it is written, and released notes go oldest
// first. So a `begin` never outlives its `end`, nor a shutdown mark the `begin` that withdrew it.
// Only a long row of readings gives way out of turn, and nothing depends on an old reading.
import ./history
import ./notes { Event, Note }
import ./trace { Trace }

part proofs/ring

pub type SlotCount = Int where 16 <= it <= 256

// A note is live if it's an unfinished `begin`, the latest battery reading or a standing mark.
// Readings are in the same row if no other note was written between them.
type Entry { note: Note, is_live: Bool, row: Size? }

pub type Ring {
  pub readonly slot_count: SlotCount,
  pub readonly forgotten: Size = 0,  // as in a Trace
  entries: List<Entry> = [],         // by slot
  next_number: Size = 0,
  row: Size = 0,  // the next reading's, which is how many other notes have been written
  pub readonly history: ProofOnly<history.History> = proof_only(history.History {}),
}
  claim @entries.size <= @slot_count
  claim is_numbered(@entries, @next_number)
  claim has_only_needed_live(@entries)
  claim every begin in @history.unfinished {
    begin.event is :begin(_) and begin.number < @next_number
  }
  claim tracks_activities(@entries, @history.unfinished)
  claim has_true_ends(@entries, @history.unfinished)
  claim keeps_activities(@entries, @history.unfinished, @forgotten)
  claim tracks_mark(@entries, @history.mark)
  claim tracks_reading(@entries, @history.reading)
  claim every entry in @entries { (entry.row is not none) == (entry.note.event is :battery(_)) }

pub fn Ring.new(slot_count: SlotCount) -> Ring {
  claim result.history == history.History {} and result.forgotten == 0

  Ring { slot_count }
}

// Unfinished activities may hold this many slots. Beyond that, the oldest is forgotten.
fn activity_slots(slot_count: SlotCount) -> Int { slot_count / 2 }

// This many of the newest notes always survive, whatever is live.
pub fn recent_slots(slot_count: SlotCount) -> Int { slot_count - activity_slots(slot_count) - 2 }

pub fn Ring.used_slots(self) -> Size { @entries.size }

pub fn Ring.note_in(self, slot: Size) -> Note {
  require slot < @used_slots()

  @entries[slot].note
}

pub fn Ring.number_sum(self) -> u32 { u32.wrap(@entries.sum(entry => entry.note.number)) }

fn Entry.is_unfinished(self) -> Bool { @is_live and @note.event is :begin(_) }

fn Entry.is_open(self, label: Str) -> Bool {
  @is_live and @note.event is :begin(begun) and begun == label
}

// Whether the event begins an activity, or finishes one that's in the slots.
pub fn Ring.changes_activities(self, event: Event) -> Bool {
  // Any other can go without a note, since all that it might finish has been forgotten.
  claim if not result {
    event is not :begin(_) and every entry in @entries {
      not (event is :end(label)
        and history.begins(entry.note, label)
        and @history.unfinished.has(entry.note))
    }
  }

  claim if result {
    event is :begin(_)
      or (event is :end(label)
        and any begin in @history.unfinished { history.begins(begin, label) })
  }

  match event {
    :begin(_) => true
    :end(label) => @entries.any(entry => entry.is_open(label))
    else => false
  }
}

// Ends the newest unfinished activity with this label, and returns the number of its `begin`.
fn close(edit entries: [Entry], label: Str) -> Size? {
  claim entries.size == old entries.size and every at, was in old entries {
    entries[at].note == was.note
      and entries[at].row == was.row
      and entries[at].is_live == (was.is_live and result != was.note.number)
  }

  claim every was in old entries {
    if was.is_live and history.begins(was.note, label) {
      result is some(number) and was.note.number <= number
    }
  }

  claim if result is some(number) {
    any was in old entries {
      was.is_live and history.begins(was.note, label) and was.note.number == number
    }
  }

  number = try entries.filter(entry => entry.is_open(label)).map(entry => entry.note.number).max()
  for edit entry in entries {
    if entry.note.number == number { entry.is_live = false }
  }

  number
}

table supersedes(newer: Event, older: Event) -> Bool {
  :battery(_)            | :battery(_) => true
  :shutdown or :begin(_) | :shutdown   => true
  _                      | _           => false
}

fn release_superseded(edit entries: [Entry], event: Event) {
  claim entries.size == old entries.size and every at, was in old entries {
    entries[at].note == was.note
      and entries[at].row == was.row
      and entries[at].is_live == (was.is_live and not supersedes(event, was.note.event))
  }

  for edit entry in entries {
    if supersedes(event, entry.note.event) { entry.is_live = false }
  }
}

fn slot_to_reuse(entries: [Entry], slot_count: SlotCount) -> Size {
  proved require entries.size == slot_count and has_only_needed_live(entries)
  proved require entries.count(entry => entry.is_live and entry.note.event is :battery(_)) <= 1
  proved require entries.count(entry => entry.is_live and entry.note.event is :shutdown) <= 1

  // It's the oldest released note, or in a crowd, an unfinished activity that's older still.
  claim result < entries.size and every entry in entries {
    entry.is_live or entries[result].note.number <= entry.note.number
  }

  claim if entries[result].is_live {
    entries[result].is_unfinished()
      and entries.count(entry => entry.is_unfinished()) > slot_count / 2
      and every entry in entries {
        not entry.is_unfinished() or entries[result].note.number <= entry.note.number
      }
  }

  // Some note has been released, unless there's a crowd.
  prove entries.count(entry => entry.is_live)
    == entries.count(entry => entry.is_unfinished())
      + entries.count(entry => entry.is_live and entry.note.event is :battery(_))
      + entries.count(entry => entry.is_live and entry.note.event is :shutdown)

  is_crowded = entries.count(entry => entry.is_unfinished()) > activity_slots(slot_count)
  entries.find_min_by(entry => {
    is_needed = entry.is_live and not (is_crowded and entry.is_unfinished())
    (is_needed, entry.note.number)
  }) else panic("a full ring isn't empty")
}

// Returns the slot of the oldest reading in a row that holds more than half of them, if one does.
fn start_of_long_row(entries: [Entry]) -> Size? {
  claim if result is some(slot) {
    slot < entries.size
      and entries[slot].row is not none
      and entries.count(entry => entry.row == entries[slot].row) > entries.size / 2
      and every entry in entries {
        entry.row != entries[slot].row or entries[slot].note.number <= entry.note.number
      }
  }

  claim every row: Size {
    if entries.count(entry => entry.row == row) > entries.size / 2 {
      result is some(slot) and entries[slot].row == row
    }
  }

  row = try entries
    .filter_map(entry => entry.row)
    .first_where(each => entries.count(entry => entry.row == each) > entries.size / 2)

  entries.find_min_by(entry => (entry.row != row, entry.note.number))
}

// Whether the trace is what the next start finds if every slot was saved.
pub spec fn Ring.is_read_as(self, found: Trace) -> Bool {
  (every note in found.notes {
    any entry in @entries { entry.note == note }
  })
    and (every entry in @entries { found.notes.has(entry.note) })
    and every later in 0..found.notes.size {
      every at in 0..later { found.notes[at].number <= found.notes[later].number }
    }
}

// The slots say what the whole history would, however many notes have been overwritten.
pub proof fn slots_tell_the_truth(written: Ring, found: Trace) {
  require written.is_read_as(found)

  // An activity that finished never looks unfinished.
  claim every note in found.notes {
    found.is_unfinished(note) == written.history.unfinished.has(note)
  }

  // One that didn't finish is there, unless the ring says that it forgot some, and they're older.
  claim every begin in written.history.unfinished {
    found.notes.has(begin)
      or (written.forgotten > 0 and every note in found.notes {
        not found.is_unfinished(note) or begin.number < note.number
      })
  }

  claim found.has_shutdown_mark() == (written.history.mark is not none)
  claim match written.history.reading {
    some(last) => found.last_reading() is some(reading)
      and last.event == :battery(reading.battery)
      and reading.at == last.at
    none => found.last_reading() is none
  }
}

// Makes a note of the event, and returns the slot that it has to be written to.
pub fn Ring.add(edit self, at: Duration, event: Event) -> Size {
  claim result < @slot_count and @slot_count == old @slot_count

  // The note goes in that slot, and no other changes.
  claim result < @entries.size
    and @entries[result].note.event == event
    and @entries[result].note.at == at
    and @entries[result].note.number == old @next_number
  claim @history == (old @history).followed_by(@entries[result].note)
  claim @entries.size == max(old @entries.size, result + 1)
    and every slot, was in old @entries { slot == result or @entries[slot].note == was.note }

  // No amount of chatter pushes an activity out. Only a crowd of other unfinished ones does.
  claim if (old @history).unfinished.size <= @slot_count / 2 { @forgotten == old @forgotten }

  // A row that holds over half the slots costs no note but its own oldest.
  claim every row: Size {
    if old @entries.size == @slot_count
        and (old @entries).count(entry => entry.row == row) > @slot_count / 2 {
      (old @entries)[result].row == row and every was in old @entries {
        was.row != row or (old @entries)[result].note.number <= was.note.number
      }
    }
  }

  proof unfinished_slots_are_few(@entries, @history.unfinished)
  closes = if event is :end(label) { close(edit @entries, label) } else { none }
  release_superseded(edit @entries, event)
  added = Entry {
    note: Note { number: @next_number, at, event, closes },
    is_live: event is :begin(_) | :battery(_) | :shutdown,
    row: if event is :battery(_) { @row } else { none },
  }

  @next_number += 1
  if added.row is none { @row += 1 }
  @history = proof_only(@history.followed_by(added.note))
  if @entries.size < @slot_count {
    @entries.push(added)
    return @entries.size - 1
  }

  slot = start_of_long_row(@entries) else slot_to_reuse(@entries, @slot_count)
  if @entries[slot].is_unfinished() { @forgotten += 1 }
  @entries[slot] = added
  slot
}
