// Chooses the slot for each note. A new note replaces the oldest one that the next start can do
// without, so an activity that hangs for days is still there under a flood of others.
//
// A note is released before the one that supersedes it is written, and released notes go oldest
// first. So a `begin` never outlives its `end`, nor a shutdown mark the `begin` that withdrew it.
import ./notes { Event, Note }

pub type SlotCount = Int where 16 <= it <= 256

// A note is live if it's an unfinished `begin`, the latest battery reading or a standing mark.
type Entry { note: Note, is_live: Bool }

pub type Ring {
  pub readonly slot_count: SlotCount,
  pub readonly forgotten: Size = 0,  // as in a Trace
  entries: List<Entry> = [],         // by slot
  next_number: Size = 0,
}
  claim @entries.size <= @slot_count

pub fn Ring.new(slot_count: SlotCount) -> Ring { Ring { slot_count } }

// Unfinished activities may hold this many slots. Beyond that, the oldest is forgotten.
fn activity_slots(slot_count: SlotCount) -> Int { slot_count / 2 }

// This many of the newest notes always survive, whatever is live.
pub fn recent_slots(slot_count: SlotCount) -> Int { slot_count - activity_slots(slot_count) - 2 }

pub fn Ring.used_slots(self) -> Size { @entries.size }

pub fn Ring.note_in(self, slot: Size) -> Note {
  require slot < @used_slots()

  @entries[slot].note
}

pub fn Ring.number_sum(self) -> u32 { u32.wrap(@entries.sum(entry => entry.note.number)) }

fn Entry.is_unfinished(self) -> Bool { @is_live and @note.event is :begin(_) }

// Ends the newest unfinished activity with this label, and returns the number of its `begin`.
fn close(edit entries: [Entry], label: Str) -> Size? {
  number = try entries
    .filter(entry => entry.is_live and entry.note.event is :begin(begun) and begun == label)
    .map(entry => entry.note.number)
    .max()
  for edit entry in entries {
    if entry.note.number == number { entry.is_live = false }
  }

  number
}

table supersedes(newer: Event, older: Event) -> Bool {
  :battery(_)            | :battery(_) => true
  :shutdown or :begin(_) | :shutdown   => true
  _                      | _           => false
}

fn slot_to_reuse(entries: [Entry], slot_count: SlotCount) -> Size {
  is_crowded = entries.count(entry => entry.is_unfinished()) > activity_slots(slot_count)
  entries.find_min_by(entry => {
    is_needed = entry.is_live and not (is_crowded and entry.is_unfinished())
    (is_needed, entry.note.number)
  }) else panic("a full ring isn't empty")
}

// Makes a note of the event, and returns the slot that it has to be written to.
pub fn Ring.add(edit self, at: Duration, event: Event) -> Size {
  claim result < @slot_count and @slot_count == old @slot_count

  closes = if event is :end(label) { close(edit @entries, label) } else { none }
  for edit entry in @entries {
    if supersedes(event, entry.note.event) { entry.is_live = false }
  }

  added = Entry {
    note: Note { number: @next_number, at, event, closes },
    is_live: event is :begin(_) | :battery(_) | :shutdown,
  }

  @next_number += 1
  if @entries.size < @slot_count {
    @entries.push(added)
    return @entries.size - 1
  }

  slot = slot_to_reuse(@entries, @slot_count)
  if @entries[slot].is_unfinished() { @forgotten += 1 }
  @entries[slot] = added
  slot
}
