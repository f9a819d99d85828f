// The bytes of the reserved slots, each of which holds one note or zeros.
import bytes { Bytes }
import ./frame
import ./notes { Note }
import ./ring { Ring, SlotCount }
import ./trace { Trace }

pub const slot_bytes = 128  // This divides a sector, so no slot lies across two.

// `number_sum` adds up the numbers of the notes that all the slots should have had once this one
// was written. A slot that missed a write has a lower number, so the newest note's sum gives it
// away, however long ago that was. The first release didn't write a sum.
data Slot { run: Size, forgotten: Size, note: Note, number_sum: u32? = none }
Slot is Bytes { is_saved = true }

pub fn encode(run: Size, written: Ring, slot: Size) -> List<u8> {
  claim result.size == slot_bytes

  if slot >= written.used_slots() { return frame.padded([], slot_bytes) }
  contents = Slot {
    run,
    forgotten: written.forgotten,
    note: written.note_in(slot),
    number_sum: written.number_sum(),
  }

  frame.padded(frame.seal(bytes.encode(contents)), slot_bytes)
}

pub fn encode_all(run: Size, written: Ring) -> List<u8> {
  claim result.size == written.slot_count * slot_bytes

  var area = List<u8>()
  for slot in 0..written.slot_count { area.append(encode(run, written, slot)) }
  area
}

fn decode(area: [u8]) -> Slot? { bytes.try_decode<Slot>(try frame.open(area)) }

// A write that the disk dropped leaves zeros or an older note, and neither fails a checksum.
fn has_gap(kept: [Note], slot_count: SlotCount) -> Bool {
  newest = kept.last() else return false
  written = newest.number + 1
  recent = min(written, ring.recent_slots(slot_count))
  kept.size < min(written, slot_count)
    or kept.count(note => note.number >= written - recent) < recent
}

// Returns what the slots have of this run.
pub fn read_trace(area: [u8], slot_count: SlotCount, run: Size) -> Trace {
  used = area.chunks(slot_bytes).filter(contents => contents.any(byte => byte != 0))
  trace_of(used.map(contents => decode(contents)), slot_count, run)
}

// `used` has each slot that isn't blank, or none for one that can't be read.
fn trace_of(used: [Slot?], slot_count: SlotCount, run: Size) -> Trace {
  // The notes are this run's and no other's, with none left out, in the order that they were made.
  claim every note in result.notes {
    any slot in used { slot?.run == run and slot?.note == note }
  }

  claim every slot in used {
    if slot is some(intact) {
      intact.run != run or (result.notes.has(intact.note) and result.forgotten >= intact.forgotten)
    } else {
      result.is_damaged
    }
  }

  claim every at in 1..result.notes.size { result.notes[at - 1].number <= result.notes[at].number }

  var found = Trace {}, newest = -1, expected_sum: u32? = none
  for contents in used {
    match contents {
      some(slot) if slot.run == run => {
        found.notes.push(slot.note)
        found.forgotten = max(found.forgotten, slot.forgotten)
        if slot.note.number > newest {
          (newest, expected_sum) = (slot.note.number, slot.number_sum)
        }
      }
      some(_) => {}  // An earlier run left this, and it has been counted.
      none => found.is_damaged = true
    }
  }

  found.notes.sort_by(note => note.number)
  found_sum = u32.wrap(found.notes.sum(note => note.number & 0xffff_ffff))
  is_stale = expected_sum is some(sum) and sum != found_sum
  if is_stale or has_gap(found.notes, slot_count) { found.is_damaged = true }
  found
}
