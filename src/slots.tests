import ./notes { Event }

fn ring_of(events: [Event]) -> Ring {
  var written = Ring.new(16)
  for index, event in events { _ = written.add(1s * index, event) }
  written
}

fn ticks(count: Size) -> Ring { ring_of(List.filled(count, Event.remark("tick"))) }

test "notes that are written one by one read back in order" (events: List<Event>) {
  var written = Ring.new(16), area = encode_all(7, Ring.new(16))
  for event in events + events + events {
    slot = written.add(0s, event)
    for index, byte in encode(7, written, slot) { area[slot * slot_bytes + index] = byte }

    found = read_trace(area, 16, 7)
    expect not found.is_damaged and found.forgotten == written.forgotten
    expect found.notes.size == written.used_slots() and found.notes.last()?.event == event
  }
}

test "another run's notes are ignored" {
  expect read_trace(encode_all(6, ticks(20)), 16, 7) == Trace {}
}

test "a torn slot is noticed, and the rest are read" {
  var area = encode_all(7, ticks(3))
  area[2 * slot_bytes + 12] ^= 1
  found = read_trace(area, 16, 7)
  expect found.is_damaged and found.notes.size == 2
}

test "a dropped write is noticed, whether it left zeros or an older note" {
  // The notes 16 to 19 went to the slots 0 to 3.
  before = encode_all(7, ticks(each(0, 16)))
  after = encode_all(7, ticks(20))
  expect read_trace(before[..slot_bytes] + after[slot_bytes..], 16, 7).is_damaged
}

test "slots that are a mixture of two moments are noticed" (
  events: List<Event>,
  cut: u8,
  picks: u16,
) {
  history = events + events + events
  earlier = ring_of(history.first_items(cut))
  later = ring_of(history)
  var area = List<u8>()
  for slot in 0..16 {
    area.append(encode(7, if ((picks >> slot) & 1) == 1 { later } else { earlier }, slot))
  }

  // What isn't damaged has to be what the slots really held after one of the notes.
  found = read_trace(area, 16, 7)
  written = if found.notes.last() is some(newest) { newest.number + 1 } else { 0 }
  whole = read_trace(encode_all(7, ring_of(history[..written])), 16, 7)
  expect found.is_damaged or found.notes == whole.notes
}

test "a dropped write is noticed even if it wasn't one of the latest" {
  // The notes 16 to 31 went to the slots 0 to 15.
  expect read_trace(
    encode(7, ticks(16), 0) + encode_all(7, ticks(32))[slot_bytes..],
    16,
    7,
  ).is_damaged
}

data FirstSlot is Bytes { run: Size, forgotten: Size, note: Note }

test "slots with no sum, from the first release, are still read" {
  note = Note { number: 0, at: 1s, event: :shutdown }
  area = frame.padded(
    frame.seal(bytes.encode(FirstSlot { run: 7, forgotten: 0, note })),
    16 * slot_bytes,
  )
  expect read_trace(area, 16, 7) == Trace { notes: [note] }
}

test "the largest note fits in a slot" {
  huge: Size = 1 << 56
  event = Event.end("x".repeat(notes.max_label_bytes))
  note = Note { number: huge, at: forever, event, closes: huge }
  expect frame.seal(bytes.encode(Slot {
    run: huge,
    forgotten: huge,
    note,
    number_sum: 0xffff_ffff,
  })).size <= slot_bytes
}
