import ./notes { Event }

fn ring_of(events: [Event]) -> Ring {
  var written = Ring.new(16)
  for index, event in events { _ = written.add(1s * index, event) }
  written
}

fn ticks(count: Size) -> Ring { ring_of(List.filled(count, Event.remark("tick"))) }

test "notes that are written one by one read back in order" (events: List<Event>) {
  var written = Ring.new(16), area = encode_all(7, Ring.new(16))
  for event in events + events + events {
    slot = written.add(0s, event)
    for index, byte in encode(7, written, slot) { area[slot * slot_bytes + index] = byte }

    found = read_trace(area, 16, 7)
    expect not found.is_damaged and found.forgotten == written.forgotten
    expect found.notes.size == written.used_slots() and found.notes.last()?.event == event
  }
}

test "another run's notes are ignored" {
  expect read_trace(encode_all(6, ticks(20)), 16, 7) == Trace {}
}

test "a torn slot is noticed, and the rest are read" {
  var area = encode_all(7, ticks(3))
  area[2 * slot_bytes + 12] ^= 1
  found = read_trace(area, 16, 7)
  expect found.is_damaged and found.notes.size == 2
}

test "a dropped write is noticed, whether it left zeros or an older note" {
  // The notes 16 to 19 went to the slots 0 to 3.
  before = encode_all(7, ticks(each(0, 16)))
  after = encode_all(7, ticks(20))
  expect read_trace(before[..slot_bytes] + after[slot_bytes..], 16, 7).is_damaged
}

test "the largest note fits in a slot" {
  huge: Size = 1 << 56
  event = Event.end("x".repeat(notes.max_label_bytes))
  note = Note { number: huge, at: forever, event, closes: huge }
  expect frame.seal(bytes.encode(Slot { run: huge, forgotten: huge, note })).size <= slot_bytes
}
