// These tests put bad blocks in each part of a note file, under starts and reports.
import io
import system { FakeDisk, FakeLog }
import unix
import ./catalog { Capacity, Signature }
import ./fixtures { create_note_file, record_events, set_boot }
import ./note_file { Settings }
import ./notes { Battery, Event, Percent }
import ./retirement
import ./ring { SlotCount }
import ./snapshot { Snapshot }
import ./startup
import ./worn_disk { WornDisk, block_bytes }

with Fs, Disk, FileInfo, FileControl = FakeDisk.new(), Process = unix.FakeProcess.new()
with Log = FakeLog.new()

// Block 0 is the header. The slots' blocks come next, and then the two copies of the counts.
type Layout { left: Int, right: Int, end: Int }

fn Layout.is_in_slots(self, block: Int) -> Bool { 1 <= block < @left }

fn create_with_layout(slots: SlotCount) -> Layout {
  set_boot("a")
  create_note_file(slots)
  left = 1 + (slots * 128).ceil_div(block_bytes)
  end = io.read("notes").size / block_bytes
  Layout { left, right: (left + end) / 2, end }
}

fn record_on(edit worn: WornDisk, events: [Event]) {
  with Disk = edit worn { record_events(events) }
}

fn report_on(edit worn: WornDisk) -> Snapshot {
  with Disk = edit worn { snapshot.read("notes") }
}

fn report() -> Snapshot { snapshot.read("notes") }

fn groups() -> List<(Signature, Int)> {
  report().catalog.groups.map(group => (group.signature, Int(group.count)))
}

const crash: List<Event> = [:begin("sync"), :killed(11)]
const crash_in_sync = Signature { ending: :crashed(11), activity: "sync" }

fn create_with_three_crashes(slots: SlotCount) -> Layout {
  layout = create_with_layout(slots)
  for _ in 0..3 { record_events(crash) }
  layout
}

fn expect_two_sound_copies(layout: Layout) {
  whole = io.read("notes")
  expected = report()
  for block in [layout.left, layout.right] {
    io.open_to_write("notes").write_at(block * block_bytes, "rot")
    expect report() == expected
    io.open_to_write("notes").write_at(0, whole)
  }
}

test "a start gets past a bad block wherever it is, and mends it" {
  layout = create_with_three_crashes(each(16, 32, 33, 100))
  block = each(0..layout.end)
  var worn = WornDisk { bad: [block] }
  (before, sound) = (io.read("notes"), report())

  seen = report_on(edit worn)
  expect io.read("notes") == before and Log.lines.size == 1
  expect if layout.is_in_slots(block) { seen.catalog == sound.catalog } else { seen == sound }

  record_on(edit worn, [:shutdown])
  expect worn.bad.is_empty() and Log.lines.size == 2
  expect groups()
    == if block == 1 {
      [(crash_in_sync, 2), (Signature { ending: :unknown(:damaged_notes) }, 1)]
    } else if layout.is_in_slots(block) {
      [(crash_in_sync, 2), (Signature { ending: :crashed(11) }, 1)]
    } else {
      [(crash_in_sync, 3)]
    }

  expect report().uncounted?.ending == :orderly
  expect_two_sound_copies(layout)
}

type Damage = flipped(byte: u16, bit: u8) | filled(u8) | replaced(List<u8>)

fn damage(block: Int, how: Damage) {
  var contents = io.read("notes")[block * block_bytes..][..block_bytes].map(byte => byte)
  match how {
    :flipped(byte, bit) => contents[Int(byte) % block_bytes] ^= u8(1) << (bit % 8)
    :filled(byte) => contents = List.filled(block_bytes, byte)
    :replaced(start) => contents = (start + contents).first_items(block_bytes).map(byte => byte)
  }

  io.open_to_write("notes").write_at(block * block_bytes, contents)
}

type FewExamples = Capacity where it <= 20

test "no damage to one block loses a counted run or a setting, and a start mends the header" (
  slots: SlotCount,
  examples: FewExamples,
  low_battery: Percent,
  pick: u16?,
  how: Damage,
) {
  settings = Settings { slots, examples, low_battery }
  set_boot("a")
  note_file.create("notes", settings)
  for _ in 0..2 { record_events(crash) }
  (sound, counted) = (io.read("notes"), report().catalog)
  block = Int(pick else 0) % (sound.size / block_bytes)
  damage(block, how)

  damaged = io.read("notes")
  expect report().catalog == counted and io.read("notes") == damaged
  if block == 0 { expect Log.lines.size == Int(damaged != sound) }
  expect note_file.load(io.open("notes")).settings == settings

  record_events([])
  mended = io.read("notes")
  expect mended.size == sound.size and mended[..block_bytes] == sound[..block_bytes]
  expect report().catalog.total == 2 and groups()[0].0 == crash_in_sync
}

test "a header can be lost with any size of file, even before the first start" {
  settings = Settings {
    slots: each(16, 32, 33, 64, 65, 224, 225, 256),
    examples: each(8, 9, 256),
    low_battery: 7,
  }

  note_file.create("notes", settings)
  damage(0, :filled(0))
  expect note_file.load(io.open("notes")).settings == settings
}

test "a header that can be neither read nor written stops nothing" {
  _ = create_with_three_crashes(16)
  var worn = WornDisk { dead: [0] }
  record_on(edit worn, [:shutdown])
  seen = report_on(edit worn)
  expect seen.catalog.count_of(:crashed) == 3 and seen.uncounted?.ending == :orderly
}

test "a file that isn't a note file is refused and left alone, even if it has one inside" {
  _ = create_with_three_crashes(each(16, 64))
  real = io.read("notes")
  block = List.filled(block_bytes, each(u8(0), 0xff, 'x'))
  foreign = each(
    block.repeat(real.size / block_bytes),
    block + real,
    block + block + real,
    block + real[..real.size - block_bytes],
    block + real[block_bytes..] + block + block,
    copy real[block_bytes..],
    real[block_bytes..] + block,
  )

  io.save("notes", foreign)
  expect report() fails _
  expect record_events([]) fails _
  expect retirement.retire("notes", 0) fails _
  expect io.read("notes") == foreign
}

test "a start gets past bad slots, however many slots there are" {
  layout = create_with_layout(each(16..=256))
  var worn = WornDisk { bad: List.filled_by(layout.left - 1, index => 1 + index) }
  record_on(edit worn, [:shutdown])
  expect worn.bad.is_empty() and report().uncounted?.ending == :orderly
}

test "a block that goes bad during a run is mended when the notes are retried" {
  _ = create_with_layout(each(16, 33))
  var keeper = startup.start_run("notes"), worn = WornDisk { bad: [1] }
  with Disk = edit worn {
    for event in crash { keeper.note(event) }
  }

  expect worn.bad.is_empty() and report().uncounted?.example.trace.notes.size == 2
}

test "a read is tried three times, and an error that passes by then changes nothing" {
  layout = create_with_three_crashes(16)
  (block, other) = (each(0..layout.end), each(1, layout.left, layout.right))
  glitches = List.filled(each(1, 2), block) + if other == block { [] } else { [other, other] }

  var worn = WornDisk { glitches }
  expect report_on(edit worn) == report() and worn.glitches.is_empty()
  worn.glitches = glitches
  record_on(edit worn, [])
  expect groups() == [(crash_in_sync, 3)] and worn.glitches.is_empty() and Log.lines.is_empty()

  worn = WornDisk { bad: [block] }
  record_on(edit worn, [])
  expect worn.failed_reads == 3
}

// A copy's length is in its second four bytes.
fn used_blocks(layout: Layout) -> Int? {
  Int(try io.read("notes").le32(layout.left * block_bytes + 4)).ceil_div(block_bytes)
}

// The counts take up two blocks, and the next start's take up a third.
fn create_with_long_counts() -> Layout {
  layout = create_with_layout(100)
  chatter = List.filled(98, Event.remark("x".repeat(notes.max_label_bytes)))
  for _ in 0..2 { record_events(chatter + crash) }
  expect used_blocks(layout) == 2
  layout
}

test "bad blocks in both copies only matter if both have counts in them" {
  layout = create_with_long_counts()
  (on_left, on_right) = (each(0, 1, 2, 9), each(0, 1, 2, 9))
  var worn = WornDisk { bad: [layout.left + on_left, layout.right + on_right] }
  before = io.read("notes")
  if on_left <= 1 and on_right <= 1 {
    expect report_on(edit worn) fails _
    expect record_on(edit worn, []) fails _
    expect io.read("notes") == before
    return
  }

  expect report_on(edit worn) == report()
  record_on(edit worn, [])
  expect worn.bad.is_empty() and groups() == [(crash_in_sync, 2)] and used_blocks(layout) == 3
  expect_two_sound_copies(layout)
}

test "if a bad block refuses even a whole write, the start fails, and the counts are kept" {
  layout = create_with_three_crashes(16)
  block = each(1..layout.end)
  var worn = WornDisk { dead: [block] }
  for _ in 0..2 {
    expect record_on(edit worn, []) fails io.Error { reason: :other, .. }
  }

  expect report_on(edit worn).catalog.count_of(:crashed) == 2

  worn = WornDisk { bad: [block] }
  record_on(edit worn, [])
  expect groups()[0] == (crash_in_sync, if layout.is_in_slots(block) { 2 } else { 3 })
}

test "a run with notes that can't be read is never orderly or flat, and has no activity" (
  events: List<Event>,
) {
  _ = create_with_layout(64)
  low = Event.battery(Battery { percent: 1, power: :discharging })
  ticks = List.filled(each(0, 32), Event.remark("tick"))
  record_events(ticks + events + [Event.begin("sync"), each(Event.shutdown, low, :killed(11))])
  set_boot("b")

  var worn = WornDisk { bad: [each(1, 2)] }
  seen = report_on(edit worn).uncounted else panic("there's a run")
  expect seen.example.trace.is_damaged and seen.ending is not some(:orderly | :low_battery)

  record_on(edit worn, [])
  group = report().catalog.groups[0]
  expect group.first.trace == seen.example.trace
  expect group.signature.ending is not :orderly | :low_battery and group.signature.activity is none
}

// A start makes up to twelve changes to the disk, and the last of these counts lets it finish.
type Changes = Int where 0 <= it <= 12
type PowerCuts = List<(Changes, u8)> where it.size <= 3

// A start may be cut off between two of its five writes, and then a block goes bad. It stays bad
// until it's written, while the power is cut at any point in the next starts.
type Round { writes_before: Int where 0 <= it <= 4, block: u8, cuts: PowerCuts }
type Rounds = List<Round> where it.size <= 4

fn start_until_power_cut(edit worn: WornDisk, after: Changes, seed: u8) {
  Disk.power_loss_after = after
  record_on(edit worn, []) catch _ {}
  Disk.restart(seed)
}

test "no bad block loses a counted run, or gets one counted twice" (rounds: Rounds) {
  layout = create_with_layout(16)
  Disk.garbles_torn_writes = true
  var crashes = 0, starts = 0
  for round in rounds {
    var worn = WornDisk {}
    record_events(crash)
    start_until_power_cut(edit worn, 2 * round.writes_before, 0)
    counted = report().catalog.total

    block = [0, 1, layout.left, layout.right, layout.end - 1][round.block % 5]
    worn.bad = [block]
    for (after, seed) in round.cuts { start_until_power_cut(edit worn, after, seed) }
    record_on(edit worn, [:shutdown])

    // The crash is lost with its notes, unless a start had counted it before they went bad.
    if block != 1 or round.writes_before >= 3 { crashes += 1 }
    starts += 3 + round.cuts.size
    catalog = report().catalog
    expect catalog.count_of(:crashed) == crashes and counted <= catalog.total < starts
    expect worn.bad.is_empty() and report().uncounted?.example.run == catalog.total + 1
  }
}
