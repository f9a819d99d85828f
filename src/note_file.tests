import system { FakeDisk }
import ./catalog { Example, Group, Signature }
import ./ending { Cause }
import ./firmware { Release, Version }
import ./ledger { Launch }
import ./notes { Note }

with Fs, Disk, FileInfo, FileControl = FakeDisk.new()

const usual = Settings { slots: 32, examples: 16, low_battery: 5 }

test "a new file has all its space, and nothing in it" {
  create("notes", usual)
  expect io.read("notes").size == usual.file_bytes()
  contents = load(io.open("notes"))
  expect contents.settings == usual and contents.ledger.started == 0
  expect read_slots(io.open("notes"), usual, contents.ledger) == Trace {}
}

fn refusal() -> Text {
  _ = load(io.open("notes")) catch e { return "{e}" }
  "it loaded"
}

test "a file that can't be used says why" {
  create("notes", usual)
  file = io.open_to_write("notes")
  file.write_at(usual.ledger_offset() + 10, "rot")
  expect refusal() == "it loaded"
  file.write_at(usual.ledger_offset() + usual.ledger_copy_bytes() + 10, "rot")
  expect refusal().contains("its counts are damaged")
  file.resize(usual.file_bytes() - 1)
  expect refusal().contains("it has been cut short")
  file.write_at(22, "rot")
  expect refusal().contains("its header is damaged")
  file.resize(0)
  expect refusal().contains("it isn't a note file")
}

const huge: Size = 1 << 56
const far_future = Moment.from_ms(500_000_000_000_000)

const longest_version: Version = "x".repeat(firmware.max_version_bytes)

fn largest_group(slot_count: Size) -> Group {
  label: notes.Label = "x".repeat(notes.max_label_bytes)
  note = Note { number: huge, at: forever, event: :end(label), closes: huge }
  longest = Trace { notes: List.filled(slot_count, note), is_damaged: true, forgotten: huge }
  first = Example { run: huge, started_at: far_future, firmware: longest_version, trace: longest }
  signature = Signature { ending: :unknown(:rebooted), activity: label }
  Group { signature, count: huge, last_run: huge, first, by_release: [huge; firmware.max_listed] }
}

data Encoded is Bytes { group: Group }

// A group with one example takes more room than a second example does.
test "the largest group fits in an example's space" {
  slot_count = each(16, 256)
  group = largest_group(slot_count)
  expect bytes.encode(Encoded { group }).size <= slot_count * max_note_bytes + max_example_overhead
}

// The size of a ledger with no groups, retired runs or listed versions.
fn largest_rest() -> Int {
  var state = Ledger.new(256)
  state.announce(none)
  state.settle(Trace {}, 5, Launch { at: far_future, boot: [0xff; 16], firmware: longest_version })
  state.announce([0; 16])

  // Its two counters may grow by 8 bytes each, and each cause may get a name and a count.
  bytes.encode(state).size + 2 * 8 + Cause.all.size * 12
}

test "a ledger with no groups fits in its space" { expect largest_rest() <= max_ledger_overhead }

data Lists is Bytes { groups: List<Group>, retired: Map<Cause, Size>, releases: List<Release> }

test "the retired runs, the versions and the spare header fit in what the largest groups leave over" {
  (slot_count, examples) = (each(16, 17, 24, 255, 256), each(8, 9, 24, 256))
  release = Release { version: longest_version, last_run: huge, causes: [huge; 7] }
  lists = Lists {
    groups: List.filled(examples, largest_group(slot_count)),
    retired: Map.of(Cause.all, cause => (cause, huge)),
    releases: List.filled(firmware.max_listed, release),
  }

  expect largest_rest() + bytes.encode(lists).size + largest.header().size
    <= max_ledger_overhead + examples * (slot_count * max_note_bytes + max_example_overhead)
}
