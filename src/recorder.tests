import system { FakeDisk }
import unix
import ./ending { Ending }
import ./fixtures { create_note_file, record_events, set_boot }

with Fs, Disk, FileInfo, FileControl = FakeDisk.new(), Process = unix.FakeProcess.new()

fn saved_ledger() -> Ledger { note_file.load(io.open("notes")).ledger }

fn saved_events() -> List<Event> {
  file = io.open("notes")
  contents = note_file.load(file)
  note_file.read_slots(file, contents.settings, contents.ledger).notes.map(note => note.event)
}

fn counts() -> List<(Ending, Int)> {
  saved_ledger().catalog.groups.map(group => (group.signature.ending, Int(group.count)))
}

test "a note outlasts a power cut, and the next start files it and wipes the slots" {
  create_note_file()
  set_boot("a")
  record_events([:begin("gps fix")])
  Disk.restart(each(0..10))
  set_boot("b")
  record_events([])
  expect counts() == [(:unknown(:rebooted), 1)]
  expect saved_ledger().catalog.groups[0].signature.activity == "gps"
  expect saved_events() == []
}

test "only one keeper has the file at a time" {
  create_note_file()
  var first = start("notes")
  expect start("notes") fails e and "{e}".contains("another keeper is using it")
  first.note(:shutdown)
  expect saved_ledger().started == 1
}

test "notes that the disk refused are saved once it works again" {
  create_note_file()
  var recorder = start("notes")
  Disk.failing_syncs = 2
  recorder.note(:begin("a"))
  recorder.note(:begin("b"))
  expect recorder.is_behind()
  recorder.catch_up()
  expect not recorder.is_behind()
  Disk.restart(0)
  expect saved_events() == [:begin("a"), :begin("b")]
}

test "a file that has taken the note file's place isn't written to" {
  create_note_file()
  var recorder = start("notes")
  io.remove("notes")
  create_note_file()
  before = io.read("notes")
  Disk.failing_syncs = 1
  for _ in 0..3 { recorder.note(:shutdown) }
  expect recorder.is_behind() and io.read("notes") == before
}

test "a full disk doesn't stop the notes" {
  create_note_file()
  Fs.free_bytes = 0
  record_events([:shutdown])
  record_events([:begin("a")])
  expect counts() == [(:orderly, 1)] and saved_events() == [:begin("a")]
}

// A start makes ten changes to the disk, and the last of these counts lets it finish.
type Changes = Int where 0 <= it <= 10
type Death = failure(after: Changes) | power_cut(after: Changes, seed: u8)
type Deaths = List<Death> where it.size <= 6

test "a crash is counted once, however the starts that examine it die" (deaths: Deaths) {
  create_note_file()
  record_events([:begin("sync"), :killed(11)])
  Disk.garbles_torn_writes = true
  var on_record = 0  // These starts got as far as saving their number.
  for death in deaths {
    match death {
      :failure(after) => Disk.failing_changes = [after]
      :power_cut(after, _) => Disk.power_loss_after = after
    }

    record_events([]) catch _ {}
    Disk.failing_changes = []
    if death is :power_cut(_, seed) { Disk.restart(seed) }
    if death is :failure(after) | :power_cut(after, _) and after >= 4 { on_record += 1 }
  }

  record_events([])
  state = saved_ledger()
  expect counts()[0] == (:crashed(11), 1)
  expect state.catalog.groups[0].first.trace.notes.size == 2
  expect counts()[1..].all(((how, _)) => how is :unknown(_))
  expect state.catalog.total == state.started - 1
  expect 1 + on_record <= state.catalog.total <= 1 + deaths.size
}

test "an activity isn't blamed because the slot with its end has rotted" {
  create_note_file()
  record_events([:begin("sync"), :end("sync"), :killed(11)])
  io.open_to_write("notes").write_at(note_file.slots_offset + slots.slot_bytes + 10, "rot")
  record_events([])
  expect counts() == [(:crashed(11), 1)]
  expect saved_ledger().catalog.groups[0].signature.activity is none
}

// The `end` reaches the disk. While the disk is failing, its slot and its `begin`'s are both
// reused.
test "an activity isn't blamed because the power is cut while the slots are catching up" {
  create_note_file()
  var recorder = start("notes")
  ticks = List.filled(3, Event.remark("tick"))
  for event in [Event.begin("sync")] + ticks + [Event.end("sync")] { recorder.note(event) }
  for _ in 0..21 {
    Disk.write_at.answer_next(:failed(:busy))
    recorder.note(:remark("tick"))
  }

  Disk.power_loss_after = 1
  recorder.catch_up()
  Disk.restart(each(0..60))
  record_events([])
  expect saved_ledger().catalog.groups[0].signature.activity is none
}
