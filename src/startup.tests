import system { FakeDisk }
import unix
import ./fixtures {
  create_note_file, record_events, saved_counts, saved_events, saved_ledger, set_boot,
}
import ./slots

with Fs, Disk, FileInfo, FileControl = FakeDisk.new(), Process = unix.FakeProcess.new()

test "a note outlasts a power cut, and the next start files it and wipes the slots" {
  create_note_file()
  set_boot("a")
  record_events([:begin("gps fix")])
  Disk.restart(each(0..10))
  set_boot("b")
  record_events([])
  expect saved_counts() == [(:unknown(:rebooted), 1)]
  expect saved_ledger().catalog.groups[0].signature.activity == "gps"
  expect saved_events() == []
}

test "only one keeper has the file at a time" {
  create_note_file()
  var first = start_run("notes")
  expect start_run("notes") fails e and "{e}".contains("another keeper is using it")
  first.note(:shutdown)
  expect saved_ledger().started == 1
}

test "an activity isn't blamed because the slot with its end has rotted" {
  create_note_file()
  record_events([:begin("sync"), :end("sync"), :killed(11)])
  io.open_to_write("notes").write_at(note_file.slots_offset + slots.slot_bytes + 10, "rot")
  record_events([])
  expect saved_counts() == [(:crashed(11), 1)]
  expect saved_ledger().catalog.groups[0].signature.activity is none
}

// A start makes ten changes to the disk, and the last of these counts lets it finish.
type Changes = Int where 0 <= it <= 10
type Death = failure(after: Changes) | power_cut(after: Changes, seed: u8)
type Deaths = List<Death> where it.size <= 6

test "a crash is counted once, however the starts that examine it die" (deaths: Deaths) {
  create_note_file()
  record_events([:begin("sync"), :killed(11)])
  Disk.garbles_torn_writes = true
  var on_record = 0  // These starts got as far as saving their number.
  for death in deaths {
    match death {
      :failure(after) => Disk.failing_changes = [after]
      :power_cut(after, _) => Disk.power_loss_after = after
    }

    record_events([]) catch _ {}
    Disk.failing_changes = []
    if death is :power_cut(_, seed) { Disk.restart(seed) }
    if death is :failure(after) | :power_cut(after, _) and after >= 4 { on_record += 1 }
  }

  record_events([])
  state = saved_ledger()
  expect saved_counts()[0] == (:crashed(11), 1)
  expect state.catalog.groups[0].first.trace.notes.size == 2
  expect saved_counts()[1..].all(((how, _)) => how is :unknown(_))
  expect state.catalog.total == state.started - 1
  expect 1 + on_record <= state.catalog.total <= 1 + deaths.size
}
