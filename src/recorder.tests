import system { FakeDisk }
import unix
import ./fixtures { create_note_file, record_events, saved_counts, saved_events, saved_ledger }
import ./startup

with Fs, Disk, FileInfo, FileControl = FakeDisk.new(), Process = unix.FakeProcess.new()

test "notes that the disk refused are saved once it works again" {
  create_note_file()
  var recorder = startup.start_run("notes")
  Disk.failing_syncs = 2
  recorder.note(:begin("a"))
  recorder.note(:begin("b"))
  expect recorder.is_behind()
  recorder.catch_up()
  expect not recorder.is_behind()
  Disk.restart(0)
  expect saved_events() == [:begin("a"), :begin("b")]
}

test "a file that has taken the note file's place isn't written to" {
  create_note_file()
  var recorder = startup.start_run("notes")
  io.remove("notes")
  create_note_file()
  before = io.read("notes")
  Disk.failing_syncs = 1
  for _ in 0..3 { recorder.note(:shutdown) }
  expect recorder.is_behind() and io.read("notes") == before
}

test "a full disk doesn't stop the notes" {
  create_note_file()
  Fs.free_bytes = 0
  record_events([:shutdown])
  record_events([:begin("a")])
  expect saved_counts() == [(:orderly, 1)] and saved_events() == [:begin("a")]
}

// The `end` reaches the disk. While the disk is failing, its slot and its `begin`'s are both
// reused.
test "an activity isn't blamed because the power is cut while the slots are catching up" {
  create_note_file()
  var recorder = startup.start_run("notes")
  ticks = List.filled(3, Event.remark("tick"))
  for event in [Event.begin("sync")] + ticks + [Event.end("sync")] { recorder.note(event) }
  for _ in 0..21 {
    Disk.write_at.answer_next(:failed(:busy))
    recorder.note(:remark("tick"))
  }

  Disk.power_loss_after = 1
  recorder.catch_up()
  Disk.restart(each(0..60))
  record_events([])
  expect saved_ledger().catalog.groups[0].signature.activity is none
}
