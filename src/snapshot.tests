import system { FakeDisk }
import unix
import ./fixtures { create_note_file }
import ./startup

with Fs, Disk, FileInfo, FileControl = FakeDisk.new(), Process = unix.FakeProcess.new()

// Shows the file as it was `earlier`, until a keeper's writes all land in the middle of one read.
// That one gets stripes of the old bytes and the new, as it may on Linux. Calls that each go
// on from where the last one ended count as one read.
type OvertakenDisk { earlier: List<u8>, reads_left: Int, stripe_bytes: Int, position: Int = 0 }

OvertakenDisk is Disk {
  fn read_at(edit self, file: system.OpenFile, at: Int, edit into: [u8]) -> Disk.read_at {
    if at != @position { @reads_left -= 1 }
    @position = at + into.size
    answer = Disk.read_at(file, at, edit into)
    for index, edit byte in into {
      is_old = @reads_left > 0 or (@reads_left == 0 and (at + index) / @stripe_bytes % 2 == 0)
      if is_old { byte = @earlier[at + index] }
    }

    answer
  }

  forward open,
    open_like,
    open_to_change,
    open_above,
    save_target,
    draft,
    draft_in_turn,
    draft_like,
    create_to_replace,
    publish,
    copy_range,
    read_at_yielding,
    write_at,
    sync,
    sync_yielding,
    resize,
    reserve,
    truncate_and_reopen,
    size,
    stat_file,
    lock,
    is_locked,
    sync_parent,
    unlink,
    keep_open,
    free_space,
    close,
    real_path
}

fn read_overtaken(earlier: [u8], reads_left: Int, stripe_bytes: Int) -> Snapshot {
  with Disk = OvertakenDisk { earlier, reads_left, stripe_bytes } { read("notes") }
}

test "a start's save in the middle of a read isn't taken for damaged counts" {
  create_note_file()
  earlier = io.read("notes")
  _keeper = startup.start_run("notes")
  expect read_overtaken(earlier, reads_left: 1, stripe_bytes: 8) == read("notes")
}

test "notes that are written in the middle of a read aren't taken for damaged ones" {
  create_note_file()
  var keeper = startup.start_run("notes")
  earlier = io.read("notes")
  for _ in 0..2 { keeper.note(:remark("tick")) }
  keeper.note(:begin("sync"))
  expect read_overtaken(earlier, reads_left: 2, stripe_bytes: 128) == read("notes")
}

fn Snapshot.notes_and_counts(self) -> (Catalog, Example?) { (@catalog, @uncounted?.example) }

test "whichever read a keeper overtakes, the report is of the file before or after" {
  create_note_file()
  var keeper = startup.start_run("notes")
  for _ in 0..each(1, 20) { keeper.note(:begin("sync")) }
  earlier = io.read("notes")
  seen_earlier = read("notes").notes_and_counts()

  for _ in 0..each(0, 3, 20) { keeper.note(:remark("tick")) }
  if each(false, true) {
    _ = take keeper
    _ = startup.start_run("notes")
  }

  seen = read_overtaken(earlier, reads_left: each(0..10), stripe_bytes: each(8, 128, 4096))
  expect [seen_earlier, read("notes").notes_and_counts()].has(seen.notes_and_counts())
}

test "damage that isn't from a write in the middle of a read is reported" {
  create_note_file()
  var keeper = startup.start_run("notes")
  keeper.note(:begin("sync"))
  io.open_to_write("notes").write_at(note_file.slots_offset + 10, "rot")
  expect read("notes").uncounted?.example.trace.is_damaged == true
}

test "a crashed run isn't still running because another keeper has just taken the file" {
  create_note_file()
  startup.start_run("notes").note(:killed(11))
  starting = io.open_to_write("notes")
  expect Disk.lock(starting.handle, 0, 1, :exclusive) is :done
  expect read("notes").uncounted?.ending == :crashed(11)
}
