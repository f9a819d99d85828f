// Makes each change to a note file durable: the start of a run, its notes, and retiring groups.
import bytes
import error
import io
import ./disk
import ./firmware { Version }
import ./frame
import ./ledger { Launch, Ledger }
import ./locks
import ./machine
import ./mirror { Mirror }
import ./note_file { Contents, Settings }
import ./notes { Event, Percent }
import ./ring { Ring }
import ./slots

pub type Recorder {
  path: Path,
  lock: io.File,
  // This is none while the disk is behind `ring`. A handle takes no more writes after a failed
  // sync.
  file: io.File?,
  run: Size,
  began: Duration,
  pub readonly ring: Ring,
  pub readonly low_battery: Percent,
}

fn save(take copies: Mirror, file: io.File, state: Ledger) -> Mirror {
  claim before Mirror.save(given, _, value) { given == old copies and value == bytes.encode(state) }
  claim if succeeds {
    Mirror.save.calls.size == 1 and any Mirror.save(left) returned _ { result == left }
  }

  copies.save(file, bytes.encode(state))
  copies
}

// Writes whole blocks, which mends any that are bad.
fn write_all_slots(file: io.File, run: Size, written: Ring) {
  blocks = frame.padded(slots.encode_all(run, written), note_file.slots_bytes(written.slot_count))
  disk.overwrite(file, note_file.slots_offset, blocks)
}

// The spares will do meanwhile, so a failure doesn't stop the run, and gets a handle of its own.
fn mend_header(path: Path, lock: io.File, settings: Settings) {
  disk.overwrite(reopen(path, lock), 0, settings.header_block()) catch e {
    Log.line("lastwords: the header can't be mended: {e}")

    // After a failed sync it would read back as sound, and the next start wouldn't try again.
    disk.overwrite(reopen(path, lock), 0, frame.padded([], disk.block_bytes)) catch io.Error(_) {}
  }
}

// Counts the runs that have ended, and then reuses the slots.
pub fn start(path: Path, version: Version? = none) -> Recorder {
  claim Ledger.announce.calls.size <= 1 and Ledger.settle.calls.size <= 1  // One start is one run.

  // No `retire` comes between its load and its saves.
  claim before note_file.load(_, _) { locks.wait_for_turn returned _ }
  claim before save(_, _, _) { locks.end_turn never called }

  // The slots aren't examined until this start is on record, in case that's what kills it.
  claim before note_file.read_slots(_, _, seen) {
    Ledger.announce.calls.size == 1 and last save(_, _, saved) returned _ and identical(saved, seen)
  }

  // The counts go on from the file's, and runs are judged by its slots, its settings and this boot.
  claim before Ledger.announce(state, boot) {
    last note_file.load returned loaded
      and identical(state, loaded.ledger)
      and last machine.boot_id returned current
      and boot == current
  }

  claim before Ledger.settle(state, evidence, low_battery, launch) {
    last note_file.load returned loaded
      and low_battery == loaded.settings.low_battery
      and last note_file.read_slots(_, settings, seen) returned found
      and settings == loaded.settings
      and identical(seen, state)
      and evidence == found
      and last machine.boot_id returned current
      and launch.boot == current
      and launch.firmware == version
  }

  // What's saved, and then examined, is the ledger as the latest of those two steps left it.
  claim before save(_, _, state) {
    if Ledger.settle called {
      any Ledger.settle(settled) returned _ { identical(state, settled) }
    } else {
      any Ledger.announce(announced) returned _ { identical(state, announced) }
    }
  }

  // Each save knows which copy the one before it wrote last.
  claim before save(copies, _, _) {
    if save called {
      last save returned left and copies == left
    } else {
      last note_file.load returned loaded and copies == loaded.copies
    }
  }

  // The slots aren't wiped until a ledger that counts every earlier run has been saved.
  claim never uses disk.overwrite except [save, mend_header, write_all_slots]
  claim before write_all_slots(_, run, _) {
    last save(_, _, saved) returned _ and saved.started == run and saved.catalog.total == run - 1
  }

  // Only a bad header is rewritten, with the file's own settings, and once the spares are saved.
  claim before mend_header(_, _, settings) {
    last note_file.load returned loaded
      and loaded.has_bad_header
      and settings == loaded.settings
      and last save returned _
  }

  // It only writes to space that the file already has, and so will the run.
  claim before disk.overwrite(_, at, written) {
    last note_file.load returned loaded
      and (loaded.settings.is_in_a_copy(at, written.size)
        or note_file.is_in_slots(loaded.settings.slots, at, written.size)
        or (loaded.has_bad_header and at == 0 and written.size == 4096))
  }

  claim if succeeds {
    last note_file.load returned loaded and result.ring.slot_count == loaded.settings.slots
  }

  // A bad block refuses a write to only part of it.
  claim before disk.overwrite(_, at, written) { at % 4096 == 0 and written.size % 4096 == 0 }

  // A run only begins once it's on record, and its notes carry its own number.
  claim if succeeds {
    last save(_, _, saved) returned _
      and saved.started == result.run
      and saved.catalog.total == result.run - 1
  }

  began = machine.time_since_boot()
  launch = Launch { at: Clock.now(), boot: machine.boot_id(), firmware: version }
  lock = io.open_to_write(path, create: false)
  locks.become_keeper(lock)
  locks.wait_for_turn(lock)
  contents = note_file.load(lock)
  settings = contents.settings
  var state = take contents.ledger

  state.announce(launch.boot)
  locks.mark_running(lock, state.started)
  copies = save(contents.copies, lock, state)

  state.settle(note_file.read_slots(lock, settings, state), settings.low_battery, launch)
  _ = save(copies, lock, state)
  if contents.has_bad_header { mend_header(path, lock, settings) }
  locks.end_turn(lock)

  empty = Ring.new(settings.slots)
  file = reopen(path, lock)
  write_all_slots(file, state.started, empty)
  Recorder {
    path,
    lock,
    file,
    run: state.started,
    began,
    ring: empty,
    low_battery: settings.low_battery,
  }
}

// Removes each group whose last run is at most `through`, and returns how many there were. Closing
// the file ends its turn.
pub fn retire(path: Path, through: Int) -> Int {
  claim before note_file.load(_, _) { locks.wait_for_turn returned _ }
  claim locks.end_turn never called

  // It makes one save, of the file's own ledger with those groups retired, and none if `through`
  // isn't counted yet.
  claim Ledger.retire.calls.size <= 1 and save.calls.size <= 1
  claim if succeeds { save returned _ }
  claim before Ledger.retire(state, run) {
    last note_file.load returned loaded
      and identical(state, loaded.ledger)
      and run == through
      and run <= state.catalog.total
  }

  claim before save(copies, _, state) {
    last note_file.load returned loaded
      and copies == loaded.copies
      and any Ledger.retire(left) returned _ { identical(state, left) }
  }

  // It leaves the slots alone, and writes whole blocks.
  claim never uses disk.overwrite except [save]
  claim before disk.overwrite(_, at, written) {
    last note_file.load returned loaded
      and loaded.settings.is_in_a_copy(at, written.size)
      and written.size % 4096 == 0
  }

  file = io.open_to_write(path, create: false)
  locks.wait_for_turn(file)
  contents = note_file.load(file)
  var state = take contents.ledger
  if through > state.catalog.total {
    fail error.other(
      "{file.name}: RUN is past the last counted run, which is {state.catalog.total}"
    )
  }

  // This saves even if no group goes. What it has read may be from a `retire` that was never
  // synced.
  removed = state.retire(through)
  _ = save(contents.copies, file, state)
  removed
}

fn reopen(path: Path, lock: io.File) -> io.File {
  file = io.open_to_write(path, create: false)
  if not file.stat().is_same_file(lock.stat()) { fail file.error(:changed) }
  file
}

pub fn Recorder.note(edit self, event: Event) { @note_at(event, machine.time_since_boot()) }

// A failing disk mustn't take the program down with it. So this never fails, but keeps the note in
// memory, and each later call tries again.
pub fn Recorder.note_at(edit self, event: Event, since_boot: Duration) {
  claim @run == old @run and @ring.slot_count == old @ring.slot_count
  claim before disk.overwrite(_, at, written) {
    note_file.is_in_slots(old @ring.slot_count, at, written.size)
  }

  // Unless it says that it's behind, it has synced a write of this run's notes.
  claim if not @is_behind() { last disk.overwrite returned _ }
  claim before slots.encode(run, _, _) { run == old @run }

  // The note goes to the slot that the ring chose for it.
  claim before disk.overwrite(_, at, written) {
    if not old @is_behind() {
      last Ring.add(_, _, added) returned slot
        and added == event
        and at == note_file.slots_offset + slot * slots.slot_bytes
        and last slots.encode(_, _, encoded) returned contents
        and encoded == slot
        and written == contents
    }
  }

  slot = @ring.add(since_boot - @began, event)
  file = @file.take() else return @catch_up()
  {
    offset = note_file.slots_offset + slot * slots.slot_bytes
    disk.overwrite(file, offset, slots.encode(@run, @ring, slot))
  } catch e {
    Log.line("lastwords: notes aren't being saved: {e}")
    return
  }

  @file = file
}

pub fn Recorder.is_behind(self) -> Bool { @file is none }

// Tries to write the notes that are only in memory, if there are any.
pub fn Recorder.catch_up(edit self) {
  claim @run == old @run and identical(@ring, old @ring)
  claim before disk.overwrite(_, at, written) {
    note_file.is_in_slots(old @ring.slot_count, at, written.size)
  }

  claim if old @is_behind() and not @is_behind() { last disk.overwrite returned _ }
  claim before slots.encode(run, _, _) { run == old @run }

  if not @is_behind() { return }
  {
    file = reopen(@path, @lock)
    write_all_slots(file, @run, @ring)
    @file = file
  } catch io.Error(_) {
    return
  }  // The first failure was logged.

  Log.line("lastwords: notes are being saved again")
}
