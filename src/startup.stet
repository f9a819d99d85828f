// Starts a run: takes the note file, counts the runs that have ended, and mends what's damaged.
import io
import ./disk
import ./firmware { Version }
import ./frame
import ./ledger { Launch, Ledger }
import ./locks
import ./machine
import ./note_file { Contents, Settings }
import ./recorder { Recorder }

// The spares will do meanwhile, so a failure doesn't stop the run, and gets a handle of its own.
fn mend_header(path: Path, lock: io.File, settings: Settings) {
  disk.overwrite(disk.reopen(path, lock), 0, settings.header_block()) catch e {
    Log.line("lastwords: the header can't be mended: {e}")

    // After a failed sync it would read back as sound, and the next start wouldn't try again.
    disk.overwrite(
      disk.reopen(path, lock),
      0,
      frame.padded([], disk.block_bytes),
    ) catch io.Error(_) {}
  }
}

// Puts this start on record, and then counts each run before it. Returns the new run's number.
fn count_earlier_runs(file: io.File, take loaded: Contents, launch: Launch) -> Size {
  // One start is one run. Its number is saved, in a ledger that counts every earlier run.
  claim Ledger.announce.calls.size <= 1 and Ledger.settle.calls.size <= 1
  claim if succeeds { is_on_record(result) }

  // The slots aren't examined until this start is on record, in case that's what kills it.
  claim before note_file.read_slots(_, _, seen) {
    Ledger.announce.calls.size == 1
      and last note_file.save(_, _, saved) returned _
      and identical(saved, seen)
  }

  // The counts go on from the file's, and runs are judged by its slots, its settings and this boot.
  claim before Ledger.announce(state, boot) {
    identical(state, loaded.ledger) and boot == launch.boot
  }

  claim before Ledger.settle(state, evidence, low_battery, given) {
    low_battery == loaded.settings.low_battery
      and last note_file.read_slots(_, settings, seen) returned found
      and settings == loaded.settings
      and identical(seen, state)
      and evidence == found
      and given == launch
  }

  // What's saved, and then examined, is the ledger as the latest of those two steps left it.
  claim before note_file.save(_, _, state) {
    if Ledger.settle called {
      any Ledger.settle(settled) returned _ { identical(state, settled) }
    } else {
      any Ledger.announce(announced) returned _ { identical(state, announced) }
    }
  }

  // Each save knows which copy the one before it wrote last.
  claim before note_file.save(copies, _, _) {
    if note_file.save called {
      last note_file.save returned left and copies == left
    } else {
      copies == loaded.copies
    }
  }

  settings = loaded.settings
  var state = take loaded.ledger
  state.announce(launch.boot)
  locks.mark_running(file, state.started)
  copies = note_file.save(loaded.copies, file, state)

  state.settle(note_file.read_slots(file, settings, state), settings.low_battery, launch)
  _ = note_file.save(copies, file, state)
  state.started
}

// Whether the latest save has this run as its newest, and counts every run before it.
spec fn is_on_record(run: Int) -> Bool {
  last note_file.save(_, _, saved) returned _
    and saved.started == run
    and saved.catalog.total == run - 1
}

// Counts the runs that have ended, and then reuses the slots.
pub fn start_run(path: Path, version: Version? = none) -> Recorder {
  // Only `count_earlier_runs` reads the slots or changes the counts. It goes on from what was
  // loaded, and no `retire` comes between that and its saves.
  claim count_earlier_runs.calls.size <= 1
  claim never uses Ledger.announce except [count_earlier_runs]
  claim never uses Ledger.settle except [count_earlier_runs]
  claim never uses note_file.read_slots except [count_earlier_runs]
  claim never uses note_file.save except [count_earlier_runs]
  claim before note_file.load(_, _) { locks.wait_for_turn returned _ }
  claim before note_file.save(_, _, _) { locks.end_turn never called }
  claim before count_earlier_runs(_, contents, launch) {
    last note_file.load returned loaded
      and identical(contents, loaded)
      and last machine.boot_id returned current
      and launch.boot == current
      and launch.firmware == version
  }

  // Where it writes: only in space that the file already has, and in whole blocks, since a bad one
  // refuses less. The slots are only wiped once the earlier runs are counted. Only a bad header is
  // rewritten, with the file's own settings, and once the spares are saved.
  claim never uses disk.overwrite except [note_file.save, recorder.write_all_slots, mend_header]
  claim before disk.overwrite(_, at, written) {
    last note_file.load returned loaded
      and (loaded.settings.is_in_a_copy(at, written.size)
        or note_file.is_in_slots(loaded.settings.slots, at, written.size)
        or (loaded.has_bad_header and at == 0 and written.size == 4096))
  }

  claim before disk.overwrite(_, at, written) { at % 4096 == 0 and written.size % 4096 == 0 }
  claim before recorder.write_all_slots(_, run, _) { is_on_record(run) }
  claim before mend_header(_, _, settings) {
    last note_file.load returned loaded
      and loaded.has_bad_header
      and settings == loaded.settings
      and last note_file.save returned _
  }

  // The run only begins once it's on record. Its notes carry its number, and fit the file's slots.
  claim if succeeds { is_on_record(result.run) }
  claim if succeeds {
    last note_file.load returned loaded and result.ring.slot_count == loaded.settings.slots
  }

  began = machine.time_since_boot()
  launch = Launch { at: Clock.now(), boot: machine.boot_id(), firmware: version }
  lock = io.open_to_write(path, create: false)
  locks.become_keeper(lock)

  locks.wait_for_turn(lock)
  contents = note_file.load(lock)
  (settings, has_bad_header) = (contents.settings, contents.has_bad_header)
  run = count_earlier_runs(lock, contents, launch)
  if has_bad_header { mend_header(path, lock, settings) }
  locks.end_turn(lock)

  Recorder.new(path, lock, settings, run, began)
}
