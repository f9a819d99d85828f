// Makes each of a run's notes durable, in the slot that's chosen for it.
import io
import ./disk
import ./frame
import ./machine
import ./note_file { Settings }
import ./notes { Event, Percent }
import ./ring { Ring }
import ./slots

pub type Recorder {
  path: Path,
  lock: io.File,
  // This is none while the disk is behind `ring`. A handle takes no more writes after a failed
  // sync.
  file: io.File?,
  pub readonly run: Size,
  began: Duration,
  pub readonly ring: Ring,
  pub readonly low_battery: Percent,
}

// Writes whole blocks, which mends any that are bad.
fn write_all_slots(file: io.File, run: Size, written: Ring) {
  blocks = frame.padded(slots.encode_all(run, written), note_file.slots_bytes(written.slot_count))
  disk.overwrite(file, note_file.slots_offset, blocks)
}

// Wipes the slots for a new run, so the runs before it have to be counted first.
pub fn Recorder.new(
  path: Path,
  take lock: io.File,
  settings: Settings,
  run: Size,
  began: Duration,
) -> Recorder {
  claim if succeeds {
    result.run == run and result.ring.slot_count == settings.slots
  }

  empty = Ring.new(settings.slots)
  file = disk.reopen(path, lock)
  write_all_slots(file, run, empty)
  Recorder { path, lock, file, run, began, ring: empty, low_battery: settings.low_battery }
}

pub fn Recorder.note(edit self, event: Event) { @note_at(event, machine.time_since_boot()) }

// A failing disk mustn't take the program down with it. So this never fails, but keeps the note in
// memory, and each later call tries again.
pub fn Recorder.note_at(edit self, event: Event, since_boot: Duration) {
  claim @run == old @run and @ring.slot_count == old @ring.slot_count
  claim before disk.overwrite(_, at, written) {
    note_file.is_in_slots(old @ring.slot_count, at, written.size)
  }

  // Unless it says that it's behind, it has synced a write of this run's notes.
  claim if not @is_behind() { last disk.overwrite returned _ }
  claim before slots.encode(run, _, _) { run == old @run }

  // The note goes to the slot that the ring chose for it.
  claim before disk.overwrite(_, at, written) {
    if not old @is_behind() {
      last Ring.add(_, _, added) returned slot
        and added == event
        and at == note_file.slots_offset + slot * slots.slot_bytes
        and last slots.encode(_, _, encoded) returned contents
        and encoded == slot
        and written == contents
    }
  }

  slot = @ring.add(since_boot - @began, event)
  file = @file.take() else return @catch_up()
  {
    offset = note_file.slots_offset + slot * slots.slot_bytes
    disk.overwrite(file, offset, slots.encode(@run, @ring, slot))
  } catch e {
    Log.line("lastwords: notes aren't being saved: {e}")
    return
  }

  @file = file
}

pub fn Recorder.is_behind(self) -> Bool { @file is none }

// Tries to write the notes that are only in memory, if there are any.
pub fn Recorder.catch_up(edit self) {
  claim @run == old @run and identical(@ring, old @ring)
  claim before disk.overwrite(_, at, written) {
    note_file.is_in_slots(old @ring.slot_count, at, written.size)
  }

  claim if old @is_behind() and not @is_behind() { last disk.overwrite returned _ }
  claim before slots.encode(run, _, _) { run == old @run }

  if not @is_behind() { return }
  {
    file = disk.reopen(@path, @lock)
    write_all_slots(file, @run, @ring)
    @file = file
  } catch io.Error(_) {
    return
  }  // The first failure was logged.

  Log.line("lastwords: notes are being saved again")
}
