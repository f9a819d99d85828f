// Removes from a note file the groups that have been exported.
import error
import io
import ./disk
import ./ledger { Ledger }
import ./locks
import ./note_file

// Removes each group whose last run is at most `through`, and returns how many there were. Closing
// the file ends its turn.
pub fn retire(path: Path, through: Int) -> Int {
  claim before note_file.load(_, _) { locks.wait_for_turn returned _ }
  claim locks.end_turn never called

  // It makes one save, of the file's own ledger with those groups retired, and none if `through`
  // isn't counted yet.
  claim Ledger.retire.calls.size <= 1 and note_file.save.calls.size <= 1
  claim if succeeds { note_file.save returned _ }
  claim before Ledger.retire(state, run) {
    last note_file.load returned loaded
      and identical(state, loaded.ledger)
      and run == through
      and run <= state.catalog.total
  }

  claim before note_file.save(copies, _, state) {
    last note_file.load returned loaded
      and copies == loaded.copies
      and any Ledger.retire(left) returned _ { identical(state, left) }
  }

  // It leaves the slots alone, and writes whole blocks.
  claim never uses disk.overwrite except [note_file.save]
  claim before disk.overwrite(_, at, written) {
    last note_file.load returned loaded
      and loaded.settings.is_in_a_copy(at, written.size)
      and written.size % 4096 == 0
  }

  file = io.open_to_write(path, create: false)
  locks.wait_for_turn(file)
  contents = note_file.load(file)
  var state = take contents.ledger
  if through > state.catalog.total {
    fail error.other(
      "{file.name}: RUN is past the last counted run, which is {state.catalog.total}"
    )
  }

  // This saves even if no group goes. What it has read may be from a `retire` that was never
  // synced.
  removed = state.retire(through)
  _ = note_file.save(contents.copies, file, state)
  removed
}
