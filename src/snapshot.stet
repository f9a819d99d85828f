// Reads a note file without changing it or holding up its keeper.
import io
import ./catalog { Catalog, Example }
import ./ending { Ending }
import ./locks
import ./note_file

// The oldest run that no start has counted yet. In a file from a dead device, that's its last run.
pub data Uncounted {
  example: Example,
  ending: Ending?,     // This is the verdict so far, or none if the run is still going.
  later_starts: Size,  // These have died while examining it, or are still at it.
}

pub data Snapshot { catalog: Catalog, uncounted: Uncounted? }

pub fn read(path: Path) -> Snapshot {
  claim never uses files except [files.read]

  file = io.open(path)
  loop {
    contents = note_file.load(file)
    state = contents.ledger
    run = state.oldest_uncounted()
    is_running = locks.is_running(file, run)
    slots = note_file.read_slots(file, contents.settings, state)

    // A start may have wiped the slots.
    if note_file.load(file, is_quiet: true).ledger != state { continue }

    if run > state.started { return Snapshot { catalog: state.catalog, uncounted: none } }
    (signature, example) = state.examine(run, slots, contents.settings.low_battery)
    verdict = if is_running { none } else { signature.ending }
    uncounted = Uncounted { example, ending: verdict, later_starts: state.started - run }
    return Snapshot { catalog: state.catalog, uncounted }
  }
}
