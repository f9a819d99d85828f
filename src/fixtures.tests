// What the tests of several modules need on their simulated disk. The note file is always "notes".
import io
import ./ending { Ending }
import ./ledger { Ledger }
import ./note_file { Settings }
import ./notes { Event }
import ./ring { SlotCount }
import ./startup

pub fn create_note_file(slots: SlotCount = 16) {
  note_file.create("notes", Settings { slots, examples: 8, low_battery: 5 })
}

// A start takes another digit for a reboot.
pub fn set_boot(digit: Str) {
  io.make_folders("/proc/sys/kernel/random")
  io.save("/proc/sys/kernel/random/boot_id", digit.repeat(32))
}

// Starts a run, and leaves these notes on the disk.
pub fn record_events(events: [Event]) {
  var keeper = startup.start_run("notes")
  for event in events { keeper.note(event) }
  expect not keeper.is_behind()
}

pub fn saved_ledger() -> Ledger { note_file.load(io.open("notes")).ledger }

pub fn saved_events() -> List<Event> {
  file = io.open("notes")
  contents = note_file.load(file)
  note_file.read_slots(file, contents.settings, contents.ledger).notes.map(note => note.event)
}

pub fn saved_counts() -> List<(Ending, Int)> {
  saved_ledger().catalog.groups.map(group => (group.signature.ending, Int(group.count)))
}
