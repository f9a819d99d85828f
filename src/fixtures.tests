// What the tests of several modules need on their simulated disk. The note file is always "notes".
import io
import ./note_file { Settings }
import ./notes { Event }
import ./recorder
import ./ring { SlotCount }

pub fn create_note_file(slots: SlotCount = 16) {
  note_file.create("notes", Settings { slots, examples: 8, low_battery: 5 })
}

// A start takes another digit for a reboot.
pub fn set_boot(digit: Str) {
  io.make_folders("/proc/sys/kernel/random")
  io.save("/proc/sys/kernel/random/boot_id", digit.repeat(32))
}

// Starts a run, and leaves these notes on the disk.
pub fn record_events(events: [Event]) {
  var keeper = recorder.start("notes")
  for event in events { keeper.note(event) }
  expect not keeper.is_behind()
}
