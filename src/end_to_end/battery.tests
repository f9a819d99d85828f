// When the battery is read, when it's blamed, and how many slots its readings may take.
import server/scenarios { power_loss, start_command, wait, write_file }
import ../fixtures { set_boot }
import ./helpers {
  group_after_reset, headings, noted, record, report_text, set_cell, start_recording,
  with_note_file, with_sleepy_tracker,
}

with scenarios

test "a power cut is blamed on the battery only if that was low" {
  with_note_file(() => {
    _ = start_recording("battery 3\nbegin gps\n")
    power_loss()
    set_boot("b")
    _ = start_recording("battery 60\nbegin gps\n")
    power_loss()
    set_boot("c")
    start_recording("battery 3\nbegin gps\n").signal(:kill)
    record("shutdown\n")
    expect headings() == [
      "3 runs counted: 1 low battery, 2 unknown",
      "1 x battery ran out",
      "1 x unknown (the machine had rebooted) during gps",
      "1 x unknown (the keeper died, but the machine stayed up) during gps",
      "Not counted until the next start: orderly shutdown",
    ]
  })
}

test "the keeper watches the battery run down while the program says nothing" {
  with_note_file(() => {
    write_file("/sys/class/power_supply/cell/capacity", "50\n")
    write_file("/sys/class/power_supply/cell/status", "Discharging\n")
    _ = start_command("record notes --battery /sys/class/power_supply/cell")
    wait(1s)
    expect report_text().contains("battery: 50%, discharging")
    write_file("/sys/class/power_supply/cell/capacity", "2\n")
    wait(31s)
    expect group_after_reset() == "1 x battery ran out"
  })
}

test "a low battery isn't blamed for a run that the keeper gave up waiting for" {
  with_note_file(() => {
    keeper = start_recording("battery 3\nbegin gps\n")
    keeper.signal(:term)
    expect keeper.wait_for_exit(11s) == 143
    expect group_after_reset() == "1 x unknown (the notes ended with no shutdown mark) during gps"
  })
}

test "a low reading isn't blamed for a power cut long after the program fell silent" {
  with_note_file(() => {
    _ = start_recording("battery 2\n")
    wait(1h)
    expect group_after_reset() == "1 x unknown (the machine had rebooted)"
    expect report_text().count("no recent battery reading") == 1
  })
}

test "a streak doesn't get a low reading blamed once it's too old" {
  with_note_file(() => {
    keeper = start_recording("")
    wait(4s)
    keeper.type_text("battery 2\nnote retry\n")
    (age, verdict) =
      each((10m - 1s, "battery ran out"), (10m + 1s, "unknown (the machine had rebooted)"))
    wait(age)
    keeper.type_text("note retry\n")
    wait(1s)
    expect group_after_reset() == "1 x {verdict}"
  })
}

test "a steady battery doesn't wipe out the clues to a long hang" {
  with_sleepy_tracker(() => {
    set_cell(80)
    keeper = start_command("record notes --battery cell")
    keeper.type_text("note lost the phone\nbegin sync\nnote waiting for lock\n")
    for _ in 0..18 { wait(10m) }
    keeper.close_input()
    expect keeper.wait_for_exit(1s) == 0
    expect noted().filter(note => not note.starts_with("battery"))
      == ["note lost the phone", "begin sync", "note waiting for lock", "end of input"]
    expect not report_text().contains("damaged")
  })
}

test "a row of readings keeps just over half the slots, and gives up its oldest for any note" {
  with_note_file(() => {
    remarks = List.filled_by(20, at => "note {at + 1}")
    readings = List.filled_by(40, at => "battery {99 - at}")
    record((remarks + readings).join("\n") + "\n")
    expect noted()
      == remarks[13..] + readings[32..].map(line => "{line}%, discharging") + ["end of input"]
  })
}
