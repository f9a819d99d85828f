// The battery and the graces on a device that sleeps.
import exec { Script, Scripts }
import server/scenarios { set_disk_fault, start_command, wait }
import ./helpers {
  Line, Seconds, group_after_reset, headings, noted, report_text, set_cell, start_recording,
  with_sleepy_tracker,
}

with scenarios

// On the machine of `with_sleepy_tracker`, moving the date is a sleep.
fn sleep_for(time: Duration) { scenarios.move_clock(time) }

test "a tracker that only wakes for a second each minute is seen to run down" {
  with_sleepy_tracker(() => {
    keeper = start_command("record notes --battery cell")
    for minute in 1..=20 {
      wait(1s)
      sleep_for(59s)
      set_cell(4 - minute / 5)
      keeper.type_text("begin pulse\nend pulse\n")
    }

    wait(1s)
    expect group_after_reset() == "1 x battery ran out"
  })
}

type Spell = awake(Seconds) | asleep(Seconds) | night | discharge | line
type Spells = List<Spell> where it.size <= 10

test "asleep or awake, a change in the battery is noted after 30 seconds, and before a line" (
  spells: Spells,
  is_supervised: Bool,
) {
  with_sleepy_tracker(() => {
    command = if is_supervised {
      "run notes --battery cell tracker"
    } else {
      "record notes --battery cell"
    }

    keeper = start_command(command)
    wait(100ms)
    var percent = 50, unchanged_for = 0s
    set_cell(percent)
    for index, spell in spells {
      match spell {
        :awake(seconds) => {
          wait(1s * seconds)
          unchanged_for += 1s * seconds
        }
        :asleep(seconds) => {
          sleep_for(1s * seconds)
          unchanged_for += 1s * seconds
        }
        :night => {
          sleep_for(8h)
          unchanged_for += 8h
        }
        :discharge => {
          percent -= 1
          set_cell(percent)
          unchanged_for = 0s
        }
        :line => if not is_supervised {
          keeper.type_text("note {index}\n")
          wait(10ms)
          if unchanged_for > 30s {
            earlier = noted().split_where(note => note == "note {index}").list()[0]
            expect earlier.has("battery {percent}%, discharging")
          }
        }
      }
    }

    wait(2s)
    if unchanged_for >= 30s { expect report_text().contains("battery: {percent}%") }
  })
}

test "a reset after a night on the charger isn't a flat battery" {
  with_sleepy_tracker(() => {
    start_command("record notes --battery cell").type_text("begin resume\n")
    wait(1s)
    sleep_for(8h)
    set_cell(100, "Full")
    wait(20s)
    expect group_after_reset() == "1 x unknown (the machine had rebooted) during resume"
  })
}

// What's left to give a new reading after a sleep.
type Cell = unwatched | charged | missing | stuck

// A line takes 10 ms to sync, so the sleep may begin at any point in a backlog of them.
type Backlog = List<Line> where it.size <= 4
type Millis = Int where 1 <= it <= 300

test "no reading from before a long sleep is blamed for a reset over two seconds after it" (
  backlog: Backlog,
  is_one_write: Bool,
  falls_asleep_after: Millis,
  cell: Cell,
  is_night: Bool,
  resets_after: Seconds?,
) {
  with_sleepy_tracker(() => {
    keeper =
      start_command(if cell is :unwatched { "record notes" } else { "record notes --battery cell" })
    wait(1s)
    set_disk_fault(:slow(10ms))
    keeper.type_text("note awake\n" + backlog.map(line => line.text()).join(""))
    if not is_one_write { wait(1ms) }
    keeper.type_text("battery 3\n")
    wait(1ms * falls_asleep_after)

    sleep_for(if is_night { 8h } else { 10m + 1ms })
    match cell {
      :unwatched => {}
      :charged => set_cell(100, "Full")
      :missing => scenarios.remove_file("cell/capacity")
      :stuck => set_disk_fault(:stalled("cell"), optional: true)
    }

    wait(2s + 1ms + 1s * (resets_after else 0))
    expect group_after_reset() != "1 x battery ran out"
  })
}

test "a reading that's next in the pipe when a long sleep begins isn't blamed" {
  with_sleepy_tracker(() => {
    keeper = start_recording("")
    set_disk_fault(:slow(10ms))
    keeper.type_text("note awake\n")
    wait(1ms)
    keeper.type_text("battery 3\n")
    wait(1ms * each(1..=20))
    sleep_for(8h)
    wait(3s)
    expect group_after_reset() == "1 x unknown (the machine had rebooted)"
  })
}

test "a reading that comes after a long sleep still shows a flat battery" {
  with_sleepy_tracker(() => {
    has_gauge = each(false, true)
    keeper = start_command(if has_gauge { "record notes --battery cell" } else { "record notes" })
    keeper.type_text("battery 4\n")
    wait(1s)
    sleep_for(8h)
    if not has_gauge { keeper.type_text("battery 3\n") }
    wait(each(2s, 1m))
    expect group_after_reset() == "1 x battery ran out"
  })
}

test "time asleep uses up run's grace" {
  with_sleepy_tracker(() => {
    Exec.register("stubborn", Script { steps: [:sleep(5s)], ignores_signals: true })
    keeper = start_command("run notes stubborn")
    wait(1s)
    keeper.signal(:term)
    wait(1s)
    (slept, verdict) = each((1m, "orderly shutdown"), (2m, "exited with 0"))
    sleep_for(slept)
    expect keeper.wait_for_exit(5s) == 0
    expect headings().last() == "Not counted until the next start: {verdict}"
  })
}

test "time asleep doesn't use up record's grace" {
  with_sleepy_tracker(() => {
    keeper = start_recording("")
    keeper.signal(:term)
    wait(1s)
    sleep_for(8h)
    keeper.type_text("shutdown\n")
    expect keeper.wait_for_exit(8s) is none
    expect keeper.wait_for_exit(2s) == 143
    expect headings().last() == "Not counted until the next start: orderly shutdown"
  })
}
