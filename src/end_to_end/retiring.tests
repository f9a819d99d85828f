// Removing the groups that have been exported, alone and beside other commands.
import exec { Script, Scripts }
import sim
import tasks
import server/scenarios {
  CommandResult, check_all_or_nothing, power_loss, read_file_bytes, run_command, start_command,
  wait,
}
import ../fixtures { set_boot }
import ./helpers {
  headings, outline, record, record_three_runs, retire_through, run_exiting_with,
  run_three_releases, with_note_file,
}

with scenarios

test "retire removes the groups that have had no run since" {
  with_note_file(() => {
    run_three_releases()
    expect [0, 2, 3, 3].map(run => retire_through(run)).join("")
      == "retired 0 groups\nretired 0 groups\nretired 1 group\nretired 0 groups\n"
    expect outline() == """
      4 runs counted: 1 orderly, 3 exited
      Retired: 3 exited
      Firmware 1.2, last in run 2: 2 exited
      Firmware 1.3, last in run 4: 1 orderly, 1 exited

      1 x orderly shutdown
        firmware: 1 on 1.3
        first: run 4, firmware 1.3

      Not counted until the next start: orderly shutdown
        notes: run 5, firmware 1.4
      """
  })
}

test "retire changes nothing if its RUN is wrong, or isn't counted yet" {
  with_note_file(() => {
    run_three_releases()
    before = read_file_bytes("notes")
    for run in ["x", "-1", "1.5", "''", "", "1 2"] {
      expect run_command("retire notes {run}").exit_code == 2
    }

    for run in ["5", "9".repeat(30)] {
      expect run_command("retire notes {run}") is CommandResult { exit_code: 125, stdout: "", .. }
    }

    expect run_command("retire missing 0").exit_code == 125 and read_file_bytes("missing") is none
    expect read_file_bytes("notes") == before
  })
}

test "retire works beside a keeper, and a failure that returns starts a new group" {
  with_note_file(() => {
    run_three_releases()
    expect retire_through(3) == "retired 1 group\n"
    Exec.register("tracker", Script { code: 1, steps: [:sleep(1m)] })
    keeper = start_command("run notes --firmware 1.2 tracker")
    wait(1s)
    expect retire_through(4) + retire_through(5) == "retired 0 groups\nretired 1 group\n"
    expect headings().last() == "Not counted until the next start: still running"
    expect keeper.wait_for_exit(2m) == 1

    run_exiting_with(0)
    expect outline() == """
      6 runs counted: 2 orderly, 4 exited
      Retired: 2 orderly, 3 exited
      Firmware 1.3, last in run 4: 1 orderly, 1 exited
      Firmware 1.4, last in run 5: 1 orderly
      Firmware 1.2, last in run 6: 3 exited

      1 x exited with 1
        firmware: 1 on 1.2
        first: run 6, firmware 1.2

      Not counted until the next start: exited with 0
        notes: run 7
      """
  })
}

test "after a retire, a run that had no room stays ungrouped, and the next like it gets a place" {
  with_note_file(() => {
    for code in [1, 2, 3, 3] { run_exiting_with(u8(code), "--firmware 2.0") }
    expect retire_through(3) == "retired 2 groups\n"
    run_exiting_with(0)
    expect outline() == """
      4 runs counted: 4 exited
      With no room for a group: 1 exited
      Retired: 2 exited
      Firmware 2.0, last in run 4: 4 exited

      1 x exited with 3
        firmware: 1 on 2.0
        first: run 4, firmware 2.0

      Not counted until the next start: exited with 0
        notes: run 5
      """
    expect run_command("report notes --json").stdout.contains(`"retired":{"exited":2}`)
  })
}

test "retire leaves an uncounted run its notes, its boot and its version" {
  with_note_file(() => {
    record("shutdown\n")
    start_command("record notes --firmware 1.2").type_text("battery 3\n")
    wait(1s)
    power_loss()
    set_boot("b")
    expect retire_through(1) == "retired 1 group\n"
    record("")
    expect headings()[2] == "Firmware 1.2, last in run 2: 1 low battery"
  })
}

test "retire is all or nothing" {
  with_note_file(() => {
    run_three_releases()
    check_all_or_nothing("retire notes 4", reads: ["report notes"])
  })
}

// Whether a `retire` through run 2 and a start are both wholly done, in either order.
fn is_retired_and_counted(removed: Int) -> Bool {
  found = headings()
  found[0] == "3 runs counted: 2 orderly, 1 unknown" and match removed {
    1 => found[1..3] == ["Retired: 1 unknown", "2 x orderly shutdown"]
    2 => found[1..3] == ["Retired: 1 orderly, 1 unknown", "1 x orderly shutdown"]
    else => false
  }
}

fn groups_removed(results: [CommandResult]) -> Int {
  results.sum(result => result.stdout.words().get(1)?.to_int() else 0)
}

test "at whichever step a retire and a start overlap, one waits and neither fails" {
  with_note_file(() => {
    record_three_runs()
    (first, second) = each(("retire notes 2", "record notes"), ("record notes", "retire notes 2"))
    operation = each(1..=60)
    (paused, other) =
      sim.pause_at_file_operation(operation, 1s, () => run_command(first), _ => run_command(second))
    if operation == 60 { expect other is none }
    results = [paused, other else run_command(second)]
    expect results.all(result => result.exit_code == 0 and result.stderr == "")
    expect is_retired_and_counted(groups_removed(results))
  })
}

test "a start and several retires at once remove each group once, and lose no run" {
  with_note_file(() => {
    record_three_runs()
    commands = ["retire notes 2", "record notes", "retire notes 1", "retire notes 2"]
    results = simulate(only: [], () => tasks.map_index(4, at => run_command(commands[at])))
    expect results.all(result => result.exit_code == 0 and result.stderr == "")
    expect is_retired_and_counted(groups_removed(results))
  })
}

test "whatever fails while a start and retires overlap, each run is still counted once" {
  with_note_file(() => {
    run_exiting_with(1)
    record_three_runs()
    commands = ["retire notes 3", "record notes", "retire notes 1"]
    _ = simulate(() => tasks.map_index(3, at => run_command(commands[at])))
    record("")
    _ = retire_through(3)

    // Only run 4, whose notes a start may fail to read, and the start itself are in doubt.
    found = headings()
    expect found[0].starts_with("4 runs counted") or found[0].starts_with("5 runs counted")
    expect found[0].contains(" 1 exited, ")
    expect found[1] == "Retired: 1 orderly, 1 exited, 1 unknown"
      or (found[1] == "Retired: 1 exited, 1 unknown" and found.has("2 x orderly shutdown"))
  })
}
