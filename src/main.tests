// These tests run the real main on a simulated machine.
import codec
import exec { Script, Scripts }
import shlex
import sim
import tasks
import unix { Process }
import server/scenarios {
  CommandResult, check_all_or_nothing, power_loss, read_file_bytes, run_command, set_disk_fault,
  start_command, wait, write_file,
}
import ./fixtures { set_boot }
import ./end_to_end/helpers {
  Line, headings, noted, outline, record, record_three_runs, report_text, retire_through,
  run_exiting_with, run_three_releases, start_recording, wipe_header, with_note_file,
  with_three_failures,
}
import ./worn_disk { WornDisk }

with scenarios

pub fn with_machine(scene: fn()) { scenarios.run(main, autostart: false, scene) }

test "a note that the disk refused is retried, even if no more come" {
  with_note_file(() => {
    keeper = start_recording("")
    set_disk_fault(:error)
    keeper.type_text("begin flash\n")
    wait(1s)
    set_disk_fault(:ok)
    wait(31s)
    power_loss()
    expect report_text().contains("unfinished: flash")
  })
}

// The file "bad" lists the blocks that are bad when a command begins.
fn main_on_worn_disk() -> u8 {
  listed = io.read_text("bad") catch e { panic("{e}") }
  with Disk = WornDisk { bad: listed.words().filter_map(word => word.to_int()) } { main() }
}

pub fn with_worn_machine(scene: fn()) { scenarios.run(main_on_worn_disk, autostart: false, scene) }

test "a block that can't be read stops neither a report nor the program" {
  with_three_failures(each("0", "1", "2", "14", "13", "25", "13 25"), () => {
    before = read_file_bytes("notes")
    reported = run_command("report notes")
    expect reported.exit_code == 0 and reported.stdout.starts_with("2 runs counted: 2 exited\n")
    expect reported.stderr.count("can't be read") == 1
    expect read_file_bytes("notes") == before

    ran = run_command("run notes -- tracker")
    expect ran.exit_code == 0 and Exec.calls.size == 4
    expect ran.stderr == reported.stderr
    expect headings()[0].starts_with("3 runs counted")
  })
}

test "a file whose counts can't be read in either copy is refused, and left as it is" {
  with_three_failures(each("2 14", "0 2 14"), () => {
    before = read_file_bytes("notes")
    command = each("report notes", "record notes", "run notes tracker", "retire notes 2")
    expect run_command(command).exit_code == 125
    expect read_file_bytes("notes") == before and Exec.calls.size == 3
  })
}

test "a run is counted under the version that its own start was given" {
  with_note_file(() => {
    run_three_releases()
    expect outline() == """
      4 runs counted: 1 orderly, 3 exited
      Firmware 1.2, last in run 2: 2 exited
      Firmware 1.3, last in run 4: 1 orderly, 1 exited

      3 x exited with 1
        firmware: 2 on 1.2, 1 on 1.3
        first: run 1, firmware 1.2
        latest: run 3, firmware 1.3

      1 x orderly shutdown
        firmware: 1 on 1.3
        first: run 4, firmware 1.3

      Not counted until the next start: orderly shutdown
        notes: run 5, firmware 1.4
      """
  })
}

test "four versions are listed, and examples keep the others" {
  with_note_file(() => {
    for version in "A B A C D E B".words() { run_exiting_with(1, "--firmware {version}") }
    run_exiting_with(1)
    run_exiting_with(1, "--firmware F")
    expect outline() == """
      8 runs counted: 8 exited
      Firmware C, last in run 4: 1 exited
      Firmware D, last in run 5: 1 exited
      Firmware E, last in run 6: 1 exited
      Firmware B, last in run 7: 1 exited

      8 x exited with 1
        firmware: 1 on C, 1 on D, 1 on E, 1 on B
        first: run 1, firmware A
        latest: run 8

      Not counted until the next start: exited with 1
        notes: run 9, firmware F
      """
  })
}

test "a wrong version exits with 2, and isn't a run" {
  with_note_file(() => {
    before = read_file_bytes("notes")
    option = "--firmware {shlex.join([each("", "1 2", "é", "1\n", "1".repeat(33))])}"
    refused = run_command(each("run notes {option} echo ran", "record notes {option}"))
    expect refused.exit_code == 2 and refused.stderr.contains("--firmware")
    expect read_file_bytes("notes") == before and Exec.calls.is_empty()
  })
}

test "any other is taken as it is" {
  with_note_file(() => {
    version = each("1".repeat(32), "-rc1", "--", "--help", "a=b")
    run_exiting_with(1, each("--firmware {version}", "--firmware={version}"))
    expect outline().ends_with("notes: run 1, firmware {version}")
  })
}

test "whatever fails in a start, no run is put down to another's version" {
  with_note_file(() => {
    run_exiting_with(1, "--firmware old")
    _ = simulate(() => run_command("record notes --firmware new", input: "shutdown\n"))
    _ = run_command("record notes --firmware newest")
    found = outline()
    expect found.contains("Firmware old, last in run 1: 1 ") and found.count("firmware old") == 1
    expect found.contains("first: run 1, firmware old") and not found.contains("Firmware newest")

    is_interrupted = found.contains("while examining")
    has_new = found.starts_with("2 runs") and not is_interrupted
    expect found.contains("Firmware new, last in run 2: 1 ") == has_new
    expect found.contains("run 2, firmware new\n") == has_new
  })
}

// The release before versions wrote these bytes at these places, and zeros everywhere else.
const earlier_file: List<(Int, List<Text>)> = [
  (0, ["6c617374776f72647320310a4c8384330a00000083c656cec4d8f4050810"]),
  (4096, ["7625959422000000840764a79d36cb72f30584af2ead42766b1eaac14ae24473796e6319fd0700e0"]),
  (4224, ["ba341e7a1e000000840764a79d36cb72f30584af2ead42766b1eaac1e5d20b19ce0801e00001"]),
  (
    8192,
    [
      "6bd4c7b1ea000000140000000000000084d591dec9c7dbeef8e082ad4241711e4b1ca612a0640650e779d9e7",
      "c46b44c696d86042232b58b005845e3e06642d9691a562c042f001a2053603c636c090d1d745e48307648c77",
      "93f4021e86f4a512a0640683388b36cb4bdd0000a104af2ead42766b1eaac142f00119570600e082c541c570",
      "c142f001e08307648c7793f4011ea4e2a512a0640683388b36cb4bdd0000a104af2ead42766b1eaac142f001",
      "194c0900e00202e082c541c570c142f002e08307648c7793f4031e7e01a612a0640683388b36cb4bdd0000a1",
      "04af2ead42766b1eaac142f00219050500e003010408",
    ],
  ),
  (
    24576,
    [
      "73b04f42ea000000150000000000000084d591dec9c7dbeef8e082ad4241711e4b1ca612a0640650e779d9e7",
      "c46b44c696d86042232b58b005845e3e06642d9691a562c042f001a2053603c636c090d1d745e48307648c77",
      "93f4021e86f4a512a0640683388b36cb4bdd0000a104af2ead42766b1eaac142f00119570600e082c541c570",
      "c142f001e08307648c7793f4011ea4e2a512a0640683388b36cb4bdd0000a104af2ead42766b1eaac142f001",
      "194c0900e00202e082c541c570c142f002e08307648c7793f4031e7e01a612a0640683388b36cb4bdd0000a1",
      "04af2ead42766b1eaac142f00219050500e003010408",
    ],
  ),
]

fn write_earlier_file() {
  var contents = List.filled(40_960, u8(0))
  for (at, lines) in earlier_file {
    part = codec.from_hex(lines.join("")) else panic("it's hex")
    contents[at..at + part.size].copy_from(part)
  }

  write_file("notes", contents)
}

test "an earlier release's file gets versions in place, and keeps all that it had" {
  with_note_file(() => {
    write_earlier_file()
    for _ in 0..2 { run_exiting_with(1, "--firmware 2.0") }
    expect read_file_bytes("notes")?.size == 40_960
    expect outline() == """
      6 runs counted: 1 crashed, 5 exited
      With no room for a group: 1 exited
      Firmware 2.0, last in run 6: 1 exited

      3 x exited with 1
        firmware: 1 on 2.0
        first: run 1
        latest: run 6, firmware 2.0

      1 x exited with 2
        first: run 3

      1 x crashed with SIGSEGV during sync
        first: run 5

      Not counted until the next start: exited with 1
        notes: run 7, firmware 2.0
      """
  })
}

test "retire removes the groups that have had no run since" {
  with_note_file(() => {
    run_three_releases()
    expect [0, 2, 3, 3].map(run => retire_through(run)).join("")
      == "retired 0 groups\nretired 0 groups\nretired 1 group\nretired 0 groups\n"
    expect outline() == """
      4 runs counted: 1 orderly, 3 exited
      Retired: 3 exited
      Firmware 1.2, last in run 2: 2 exited
      Firmware 1.3, last in run 4: 1 orderly, 1 exited

      1 x orderly shutdown
        firmware: 1 on 1.3
        first: run 4, firmware 1.3

      Not counted until the next start: orderly shutdown
        notes: run 5, firmware 1.4
      """
  })
}

test "a run that's wrong, or isn't counted yet, changes nothing" {
  with_note_file(() => {
    run_three_releases()
    before = read_file_bytes("notes")
    for run in ["x", "-1", "1.5", "''", "", "1 2"] {
      expect run_command("retire notes {run}").exit_code == 2
    }

    for run in ["5", "9".repeat(30)] {
      expect run_command("retire notes {run}") is CommandResult { exit_code: 125, stdout: "", .. }
    }

    expect run_command("retire missing 0").exit_code == 125 and read_file_bytes("missing") is none
    expect read_file_bytes("notes") == before
  })
}

test "retire works beside a keeper, and a failure that returns starts a new group" {
  with_note_file(() => {
    run_three_releases()
    expect retire_through(3) == "retired 1 group\n"
    Exec.register("tracker", Script { code: 1, steps: [:sleep(1m)] })
    keeper = start_command("run notes --firmware 1.2 tracker")
    wait(1s)
    expect retire_through(4) + retire_through(5) == "retired 0 groups\nretired 1 group\n"
    expect headings().last() == "Not counted until the next start: still running"
    expect keeper.wait_for_exit(2m) == 1

    run_exiting_with(0)
    expect outline() == """
      6 runs counted: 2 orderly, 4 exited
      Retired: 2 orderly, 3 exited
      Firmware 1.3, last in run 4: 1 orderly, 1 exited
      Firmware 1.4, last in run 5: 1 orderly
      Firmware 1.2, last in run 6: 3 exited

      1 x exited with 1
        firmware: 1 on 1.2
        first: run 6, firmware 1.2

      Not counted until the next start: exited with 0
        notes: run 7
      """
  })
}

test "a run that had no room stays ungrouped, and the next like it gets a freed place" {
  with_note_file(() => {
    for code in [1, 2, 3, 3] { run_exiting_with(u8(code), "--firmware 2.0") }
    expect retire_through(3) == "retired 2 groups\n"
    run_exiting_with(0)
    expect outline() == """
      4 runs counted: 4 exited
      With no room for a group: 1 exited
      Retired: 2 exited
      Firmware 2.0, last in run 4: 4 exited

      1 x exited with 3
        firmware: 1 on 2.0
        first: run 4, firmware 2.0

      Not counted until the next start: exited with 0
        notes: run 5
      """
    expect run_command("report notes --json").stdout.contains(`"retired":{"exited":2}`)
  })
}

test "retire leaves an uncounted run its notes, its boot and its version" {
  with_note_file(() => {
    record("shutdown\n")
    start_command("record notes --firmware 1.2").type_text("battery 3\n")
    wait(1s)
    power_loss()
    set_boot("b")
    expect retire_through(1) == "retired 1 group\n"
    record("")
    expect headings()[2] == "Firmware 1.2, last in run 2: 1 low battery"
  })
}

test "an earlier release's groups can be retired" {
  with_note_file(() => {
    write_earlier_file()
    before = report_text()
    expect retire_through(2) == "retired 1 group\n"
    expect headings()[2] == "Retired: 2 exited"
    expect report_text().cut_text("1 x exited with 2").1 == before.cut_text("1 x exited with 2").1
  })
}

test "retire warns of a bad block in the counts and mends it, as a start does" {
  with_three_failures(each("2", "14", "13 25"), () => {
    result = run_command("retire notes 2")
    expect result.stdout == "retired 1 group\n" and result.stderr.count("can't be read") == 1
    write_file("bad", each("2", "14"))
    expect headings()[..2] == ["2 runs counted: 2 exited", "Retired: 2 exited"]
  })
}

test "retire is all or nothing" {
  with_note_file(() => {
    run_three_releases()
    check_all_or_nothing("retire notes 4", reads: ["report notes"])
  })
}

// Whether a `retire` through run 2 and a start are both wholly done, in either order.
fn is_retired_and_counted(removed: Int) -> Bool {
  found = headings()
  found[0] == "3 runs counted: 2 orderly, 1 unknown" and match removed {
    1 => found[1..3] == ["Retired: 1 unknown", "2 x orderly shutdown"]
    2 => found[1..3] == ["Retired: 1 orderly, 1 unknown", "1 x orderly shutdown"]
    else => false
  }
}

fn groups_removed(results: [CommandResult]) -> Int {
  results.sum(result => result.stdout.words().get(1)?.to_int() else 0)
}

test "at whichever step a retire and a start overlap, one waits and neither fails" {
  with_note_file(() => {
    record_three_runs()
    (first, second) = each(("retire notes 2", "record notes"), ("record notes", "retire notes 2"))
    operation = each(1..=60)
    (paused, other) =
      sim.pause_at_file_operation(operation, 1s, () => run_command(first), _ => run_command(second))
    if operation == 60 { expect other is none }
    results = [paused, other else run_command(second)]
    expect results.all(result => result.exit_code == 0 and result.stderr == "")
    expect is_retired_and_counted(groups_removed(results))
  })
}

test "a start and several retires at once remove each group once, and lose no run" {
  with_note_file(() => {
    record_three_runs()
    commands = ["retire notes 2", "record notes", "retire notes 1", "retire notes 2"]
    results = simulate(only: [], () => tasks.map_index(4, at => run_command(commands[at])))
    expect results.all(result => result.exit_code == 0 and result.stderr == "")
    expect is_retired_and_counted(groups_removed(results))
  })
}

test "whatever fails while they overlap, each run is still counted once" {
  with_note_file(() => {
    run_exiting_with(1)
    record_three_runs()
    commands = ["retire notes 3", "record notes", "retire notes 1"]
    _ = simulate(() => tasks.map_index(3, at => run_command(commands[at])))
    record("")
    _ = retire_through(3)

    // Only run 4, whose notes a start may fail to read, and the start itself are in doubt.
    found = headings()
    expect found[0].starts_with("4 runs counted") or found[0].starts_with("5 runs counted")
    expect found[0].contains(" 1 exited, ")
    expect found[1] == "Retired: 1 orderly, 1 exited, 1 unknown"
      or (found[1] == "Retired: 1 exited, 1 unknown" and found.has("2 x orderly shutdown"))
  })
}

fn times(line: Str, count: Size) -> Text { "{line}\n".repeat(count) }

test "a repeated line leaves room for what led up to it, and the next start keeps its counts" {
  with_note_file(() => {
    record("begin sync\nnote lost the phone\n" + times("note retry", 1234))
    record("")
    expect headings()[1] == "1 x unknown (the notes ended with no shutdown mark) during sync"
    expect noted()[..8] == [
      "begin sync",
      "note lost the phone",
      "note retry",
      "10 times in a row",
      "100 times in a row",
      "1000 times in a row",
      "1234 times in a row",
      "end of input",
    ]
    expect run_command("report notes --json").stdout.contains(`"kind":"repeated","count":1234}`)
  })
}

test "the final count is left out if it's 1, or has just been noted" {
  with_note_file(() => {
    record("note a\n" + times("note b", 2) + times("note c", 10) + times("note a", 11))
    expect noted() == [
      "note a", "note b", "2 times in a row", "note c", "10 times in a row", "note a",
      "10 times in a row", "11 times in a row", "end of input",
    ]
  })
}

test "lines are the same if their notes would be, unless they're readings" {
  with_note_file(() => {
    record(
      "note x\n\n  note   x \nnote X\nbattery 50\nbattery 50\nnote X\n"
        + times("5 times in a row", 2)
        + times("shutdown", 3)
    )
    expect headings().last() == "Not counted until the next start: orderly shutdown"
    expect noted() == [
      "note x",
      "2 times in a row",
      "note X",
      "battery 50%, discharging",
      "battery 50%, discharging",
      "note X",
      "unrecognized line: 5 times in a row",
      "2 times in a row",
      "shutdown",
      "3 times in a row",
      "end of input",
    ]
  })
}

test "so a line that's cut short may continue a streak" {
  with_note_file(() => {
    long = "x".repeat(48)
    record("{long}1\n{long}2\n{long}")
    expect noted() == ["unrecognized line: {long}", "3 times in a row", "end of input"]
  })
}

test "the keeper's own note ends a streak" {
  with_note_file(() => {
    keeper = start_recording(times("note retry", 3))
    keeper.signal(:term)
    wait(1s)
    keeper.type_text(times("note retry", 2))
    expect keeper.wait_for_exit(10s) == 143
    expect noted() == [
      "note retry",
      "3 times in a row",
      "asked to stop by SIGTERM",
      "note retry",
      "2 times in a row",
      "end of input",
    ]
  })
}

test "if the keeper dies during a streak, the last count that it wrote stands" {
  with_note_file(() => {
    keeper = start_recording(times("note retry", 250))
    if each(false, true) { keeper.signal(:kill) } else { power_loss() }
    wait(1s)
    expect headings().last() == "Not counted until the next start: unknown (the notes just stop)"
    expect noted() == ["note retry", "10 times in a row", "100 times in a row"]
  })
}

test "a repeated line is only counted if it neither begins nor finishes an activity" {
  with_note_file(() => {
    record(times("begin sync", 2) + times("end sync", 4))
    expect noted()
      == ["begin sync", "begin sync", "end sync", "end sync", "3 times in a row", "end of input"]
  })
}

test "so a streak changes no activity, even if the keeper dies or the slots are reused" {
  with_note_file(() => {
    (begins, ends) = (each(1, 2, 3), each(0, 1, 2, 3, 12))
    input = times("begin sync", begins) + times("end sync", ends) + each("", Line.chatter.text())
    start_recording(input).signal(:kill)
    record("")
    expect report_text().count("unfinished: sync") == max(begins - ends, 0)
    expect headings()[1].ends_with("during sync") == (begins > ends)
  })
}

test "a line that's only counted still retries the notes that the disk refused" {
  with_note_file(() => {
    keeper = start_recording("")
    set_disk_fault(:error)
    keeper.type_text("shutdown\n")
    wait(1s)
    set_disk_fault(:ok)
    keeper.type_text("shutdown\n")
    wait(1s)
    power_loss()
    expect noted() == ["shutdown"]
  })
}

// In sleep, only the date and the time since boot go on. So this takes the second from the first,
// and moving the date is a sleep.
type SleepyMachine {}

SleepyMachine is Process {
  fn read_clock(self, _which: unix.SystemClock) -> Int { Clock.now().micros() * 1000 }

  forward pid,
    user,
    group,
    identity,
    groups,
    is_alive,
    resource_limit,
    priority,
    host_name,
    program_name,
    program_path,
    system,
    uname,
    cpu_count,
    cpus,
    resource_usage
}

fn main_on_sleepy_machine() -> u8 {
  with Process = SleepyMachine {} { main() }
}

pub fn with_sleepy_machine(scene: fn()) {
  scenarios.run(main_on_sleepy_machine, autostart: false, scene)
}

test "one flipped bit in the header stops neither a report nor the program" {
  with_three_failures("", () => {
    sound = read_file_bytes("notes") else panic("there's a file")
    var damaged = copy sound
    damaged[22] ^= 1
    write_file("notes", damaged)
    expect run_command("report notes").stdout.starts_with("2 runs counted: 2 exited\n")
    expect run_command("run notes tracker").exit_code == 0 and Exec.calls.size == 4
    expect headings()[0] == "3 runs counted: 3 exited"
  })
}

test "an earlier release's file can lose its header from its next start on" {
  with_note_file(() => {
    write_earlier_file()
    is_started = each(false, true)
    if is_started { record("") }
    before = report_text()
    wipe_header()
    reported = run_command("report notes")
    expect if is_started { reported.stdout == before } else { reported.exit_code == 125 }
  })
}

test "retire warns of a bad header, and goes on" {
  with_three_failures("0", () => {
    result = run_command("retire notes 2")
    expect result.stdout == "retired 1 group\n" and result.stderr.count("its header") == 1
    expect headings()[..2] == ["2 runs counted: 2 exited", "Retired: 2 exited"]
  })
}

test "a header whose sync failed is mended again by the next start" {
  with_note_file(() => {
    wipe_header()
    set_disk_fault(:error_after(4))
    expect run_command("record notes").stderr.contains("the header can't be mended")
    set_disk_fault(:ok)
    expect run_command("record notes").exit_code == 0
    power_loss()
    expect run_command("report notes").stderr == ""
  })
}

test "whatever fails while commands overlap on a bad header, the counted runs are kept" {
  with_note_file(() => {
    record_three_runs()
    wipe_header()
    commands = ["record notes", "report notes", "retire notes 0"]
    _ = simulate(() => tasks.map_index(3, at => run_command(commands[at])))
    expect run_command("record notes").exit_code == 0
    expect headings().has("1 x unknown (the notes ended with no shutdown mark) during sync")
    expect run_command("report notes").stderr == ""
  })
}
