// These tests run the real main on a simulated machine.
import codec
import exec { Scripts }
import tasks
import unix { Process }
import server/scenarios {
  power_loss, read_file_bytes, run_command, set_disk_fault, wait, write_file,
}
import ./end_to_end/helpers {
  Line, headings, noted, outline, record, record_three_runs, report_text, retire_through,
  run_exiting_with, start_recording, wipe_header, with_note_file, with_three_failures,
}
import ./worn_disk { WornDisk }

with scenarios

pub fn with_machine(scene: fn()) { scenarios.run(main, autostart: false, scene) }

test "a note that the disk refused is retried, even if no more come" {
  with_note_file(() => {
    keeper = start_recording("")
    set_disk_fault(:error)
    keeper.type_text("begin flash\n")
    wait(1s)
    set_disk_fault(:ok)
    wait(31s)
    power_loss()
    expect report_text().contains("unfinished: flash")
  })
}

// The file "bad" lists the blocks that are bad when a command begins.
fn main_on_worn_disk() -> u8 {
  listed = io.read_text("bad") catch e { panic("{e}") }
  with Disk = WornDisk { bad: listed.words().filter_map(word => word.to_int()) } { main() }
}

pub fn with_worn_machine(scene: fn()) { scenarios.run(main_on_worn_disk, autostart: false, scene) }

test "a block that can't be read stops neither a report nor the program" {
  with_three_failures(each("0", "1", "2", "14", "13", "25", "13 25"), () => {
    before = read_file_bytes("notes")
    reported = run_command("report notes")
    expect reported.exit_code == 0 and reported.stdout.starts_with("2 runs counted: 2 exited\n")
    expect reported.stderr.count("can't be read") == 1
    expect read_file_bytes("notes") == before

    ran = run_command("run notes -- tracker")
    expect ran.exit_code == 0 and Exec.calls.size == 4
    expect ran.stderr == reported.stderr
    expect headings()[0].starts_with("3 runs counted")
  })
}

test "a file whose counts can't be read in either copy is refused, and left as it is" {
  with_three_failures(each("2 14", "0 2 14"), () => {
    before = read_file_bytes("notes")
    command = each("report notes", "record notes", "run notes tracker", "retire notes 2")
    expect run_command(command).exit_code == 125
    expect read_file_bytes("notes") == before and Exec.calls.size == 3
  })
}

// The release before versions wrote these bytes at these places, and zeros everywhere else.
const earlier_file: List<(Int, List<Text>)> = [
  (0, ["6c617374776f72647320310a4c8384330a00000083c656cec4d8f4050810"]),
  (4096, ["7625959422000000840764a79d36cb72f30584af2ead42766b1eaac14ae24473796e6319fd0700e0"]),
  (4224, ["ba341e7a1e000000840764a79d36cb72f30584af2ead42766b1eaac1e5d20b19ce0801e00001"]),
  (
    8192,
    [
      "6bd4c7b1ea000000140000000000000084d591dec9c7dbeef8e082ad4241711e4b1ca612a0640650e779d9e7",
      "c46b44c696d86042232b58b005845e3e06642d9691a562c042f001a2053603c636c090d1d745e48307648c77",
      "93f4021e86f4a512a0640683388b36cb4bdd0000a104af2ead42766b1eaac142f00119570600e082c541c570",
      "c142f001e08307648c7793f4011ea4e2a512a0640683388b36cb4bdd0000a104af2ead42766b1eaac142f001",
      "194c0900e00202e082c541c570c142f002e08307648c7793f4031e7e01a612a0640683388b36cb4bdd0000a1",
      "04af2ead42766b1eaac142f00219050500e003010408",
    ],
  ),
  (
    24576,
    [
      "73b04f42ea000000150000000000000084d591dec9c7dbeef8e082ad4241711e4b1ca612a0640650e779d9e7",
      "c46b44c696d86042232b58b005845e3e06642d9691a562c042f001a2053603c636c090d1d745e48307648c77",
      "93f4021e86f4a512a0640683388b36cb4bdd0000a104af2ead42766b1eaac142f00119570600e082c541c570",
      "c142f001e08307648c7793f4011ea4e2a512a0640683388b36cb4bdd0000a104af2ead42766b1eaac142f001",
      "194c0900e00202e082c541c570c142f002e08307648c7793f4031e7e01a612a0640683388b36cb4bdd0000a1",
      "04af2ead42766b1eaac142f00219050500e003010408",
    ],
  ),
]

fn write_earlier_file() {
  var contents = List.filled(40_960, u8(0))
  for (at, lines) in earlier_file {
    part = codec.from_hex(lines.join("")) else panic("it's hex")
    contents[at..at + part.size].copy_from(part)
  }

  write_file("notes", contents)
}

test "an earlier release's file gets versions in place, and keeps all that it had" {
  with_note_file(() => {
    write_earlier_file()
    for _ in 0..2 { run_exiting_with(1, "--firmware 2.0") }
    expect read_file_bytes("notes")?.size == 40_960
    expect outline() == """
      6 runs counted: 1 crashed, 5 exited
      With no room for a group: 1 exited
      Firmware 2.0, last in run 6: 1 exited

      3 x exited with 1
        firmware: 1 on 2.0
        first: run 1
        latest: run 6, firmware 2.0

      1 x exited with 2
        first: run 3

      1 x crashed with SIGSEGV during sync
        first: run 5

      Not counted until the next start: exited with 1
        notes: run 7, firmware 2.0
      """
  })
}

test "an earlier release's groups can be retired" {
  with_note_file(() => {
    write_earlier_file()
    before = report_text()
    expect retire_through(2) == "retired 1 group\n"
    expect headings()[2] == "Retired: 2 exited"
    expect report_text().cut_text("1 x exited with 2").1 == before.cut_text("1 x exited with 2").1
  })
}

test "retire warns of a bad block in the counts and mends it, as a start does" {
  with_three_failures(each("2", "14", "13 25"), () => {
    result = run_command("retire notes 2")
    expect result.stdout == "retired 1 group\n" and result.stderr.count("can't be read") == 1
    write_file("bad", each("2", "14"))
    expect headings()[..2] == ["2 runs counted: 2 exited", "Retired: 2 exited"]
  })
}

fn times(line: Str, count: Size) -> Text { "{line}\n".repeat(count) }

test "a repeated line leaves room for what led up to it, and the next start keeps its counts" {
  with_note_file(() => {
    record("begin sync\nnote lost the phone\n" + times("note retry", 1234))
    record("")
    expect headings()[1] == "1 x unknown (the notes ended with no shutdown mark) during sync"
    expect noted()[..8] == [
      "begin sync",
      "note lost the phone",
      "note retry",
      "10 times in a row",
      "100 times in a row",
      "1000 times in a row",
      "1234 times in a row",
      "end of input",
    ]
    expect run_command("report notes --json").stdout.contains(`"kind":"repeated","count":1234}`)
  })
}

test "the final count is left out if it's 1, or has just been noted" {
  with_note_file(() => {
    record("note a\n" + times("note b", 2) + times("note c", 10) + times("note a", 11))
    expect noted() == [
      "note a", "note b", "2 times in a row", "note c", "10 times in a row", "note a",
      "10 times in a row", "11 times in a row", "end of input",
    ]
  })
}

test "lines are the same if their notes would be, unless they're readings" {
  with_note_file(() => {
    record(
      "note x\n\n  note   x \nnote X\nbattery 50\nbattery 50\nnote X\n"
        + times("5 times in a row", 2)
        + times("shutdown", 3)
    )
    expect headings().last() == "Not counted until the next start: orderly shutdown"
    expect noted() == [
      "note x",
      "2 times in a row",
      "note X",
      "battery 50%, discharging",
      "battery 50%, discharging",
      "note X",
      "unrecognized line: 5 times in a row",
      "2 times in a row",
      "shutdown",
      "3 times in a row",
      "end of input",
    ]
  })
}

test "so a line that's cut short may continue a streak" {
  with_note_file(() => {
    long = "x".repeat(48)
    record("{long}1\n{long}2\n{long}")
    expect noted() == ["unrecognized line: {long}", "3 times in a row", "end of input"]
  })
}

test "the keeper's own note ends a streak" {
  with_note_file(() => {
    keeper = start_recording(times("note retry", 3))
    keeper.signal(:term)
    wait(1s)
    keeper.type_text(times("note retry", 2))
    expect keeper.wait_for_exit(10s) == 143
    expect noted() == [
      "note retry",
      "3 times in a row",
      "asked to stop by SIGTERM",
      "note retry",
      "2 times in a row",
      "end of input",
    ]
  })
}

test "if the keeper dies during a streak, the last count that it wrote stands" {
  with_note_file(() => {
    keeper = start_recording(times("note retry", 250))
    if each(false, true) { keeper.signal(:kill) } else { power_loss() }
    wait(1s)
    expect headings().last() == "Not counted until the next start: unknown (the notes just stop)"
    expect noted() == ["note retry", "10 times in a row", "100 times in a row"]
  })
}

test "a repeated line is only counted if it neither begins nor finishes an activity" {
  with_note_file(() => {
    record(times("begin sync", 2) + times("end sync", 4))
    expect noted()
      == ["begin sync", "begin sync", "end sync", "end sync", "3 times in a row", "end of input"]
  })
}

test "so a streak changes no activity, even if the keeper dies or the slots are reused" {
  with_note_file(() => {
    (begins, ends) = (each(1, 2, 3), each(0, 1, 2, 3, 12))
    input = times("begin sync", begins) + times("end sync", ends) + each("", Line.chatter.text())
    start_recording(input).signal(:kill)
    record("")
    expect report_text().count("unfinished: sync") == max(begins - ends, 0)
    expect headings()[1].ends_with("during sync") == (begins > ends)
  })
}

test "a line that's only counted still retries the notes that the disk refused" {
  with_note_file(() => {
    keeper = start_recording("")
    set_disk_fault(:error)
    keeper.type_text("shutdown\n")
    wait(1s)
    set_disk_fault(:ok)
    keeper.type_text("shutdown\n")
    wait(1s)
    power_loss()
    expect noted() == ["shutdown"]
  })
}

// In sleep, only the date and the time since boot go on. So this takes the second from the first,
// and moving the date is a sleep.
type SleepyMachine {}

SleepyMachine is Process {
  fn read_clock(self, _which: unix.SystemClock) -> Int { Clock.now().micros() * 1000 }

  forward pid,
    user,
    group,
    identity,
    groups,
    is_alive,
    resource_limit,
    priority,
    host_name,
    program_name,
    program_path,
    system,
    uname,
    cpu_count,
    cpus,
    resource_usage
}

fn main_on_sleepy_machine() -> u8 {
  with Process = SleepyMachine {} { main() }
}

pub fn with_sleepy_machine(scene: fn()) {
  scenarios.run(main_on_sleepy_machine, autostart: false, scene)
}

test "one flipped bit in the header stops neither a report nor the program" {
  with_three_failures("", () => {
    sound = read_file_bytes("notes") else panic("there's a file")
    var damaged = copy sound
    damaged[22] ^= 1
    write_file("notes", damaged)
    expect run_command("report notes").stdout.starts_with("2 runs counted: 2 exited\n")
    expect run_command("run notes tracker").exit_code == 0 and Exec.calls.size == 4
    expect headings()[0] == "3 runs counted: 3 exited"
  })
}

test "an earlier release's file can lose its header from its next start on" {
  with_note_file(() => {
    write_earlier_file()
    is_started = each(false, true)
    if is_started { record("") }
    before = report_text()
    wipe_header()
    reported = run_command("report notes")
    expect if is_started { reported.stdout == before } else { reported.exit_code == 125 }
  })
}

test "retire warns of a bad header, and goes on" {
  with_three_failures("0", () => {
    result = run_command("retire notes 2")
    expect result.stdout == "retired 1 group\n" and result.stderr.count("its header") == 1
    expect headings()[..2] == ["2 runs counted: 2 exited", "Retired: 2 exited"]
  })
}

test "a header whose sync failed is mended again by the next start" {
  with_note_file(() => {
    wipe_header()
    set_disk_fault(:error_after(4))
    expect run_command("record notes").stderr.contains("the header can't be mended")
    set_disk_fault(:ok)
    expect run_command("record notes").exit_code == 0
    power_loss()
    expect run_command("report notes").stderr == ""
  })
}

test "whatever fails while commands overlap on a bad header, the counted runs are kept" {
  with_note_file(() => {
    record_three_runs()
    wipe_header()
    commands = ["record notes", "report notes", "retire notes 0"]
    _ = simulate(() => tasks.map_index(3, at => run_command(commands[at])))
    expect run_command("record notes").exit_code == 0
    expect headings().has("1 x unknown (the notes ended with no shutdown mark) during sync")
    expect run_command("report notes").stderr == ""
  })
}
