// What the tests in this folder share. The note file is always "notes".
import exec { Script, Scripts }
import server/scenarios {
  CommandResult, HostProcess, power_loss, read_file_bytes, run_command, set_disk_fault,
  start_command, wait, write_file,
}
import ../fixtures { set_boot }
import ../main { with_machine, with_sleepy_machine, with_worn_machine }

with scenarios

// Machines that have a note file

// The file has 16 slots and 8 examples.
pub fn with_note_file(scene: fn()) {
  with_machine(() => {
    set_boot("a")
    expect run_command("init notes --slots 16 --examples 8").exit_code == 0
    scene()
  })
}

// In a default file, block 0 is the header, 1 has the slots, and the copies begin at 2 and 14.
pub fn with_three_failures(bad_blocks: Str, scene: fn()) {
  with_worn_machine(() => {
    set_boot("a")
    Exec.register("tracker", Script {})
    write_file("bad", "")
    expect run_command("init notes").exit_code == 0
    for _ in 0..3 { run_exiting_with(3) }
    write_file("bad", bad_blocks)
    scene()
  })
}

// The gauge in "cell" is at 4% and discharging, and the program "tracker" runs for a day.
pub fn with_sleepy_tracker(scene: fn()) {
  with_sleepy_machine(() => {
    set_boot("a")
    set_cell(4)
    Exec.register("tracker", Script { steps: [:sleep(24h)] })
    expect run_command("init notes").exit_code == 0
    scene()
  })
}

// Runs

pub fn record(lines: Str) {
  expect run_command("record notes", input: lines) == CommandResult {}
}

// Leaves the keeper running, once it has had time to note the lines.
pub fn start_recording(lines: Str) -> HostProcess {
  keeper = start_command("record notes")
  keeper.type_text(lines)
  wait(1s)
  keeper
}

pub fn run_exiting_with(code: u8, options: Str = "") {
  Exec.register("quitter", Script { code })
  expect run_command("run notes {options} quitter").exit_code == code
}

// Runs 1 to 3 exit with 1, and 4 and 5 are orderly. Their versions are 1.2, 1.2, 1.3, 1.3 and 1.4.
pub fn run_three_releases() {
  for version in ["1.2", "1.2", "1.3"] { run_exiting_with(1, "--firmware {version}") }
  for version in ["1.3", "1.4"] {
    expect run_command("record notes --firmware {version}", input: "shutdown\n") == CommandResult {}
  }
}

// Runs 1 and 2 are counted, each in its own group. Run 3 isn't yet, and is like run 1.
pub fn record_three_runs() {
  for lines in ["shutdown\n", "begin sync\n", "shutdown\n"] { record(lines) }
}

pub fn retire_through(run: Int) -> Text {
  result = run_command("retire notes {run}")
  expect result.exit_code == 0 and result.stderr == ""
  result.stdout
}

// What happens to the device

pub fn set_cell(percent: Int, status: Str = "Discharging") {
  write_file("cell/capacity", "{percent}\n")
  write_file("cell/status", "{status}\n")
}

pub fn wipe_header() {
  contents = read_file_bytes("notes") else panic("there's a file")
  write_file("notes", List.filled(4096, u8(0)) + contents[4096..])
}

// Returns the group of a run that's cut off now by a reboot.
pub fn group_after_reset() -> Text {
  power_loss()
  set_disk_fault(:ok)
  set_boot("b")
  record("")
  headings()[1]
}

// Parts of the report

pub fn report_text() -> Text { run_command("report notes").stdout }

// Returns the lines of the report that aren't part of an example.
pub fn headings() -> List<Text> {
  report_text().lines().filter(line => line != "" and not line.starts_with(" ")).map(it => Text(it))
}

// Returns the report without its notes and times.
pub fn outline() -> Text {
  kept = report_text().lines().filter(line => not line.starts_with("    "))
  kept.map(line => Text(line.cut_text(", started").0)).join("\n")
}

// Returns the report's notes, without their times.
pub fn noted() -> List<Text> {
  report_text()
    .lines()
    .filter(line => line.starts_with("     "))
    .filter_map(line => line.cut_text("s  ").1.map(it => Text(it)))
}

// Inputs that tests draw

pub type Seconds = Int where 1 <= it <= 200
pub type Job = gps | sync
pub type Line = begin(Job) | end(Job) | low_battery | full_battery | shutdown | chatter | streak

pub fn Line.text(self) -> Text {
  match self {
    :begin(job) => "begin {job.name} now\n"
    :end(job) => "end {job.name} now\n"
    :low_battery => "battery 5\n"
    :full_battery => "battery 100\n"
    :shutdown => "shutdown\n"
    :chatter => List.filled_by(17, at => "note tick {at}\n").join("")
    :streak => "note retry\n".repeat(101)
  }
}
