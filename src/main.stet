// The command line of lastwords.
import cli
import exec
import io
import ./catalog { Capacity }
import ./disk
import ./json_report
import ./listener
import ./note_file { Settings }
import ./notes { Percent }
import ./recorder { Recorder }
import ./ring { SlotCount }
import ./snapshot
import ./supervisor
import ./text_report

// The keeper only changes a file by these routes, which claim to stay inside the reserved space.
// `exec.start` is listed because it could send a program's output to a file, though it's not asked
// to.
claim never uses files except [
  files.read,
  note_file.create,
  io.open_to_write,
  Disk.lock,
  disk.overwrite,
  exec.start,
]

claim never uses disk.overwrite except [recorder.start, Recorder.note, Recorder.catch_up]
claim before io.open_to_write(create: may_create) { not may_create }

// Keeps notes of what a program is doing, and works out how each of its runs ended.
type Action =
  | init(file: cli.File, Init)  // reserve the space for a new note file
  // start a run of a program that writes its notes to descriptor 3
  | run(file: cli.File, program: cli.Setting, arguments: List<Text>, Run)
  | record(file: cli.File, Record)  // start a run, and keep the notes on standard input
  | report(file: cli.File, Report)  // print the counts and the examples

Action is cli.Cli

data Init {
  slots: SlotCount = 32,     // how many notes a run keeps
  examples: Capacity = 16,   // how many runs are kept as examples
  low_battery: Percent = 5,  // the charge at which the battery may give out
}

Init is cli.Cli { low_battery as "--low-battery PERCENT" }

data Run {
  battery: cli.File?,     // a folder in /sys/class/power_supply to take readings from
  grace: Duration = 90s,  // how long after SIGTERM or SIGINT a clean exit counts as orderly
}

Run is cli.Cli { battery as "--battery FOLDER" }

data Record {
  battery: cli.File?,     // a folder in /sys/class/power_supply to take readings from
  grace: Duration = 10s,  // how long to read on after SIGTERM or SIGINT
}

Record is cli.Cli { battery as "--battery FOLDER" }

data Report {
  json: Bool,  // print one line of JSON
}

// As in env and timeout, the keeper's own failure has a code that programs seldom use.
const keeper_failed = 125

fn init(path: Path, options: Init) -> u8 {
  Init { slots, examples, low_battery } = options
  settings = Settings { slots, examples, low_battery }
  note_file.create(path, settings)
  Console.print("reserved {settings.file_bytes()} bytes")
  0
}

fn report(path: Path, options: Report) -> u8 {
  seen = snapshot.read(path)
  text = if options.json { json_report.render(seen) } else { text_report.render(seen) }
  io.with_stdout(add => add(text))
  0
}

fn perform(action: Action) -> u8 {
  match action {
    :init(file, options) => init(file.path(), options)
    :run(file, program, arguments, options) => {
      command = exec.any_program(program.setting(), arguments)
      supervisor.run(file.path(), options.battery?.path(), options.grace, command)
    }
    :record(file, options) => listener.record(file.path(), options.battery?.path(), options.grace)
    :report(file, options) => report(file.path(), options)
  }
}

fn main() -> u8 {
  action = cli.read<Action>("lastwords") catch e { return cli.report(e) }
  perform(action) catch e { io.report(keeper_failed, "lastwords: {e}") }
}
