// The command line of lastwords.
import cli
import error
import exec
import io
import system { Setting }
import ./catalog { Capacity }
import ./disk
import ./firmware { Version }
import ./json_report
import ./launcher
import ./listener
import ./note_file { Settings }
import ./notes { Percent }
import ./recorder { Recorder }
import ./retirement
import ./ring { SlotCount }
import ./session { Setup }
import ./snapshot
import ./startup
import ./supervisor
import ./text_report

// The keeper only changes a file by these routes, which claim to stay inside the reserved space.
// `exec.start` and `exec.replace` are listed because they could send a program's output to a file,
// though they're not asked to.
claim never uses files except [
  files.read,
  note_file.create,
  io.open_to_write,
  Disk.lock,
  disk.overwrite,
  exec.start,
  exec.replace,
]

claim never uses disk.overwrite except [
  startup.start_run,
  retirement.retire,
  Recorder.note_at,
  Recorder.catch_up,
]

claim before io.open_to_write(create: may_create) { not may_create }

// The limits have to allow every argument (see `FileName`), so these confine it to the note file.
claim before io.open_to_write(path) { is_note_file(path) }
claim before io.save_new(path, _) { is_note_file(path) }
claim before exec.start(_, options) { options.output is :inherit and options.error is :inherit }
claim before exec.replace(_, options) { options.output is :default and options.error is :default }

spec fn is_note_file(path: Path) -> Bool {
  last parse returned action
    and any path_of(name, _) returned named { name == action.file() and identical(named, path) }
}

// A `cli.File` needs `cli.read`, which can't stop at the name of `run`'s program. Nor can it be
// shown other words, since the limits would still parse the real ones to see which files they name.
type FileName = Text
  where it != "", "the path is empty",
    it != "-", "- isn't accepted in place of a file. For a file with that name, write ./-"

type Digits = Text
  where it != "" and it.bytes.all(byte => byte.is_digit()), "it has to be a whole number from 0"

// A version may begin with a dash, which a `cli.AnyText` only allows if it has no `where` itself.
fn is_version_or_absent(word: cli.AnyText?) -> Bool {
  if word is some(given) { firmware.is_version(given.text()) } else { true }
}

// Keeps notes of what a program is doing, and works out how each of its runs ended.
type Action =
  | init(file: FileName, Init)  // reserve the space for a new note file
  // start a run of a program that writes its notes to descriptor 3
  | run(file: FileName, program: Text, arguments: List<Text>, Keeper<RunGrace>)
  // start a run, and keep the notes on standard input
  | record(file: FileName, Keeper<RecordGrace>)
  | report(file: FileName, Report)       // print the counts and the examples
  | retire(file: FileName, run: Digits)  // remove the groups whose last run is at most RUN

Action is cli.Cli

spec fn Action.file(self) -> Str {
  match self {
    :init(file, _) | :run(file, _, _, _) | :record(file, _) | :report(file, _) | :retire(file, _) =>
      file
  }
}

data Init {
  slots: SlotCount = 32,     // how many notes a run keeps
  examples: Capacity = 16,   // how many runs are kept as examples
  low_battery: Percent = 5,  // the charge at which the battery may give out
}

Init is cli.Cli { low_battery as "--low-battery PERCENT" }

// The options of `run` and `record`. Each has its own `Grace`, for its own default and help.
data Keeper<Grace> {
  battery: FileName?,  // a folder in /sys/class/power_supply to take readings from
  stopping: Grace,
  firmware: cli.AnyText?,  // the version to count this run under
}
  where is_version_or_absent(firmware),
    "--firmware takes 1 to 32 printable ASCII characters, without spaces"

Keeper<Grace: cli.Cli> is cli.Cli {
  battery as "--battery FOLDER"
  firmware as "--firmware VERSION"
}

data RunGrace {
  grace: Duration = 90s,  // how long after SIGTERM or SIGINT a clean exit counts as orderly
}

data RecordGrace {
  grace: Duration = 10s,  // how long to read on after SIGTERM or SIGINT
}

data Report {
  json: Bool,  // print one line of JSON
}

// As in env and timeout, the keeper's own failure has a code that programs seldom use.
const keeper_failed = 125

fn init(path: Path, options: Init) -> u8 {
  Init { slots, examples, low_battery } = options
  settings = Settings { slots, examples, low_battery }
  note_file.create(path, settings)
  Console.print("reserved {settings.file_bytes()} bytes")
  0
}

fn report(path: Path, options: Report) -> u8 {
  seen = snapshot.read(path)
  text = if options.json { json_report.render(seen) } else { text_report.render(seen) }
  io.with_stdout(add => add(text))
  0
}

fn retire(path: Path, run: Digits) -> u8 {
  through = run.to_int() else fail error.other("RUN is past the last counted run of any file")
  removed = retirement.retire(path, through)
  Console.print("retired {removed.with_noun("group", "groups")}")
  0
}

// Only the argument itself can be made into a path, and not the parser's copy of it.
fn path_of(name: FileName, words: [Setting]) -> Path {
  candidates = words + words.filter_map(word => word.after_prefix("--battery="))
  word = candidates.first_where(each => each == name) else panic("a file's name is an argument")
  "{word}"
}

fn Keeper.setup(self, file: FileName, words: [Setting]) -> Setup {
  Setup {
    path: path_of(file, words),
    version: @firmware.map(word => Version(word.text())),
    gauge_folder: @battery.map(name => path_of(name, words)),
  }
}

fn perform(action: Action, words: [Setting]) -> u8 {
  match action {
    :init(file, options) => init(path_of(file, words), options)
    :run(file, program, arguments, options) =>
      supervisor.run(options.setup(file, words), options.stopping.grace, program, arguments)
    :record(file, options) => listener.record(options.setup(file, words), options.stopping.grace)
    :report(file, options) => report(path_of(file, words), options)
    :retire(file, run) => retire(path_of(file, words), run)
  }
}

fn objection_to(words: [Str]) -> cli.StopReason? {
  _ = cli.parse<Action>("lastwords", words) catch e { return e.reason }
  none
}

// All that follows the program's name is the program's. A `cli.Rest` can only follow a command's
// first operand, so this puts in a `--` as soon as `run` has all that it needs.
fn parse(words: [Str]) -> Action {
  if words.first() == "run" {
    for at, word in words {
      if word == "--" and objection_to(words[..at]) != :missing_value { break }
      if objection_to(words[..at + 1]) is some(:too_few | :missing_value) { continue }
      return cli.parse<Action>("lastwords", words[..at + 1] + ["--"] + words[at + 1..])
    }
  }

  cli.parse<Action>("lastwords", words)
}

fn main() -> u8 {
  words = Env.args()
  if words.size >= 2 and words[0] == launcher.relay_flag {
    return launcher.relay(words[1], words[2..])
  }

  action = parse(words.map(word => word[..])) catch e { return cli.report(e) }
  perform(action, words) catch e { io.report(keeper_failed, "lastwords: {e}") }
}
