// Starts `run`'s program, with SIGPIPE ignored if the keeper was started that way. It also reads
// the program's pipe and says what came of it, so no other module has to know how it was started.
//
// Stet resets SIGPIPE in a child, and can't ignore it itself. So a shell ignores it, and becomes a
// second copy of the keeper, the relay, which becomes the program. It's one process throughout. The
// shell can't start the program itself: it would alter the variables, run a damaged program as a
// script, and not tell a failed start from an exit.
import exec
import io
import net
import system { Setting }
import tasks
import ./machine
import ./notes { Event }

// The relay's first argument. The program's name and arguments follow it.
pub const relay_flag = "--relay"

// A relay that fails writes just this to descriptor 3. It has no newline, so it isn't a line.
const failure_mark = "\u{0}not started\u{0}"

// Each variable passes the shell as the value of a numbered one.
const carrier_prefix = "LASTWORDS_"

// Once the program has ended, all that it wrote is in the pipe, and no pipe holds more than this
// unless root has raised the limit. A process that it left behind could go on writing forever.
const max_pipe_bytes = 1 << 20

pub type Launch = running(Program) | over(Outcome)

pub type Program {
  pub readonly child: exec.Child,
  pipe: net.Conn,
  is_pipe_open: Bool = true,
  has_relay_failed: Bool = false,
}

pub type Outcome =
  | exited(code: u8)
  | killed(signal: u8)
  | refused(why: system.FsError?)  // This is none if the file isn't a program.
  | relay_failed(code: u8)         // The relay has already said why.

fn variable(name: Str, value: Str) -> exec.EnvVar { exec.any_env(system.any_setting(name), value) }

// As in any child, the runtime's own variables are left out.
fn pack_variables() -> List<exec.EnvVar> {
  var packed: List<exec.EnvVar> = [exec.unset("*")]
  for index, name in Env.names() {
    if not name.starts_with("STET_") and Env.get_any(name) is some(value) {
      packed.push(variable("{carrier_prefix}{index}", "{name}={value}"))
    }
  }

  packed
}

fn unpack_variables() -> List<exec.EnvVar> {
  var unpacked: List<exec.EnvVar> = [exec.unset("*"), exec.unset("PATH")]
  for carrier in Env.names() {
    if carrier.starts_with(carrier_prefix)
        and Env.get_any(carrier) is some(pair)
        and pair.cut('=') is (name, some(value)) {
      unpacked.push(variable(name, value))
    }
  }

  unpacked
}

// The program shares the keeper's streams and process group, and writes its lines to descriptor 3.
fn options_with(notes_end: net.Conn, take settings: List<exec.EnvVar>) -> exec.Start {
  exec.Start {
    input: :inherit,
    output: :inherit,
    error: :inherit,
    extra_fds: [notes_end.id()],
    settings,
  }
}

fn spawn(program: Text, arguments: [Text], notes_end: net.Conn) -> exec.StartResult {
  if machine.own_process() is some(keeper) and keeper.ignores_sigpipe {
    words: List<Text> = [
      "-c",
      `trap "" PIPE; exec "$0" "$@"`,
      "/proc/{keeper.id}/exe",
      relay_flag,
      program,
    ]
    shell = exec.any_program("/bin/sh", words + arguments)
    started = exec.start(shell, options_with(notes_end, pack_variables()))
    if started is :started(_) { return started }
    Log.line("lastwords: SIGPIPE can't be left ignored, since /bin/sh can't be started")
  }

  exec.start(exec.any_program(program, arguments), options_with(notes_end, []))
}

// The program writes to `notes_end`, and the keeper reads that from `pipe`.
pub fn start(
  program: Text,
  arguments: [Text],
  take pipe: net.Conn,
  take notes_end: net.Conn,
) -> Launch {
  started = spawn(program, arguments, notes_end)
  Net.close(notes_end)
  match take started {
    :started(child) => :running(Program { child, pipe })
    :not_runnable => :over(:refused(none))
    :failed(why) => :over(:refused(why))
  }
}

// Waits for what the program writes next, which is forever once no process has the pipe open.
pub fn Program.receive(edit self, edit chunk: List<u8>, max_bytes: Size) {
  if not @is_pipe_open {
    _ = tasks.sleep(forever)
    return
  }

  @is_pipe_open = Net.read(@pipe, edit chunk, max_bytes) is not :closed | :malformed
  @take_failure_mark(edit chunk)
}

// Returns what's left in the pipe of a program that has ended.
pub fn Program.drain(edit self) -> List<u8> {
  var rest = List<u8>()
  while Net.read_some(@pipe, edit rest, max_pipe_bytes - rest.size) is :ok(count) and count > 0 {}
  @take_failure_mark(edit rest)
  rest
}

fn Program.take_failure_mark(edit self, edit chunk: List<u8>) {
  if chunk == failure_mark.bytes {
    @has_relay_failed = true
    chunk.clear()
  }
}

// Says what came of a program whose child ended this way. Its pipe has to be drained first.
pub fn Program.outcome(self, status: exec.StopResult) -> Outcome {
  match status {
    :exited(code) if @has_relay_failed => :relay_failed(u8(code))
    :exited(code) => :exited(u8(code))
    :killed(signal) => :killed(u8(signal))
    :timed_out | :gone => panic("the child has ended, and was only waited for once")
  }
}

pub fn Outcome.last_note(self) -> Event {
  match self {
    :exited(code) => :exited(code)
    :killed(signal) => :killed(signal)
    :refused(_) | :relay_failed(_) => :not_started
  }
}

// Says why the program wasn't started, if that's still to be said. Returns the exit code that a
// shell would give.
pub fn Outcome.report(self) -> u8 {
  match self {
    :exited(code) | :relay_failed(code) => code
    :killed(signal) => 128 + signal
    :refused(why) => report_failure(why)
  }
}

// Says why the program wasn't started, which is none if its file isn't a program. As in a shell,
// the code is 127 if it's missing, and otherwise 126.
fn report_failure(why: system.FsError?) -> u8 {
  reason: LogLine = if why is some(cause) { "{cause}" } else { "it isn't a program" }
  io.report(
    if why == :missing { 127 } else { 126 },
    "lastwords: the program can't be started: {reason}",
  )
}

// Becomes the program, and only returns if it can't.
pub fn relay(program: Setting, arguments: [Setting]) -> u8 {
  command = exec.any_program(program, arguments.map(word => "{word}"))
  why = exec.replace(command, exec.Start {
    passes_inherited_fds: true,
    settings: unpack_variables(),
  })

  if Exec.inherited("3") is :ok(notes_end) { _ = Net.write(notes_end, failure_mark) }
  report_failure(if why is :invalid { none } else { why })
}
