// Starts `run`'s program, with SIGPIPE ignored if the keeper was started that way.
//
// Stet resets SIGPIPE in a child, and can't ignore it itself. So a shell ignores it, and becomes a
// second copy of the keeper, the relay, which becomes the program. It's one process throughout. The
// shell can't start the program itself: it would alter the variables, run a damaged program as a
// script, and not tell a failed start from an exit.
import exec
import io
import net
import system { Setting }
import ./machine

// The relay's first argument. The program's name and arguments follow it.
pub const relay_flag = "--relay"

// A relay that fails writes just this to descriptor 3. It has no newline, so it isn't a line.
pub const failure_mark = "\u{0}not started\u{0}"

// Each variable passes the shell as the value of a numbered one.
const carrier_prefix = "LASTWORDS_"

fn variable(name: Str, value: Str) -> exec.EnvVar { exec.any_env(system.any_setting(name), value) }

// As in any child, the runtime's own variables are left out.
fn pack_variables() -> List<exec.EnvVar> {
  var packed: List<exec.EnvVar> = [exec.unset("*")]
  for index, name in Env.names() {
    if not name.starts_with("STET_") and Env.get_any(name) is some(value) {
      packed.push(variable("{carrier_prefix}{index}", "{name}={value}"))
    }
  }

  packed
}

fn unpack_variables() -> List<exec.EnvVar> {
  var unpacked: List<exec.EnvVar> = [exec.unset("*"), exec.unset("PATH")]
  for carrier in Env.names() {
    if carrier.starts_with(carrier_prefix)
        and Env.get_any(carrier) is some(pair)
        and pair.cut('=') is (name, some(value)) {
      unpacked.push(variable(name, value))
    }
  }

  unpacked
}

// The program shares the keeper's streams and process group, and writes its lines to descriptor 3.
fn options_with(notes_end: net.Conn, take settings: List<exec.EnvVar>) -> exec.Start {
  exec.Start {
    input: :inherit,
    output: :inherit,
    error: :inherit,
    extra_fds: [notes_end.id()],
    settings,
  }
}

pub fn start(program: Text, arguments: [Text], notes_end: net.Conn) -> exec.StartResult {
  if machine.own_process() is some(keeper) and keeper.ignores_sigpipe {
    words: List<Text> = [
      "-c",
      `trap "" PIPE; exec "$0" "$@"`,
      "/proc/{keeper.id}/exe",
      relay_flag,
      program,
    ]
    shell = exec.any_program("/bin/sh", words + arguments)
    started = exec.start(shell, options_with(notes_end, pack_variables()))
    if started is :started(_) { return started }
    Log.line("lastwords: SIGPIPE can't be left ignored, since /bin/sh can't be started")
  }

  exec.start(exec.any_program(program, arguments), options_with(notes_end, []))
}

// Says why the program wasn't started, which is none if its file isn't a program. As in a shell,
// the code is 127 if it's missing, and otherwise 126.
pub fn report_failure(why: system.FsError?) -> u8 {
  reason: LogLine = if why is some(cause) { "{cause}" } else { "it isn't a program" }
  io.report(
    if why == :missing { 127 } else { 126 },
    "lastwords: the program can't be started: {reason}",
  )
}

// Becomes the program, and only returns if it can't.
pub fn relay(program: Setting, arguments: [Setting]) -> u8 {
  command = exec.any_program(program, arguments.map(word => "{word}"))
  why = exec.replace(command, exec.Start {
    passes_inherited_fds: true,
    settings: unpack_variables(),
  })

  if Exec.inherited("3") is :ok(notes_end) { _ = Net.write(notes_end, failure_mark) }
  report_failure(if why is :invalid { none } else { why })
}
