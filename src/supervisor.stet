// Runs a program as the keeper's child, so that the keeper sees for itself how it ends.
import error
import exec
import io
import net
import sockets
import tasks
import unix { SignalKind }
import ./ending
import ./firmware { Version }
import ./launcher
import ./machine
import ./notes { Event }
import ./recorder
import ./session { Session }

// Whoever signals the keeper means the program.
const forwarded: List<SignalKind> = [:term, :int, :hup, :quit, :usr1, :usr2]

// Once the program has ended, all that it wrote is in the pipe, and no pipe holds more than this
// unless root has raised the limit. A process that it left behind could go on writing forever.
const max_pipe_bytes = 1 << 20

type Ended = exited(code: u8) | killed(signal: u8)

// The times are since boot, so a request to stop lapses while the device sleeps too.
type Supervisor {
  run: Session,
  child: exec.Child,
  grace: Duration,
  asked_at: Duration? = none,  // when the latest request to stop was dealt with
  ended_at: Duration? = none,  // when the program was first seen to have ended
  has_relay_failed: Bool = false,
}

fn spawn(program: Text, arguments: [Text], take notes_end: net.Conn) -> exec.StartResult {
  started = launcher.start(program, arguments, notes_end)
  Net.close(notes_end)
  started
}

// Returns the signals that have come so far.
fn waiting(signals: sockets.SignalQueue) -> List<SignalKind> {
  var caught = List<SignalKind>()
  while signals.next(0s) is some(signal) { caught.push(signal) }
  caught
}

// The keeper can't tell who sent a signal, so it takes any that a key could have sent for a key's.
// That holds in the background too, where a shell may have put the keeper since the key was
// pressed.
fn Supervisor.has_had(self, signal: SignalKind) -> Bool {
  signal is :int | :quit and machine.shares_terminal_signals(Exec.pid(@child))
}

fn Supervisor.forward(edit self, signal: SignalKind, is_delivered: Bool) {
  is_request = signal is :term | :int
  if is_request { @run.note(:stop_requested(u8(signal.number))) }

  now = machine.time_since_boot()
  if not is_delivered
      and not Exec.has_ended(@child)
      and Exec.signal(@child, signal, false) is :failed(reason) {
    Log.line("lastwords: the program can't be signaled: {reason}")
  } else if is_request {
    @asked_at = now
  }
}

fn Supervisor.look_for_end(edit self) {
  if @ended_at is none and Exec.has_ended(@child) { @ended_at = machine.time_since_boot() }
}

// Each note waits for the disk, and that time mustn't count against a program that has obeyed.
fn Supervisor.feed(edit self, chunk: [u8]) {
  if chunk == launcher.failure_mark.bytes {
    @has_relay_failed = true
    return
  }

  @run.end_wait(is_pipe_empty: chunk.is_empty())
  for event in @run.parse(chunk) {
    if @asked_at is not none { @look_for_end() }
    @run.take_line(event)
  }
}

fn Supervisor.has_ended_in_grace(self) -> Bool {
  @asked_at is some(asked) and @ended_at is some(ended) and ended - asked <= @grace
}

// Returns false once no process has the pipe open.
fn receive(pipe: net.Conn, edit chunk: List<u8>) -> Bool {
  Net.read(pipe, edit chunk, session.chunk_bytes) is not :closed | :malformed
}

fn Supervisor.watch(edit self, pipe: net.Conn, signals: sockets.SignalQueue) -> Ended {
  var is_open = true
  loop {
    @run.note_what_is_due()
    patience = @run.begin_wait()
    var chunk = List<u8>()
    child = @child.id()
    (_, raced, received) = tasks.race(
      () => if is_open { is_open = receive(pipe, edit chunk) } else { _ = tasks.sleep(forever) },
      () => exec.wait_for_end(child),
      () => signals.next(patience),
    )

    // A pipe that's never empty may win every race.
    is_unseen = raced is :timed_out and Exec.has_ended(@child)
    status = if is_unseen { exec.wait_for_end(child) } else { raced }

    // Ctrl-C goes to both processes, and the program may have been the first to react. So a signal
    // that's waiting now counts, but not one that comes while an ended program's notes are written.
    var caught = List<SignalKind>()
    if received is some(signal) { caught.push(signal) }
    caught.append(waiting(signals))

    if status is not :timed_out { @look_for_end() }
    @feed(chunk)
    for signal in caught { @forward(signal, is_delivered: @has_had(signal)) }
    match status {
      :exited(code) => return :exited(u8(code))
      :killed(signal) => return :killed(u8(signal))
      :timed_out => {}
      :gone => panic("the program is only waited for here")
    }
  }
}

fn drain(pipe: net.Conn) -> List<u8> {
  var rest = List<u8>()
  while Net.read_some(pipe, edit rest, max_pipe_bytes - rest.size) is :ok(count) and count > 0 {}
  rest
}

// Returns the exit code that a shell would give for the program.
fn Supervisor.supervise(edit self, pipe: net.Conn, signals: sockets.SignalQueue) -> u8 {
  ended = @watch(pipe, signals)
  @feed(drain(pipe))

  (last, exit_code) = match ended {
    :exited(code) if @has_relay_failed => (Event.not_started, code)
    :exited(code) => (Event.exited(code), code)
    :killed(signal) => (Event.killed(signal), 128 + signal)
  }

  // A program that stops when it's asked to needn't write its own shutdown mark.
  has_obeyed = @has_ended_in_grace() and ending.is_clean_exit(last)
  finish(edit @run, if has_obeyed { [:shutdown, last] } else { [last] })
  exit_code
}

fn finish(edit run: Session, take last_words: List<Event>) {
  if not run.finish(last_words) { Log.line("lastwords: the last notes weren't saved") }
}

// Returns the program's exit code. As in a shell, that's 127 if it's missing, and 126 if it can't
// be run for another reason.
pub fn run(
  path: Path,
  version: Version?,
  battery: Path?,
  grace: Duration,
  program: Text,
  arguments: [Text],
) -> u8 {
  claim before io.open_to_write(opened) { identical(opened, path) }
  claim before recorder.start(_, given) { given == version }

  sockets.receive_signals(forwarded, signals => {
    :ok(pipe, notes_end) = Exec.pipe() else fail error.other("a pipe can't be made")
    var current = session.start(path, version, battery)
    early = waiting(signals)  // The program wasn't there to get these.
    why = match spawn(program, arguments, notes_end) {
      :started(child) => {
        var supervisor = Supervisor { run: current, child, grace }
        for signal in early { supervisor.forward(signal, is_delivered: false) }
        return supervisor.supervise(pipe, signals)
      }
      :not_runnable => none
      :failed(cause) => some(cause)
    }

    finish(edit current, [:not_started])
    launcher.report_failure(why)
  })
}
