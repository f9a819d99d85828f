// Runs a program as the keeper's child, so that the keeper sees for itself how it ends.
import error
import exec
import io
import sockets
import tasks
import unix { SignalKind }
import ./ending
import ./launcher { Launch, Outcome, Program }
import ./machine
import ./notes { Event }
import ./session { Session, Setup }
import ./startup

// Whoever signals the keeper means the program.
const forwarded: List<SignalKind> = [:term, :int, :hup, :quit, :usr1, :usr2]

// This grace says whether an exit was the answer to a request, and one from before a long sleep is
// stale. So the times are since boot, and count time asleep. In listener.stet the grace is a wait
// for lines, which only counts time awake.
type Supervisor {
  program: Program,
  grace: Duration,
  asked_at: Duration? = none,  // when the latest request to stop was dealt with
  ended_at: Duration? = none,  // when the program was first seen to have ended
}

// Returns the signals that have come so far.
fn waiting(signals: sockets.SignalQueue) -> List<SignalKind> {
  var caught = List<SignalKind>()
  while signals.next(0s) is some(signal) { caught.push(signal) }
  caught
}

// Whether the terminal has already given the program this signal. The keeper can't tell who sent
// one, so it takes any that a key could have sent for a key's. That holds in the background too,
// where a shell may have put the keeper since the key was pressed.
fn Supervisor.has_terminal_delivered(self, signal: SignalKind) -> Bool {
  signal is :int | :quit and machine.shares_terminal_signals(Exec.pid(@program.child))
}

// Returns false if the program is still there, but can't be signaled.
fn Supervisor.pass_on(self, signal: SignalKind) -> Bool {
  if Exec.has_ended(@program.child) { return true }
  :failed(reason) = Exec.signal(@program.child, signal, false) else return true
  Log.line("lastwords: the program can't be signaled: {reason}")
  false
}

// A request to stop is always noted, but starts no grace if passing it on fails.
fn Supervisor.handle_signal(edit self, edit run: Session, signal: SignalKind, is_delivered: Bool) {
  is_request = signal is :term | :int
  if is_request { run.note(:stop_requested(u8(signal.number))) }

  now = machine.time_since_boot()
  if not is_delivered and not @pass_on(signal) { return }
  if is_request { @asked_at = now }
}

fn Supervisor.look_for_end(edit self) {
  if @ended_at is none and Exec.has_ended(@program.child) { @ended_at = machine.time_since_boot() }
}

// Each note waits for the disk, and that time mustn't count against a program that has obeyed.
fn Supervisor.feed(edit self, edit run: Session, chunk: [u8]) {
  run.end_wait(is_pipe_empty: chunk.is_empty())
  for event in run.parse(chunk) {
    if @asked_at is not none { @look_for_end() }
    run.take_line(event)
  }
}

fn Supervisor.has_ended_in_grace(self) -> Bool {
  @asked_at is some(asked) and @ended_at is some(ended) and ended - asked <= @grace
}

// Notes the program's lines and passes on its signals, until it has ended.
fn Supervisor.watch(edit self, edit run: Session, signals: sockets.SignalQueue) -> Outcome {
  loop {
    run.note_what_is_due()
    patience = run.begin_wait()
    var chunk = List<u8>()
    child = @program.child.id()
    (_, raced, received) = tasks.race(
      () => @program.receive(edit chunk, session.chunk_bytes),
      () => exec.wait_for_end(child),
      () => signals.next(patience),
    )

    // A pipe that's never empty may win every race.
    is_unseen = raced is :timed_out and Exec.has_ended(@program.child)
    status = if is_unseen { exec.wait_for_end(child) } else { raced }

    // Ctrl-C goes to both processes, and the program may have been the first to react. So a signal
    // that's waiting now counts, but not one that comes while an ended program's notes are written.
    var caught = List<SignalKind>()
    if received is some(signal) { caught.push(signal) }
    caught.append(waiting(signals))

    if status is not :timed_out { @look_for_end() }
    @feed(edit run, chunk)
    for signal in caught {
      @handle_signal(edit run, signal, is_delivered: @has_terminal_delivered(signal))
    }

    if status is not :timed_out {
      @feed(edit run, @program.drain())
      return @program.outcome(status)
    }
  }
}

// Sees a run to its end, whether or not its program started. The `early` signals came before the
// program was there to get them. Returns the exit code that a shell would give for it.
fn supervise(
  take run: Session,
  take launch: Launch,
  grace: Duration,
  early: [SignalKind],
  signals: sockets.SignalQueue,
) -> u8 {
  (outcome, is_in_grace) = match take launch {
    :running(program) => {
      var supervisor = Supervisor { program, grace }
      for signal in early {
        supervisor.handle_signal(edit run, signal, is_delivered: false)
      }

      ended = supervisor.watch(edit run, signals)
      (ended, supervisor.has_ended_in_grace())
    }
    :over(failed) => (failed, false)
  }

  // A program that stops when it's asked to needn't write its own shutdown mark.
  last = outcome.last_note()
  has_obeyed = is_in_grace and ending.is_clean_exit(last)
  last_words: List<Event> = if has_obeyed { [:shutdown, last] } else { [last] }
  if not run.finish(last_words) { Log.line("lastwords: the last notes weren't saved") }
  outcome.report()
}

// Returns the program's exit code. As in a shell, that's 127 if it's missing, and 126 if it can't
// be run for another reason.
pub fn run(setup: Setup, grace: Duration, program: Text, arguments: [Text]) -> u8 {
  claim before io.open_to_write(opened) { identical(opened, setup.path) }
  claim before startup.start_run(_, given) { given == setup.version }

  sockets.receive_signals(forwarded, signals => {
    :ok(pipe, notes_end) = Exec.pipe() else fail error.other("a pipe can't be made")
    current = session.start(setup)
    early = waiting(signals)
    supervise(current, launcher.start(program, arguments, pipe, notes_end), grace, early, signals)
  })
}
