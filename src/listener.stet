// Keeps the notes of a program that someone else started, from standard input.
import error
import io
import sockets
import tasks
import unix { SignalKind }
import ./session { Session, Setup }
import ./startup

type Stop = closed | grace_ran_out(SignalKind) | unreadable(LogLine)

// A program is often asked to stop at the same time as its keeper, and its shutdown mark comes
// afterwards. So after a signal this reads on for `grace`. The program can't write while the device
// sleeps, so unlike the grace in supervisor.stet, this goes by the monotonic clock, which stops
// then.
fn listen(edit run: Session, signals: sockets.SignalQueue, grace: Duration) -> Stop {
  var stopping: (SignalKind, MonotonicTime)? = none
  loop {
    run.note_what_is_due()
    var wait = run.begin_wait()
    if stopping is some((signal, deadline)) {
      if Clock.monotonic() >= deadline { return :grace_ran_out(signal) }
      wait = min(wait, deadline - Clock.monotonic())
    }

    patience = wait
    (input, received) =
      tasks.race(() => Stdin.read(session.chunk_bytes), () => signals.next(patience))
    if received is some(signal) and stopping is none {
      run.note(:stop_requested(u8(signal.number)))
      stopping = (signal, Clock.monotonic() + grace)
    }

    match input {
      :ok(chunk) => {
        run.end_wait(is_pipe_empty: chunk.is_empty())
        for line in run.parse(chunk) { run.take_line(line) }
      }
      :timed_out | :canceled => run.end_wait(is_pipe_empty: true)
      :closed => return :closed
      :failed(reason) => return :unreadable("{reason}")
      :malformed => return :unreadable("the read broke")
    }
  }
}

// Returns the exit code.
fn keep_notes(take run: Session, signals: sockets.SignalQueue, grace: Duration) -> u8 {
  // Notes that just stop are evidence of a power cut, so the keeper never leaves without a word.
  claim Session.finish called
  claim before Session.finish(_, last_words) { last_words.last() == :input_ended }

  stop = listen(edit run, signals, grace)
  if not run.finish([:input_ended]) { fail error.other("the last notes weren't saved") }
  match stop {
    :closed => 0
    :grace_ran_out(signal) => signal.exit_code()
    :unreadable(reason) => fail error.other("standard input can't be read: {reason}")
  }
}

// Returns the exit code.
pub fn record(setup: Setup, grace: Duration) -> u8 {
  claim before io.open_to_write(opened) { identical(opened, setup.path) }
  claim before startup.start_run(_, given) { given == setup.version }

  sockets.receive_signals([:term, :int], signals => {
    keep_notes(session.start(setup), signals, grace)
  })
}
