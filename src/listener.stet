// Keeps the notes of a program that someone else started, from standard input.
import error
import sockets
import tasks
import unix { SignalKind }
import ./session { Session }

// A program is often asked to stop at the same time as its keeper, and its shutdown mark comes
// afterwards. So after a signal this reads on for `grace`. Returns the signal if that runs out.
fn listen(edit run: Session, signals: sockets.SignalQueue, grace: Duration) -> SignalKind? {
  var stopping: (SignalKind, MonotonicTime)? = none
  loop {
    var wait = run.check()
    if stopping is some((signal, deadline)) {
      if Clock.monotonic() >= deadline { return signal }
      wait = min(wait, deadline - Clock.monotonic())
    }

    patience = wait
    (input, received) =
      tasks.race(() => Stdin.read(session.chunk_bytes), () => signals.next(patience))
    if received is some(signal) and stopping is none {
      run.note(:stop_requested(u8(signal.number)))
      stopping = (signal, Clock.monotonic() + grace)
    }

    match input {
      :ok(chunk) => run.feed(chunk)
      :closed => return none
      :timed_out | :canceled => {}
      :failed(reason) => fail error.other("standard input can't be read: {reason}")
      :malformed => fail error.other("standard input can't be read")
    }
  }
}

// Returns the exit code.
fn keep_notes(take run: Session, signals: sockets.SignalQueue, grace: Duration) -> u8 {
  // Notes that just stop are evidence of a power cut, so the keeper never leaves without a word.
  claim Session.finish called
  claim before Session.finish(_, last_words) { last_words.last() == :input_ended }

  stopped_by = listen(edit run, signals, grace)
  is_saved = if stopped_by is none { run.finish([:input_ended]) } else { run.finish([]) }
  if not is_saved { fail error.other("the last notes weren't saved") }
  if stopped_by is some(signal) { signal.exit_code() } else { 0 }
}

// Returns the exit code.
pub fn record(path: Path, battery: Path?, grace: Duration) -> u8 {
  sockets.receive_signals([:term, :int], signals => {
    keep_notes(session.start(path, battery), signals, grace)
  })
}
