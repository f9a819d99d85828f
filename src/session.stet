// The part of a run that's the same wherever its lines come from.
import ./ending
import ./firmware { Version }
import ./gauge { Gauge }
import ./machine
import ./notes { Event, Parser }
import ./recorder { Recorder }
import ./streak { Streak }

// Each note waits for the disk, so a small read keeps a flood of lines from delaying a signal.
pub const chunk_bytes = 1024

const check_interval = 30s

pub type Session {
  recorder: Recorder,
  parser: Parser,
  streak: Streak,
  gauge: Gauge?,
  next_check: MonotonicTime,
  reading_expires: Duration? = none,  // as a time since boot
}

pub fn start(path: Path, version: Version?, battery: Path?) -> Session {
  Session {
    recorder: recorder.start(path, version),
    parser: Parser.new(),
    streak: Streak.new(),
    gauge: battery.map(folder => Gauge.new(folder)),
    next_check: Clock.monotonic(),
  }
}

fn Session.write(edit self, event: Event) {
  @recorder.note(event)
  if event is :battery(_) {
    @reading_expires = machine.time_since_boot() + ending.max_reading_age
  }
}

// Notes something that the keeper saw for itself.
pub fn Session.note(edit self, event: Event) {
  claim last Recorder.note(_, noted) returned _ and noted == event
  claim before Recorder.note(_, noted) {
    last Streak.interrupt returned wanted and wanted.get(Recorder.note.calls.size) == noted
  }

  for due in @streak.interrupt(event) { @write(due) }
}

// Notes or counts one of the program's lines. A count may be overwritten, or die with the keeper,
// so it can't stand in for a line that begins or finishes an activity.
pub fn Session.note_line(edit self, line: Event) {
  claim if (old @recorder.ring).changes_activities(line) {
    last Recorder.note(_, noted) returned _ and noted == line
  }

  // It makes each note that the streak calls for, in order.
  claim last Streak.add_line returned wanted and Recorder.note.calls.size >= wanted.size
  claim before Recorder.note(_, noted) {
    last Streak.add_line(_, given, _) returned wanted
      and given == line
      and (wanted.is_empty() or wanted.get(Recorder.note.calls.size) == noted)
  }

  needs_note = @recorder.ring.changes_activities(line)
  due = @streak.add_line(line, needs_note)
  for event in due { @write(event) }

  // A note would have retried any that the disk refused, and shown that the run lived on.
  if due.is_empty() {
    @recorder.catch_up()
    @expire_reading()
  }
}

// Returns the events of the lines that this chunk completes, for the caller to pass to `note_line`.
pub fn Session.parse(edit self, chunk: [u8]) -> List<Event> { @parser.feed(chunk) }

pub fn Session.feed(edit self, chunk: [u8]) {
  for event in @parse(chunk) { @note_line(event) }
}

// If a run falls silent after a low reading, only a later note can show that it lived on.
fn Session.expire_reading(edit self) {
  if @reading_expires is some(expiry) and machine.time_since_boot() > expiry {
    @reading_expires = none
    @note(:reading_expired)
  }
}

fn Session.check_battery(edit self) {
  now = machine.time_since_boot()
  if edit @gauge is some(cell) and cell.sample(now) is some(battery) { @note(:battery(battery)) }
  @expire_reading()
}

// Does the work that mustn't wait for a line, if it's due. Returns how long until it's due again.
pub fn Session.check(edit self) -> Duration {
  now = Clock.monotonic()
  if now >= @next_check {
    @next_check = now + check_interval
    @recorder.catch_up()
    @check_battery()
  }

  @next_check - now
}

// Writes the run's last notes. Returns false if some never reached the disk.
pub fn Session.finish(edit self, last_words: [Event]) -> Bool {
  // No count comes after the ending, which is only recognized as the last note.
  claim if last_words.last() is some(ended) {
    last Recorder.note(_, noted) returned _ and noted == ended
  }

  if @parser.finish() is some(event) { @note_line(event) }
  for event in last_words { @note(event) }
  @recorder.catch_up()
  not @recorder.is_behind()
}
