// The part of a run that's the same wherever its lines come from.
//
// A keeper goes around a loop: it calls `note_what_is_due`, waits for lines between `begin_wait`
// and `end_wait`, and passes each line that `parse` finds to `take_line`.
import ./battery_watch { BatteryWatch }
import ./firmware { Version }
import ./machine
import ./notebook { Notebook }
import ./notes { Event, Parser }
import ./recorder { Recorder }
import ./startup

// Each note waits for the disk, so a small read keeps a flood of lines from delaying a signal.
pub const chunk_bytes = 1024

// Where a run is noted, which version it's put down to, and where its battery is read.
pub data Setup { path: Path, version: Version? = none, gauge_folder: Path? = none }

pub type Session { parser: Parser, battery: BatteryWatch, book: Notebook }

pub fn start(setup: Setup) -> Session {
  now = machine.time_since_boot()
  started = startup.start_run(setup.path, setup.version)
  battery = BatteryWatch.new(setup.gauge_folder, started.low_battery, now)
  Session { parser: Parser.new(), battery, book: Notebook.new(started) }
}

// Makes the notes that mustn't wait for a line: the battery's, and any that the disk refused. Those
// are retried on the gauge's timer, so that one waking does for both.
pub fn Session.note_what_is_due(edit self) {
  now = machine.time_since_boot()
  if @battery.is_gauge_due(now) { @book.catch_up() }
  @battery.note_what_is_due(edit @book, now)
}

// Returns how long the caller may wait for lines.
pub fn Session.begin_wait(edit self) -> Duration { @battery.begin_wait(machine.time_since_boot()) }

pub fn Session.end_wait(edit self, is_pipe_empty: Bool) {
  @battery.end_wait(machine.time_since_boot(), is_pipe_empty)
}

// Returns the events of the lines that this chunk completes.
pub fn Session.parse(edit self, chunk: [u8]) -> List<Event> { @parser.feed(chunk) }

// Takes one of the program's lines, after any reading or expiry that's due.
pub fn Session.take_line(edit self, line: Event) {
  if @battery.is_active() { @note_what_is_due() }
  match line {
    :battery(reading) => @battery.note_line(edit @book, reading, machine.time_since_boot())
    else => @book.note_line(line)
  }
}

// Notes something that the keeper saw for itself.
pub fn Session.note(edit self, event: Event) { @book.note(event) }

// Writes the run's last notes. Returns false if some never reached the disk.
pub fn Session.finish(edit self, last_words: [Event]) -> Bool {
  // No count comes after the ending, which is only recognized as the last note.
  claim if last_words.last() is some(ended) {
    last Recorder.note_at(_, noted) returned _ and noted == ended
  }

  if @parser.finish() is some(event) { @take_line(event) }
  for event in last_words { @note(event) }
  @book.catch_up()
  not @book.is_behind()
}
