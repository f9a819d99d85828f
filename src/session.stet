// The part of a run that's the same wherever its lines come from.
import ./backlog { Backlog }
import ./ending
import ./firmware { Version }
import ./gauge { Gauge }
import ./machine
import ./notebook { Notebook }
import ./notes { Battery, Event, Parser, Percent }
import ./recorder { Recorder }
import ./trace { Reading }

// Each note waits for the disk, so a small read keeps a flood of lines from delaying a signal.
pub const chunk_bytes = 1024

const check_interval = 30s

// A wait doesn't count time asleep, so only a short one ends soon after waking.
const wake_interval = 1s

// The times are since boot, so they count time asleep.
pub type Session {
  notebook: Notebook,
  parser: Parser,
  low_battery: Percent,
  backlog: Backlog,
  gauge: Gauge?,
  next_check: Duration,
  reading: Reading? = none,  // the latest, until it has expired
}

pub fn start(path: Path, version: Version?, battery: Path?) -> Session {
  now = machine.time_since_boot()
  started = recorder.start(path, version)
  low_battery = started.low_battery
  Session {
    notebook: Notebook.new(started),
    parser: Parser.new(),
    low_battery,
    backlog: Backlog.new(now),
    gauge: battery.map(folder => Gauge.new(folder)),
    next_check: now,
  }
}

// Notes something that the keeper saw for itself.
pub fn Session.note(edit self, event: Event) { @notebook.note(event) }

fn Session.note_reading(edit self, battery: Battery, at: Duration) {
  @notebook.note_reading(battery, at)
  @reading = Reading { battery, at }
}

// Takes one of the program's lines, after any reading or expiry that's due.
pub fn Session.take_line(edit self, line: Event) {
  if @watches_battery() { @do_due_work() }
  :battery(battery) = line else return @notebook.note_line(line)

  // The device may have been on its charger since an old line was written.
  now = machine.time_since_boot()
  @backlog.work_until(now)
  power = if @backlog.is_old { :unknown } else { battery.power }
  @note_reading(Battery { ..battery, power }, now)
}

// Returns the events of the lines that this chunk completes, for the caller to pass to `take_line`.
// Each wait for lines ends with a chunk, even if that's empty.
pub fn Session.parse(edit self, chunk: [u8]) -> List<Event> {
  @backlog.read_until(machine.time_since_boot(), chunk.is_empty())
  @parser.feed(chunk)
}

pub fn Session.feed(edit self, chunk: [u8]) {
  for event in @parse(chunk) { @take_line(event) }
}

fn Session.watches_battery(self) -> Bool { @gauge is not none or @reading is not none }

// If a run falls silent after a low reading, only a later note can show that it lived on.
fn Session.expire_reading(edit self, now: Duration) {
  if @reading is some(latest) and now - latest.at > ending.max_reading_age {
    @reading = none
    @note(:reading_expired)
  }
}

fn Session.read_gauge(edit self) {
  now = machine.time_since_boot()
  if edit @gauge is some(cell) and cell.sample(now) is some(battery) { @note_reading(battery, now) }
}

fn Session.do_due_work(edit self) {
  now = machine.time_since_boot()
  if now >= @next_check {
    @next_check = now + check_interval
    @notebook.catch_up()

    // A new reading would save the note of an expiry. But a gauge may hang as the device wakes, so
    // a reading that could be blamed doesn't wait for that.
    if @reading is some(latest) and ending.is_low(latest.battery, @low_battery) {
      @expire_reading(now)
    }

    @read_gauge()
  }

  @expire_reading(now)
}

// Does the work that mustn't wait for a line, if it's due. Returns how long the caller may wait.
pub fn Session.check(edit self) -> Duration {
  @do_due_work()
  now = machine.time_since_boot()
  @backlog.work_until(now)

  // The backlog has to know that a wait began on an empty pipe.
  if not @backlog.is_empty or now >= @next_check { return 0s }
  if @watches_battery() { min(@next_check - now, wake_interval) } else { @next_check - now }
}

// Writes the run's last notes. Returns false if some never reached the disk.
pub fn Session.finish(edit self, last_words: [Event]) -> Bool {
  // No count comes after the ending, which is only recognized as the last note.
  claim if last_words.last() is some(ended) {
    last Recorder.note_at(_, noted) returned _ and noted == ended
  }

  if @parser.finish() is some(event) { @take_line(event) }
  for event in last_words { @note(event) }
  @notebook.catch_up()
  not @notebook.is_behind()
}
