// Decides when a battery reading is taken, distrusted or expired during a run.
//
// - It's taken from the gauge every 30 seconds, and from each of the program's `battery` lines.
// - A line's is distrusted if it may have waited in the pipe through a long sleep.
// - It expires after ten minutes. If a run falls silent after a low reading, only a later note can
//   show that it lived on.
//
// All times are since boot, so they count time asleep.
import ./backlog { Backlog }
import ./ending
import ./gauge { Gauge }
import ./machine
import ./notebook { Notebook }
import ./notes { Battery, Percent }

const gauge_interval = 30s

// A wait doesn't count time asleep, so only a short one ends soon after waking.
const wake_interval = 1s

type LiveReading { battery: Battery, since_boot: Duration }

pub type BatteryWatch {
  gauge: Gauge?,
  low_battery: Percent,
  backlog: Backlog,
  gauge_due_at: Duration,  // This moves on even if there's no gauge.
  latest: LiveReading? = none,
}

pub fn BatteryWatch.new(folder: Path?, low_battery: Percent, now: Duration) -> BatteryWatch {
  BatteryWatch {
    gauge: folder.map(path => Gauge.new(path)),
    low_battery,
    backlog: Backlog.new(now),
    gauge_due_at: now,
  }
}

// Whether there's a gauge to read, or a reading to expire.
pub fn BatteryWatch.is_active(self) -> Bool { @gauge is not none or @latest is not none }

pub fn BatteryWatch.is_gauge_due(self, now: Duration) -> Bool { now >= @gauge_due_at }

// Notes the gauge's reading and the latest one's expiry, if they're due.
pub fn BatteryWatch.note_what_is_due(edit self, edit book: Notebook, now: Duration) {
  if @is_gauge_due(now) {
    @gauge_due_at = now + gauge_interval

    // A new reading would save the note of an expiry. But a gauge may hang as the device wakes, so
    // a reading that could be blamed doesn't wait for that.
    if @latest is some(reading) and ending.is_low(reading.battery, @low_battery) {
      @expire_if_old(edit book, now)
    }

    read_at = machine.time_since_boot()
    if edit @gauge is some(cell) and cell.sample(read_at) is some(battery) {
      @note_reading(edit book, battery, read_at)
    }
  }

  @expire_if_old(edit book, now)
}

// Notes one of the program's `battery` lines. The device may have been on its charger since an old
// one was written, so that one's power source is unknown.
pub fn BatteryWatch.note_line(edit self, edit book: Notebook, battery: Battery, now: Duration) {
  @backlog.work_until(now)
  power = if @backlog.is_old { :unknown } else { battery.power }
  @note_reading(edit book, Battery { ..battery, power }, now)
}

fn BatteryWatch.note_reading(edit self, edit book: Notebook, battery: Battery, now: Duration) {
  book.note_reading(battery, now)
  @latest = LiveReading { battery, since_boot: now }
}

fn BatteryWatch.expire_if_old(edit self, edit book: Notebook, now: Duration) {
  if @latest is some(reading) and now - reading.since_boot > ending.max_reading_age {
    @latest = none
    book.note(:reading_expired)
  }
}

// Returns how long the keeper may now wait for lines.
pub fn BatteryWatch.begin_wait(edit self, now: Duration) -> Duration {
  @backlog.work_until(now)

  // The backlog has to know that a wait began on an empty pipe.
  if not @backlog.is_empty or @is_gauge_due(now) { return 0s }
  if @is_active() { min(@gauge_due_at - now, wake_interval) } else { @gauge_due_at - now }
}

pub fn BatteryWatch.end_wait(edit self, now: Duration, is_pipe_empty: Bool) {
  @backlog.read_until(now, is_pipe_empty)
}
