// Reads a battery through Linux's power supply class, as in /sys/class/power_supply/battery.
import io
import ./ending
import ./notes { Battery, Power }

// A reading that hasn't changed would only push activities out of the slots. So it's repeated just
// often enough to stay fresh.
const repeat_interval = ending.max_reading_age / 2

const max_attribute_bytes = 4096  // An attribute in /sys is never longer than a page.

pub type Gauge { folder: Path, noted: (Battery, Duration)? = none, is_failing: Bool = false }

pub fn Gauge.new(folder: Path) -> Gauge { Gauge { folder } }

table power_of(status: Str) -> Power {
  "Discharging"                          => :discharging
  "Charging" or "Full" or "Not charging" => :charging
  _                                      => :unknown
}

fn read_attribute(path: Path) -> Text { copy io.read_text(path, max_attribute_bytes).trim() }

fn read_battery(folder: Path) -> Battery {
  capacity: Path = "{folder}/capacity"
  percent = notes.parse_percent(read_attribute(capacity)) else fail io.error(capacity, :invalid)
  status = read_attribute("{folder}/status") catch io.Error { reason: :missing, .. } { "" }
  Battery { percent, power: power_of(status) }
}

// Returns a reading if there's one worth a slot. A gauge that fails doesn't stop the run, since its
// driver may simply not be loaded yet.
pub fn Gauge.sample(edit self, now: Duration) -> Battery? {
  battery = read_battery(@folder) catch e {
    if not @is_failing { Log.line("lastwords: the battery can't be read: {e}") }
    @is_failing = true
    return none
  }

  @is_failing = false
  if @noted is some((before, at)) and before == battery and now - at < repeat_interval {
    return none
  }

  @noted = (battery, now)
  battery
}
