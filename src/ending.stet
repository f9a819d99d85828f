// Decides how a run ended, and says "unknown" unless its notes show it.
import unix { SignalKind }
import ./notes { Event, Note, Percent }
import ./trace { Trace }

pub type Ending =
  | orderly
  | crashed(signal: u8)
  | killed(signal: u8)
  | exited(code: u8)
  | not_started
  | low_battery
  | unknown(Doubt)

// What little is known about an unknown ending.
pub table Doubt     | description: Str {
  interrupted_start | "it died while examining the previous run"
  damaged_notes     | "some notes are damaged"
  input_ended       | "the notes ended with no shutdown mark"
  rebooted          | "the machine had rebooted"
  same_boot         | "the keeper died, but the machine stayed up"
  no_evidence       | "the notes just stop"
}

// An ending without its details.
pub type Cause = orderly | crashed | killed | exited | not_started | low_battery | unknown

pub fn Ending.cause(self) -> Cause {
  match self {
    :orderly => :orderly
    :crashed(_) => :crashed
    :killed(_) => :killed
    :exited(_) => :exited
    :not_started => :not_started
    :low_battery => :low_battery
    :unknown(_) => :unknown
  }
}

// A reading that's older than this says nothing about the end of the run.
pub const max_reading_age = 10m

// These are the signals that a program brings on itself.
fn is_fault(signal: u8) -> Bool {
  SignalKind.of_number(signal) is some(:segv | :bus | :ill | :fpe | :abrt | :trap | :sys)
}

fn is_stop_request(signal: Int) -> Bool {
  signal == SignalKind.term.number or signal == SignalKind.int.number
}

// Whether a program that's shutting down may end this way. A shell exits with 128 plus its signal.
pub fn is_clean_exit(event: Event) -> Bool {
  match event {
    :exited(code) => code == 0 or is_stop_request(Int(code) - 128)
    :killed(signal) => is_stop_request(signal)
    else => false
  }
}

fn has_flat_battery(evidence: Trace, now: Duration, low_battery: Percent) -> Bool {
  reading = evidence.last_reading() else return false
  reading.battery.percent <= low_battery
    and reading.battery.power is :discharging
    and now - reading.at <= max_reading_age
}

// Whether the note at this position is a shutdown mark that nothing was begun after.
spec fn is_standing_mark(kept: [Note], at: Int) -> Bool {
  0 <= at < kept.size
    and kept[at].event is :shutdown
    and every later in at + 1..kept.size { kept[later].event is not :begin(_) }
}

// Whether the note at this position is the last reading, and shows a battery that's running out.
spec fn is_last_gasp(kept: [Note], at: Int, low_battery: Int) -> Bool {
  0 <= at < kept.size
    and kept[at].event is :battery(battery)
    and battery.percent <= low_battery
    and battery.power is :discharging
    and kept[kept.size - 1].at - kept[at].at <= 10m
    and every later in at + 1..kept.size { kept[later].event is not :battery(_) }
}

// `rebooted` says whether the next start was in another boot of the machine, if that's known.
pub fn classify(evidence: Trace, rebooted: Bool?, low_battery: Percent) -> Ending {
  // Every label but unknown has its evidence.
  claim match result {
    :orderly => not evidence.is_damaged
      and any at in 0..evidence.notes.size { is_standing_mark(evidence.notes, at) }
    :crashed(signal) | :killed(signal) => evidence.notes.last()?.event == :killed(signal)
    :exited(code) => evidence.notes.last()?.event == :exited(code)
    :not_started => evidence.notes.last()?.event == :not_started
    :low_battery => rebooted == true
      and not evidence.is_damaged
      and any at in 0..evidence.notes.size { is_last_gasp(evidence.notes, at, low_battery) }
    :unknown(_) => true
  }

  // A segmentation fault or an abort is never hidden, by a mark, a low battery or anything else.
  claim if evidence.notes.last()?.event is some(:killed(signal)) and signal is 11 | 6 {
    result == :crashed(signal)
  }

  // An ending that the keeper saw is never unknown.
  claim if evidence.notes.last()?.event is some(:killed(_) | :exited(_) | :not_started) {
    result is not :unknown(_) | :low_battery
  }

  last = evidence.notes.last() else return :unknown(doubt(evidence, rebooted))
  is_marked = evidence.has_shutdown_mark() and not evidence.is_damaged
  if is_marked and is_clean_exit(last.event) { return :orderly }
  match last.event {
    :killed(signal) => if is_fault(signal) { :crashed(signal) } else { :killed(signal) }
    :exited(code) => :exited(code)
    :not_started => :not_started
    _ if is_marked => :orderly
    // The keeper outlived the program, so it wasn't the power that failed.
    :input_ended => :unknown(if evidence.is_damaged { :damaged_notes } else { :input_ended })
    _
      if rebooted == true
        and not evidence.is_damaged
        and has_flat_battery(evidence, last.at, low_battery) => :low_battery
    else => :unknown(doubt(evidence, rebooted))
  }
}

fn doubt(evidence: Trace, rebooted: Bool?) -> Doubt {
  if evidence.is_damaged { return :damaged_notes }
  match rebooted {
    some(true) => :rebooted
    some(false) => :same_boot
    none => :no_evidence
  }
}
