// Decides how a run ended, and says "unknown" unless its notes show it.
import unix { SignalKind }
import ./notes { Battery, Event, Note, Percent }
import ./trace { Trace }

pub type Ending =
  | orderly
  | crashed(signal: u8)
  | killed(signal: u8)
  | exited(code: u8)
  | not_started
  | low_battery
  | unknown(Doubt)

// What little is known about an unknown ending.
pub table Doubt     | description: Str {
  interrupted_start | "it died while examining the previous run"
  damaged_notes     | "some notes are damaged"
  input_ended       | "the notes ended with no shutdown mark"
  rebooted          | "the machine had rebooted"
  same_boot         | "the keeper died, but the machine stayed up"
  no_evidence       | "the notes just stop"
}

// An ending without its details.
pub type Cause = orderly | crashed | killed | exited | not_started | low_battery | unknown

pub fn Ending.cause(self) -> Cause {
  match self {
    :orderly => :orderly
    :crashed(_) => :crashed
    :killed(_) => :killed
    :exited(_) => :exited
    :not_started => :not_started
    :low_battery => :low_battery
    :unknown(_) => :unknown
  }
}

// A reading that's older than this says nothing about the end of the run.
pub const max_reading_age = 10m

// These are the signals that a program brings on itself.
fn is_fault(signal: u8) -> Bool {
  SignalKind.of_number(signal) is some(:segv | :bus | :ill | :fpe | :abrt | :trap | :sys)
}

fn is_stop_request(signal: Int) -> Bool {
  signal == SignalKind.term.number or signal == SignalKind.int.number
}

// Whether a program that's shutting down may end this way. A shell exits with 128 plus its signal.
pub fn is_clean_exit(event: Event) -> Bool {
  match event {
    :exited(code) => code == 0 or is_stop_request(Int(code) - 128)
    :killed(signal) => is_stop_request(signal)
    else => false
  }
}

// Whether the keeper saw the program end, or fail to start.
fn is_exit(event: Event) -> Bool { event is :exited(_) | :killed(_) | :not_started }

fn is_orderly(evidence: Trace) -> Bool {
  evidence.has_shutdown_mark()
    and not evidence.is_damaged
    and evidence.notes.all(note => not is_exit(note.event) or is_clean_exit(note.event))
}

// If the keeper outlived the program, it wasn't the power that failed.
fn was_outlived(evidence: Trace) -> Bool {
  evidence.notes.any(note => is_exit(note.event) or note.event is :input_ended)
}

pub fn is_low(battery: Battery, low_battery: Percent) -> Bool {
  battery.percent <= low_battery and battery.power is :discharging
}

fn has_flat_battery(evidence: Trace, now: Duration, low_battery: Percent) -> Bool {
  reading = evidence.last_reading() else return false
  is_low(reading.battery, low_battery) and now - reading.at <= max_reading_age
}

// Whether the note at this position is a shutdown mark that nothing was begun after.
spec fn is_standing_mark(kept: [Note], at: Int) -> Bool {
  0 <= at < kept.size
    and kept[at].event is :shutdown
    and every later in at + 1..kept.size { kept[later].event is not :begin(_) }
}

// Whether the note at this position is the last reading, and shows a battery that's running out.
spec fn is_last_gasp(kept: [Note], at: Int, low_battery: Int) -> Bool {
  0 <= at < kept.size
    and kept[at].event is :battery(battery)
    and battery.percent <= low_battery
    and battery.power is :discharging
    and kept[kept.size - 1].at - kept[at].at <= 10m
    and every later in at + 1..kept.size { kept[later].event is not :battery(_) }
}

// The numbers are Linux's: 2 is SIGINT and 15 is SIGTERM.
spec fn is_bad_exit(event: Event) -> Bool {
  match event {
    :exited(code) => code is not 0 | 130 | 143
    :killed(signal) => signal is not 2 | 15
    :not_started => true
    else => false
  }
}

// SIGILL, SIGTRAP, SIGABRT, SIGBUS, SIGFPE, SIGSEGV and SIGSYS.
spec fn is_crash_signal(signal: u8) -> Bool { signal is 4..=8 | 11 | 31 }

spec fn shows_shutdown(evidence: Trace) -> Bool {
  not evidence.is_damaged
    and (any at in 0..evidence.notes.size { is_standing_mark(evidence.notes, at) })
    and every note in evidence.notes { not is_bad_exit(note.event) }
}

spec fn shows_flat_battery(evidence: Trace, rebooted: Bool?, low_battery: Int) -> Bool {
  rebooted == true
    and not evidence.is_damaged
    and (any at in 0..evidence.notes.size { is_last_gasp(evidence.notes, at, low_battery) })
    and every note in evidence.notes {
      note.event is not :exited(_) | :killed(_) | :not_started | :input_ended
    }
}

// Whether this is the label that the evidence calls for. It rules out a label that lacks its
// evidence, and also unknown where there's enough.
pub spec fn fits(how: Ending, evidence: Trace, rebooted: Bool?, low_battery: Int) -> Bool {
  last = evidence.notes.last()?.event
  (how is :orderly) == shows_shutdown(evidence) and match how {
    :orderly => true
    :crashed(signal) => last == :killed(signal) and is_crash_signal(signal)
    :killed(signal) => last == :killed(signal) and not is_crash_signal(signal)
    :exited(code) => last == :exited(code)
    :not_started => last == :not_started
    :low_battery => shows_flat_battery(evidence, rebooted, low_battery)
    :unknown(hint) => last is not some(:killed(_) | :exited(_) | :not_started)
      and not shows_flat_battery(evidence, rebooted, low_battery)
      and (hint is :damaged_notes) == evidence.is_damaged
      and match hint {
        :interrupted_start => false
        :damaged_notes => true
        :input_ended => last == :input_ended
        :rebooted => rebooted == true
        :same_boot => rebooted == false
        :no_evidence => rebooted is none
      }
  }
}

// `rebooted` says whether the next start was in another boot of the machine, if that's known.
pub fn classify(evidence: Trace, rebooted: Bool?, low_battery: Percent) -> Ending {
  claim fits(result, evidence, rebooted, low_battery)

  // A segmentation fault or an abort is never hidden, by a mark, a low battery or anything else.
  claim if evidence.notes.last()?.event is some(:killed(signal)) and signal is 11 | 6 {
    result == :crashed(signal)
  }

  // An ending that the keeper saw is never unknown.
  claim if evidence.notes.last()?.event is some(:killed(_) | :exited(_) | :not_started) {
    result is not :unknown(_) | :low_battery
  }

  last = evidence.notes.last() else return :unknown(doubt(evidence, rebooted))
  if is_orderly(evidence) { return :orderly }
  match last.event {
    :killed(signal) => if is_fault(signal) { :crashed(signal) } else { :killed(signal) }
    :exited(code) => :exited(code)
    :not_started => :not_started
    :input_ended if not evidence.is_damaged => :unknown(:input_ended)
    _
      if rebooted == true
        and not evidence.is_damaged
        and not was_outlived(evidence)
        and has_flat_battery(evidence, last.at, low_battery) => :low_battery
    else => :unknown(doubt(evidence, rebooted))
  }
}

fn doubt(evidence: Trace, rebooted: Bool?) -> Doubt {
  if evidence.is_damaged { return :damaged_notes }
  match rebooted {
    some(true) => :rebooted
    some(false) => :same_boot
    none => :no_evidence
  }
}
