// The words that reports use for endings and notes.
import printf
import unix { SignalKind }
import ./ending { Ending }
import ./notes { Battery, Event }

pub fn signal(number: u8) -> Text {
  kind = SignalKind.of_number(number) else return "signal {number}"
  "SIG{kind.name.upper_ascii()}"
}

// A label holds whatever the program wrote, which mustn't get to drive the reader's terminal.
pub fn label(text: Str) -> Text { printf.replace_control_chars(text) }

pub fn of_ending(how: Ending) -> Text {
  match how {
    :orderly => "orderly shutdown"
    :crashed(number) => "crashed with {signal(number)}"
    :killed(number) => "killed by {signal(number)}"
    :exited(code) => "exited with {code}"
    :not_started => "couldn't be started"
    :low_battery => "battery ran out"
    :unknown(doubt) => "unknown ({doubt.description})"
  }
}

pub fn of_battery(battery: Battery) -> Text {
  power = if battery.power is :unknown { "power source unknown" } else { battery.power.name }
  "{battery.percent}%, {power}"
}

pub fn of_event(event: Event) -> Text {
  match event {
    :begin(text) => "begin {label(text)}"
    :end(text) => "end {label(text)}"
    :remark(text) => "note {label(text)}"
    :unrecognized(text) => "unrecognized line: {label(text)}"
    :battery(battery) => "battery {of_battery(battery)}"
    :shutdown => "shutdown"
    :reading_expired => "no recent battery reading"
    :stop_requested(number) => "asked to stop by {signal(number)}"
    :exited(code) => "exited with {code}"
    :killed(number) => "ended by {signal(number)}"
    :not_started => "couldn't be started"
    :input_ended => "end of input"
    :repeated(count) => "{count} times in a row"
  }
}

test signal {
  11  => "SIGSEGV"
  200 => "signal 200"
}

test "a label's control characters aren't printed" {
  expect of_event(:remark("a\u{1b}[2Jb")) == "note a\u{fffd}[2Jb"
}
