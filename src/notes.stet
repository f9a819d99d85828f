// What a run can say about itself, and the lines of text that it says it in.

pub const max_label_bytes = 48  // With this, any note fits in a slot.

pub type Label = Text where 1 <= it.size <= max_label_bytes
pub type Percent = Int where 0 <= it <= 100
pub type Power = discharging | charging | unknown
pub data Battery { percent: Percent, power: Power }

pub type Event =
  // These come from the program's lines.
  | begin(Label)
  | end(Label)
  | remark(Label)
  | unrecognized(Label)
  | battery(Battery)
  | shutdown
  // These are what the keeper saw for itself.
  | reading_expired
  | stop_requested(signal: u8)
  | exited(code: u8)
  | killed(signal: u8)
  | not_started
  | input_ended

pub data Note {
  number: Size,  // Each run numbers its notes from 0.
  at: Duration,  // This is the time since the run began.
  event: Event,
  closes: Size? = none,  // For an `end`, this is the number of its `begin`.
}

// Returns as much of the text as a note can hold, or none if it's blank.
fn label(text: [u8]) -> Label? {
  whole = text.trim().utf8_lossy()
  Label.of(whole.first_bytes(max_label_bytes).trim())
}

pub fn parse_percent(digits: [u8]) -> Percent? { Percent.of(try digits.parse_digits(10)) }

fn parse_battery(text: [u8]) -> Battery? {
  (digits, rest) = text.cut(' ')
  percent = try parse_percent(digits)
  word = rest else return Battery { percent, power: :discharging }
  if word == "charging".bytes { Battery { percent, power: :charging } } else { none }
}

fn parse_known(line: [u8]) -> Event? {
  if line == "shutdown".bytes { return :shutdown }
  if line.strip_prefix("begin ") is some(rest) { return :begin(try label(rest)) }
  if line.strip_prefix("end ") is some(rest) { return :end(try label(rest)) }
  if line.strip_prefix("note ") is some(rest) { return :remark(try label(rest)) }
  :battery(try parse_battery(try line.strip_prefix("battery ")))
}

// Returns none for a blank line. One that makes no sense is kept, since it may be a clue.
pub fn parse(line: [u8]) -> Event? {
  // No line can pass for something that the keeper saw, and only one is a shutdown mark.
  claim result is none
    | some(:begin(_) | :end(_) | :remark(_) | :unrecognized(_) | :battery(_) | :shutdown)
  claim (result == :shutdown) == (line.trim() == "shutdown".bytes)

  parse_known(line.trim()) else :unrecognized(try label(line))
}

// A label is cut anyway, but the rest of the line could change what a mark or a reading means.
fn parse_start(start: [u8]) -> Event? {
  event = try parse(start)
  if event is :shutdown | :battery(_) { :unrecognized(try label(start)) } else { event }
}

const max_line_bytes = 256  // The rest of a longer line couldn't fit in a note anyway.

// Turns a stream of bytes into events, in a fixed amount of memory.
pub type Parser { line: List<u8> = [], is_cut: Bool = false }

pub fn Parser.new() -> Parser { Parser {} }

// Returns the events of the lines that this chunk completes.
pub fn Parser.feed(edit self, chunk: [u8]) -> List<Event> {
  var events = List<Event>()
  for byte in chunk {
    if byte == '\n' {
      parsed = if @is_cut { parse_start(@line) } else { parse(@line) }
      if parsed is some(event) { events.push(event) }
      @line.clear()
      @is_cut = false
    } else if @line.size < max_line_bytes {
      @line.push(byte)
    } else if not byte.is_space() {
      @is_cut = true
    }
  }

  events
}

// Returns what's left when the stream ends. A line with no newline may have been cut off, and
// "battery 1" may have been "battery 100", so it isn't taken at its word.
pub fn Parser.finish(self) -> Event? { :unrecognized(try label(@line)) }
