// What a run can say about itself, and the lines of text that it says it in.
import crc

pub const max_label_bytes = 48  // With this, any note fits in a slot.

pub type Label = Text where 1 <= it.size <= max_label_bytes
pub type Percent = Int where 0 <= it <= 100
pub type Power = discharging | charging | unknown
pub data Battery { percent: Percent, power: Power }

pub type Event =
  // These come from the program's lines.
  | begin(Label)
  | end(Label)
  | remark(Label)
  | unrecognized(Label)
  | battery(Battery)
  | shutdown
  // These are what the keeper saw for itself.
  | reading_expired
  | stop_requested(signal: u8)
  | exited(code: u8)
  | killed(signal: u8)
  | not_started
  | input_ended
  | repeated(count: Size)  // The latest line has come this many times in a row.

pub data Note {
  number: Size,  // Each run numbers its notes from 0.
  at: Duration,  // This is the time since the run began.
  event: Event,
  closes: Size? = none,  // For an `end`, this is the number of its `begin`.
}

// Returns as much of the text as a note can hold, or none if it's blank.
fn label(text: [u8]) -> Label? {
  whole = text.trim().utf8_lossy()
  Label.of(whole.first_bytes(max_label_bytes).trim())
}

// Returns the start of a label, and then a checksum of all of it.
fn abbreviate(start: [u8], checksum: u32) -> Label? {
  suffix = " #{Int(checksum).hex(8)}"
  Label.of("{start.utf8_lossy().first_bytes(max_label_bytes - suffix.size).trim()}{suffix}")
}

// An `end` finds its `begin` by this, so it has to depend on what a note can't hold, too.
fn activity_label(text: [u8]) -> Label? {
  whole = text.trim()
  is_exact = whole.size <= max_label_bytes and whole.utf8() is not none
  if is_exact { label(whole) } else { abbreviate(whole, crc.crc32c(0, whole)) }
}

pub fn parse_percent(digits: [u8]) -> Percent? { Percent.of(try digits.parse_digits(10)) }

fn parse_battery(text: [u8]) -> Battery? {
  (digits, rest) = text.cut(' ')
  percent = try parse_percent(digits)
  word = rest else return Battery { percent, power: :discharging }
  if word == "charging".bytes { Battery { percent, power: :charging } } else { none }
}

fn parse_known(line: [u8]) -> Event? {
  if line == "shutdown".bytes { return :shutdown }
  if line.strip_prefix("begin ") is some(rest) { return :begin(try activity_label(rest)) }
  if line.strip_prefix("end ") is some(rest) { return :end(try activity_label(rest)) }
  if line.strip_prefix("note ") is some(rest) { return :remark(try label(rest)) }
  :battery(try parse_battery(try line.strip_prefix("battery ")))
}

spec fn is_from_program(event: Event) -> Bool {
  event is :begin(_) | :end(_) | :remark(_) | :unrecognized(_) | :battery(_) | :shutdown
}

// Returns none for a blank line. One that makes no sense is kept, since it may be a clue.
pub fn parse(line: [u8]) -> Event? {
  // No line can pass for something that the keeper saw, and only one is a shutdown mark.
  claim if result is some(event) { is_from_program(event) }
  claim (result == :shutdown) == (line.trim() == "shutdown".bytes)

  parse_known(line.trim()) else :unrecognized(try label(line))
}

fn after_first_word(line: [u8]) -> [u8] { (line.trim_start().cut(' ').1 else []).trim_start() }

// Reads a line of which only the start was kept, with a checksum of all after its first word. The
// rest could change what a mark or a reading means.
fn parse_start(start: [u8], checksum: u32) -> Event? {
  match try parse(start) {
    :begin(_) => :begin(try abbreviate(after_first_word(start), checksum))
    :end(_) => :end(try abbreviate(after_first_word(start), checksum))
    :shutdown | :battery(_) => :unrecognized(try label(start))
    event => event
  }
}

const max_line_bytes = 256  // The rest of a longer line couldn't fit in a note anyway.

// Turns a stream of bytes into events, in a fixed amount of memory.
pub type Parser {
  line: List<u8> = [],
  // Once `line` is full, this is the checksum of all that has come after its first word.
  running_sum: u32? = none,
  // This is the same without trailing spaces, or none if only spaces have been cut off.
  trimmed_sum: u32? = none,
}

pub fn Parser.new() -> Parser { Parser {} }

// Returns the events of the lines that this chunk completes.
pub fn Parser.feed(edit self, chunk: [u8]) -> List<Event> {
  claim every event in result { is_from_program(event) }

  var events = List<Event>()
  for byte in chunk {
    if byte == '\n' {
      parsed = if @trimmed_sum is some(sum) { parse_start(@line, sum) } else { parse(@line) }
      if parsed is some(event) { events.push(event) }
      @line.clear()
      (@running_sum, @trimmed_sum) = (none, none)
    } else if @line.size < max_line_bytes {
      @line.push(byte)
    } else {
      so_far = @running_sum else crc.crc32c(0, after_first_word(@line))
      @running_sum = crc.crc32c(so_far, [byte])
      if not byte.is_space() { @trimmed_sum = @running_sum }
    }
  }

  events
}

// Returns what's left when the stream ends. A line with no newline may have been cut off, and
// "battery 1" may have been "battery 100", so it isn't taken at its word.
pub fn Parser.finish(self) -> Event? {
  claim result is none | some(:unrecognized(_))

  :unrecognized(try label(@line))
}
