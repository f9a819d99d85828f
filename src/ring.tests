import ./notes { Battery, Percent }
import ./slots
import ./trace { Trace }

// Returns what the next start would find.
fn Ring.trace(self) -> Trace {
  Trace {
    notes: @entries.map(entry => entry.note).sorted_by(note => note.number),
    forgotten: @forgotten,
  }
}

fn Ring.say(edit self, line: Str) { _ = @add(0s, notes.parse(line) else panic("a blank line")) }
fn Ring.unfinished(self) -> List<Text> { @trace().unfinished().map(each => Text(each.label)) }

test "a hung activity, the battery and the mark outlast a flood" {
  var ring = Ring.new(16)
  for line in ["begin flash", "battery 40", "shutdown"] { ring.say(line) }
  for _ in 0..1000 { ring.say("note tick") }
  expect ring.unfinished() == ["flash"]
  expect ring.trace().last_reading()?.battery.percent == 40
  expect ring.trace().has_shutdown_mark()
}

test "an end closes the newest activity of its label, even once that has been overwritten" {
  var ring = Ring.new(16)
  for line in ["begin sync", "begin sync", "end sync"] { ring.say(line) }
  for _ in 0..30 {
    ring.say("note tick")
    expect ring.unfinished() == ["sync"]
  }
}

test "activities that never end give up the oldest slots, and are counted" {
  var ring = Ring.new(16)
  for index in 0..100 { ring.say("begin job {index}") }
  for _ in 0..100 { ring.say("note tick") }
  expect ring.unfinished() == List.filled_by(8, index => "job {92 + index}")
  expect ring.forgotten == 92
}

type Job = gps | sync | flash
type Repeats = Int where 1 <= it <= 12
type Step = begin(Job) | end(Job) | finished(Job) | battery(Percent) | shutdown | remark

// The model remembers everything.
type History { unfinished: List<Text> = [], percent: Int? = none, has_mark: Bool = false }

fn History.follow(edit self, step: Step) -> List<Text> {
  match step {
    :begin(job) => {
      @unfinished.push(job.name)
      @has_mark = false
      ["begin {job.name}"]
    }
    :end(job) => {
      if @unfinished.find_last_where(name => name == job.name) is some(at) {
        _ = @unfinished.remove(at)
      }

      ["end {job.name}"]
    }
    :finished(job) => @follow(:begin(job)) + @follow(:end(job))
    :battery(percent) => {
      @percent = percent
      ["battery {percent}"]
    }
    :shutdown => {
      @has_mark = true
      ["shutdown"]
    }
    :remark => ["note tick"]
  }
}

test "the slots say what the whole history would" (steps: List<(Step, Repeats)>) {
  var ring = Ring.new(16), history = History {}, written = 0, was_crowded = false
  for (step, repeats) in steps {
    for _ in 0..repeats {
      for line in history.follow(step) {
        ring.say(line)
        written += 1
      }

      found = ring.trace()
      expect found.has_shutdown_mark() == history.has_mark
      expect found.last_reading().map(each => Int(each.battery.percent)) == history.percent
      recent = min(written, recent_slots(16))
      expect found.notes.last_items(recent).map(note => Int(note.number))
        == List.filled_by(recent, index => written - recent + index)

      if history.unfinished.size >= 8 { was_crowded = true }
      if not was_crowded { expect ring.forgotten == 0 }
      unfinished = ring.unfinished()
      if ring.forgotten == 0 { expect unfinished == history.unfinished }
      for job in Job.all {
        expect unfinished.count(name => name == job.name)
          <= history.unfinished.count(name => name == job.name)
      }
    }
  }
}

// Returns the numbers of the kept readings, by row. `written` has all of the run's events.
fn rows_of(kept: [Note], written: [Event]) -> List<List<Int>> {
  var rows: List<List<Int>> = [[]]
  for number, event in written {
    if event is not :battery(_) {
      rows.push([])
    } else if kept.any(note => note.number == number) {
      rows[rows.size - 1].push(number)
    }
  }

  rows
}

// These steps leave so few activities unfinished that none is ever forgotten.
type Burst = readings(RowSize) | remarks(Repeats) | finished(Job)
type Bursts = List<Burst> where it.size <= 12
type RowSize = Int where 1 <= it <= 24

test "a row with over half the slots pays for each new note, and otherwise the oldest note does" (
  bursts: Bursts,
  is_odd: Bool,
) {
  slot_count = if is_odd { 17 } else { 16 }
  var ring = Ring.new(slot_count), written = List<Event>()
  reading = Event.battery(Battery { percent: 80, power: :discharging })
  events = bursts.flat_map(burst => match burst {
    :readings(count) => List.filled(count, reading)
    :remarks(count) => List.filled(count, Event.remark("tick"))
    :finished(job) =>
      List.filled_by(2, at => if at == 0 { Event.begin(job.name) } else { Event.end(job.name) })
  })

  for event in events {
    before = ring.trace().notes
    long_row = rows_of(before, written).filter(row => 2 * row.size > slot_count)
    _ = ring.add(0s, event)
    written.push(event)

    latest_reading = written.find_last_where(each => each == reading)
    found = slots.read_trace(slots.encode_all(1, ring), slot_count, 1)
    lost = before.filter(note => not found.notes.has(note)).map(note => Int(note.number))
    expect not found.is_damaged and lost.size == Int(before.size == slot_count)
    if lost is [number] {
      oldest = before.map(note => Int(note.number)).filter(each => each != latest_reading)[0]
      expect number == if long_row is [row] { row[0] } else { oldest }
    }
  }
}
