import ./notes { Battery }

const retry = Event.remark("retry")
const reading = Event.battery(Battery { percent: 50, power: :discharging })

fn Streak.add_lines(edit self, line: Event, count: Size) -> List<Event> {
  var due = List<Event>()
  for _ in 0..count { due.append(@add_line(line, needs_note: false)) }
  due
}

fn counts(numbers: [Size]) -> List<Event> { numbers.map(number => Event.repeated(number)) }

test "a count is noted as it reaches each power of ten, and when the streak ends" {
  var streak = Streak.new()
  expect streak.add_lines(retry, 9) == [retry]
  expect streak.add_lines(retry, 1) == counts([10])
  expect streak.add_lines(retry, 123_446) == counts([100, 1000, 10_000, 100_000])
  expect streak.interrupt(:killed(6)) == [:repeated(123_456), :killed(6)]
}

test "the keeper's own mark isn't one of the program's lines" {
  var streak = Streak.new()
  expect streak.add_lines(:shutdown, 2) == [:shutdown]
  expect streak.interrupt(:shutdown) == [:repeated(2), :shutdown]
  expect streak.add_lines(:shutdown, 1) == [:shutdown]
}

test "a line that needs a note begins a new streak" {
  var streak = Streak.new()
  _ = streak.add_lines(retry, 3)
  expect streak.add_line(retry, needs_note: true) == [:repeated(3), retry]
  expect streak.add_lines(retry, 9) == counts([10])
}

type Source = retry | shutdown | battery | keeper
type Length = one | two | nine | ten | ninety | hundred

table event_of(source: Source) -> Event {
  :retry               => retry
  :shutdown or :keeper => :shutdown
  :battery             => reading
}

table size_of(length: Length) -> Size {
  :one     => 1
  :two     => 2
  :nine    => 9
  :ten     => 10
  :ninety  => 90
  :hundred => 100
}

// The model looks at a whole streak at once.
fn expected_notes(sources: [Source]) -> List<Event> {
  var expected = List<Event>()
  for same in sources.chunks_by(source => source) {
    for at, source in same {
      if at == 0 or source is :battery | :keeper {
        expected.push(event_of(source))
      } else if "{at + 1}".trim_chars("0") == "1" or at + 1 == same.size {
        expected.push(:repeated(at + 1))
      }
    }
  }

  expected
}

test "the notes are those of a model that sees every line" (bursts: List<(Source, Length)>) {
  sources =
    bursts.flat_map(((source, length)) => List.filled(size_of(length), source)) + [Source.keeper]
  var streak = Streak.new(), found = List<Event>()
  for source in sources {
    event = event_of(source)
    interrupts = source is :battery | :keeper
    found.append(if interrupts { streak.interrupt(event) } else { streak.add_line(event, false) })
  }

  expect found == expected_notes(sources)
}
