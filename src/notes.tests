test "each kind of line is read" {
  expect parse("begin sync phone") == :begin("sync phone")
  expect parse("end sync phone\r") == :end("sync phone")
  expect parse("note  retry 3 ") == :remark("retry 3")
  expect parse("battery 0") == :battery(Battery { percent: 0, power: :discharging })
  expect parse("battery 100 charging") == :battery(Battery { percent: 100, power: :charging })
  expect parse("shutdown") == :shutdown
  expect parse(" \r") is none
}

test "a line that makes no sense is kept as it is" {
  line = each("begin", "battery 101", "battery -1", "battery 5 full", "shutdown now", "hello")
  expect parse(line) is some(:unrecognized(text)) and text == line
}

test "a long label is cut between characters" {
  expect parse("note x{"é".repeat(200)}") == :remark("x{"é".repeat(23)}")
  expect parse("begin x{"é".repeat(200)}") == :begin("x{"é".repeat(18)} #a03e1857")
  expect parse("begin {"x".repeat(48)}") == :begin("x".repeat(48))
}

test "a line that was cut off isn't believed" {
  var parser = Parser.new()
  expect parser.feed("begin a\nbattery 1") == [:begin("a")]
  expect parser.finish() == :unrecognized("battery 1")
}

test "an endless line takes no more memory, and the next one is read" {
  var parser = Parser.new()
  expect parser.feed("note {"x".repeat(10_000)}").is_empty()
  expect parser.line.size == max_line_bytes
  expect parser.feed("\nshutdown\n") is [:remark(_), :shutdown]
}

test "a mark or a reading isn't believed if its line was too long to read" {
  var parser = Parser.new()
  expect parser.feed("shutdown{" ".repeat(300)}canceled\n") == [:unrecognized("shutdown")]
  expect parser.feed("{" ".repeat(247)}battery 100\n") == [:unrecognized("battery 1")]
  expect parser.feed("shutdown{" ".repeat(300)}\n") == [:shutdown]
}

test "lines are read the same wherever the chunks end" (noise: List<u8>, position: u16) {
  input = concat(["begin a\n", noise, "\nend a\n"])
  cut = Int(position) % input.size
  var whole = Parser.new(), pieces = Parser.new()
  first = pieces.feed(input[..cut])
  expect first + pieces.feed(input[cut..]) == whole.feed(input)
}

fn label_in(line: [u8]) -> Label? {
  var parser = Parser.new()
  if parser.feed(line) is [:begin(text) | :end(text)] { text } else { none }
}

// The sizes lie around those of a note and of the longest line that's kept.
test "an end matches a begin just if their whole labels are the same" (first: u8, other: u8) {
  second = each(first, other)
  if first.is_space() or second.is_space() { return }
  size = each(7, 37, 38, 47, 48, 49, 249, 250, 251, 252, 600)
  start = "upload {each("x", "é", "a b").repeat(size)}".bytes[..size].map(byte => byte)
  rest = each("", " and the same ending")
  begun = label_in(concat(["begin ", start, [first], rest, "\n"]))
  ended = label_in(concat([each("end ", " end   "), start, [second], rest, each("\n", " \r\n")]))
  expect (begun == ended) == (first == second)
  expect begun is some(text) and text.starts_with("upload ")
  expect label_in(concat(["end ", start, [first], rest, " ".repeat(300), "\n"])) == begun
}

test "no line can pass for a count" {
  expect parse(each("5 times in a row", "repeated 5", "repeated(5)")) is some(:unrecognized(_))
}
