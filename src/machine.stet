// What the keeper asks of Linux about the machine.
import codec
import io
import unix { Process, SignalKind }
import ./ledger { BootId }

// Unlike the date, this never jumps, and unlike the monotonic clock it counts time spent asleep.
pub fn time_since_boot() -> Duration { 1us * (Process.read_clock(:since_boot) / 1000) }

// Returns none if the kernel won't say, as before /proc is mounted. A reboot is then never assumed.
pub fn boot_id() -> BootId? {
  text = io.read_text("/proc/sys/kernel/random/boot_id") catch e {
    Log.line("lastwords: reboots can't be noticed: {e}")
    return none
  }

  id = try codec.from_hex(text.trim().replace("-", ""))
  if id.size != 16 { return none }
  var boot: BootId = [0; 16]
  for index, byte in id { boot[index] = byte }
  boot
}

pub data ProcessStatus { id: Int, group: Int, has_terminal: Bool, ignores_sigpipe: Bool }

// The fields are numbered as in proc(5). The second is a name in brackets, which may hold anything.
fn parse_status(stat: [u8]) -> ProcessStatus? {
  (start, rest) = stat.cut_last(')')
  fields = (try rest).words().list()
  group = try fields.get(5 - 3)?.to_int()
  terminal = try fields.get(7 - 3)?.to_int()
  ignored = try fields.get(33 - 3)?.to_int()
  ProcessStatus {
    id: try start.cut(' ').0.to_int(),
    group,
    has_terminal: terminal != 0,
    ignores_sigpipe: ((ignored >> (SignalKind.pipe.number - 1)) & 1) == 1,
  }
}

// Returns none if the kernel won't say, as before /proc is mounted.
fn read_status(path: Path) -> ProcessStatus? {
  parse_status(io.read(path) catch io.Error(_) { return none })
}

pub fn own_process() -> ProcessStatus? { read_status("/proc/self/stat") }

// Whether the keys of the keeper's terminal, if it has one, signal this process along with it.
pub fn shares_terminal_signals(process_id: Int) -> Bool {
  own_process() is some(keeper)
    and keeper.has_terminal
    and read_status("/proc/{process_id}/stat")?.group == keeper.group
}

test "a process's status is read past any name" {
  (ignored, ignores_sigpipe) = each((0, false), (4096, true), (8191 - 4096, false))
  terminal = each(0, 34816)
  stat = "27 ({each("main", "a) R (1 ")}) R 26 25 14 {terminal} {"0 ".repeat(25)}{ignored} 0 0\n"
  expect parse_status(stat)
    == ProcessStatus { id: 27, group: 25, has_terminal: terminal != 0, ignores_sigpipe }
}
