// What the keeper asks of Linux about the machine.
import codec
import io
import unix { Process, SignalKind }
import ./ledger { BootId }

// Unlike the date, this never jumps, and unlike the monotonic clock it counts time spent asleep.
pub fn time_since_boot() -> Duration { 1us * (Process.read_clock(:since_boot) / 1000) }

// Returns none if the kernel won't say, as before /proc is mounted. A reboot is then never assumed.
pub fn boot_id() -> BootId? {
  text = io.read_text("/proc/sys/kernel/random/boot_id") catch e {
    Log.line("lastwords: reboots can't be noticed: {e}")
    return none
  }

  id = try codec.from_hex(text.trim().replace("-", ""))
  if id.size != 16 { return none }
  var boot: BootId = [0; 16]
  for index, byte in id { boot[index] = byte }
  boot
}

pub data ProcessStatus { id: Int, ignores_sigpipe: Bool }

// The fields are numbered as in proc(5). The second is a name in brackets, which may hold anything.
fn parse_status(stat: [u8]) -> ProcessStatus? {
  (start, rest) = stat.cut_last(')')
  fields = (try rest).words().list()
  ignored = try fields.get(33 - 3)?.to_int()
  ProcessStatus {
    id: try start.cut(' ').0.to_int(),
    ignores_sigpipe: ((ignored >> (SignalKind.pipe.number - 1)) & 1) == 1,
  }
}

// Returns none if the kernel won't say, as before /proc is mounted.
pub fn own_process() -> ProcessStatus? {
  parse_status(io.read("/proc/self/stat") catch io.Error(_) { return none })
}

test "a process's status is read past any name" {
  (ignored, ignores_sigpipe) = each((0, false), (4096, true), (8191 - 4096, false))
  stat = "27 ({each("main", "a) R (1 ")}) R 26 25 14 {"0 ".repeat(26)}{ignored} 0 0\n"
  expect parse_status(stat) == ProcessStatus { id: 27, ignores_sigpipe }
}
