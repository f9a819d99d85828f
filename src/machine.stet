// What the keeper asks of Linux about the machine.
import codec
import io
import unix { Process }
import ./ledger { BootId }

// Unlike the date, this never jumps, and unlike the monotonic clock it counts time spent asleep.
pub fn time_since_boot() -> Duration { 1us * (Process.read_clock(:since_boot) / 1000) }

// Returns none if the kernel won't say, as before /proc is mounted. A reboot is then never assumed.
pub fn boot_id() -> BootId? {
  text = io.read_text("/proc/sys/kernel/random/boot_id") catch e {
    Log.line("lastwords: reboots can't be noticed: {e}")
    return none
  }

  id = try codec.from_hex(text.trim().replace("-", ""))
  if id.size != 16 { return none }
  var boot: BootId = [0; 16]
  for index, byte in id { boot[index] = byte }
  boot
}
