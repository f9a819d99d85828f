// The simulated machines on which the tests in end_to_end/ run the real main.
import unix { Process }
import server/scenarios
import ./worn_disk { WornDisk }

with scenarios

pub fn with_machine(scene: fn()) { scenarios.run(main, autostart: false, scene) }

// The file "bad" lists the blocks that are bad when a command begins.
fn main_on_worn_disk() -> u8 {
  listed = io.read_text("bad") catch e { panic("{e}") }
  with Disk = WornDisk { bad: listed.words().filter_map(word => word.to_int()) } { main() }
}

pub fn with_worn_machine(scene: fn()) { scenarios.run(main_on_worn_disk, autostart: false, scene) }

// In sleep, only the date and the time since boot go on. So this takes the second from the first,
// and moving the date is a sleep.
type SleepyMachine {}

SleepyMachine is Process {
  fn read_clock(self, _which: unix.SystemClock) -> Int { Clock.now().micros() * 1000 }

  forward pid,
    user,
    group,
    identity,
    groups,
    is_alive,
    resource_limit,
    priority,
    host_name,
    program_name,
    program_path,
    system,
    uname,
    cpu_count,
    cpus,
    resource_usage
}

fn main_on_sleepy_machine() -> u8 {
  with Process = SleepyMachine {} { main() }
}

pub fn with_sleepy_machine(scene: fn()) {
  scenarios.run(main_on_sleepy_machine, autostart: false, scene)
}
