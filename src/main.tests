// These tests run the real main on a simulated machine.
import server/scenarios { CommandResult, read_file_bytes, run_command }

with scenarios

fn with_machine(scene: fn()) { scenarios.run(main, autostart: false, scene) }

test "init reserves the space, and never replaces a file" {
  with_machine(() => {
    expect run_command("init notes") == CommandResult { stdout: "reserved 106496 bytes\n" }
    before = read_file_bytes("notes")
    expect before?.size == 106_496
    expect run_command("init notes --slots 16").exit_code == 125
    expect read_file_bytes("notes") == before
    expect run_command("init other --slots 15").exit_code == 2
  })
}
