// These tests run the real main on a simulated machine.
import server/scenarios { CommandResult, read_file_bytes, run_command, write_file }

with scenarios

fn with_machine(scene: fn()) { scenarios.run(main, autostart: false, scene) }

test "init reserves the space, and never replaces a file" {
  with_machine(() => {
    expect run_command("init notes") == CommandResult { stdout: "reserved 106496 bytes\n" }
    before = read_file_bytes("notes")
    expect before?.size == 106_496
    expect run_command("init notes --slots 16").exit_code == 125
    expect read_file_bytes("notes") == before
    expect run_command("init other --slots 15").exit_code == 2
  })
}

test "report reads a new file, and refuses any other kind" {
  with_machine(() => {
    _ = run_command("init notes")
    expect run_command("report notes") == CommandResult { stdout: "0 runs counted\n" }
    write_file("letter", "hello")
    expect run_command("report letter")
      == CommandResult { exit_code: 125, stderr: "lastwords: \"letter\": it isn't a note file\n" }
    expect run_command("report missing").exit_code == 125
  })
}
