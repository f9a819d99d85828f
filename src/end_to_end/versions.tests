// Counting runs by the version of their firmware.
import exec { Scripts }
import shlex
import server/scenarios { read_file_bytes, run_command }
import ./helpers { outline, run_exiting_with, run_three_releases, with_note_file }

with scenarios

test "a run is counted under the version that its own start was given" {
  with_note_file(() => {
    run_three_releases()
    expect outline() == """
      4 runs counted: 1 orderly, 3 exited
      Firmware 1.2, last in run 2: 2 exited
      Firmware 1.3, last in run 4: 1 orderly, 1 exited

      3 x exited with 1
        firmware: 2 on 1.2, 1 on 1.3
        first: run 1, firmware 1.2
        latest: run 3, firmware 1.3

      1 x orderly shutdown
        firmware: 1 on 1.3
        first: run 4, firmware 1.3

      Not counted until the next start: orderly shutdown
        notes: run 5, firmware 1.4
      """
  })
}

test "four versions are listed, and examples keep the others" {
  with_note_file(() => {
    for version in "A B A C D E B".words() { run_exiting_with(1, "--firmware {version}") }
    run_exiting_with(1)
    run_exiting_with(1, "--firmware F")
    expect outline() == """
      8 runs counted: 8 exited
      Firmware C, last in run 4: 1 exited
      Firmware D, last in run 5: 1 exited
      Firmware E, last in run 6: 1 exited
      Firmware B, last in run 7: 1 exited

      8 x exited with 1
        firmware: 1 on C, 1 on D, 1 on E, 1 on B
        first: run 1, firmware A
        latest: run 8

      Not counted until the next start: exited with 1
        notes: run 9, firmware F
      """
  })
}

test "a wrong version exits with 2, and isn't a run" {
  with_note_file(() => {
    before = read_file_bytes("notes")
    option = "--firmware {shlex.join([each("", "1 2", "é", "1\n", "1".repeat(33))])}"
    refused = run_command(each("run notes {option} echo ran", "record notes {option}"))
    expect refused.exit_code == 2 and refused.stderr.contains("--firmware")
    expect read_file_bytes("notes") == before and Exec.calls.is_empty()
  })
}

test "a valid version is taken as it is, even if it looks like an option" {
  with_note_file(() => {
    version = each("1".repeat(32), "-rc1", "--", "--help", "a=b")
    run_exiting_with(1, each("--firmware {version}", "--firmware={version}"))
    expect outline().ends_with("notes: run 1, firmware {version}")
  })
}

test "whatever fails in a start, no run is put down to another's version" {
  with_note_file(() => {
    run_exiting_with(1, "--firmware old")
    _ = simulate(() => run_command("record notes --firmware new", input: "shutdown\n"))
    _ = run_command("record notes --firmware newest")
    found = outline()
    expect found.contains("Firmware old, last in run 1: 1 ") and found.count("firmware old") == 1
    expect found.contains("first: run 1, firmware old") and not found.contains("Firmware newest")

    is_interrupted = found.contains("while examining")
    has_new = found.starts_with("2 runs") and not is_interrupted
    expect found.contains("Firmware new, last in run 2: 1 ") == has_new
    expect found.contains("run 2, firmware new\n") == has_new
  })
}
