// Lines that come over and over, and are counted.
import server/scenarios { power_loss, run_command, wait }
import ./helpers { Line, headings, noted, record, report_text, start_recording, with_note_file }

with scenarios

fn times(line: Str, count: Size) -> Text { "{line}\n".repeat(count) }

test "a repeated line leaves room for what led up to it, and the next start keeps its counts" {
  with_note_file(() => {
    record("begin sync\nnote lost the phone\n" + times("note retry", 1234))
    record("")
    expect headings()[1] == "1 x unknown (the notes ended with no shutdown mark) during sync"
    expect noted()[..8] == [
      "begin sync",
      "note lost the phone",
      "note retry",
      "10 times in a row",
      "100 times in a row",
      "1000 times in a row",
      "1234 times in a row",
      "end of input",
    ]
    expect run_command("report notes --json").stdout.contains(`"kind":"repeated","count":1234}`)
  })
}

test "a streak's final count is left out if it's 1, or has just been noted" {
  with_note_file(() => {
    record("note a\n" + times("note b", 2) + times("note c", 10) + times("note a", 11))
    expect noted() == [
      "note a", "note b", "2 times in a row", "note c", "10 times in a row", "note a",
      "10 times in a row", "11 times in a row", "end of input",
    ]
  })
}

test "lines are the same if their notes would be, unless they're readings" {
  with_note_file(() => {
    record(
      "note x\n\n  note   x \nnote X\nbattery 50\nbattery 50\nnote X\n"
        + times("5 times in a row", 2)
        + times("shutdown", 3)
    )
    expect headings().last() == "Not counted until the next start: orderly shutdown"
    expect noted() == [
      "note x",
      "2 times in a row",
      "note X",
      "battery 50%, discharging",
      "battery 50%, discharging",
      "note X",
      "unrecognized line: 5 times in a row",
      "2 times in a row",
      "shutdown",
      "3 times in a row",
      "end of input",
    ]
  })
}

test "a line that's cut short may continue a streak" {
  with_note_file(() => {
    long = "x".repeat(48)
    record("{long}1\n{long}2\n{long}")
    expect noted() == ["unrecognized line: {long}", "3 times in a row", "end of input"]
  })
}

test "the keeper's own note ends a streak" {
  with_note_file(() => {
    keeper = start_recording(times("note retry", 3))
    keeper.signal(:term)
    wait(1s)
    keeper.type_text(times("note retry", 2))
    expect keeper.wait_for_exit(10s) == 143
    expect noted() == [
      "note retry",
      "3 times in a row",
      "asked to stop by SIGTERM",
      "note retry",
      "2 times in a row",
      "end of input",
    ]
  })
}

test "if the keeper dies during a streak, the last count that it wrote stands" {
  with_note_file(() => {
    keeper = start_recording(times("note retry", 250))
    if each(false, true) { keeper.signal(:kill) } else { power_loss() }
    wait(1s)
    expect headings().last() == "Not counted until the next start: unknown (the notes just stop)"
    expect noted() == ["note retry", "10 times in a row", "100 times in a row"]
  })
}

test "a repeated line is only counted if it neither begins nor finishes an activity" {
  with_note_file(() => {
    record(times("begin sync", 2) + times("end sync", 4))
    expect noted()
      == ["begin sync", "begin sync", "end sync", "end sync", "3 times in a row", "end of input"]
  })
}

test "a streak changes no activity, even if the keeper dies or the slots are reused" {
  with_note_file(() => {
    (begins, ends) = (each(1, 2, 3), each(0, 1, 2, 3, 12))
    input = times("begin sync", begins) + times("end sync", ends) + each("", Line.chatter.text())
    start_recording(input).signal(:kill)
    record("")
    expect report_text().count("unfinished: sync") == max(begins - ends, 0)
    expect headings()[1].ends_with("during sync") == (begins > ends)
  })
}
