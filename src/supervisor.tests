// These tests run `supervise` on a simulated machine whose disk is slow.
import exec { Script, Scripts }
import io
import server/scenarios { set_disk_fault, start_command, wait, write_file }
import ./ending { Ending }
import ./fixtures { create_note_file }
import ./snapshot

with scenarios

const sync_time = 10ms
const grace = 100ms

// A simulated child can't write to descriptor 3, so this puts its lines in the pipe for it.
fn keeper_main() -> u8 {
  sockets.receive_signals(forwarded, signals => {
    create_note_file()
    :ok(pipe, notes_end) = Exec.pipe() else panic("no pipe")
    _ = Net.write(notes_end, io.read("lines"))
    launch = launcher.start("tracker", [], pipe, notes_end)
    expect launch is :running(_)
    supervise(session.start(Setup { path: "notes" }), launch, grace, [], signals)
  }) catch e {
    panic("{e}")
  }
}

// No line is like the one before it, so each waits for the disk.
fn flood(line_count: Size) -> Text {
  List.filled_by(line_count, at => "note {at.zero_pad(4)}\n").join("")
}

// Returns the verdict on a program that exits with 0 after `lifetime`, unless it's stopped first.
fn verdict(
  line_count: Size,
  lifetime: Duration,
  signaled_at: Duration,
  is_stubborn: Bool = false,
) -> Ending? {
  var found: Ending? = none
  scenarios.run(keeper_main, autostart: false, () => {
    Exec.register("tracker", Script { steps: [:sleep(lifetime)], ignores_signals: is_stubborn })
    write_file("lines", flood(line_count))
    set_disk_fault(:slow(sync_time))
    keeper = start_command("")
    wait(signaled_at)
    keeper.signal(:term)
    expect keeper.wait_for_exit(1m) is not none
    found = snapshot.read("notes").uncounted?.ending
  })

  found
}

test "a request to stop that comes after the program has quit doesn't make that orderly" {
  expect verdict(500, 0s, signaled_at: 4s) == :exited(0)
}

// The keeper doesn't look up while it writes the notes of one read, so it can't tell the order of
// an exit and a signal that both come in that time.
const longest_read = sync_time * (session.chunk_bytes / "note 0000\n".size + 10)

test "an exit is orderly only if the request came first, however far behind the keeper is" {
  line_count = each(0, 50, 200, 600)
  earlier = each(200ms, 700ms, 1.5s, 3s)
  later = earlier + each(10ms, 500ms, 2s)
  expect verdict(line_count, later, signaled_at: earlier) == :orderly
  expect verdict(line_count, earlier, signaled_at: later + longest_read) == :exited(0)
}

// A request that comes during the first read's notes is noted and passed on after the second's.
// Here the program's lifetime also takes in the five syncs of the keeper's start.
const passed_on_at = sync_time * (5 + 2 * session.chunk_bytes / "note 0000\n".size + 1)

test "a backlog neither uses up the grace nor stretches it" {
  line_count = each(205, 300, 1000)
  expect verdict(line_count, passed_on_at + grace - 30ms, 500ms, is_stubborn: true) == :orderly
  expect verdict(line_count, passed_on_at + grace + 30ms, 500ms, is_stubborn: true) == :exited(0)
}
