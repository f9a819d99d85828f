// These tests run `supervise` on a simulated machine whose disk is slow.
import exec { Script, Scripts }
import server/scenarios { set_disk_fault, start_command, wait, write_file }
import ./ending { Ending }
import ./note_file { Settings }
import ./snapshot

with scenarios

const sync_time = 10ms

// A simulated child can't write to descriptor 3, so this puts its lines in the pipe for it.
fn keeper_main() -> u8 {
  sockets.receive_signals(forwarded, signals => {
    note_file.create("notes", Settings { slots: 16, examples: 8, low_battery: 5 })
    :ok(pipe, notes_end) = Exec.pipe() else panic("no pipe")
    _ = Net.write(notes_end, io.read("lines"))
    :started(child) = spawn(exec.any_program("tracker"), notes_end) else panic("no child")
    var supervisor = Supervisor { run: session.start("notes", none), child }
    supervisor.supervise(pipe, signals)
  }) catch e {
    panic("{e}")
  }
}

test "a request to stop that comes after the program has quit doesn't make that orderly" {
  scenarios.run(keeper_main, autostart: false, () => {
    Exec.register("tracker", Script {})
    write_file("lines", "note tick\n".repeat(500))
    set_disk_fault(:slow(sync_time))
    keeper = start_command("")
    wait(4s)
    keeper.signal(:term)
    expect keeper.wait_for_exit(1m) == 0
    expect snapshot.read("notes").uncounted?.ending == :exited(0)
  })
}
