// The bytes of a note file that commands lock, to keep out of each other's way.
//
// The kernel drops these locks however a command ends, and a report can ask about one without ever
// making a start wait, which it couldn't with an flock.
import error
import io
import tasks

// A keeper holds this byte to keep other keepers out. It also holds the one at its run's number, to
// show that the run is going.
const keeper_byte = 0

// Whoever changes the counts holds this byte, which is past any run's, from the load to the last
// save.
const turn_byte = 1 << 60
const turn_poll_interval = 2ms

fn lock_byte(file: io.File, offset: Size) {
  match Disk.lock(file.handle, offset, 1, :exclusive) {
    :done => {}
    :failed(:busy) => fail error.other("{file.name}: another keeper is using it")
    :failed(reason) => fail file.error(reason)
  }
}

pub fn become_keeper(file: io.File) { lock_byte(file, keeper_byte) }

pub fn mark_running(file: io.File, run: Size) { lock_byte(file, run) }

pub fn is_running(file: io.File, run: Size) -> Bool {
  match Disk.is_locked(file.handle, run, 1) {
    :locked => true
    :unlocked => false
    :failed(reason) => fail file.error(reason)
  }
}

pub fn wait_for_turn(file: io.File) {
  claim if succeeds {
    last Disk.lock(_, at, _, mode) returned :done and at == turn_byte and mode is :exclusive
  }

  loop {
    match Disk.lock(file.handle, turn_byte, 1, :exclusive) {
      :done => return
      :failed(:busy) => if tasks.sleep(turn_poll_interval) is not :woke { fail file.error(:busy) }
      :failed(reason) => fail file.error(reason)
    }
  }
}

pub fn end_turn(file: io.File) {
  if Disk.lock(file.handle, turn_byte, 1, :unlock) is :failed(reason) { fail file.error(reason) }
}
