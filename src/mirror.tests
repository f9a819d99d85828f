import system { FakeDisk }

with Fs, Disk, FileInfo, FileControl = FakeDisk.new()

const test_copy_bytes = 8192

// A value spans two blocks, so that a write of it can be torn.
fn value_of(number: u8) -> List<u8> { List.filled(6000, number) }

fn create_copies() {
  io.save("file", initial(value_of(0), "end", test_copy_bytes))
}

fn reopen() -> (Mirror, List<u8>) {
  load(io.read("file"), 0, "end") else panic("both copies are lost")
}

fn save_value(number: u8) {
  var copies = reopen().0
  copies.save(io.open_to_write("file", create: false), value_of(number))
}

test "either copy may rot after a save" {
  create_copies()
  saves = each(0..4)
  for number in 1..=saves { save_value(u8(number)) }
  io.open_to_write("file").write_at(each(0, 20, 8192, 9000), "rot")
  expect reopen().1 == value_of(u8(saves))

  save_value(9)
  expect reopen().1 == value_of(9)
}

test "with both copies damaged there's no value" {
  var copies = initial(value_of(0), "end", test_copy_bytes)
  copies[100] ^= 1
  copies[test_copy_bytes + 100] ^= 1
  expect load(copies, 0, "end") is none
}

// A save makes four changes, so the last of these counts lets it finish.
type Changes = Int where 0 <= it <= 4

type Fault =
  | failure(after: Changes)
  | failure_and_eviction(after: Changes)
  | power_cut(after: Changes, seed: u8)

// Tries a save under each fault in turn. The value may never go back past one that was saved.
fn survive(faults: [Fault]) {
  create_copies()
  Disk.garbles_torn_writes = true
  var saved: u8 = 0
  for index, fault in faults {
    attempt = u8(index + 1)
    match fault {
      :failure(after) | :failure_and_eviction(after) => Disk.failing_changes = [after]
      :power_cut(after, _) => Disk.power_loss_after = after
    }

    {
      save_value(attempt)
      saved = attempt
    } catch _ {}

    Disk.failing_changes = []
    if fault is :power_cut(_, seed) { Disk.restart(seed) }
    if fault is :failure_and_eviction(_) { Disk.drop_cache() }
    found = reopen().1
    expect found == value_of(found[0]) and saved <= found[0] <= attempt
  }
}

test "a failed write or sync, and then a power cut in the next save, lose nothing" {
  survive([:failure(each(0..=4)), :power_cut(each(0..=4), u8(each(0..10)))])
}

// The second save seems to mend the torn copy, so the third is tempted to overwrite the good one.
test "a failed sync between two power cuts loses nothing" {
  survive([:power_cut(1, u8(each(0..10))), :failure(1), :power_cut(1, u8(each(0..10)))])
}

type Faults = List<Fault> where it.size <= 12

test "no series of faults loses a saved value" (faults: Faults) { survive(faults) }
