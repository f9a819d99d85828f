// Why the order of writes that `load` and `save` claim never risks both copies.
//
// This is about a model of the disk, which assumes three things. A write harms only its own copy. A
// torn copy fails its checksum. A copy whose sync has succeeded stays as it is until it's written.
part of mirror

// `stamp` is what a read finds now, or none if the copy is damaged. Unless it's synced, the disk
// may hold anything else.
type CopyState { stamp: u64?, is_synced: Bool }
type DiskState { left: CopyState, right: CopyState }

spec fn DiskState.at(self, side: Side) -> CopyState {
  if side is :left { @left } else { @right }
}

spec fn CopyState.is_sound(self) -> Bool { @is_synced and @stamp is not none }

// One copy is sound. If the other isn't, a new process can tell which is which, since that one
// reads back as damaged or as newer.
spec fn DiskState.is_safe(self) -> Bool {
  is_safe_pair(@left, @right) or is_safe_pair(@right, @left)
}

spec fn is_safe_pair(sound: CopyState, other: CopyState) -> Bool {
  sound.is_synced
    and sound.stamp is some(trusted)
    and (other.is_synced or other.stamp is none or (other.stamp else 0) > trusted)
}

// A write that fails, or whose process is killed, may have changed nothing, a part or all of it.
spec fn is_write(was: DiskState, now: DiskState, side: Side, stamp: Int, is_done: Bool) -> Bool {
  written = now.at(side)
  has_stamp = written.stamp is some(found) and found == stamp
  now.at(side.other()) == was.at(side.other())
    and if is_done {
      has_stamp and written.is_synced
    } else {
      written == was.at(side) or written.stamp is none or has_stamp
    }
}

pub proof fn a_first_write_keeps_a_sound_copy(copies: Mirror, start: DiskState, end: DiskState) {
  require start.is_safe(), copies.follows(start.left.stamp, start.right.stamp)
  require is_write(start, end, copies.suspect, copies.stamp + 1, false)

  claim end.is_safe()
}

// If the save finishes, both copies are sound, and the mirror that it leaves suits them.
pub proof fn a_second_write_keeps_a_sound_copy(
  copies: Mirror,
  start: DiskState,
  halfway: DiskState,
  end: DiskState,
  is_done: Bool,
) {
  require start.is_safe(), copies.follows(start.left.stamp, start.right.stamp)
  require is_write(start, halfway, copies.suspect, copies.stamp + 1, true)
  require is_write(halfway, end, copies.suspect.other(), copies.stamp + 2, is_done)

  claim halfway.is_safe() and end.is_safe()
  claim if is_done {
    end.left.is_sound() and end.right.is_sound() and every next: Mirror {
      if next.stamp == copies.stamp + 2 and next.suspect != copies.suspect {
        next.follows(end.left.stamp, end.right.stamp)
      }
    }
  }
}

// After a power cut, or once the cache has been dropped, a read finds what the disk really has.
pub proof fn a_power_cut_keeps_a_sound_copy(was: DiskState, now: DiskState) {
  require was.is_safe(), now.left.is_synced, now.right.is_synced
  require not was.left.is_synced or now.left == was.left
  require not was.right.is_synced or now.right == was.right

  claim now.is_safe()
}

// The model's finished write is the real one: it reads back with its stamp, and its value too.
pub proof fn a_copy_reads_back(stamp: u64, value: [u8], area: [u8]) {
  claim if encode(stamp, value) returns written and written.is_prefix_of(area) {
    decode(area) is some(found) and found.stamp == stamp and found.value == value
  }
}
