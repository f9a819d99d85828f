// Keeps one value in two copies inside a file, and replaces it in place without ever risking both.
//
// A save writes and syncs one copy, and then the other, so that either may rot afterwards. Each
// write has a higher stamp than the last, and a reader takes the intact copy with the highest.
//
// The copy that was written last can't be trusted, even if it reads back: after a failed sync,
// Linux goes on serving bytes that never reached the disk. So a save always begins with that one,
// and the other is only touched once this process has seen a sync succeed.
//
// Each copy is followed by a spare of the file's header. It's outside the copy's frame, so a
// release that knows of no spare header still reads the copy.
import io
import ./disk { block_bytes }
import ./frame

part proofs/mirror

const stamp_bytes = 8
pub const overhead = frame.overhead + stamp_bytes

// The copies are side by side, from `offset`. `suspect` is the one to write first.
pub type Mirror {
  pub readonly offset: Size,
  pub readonly copy_bytes: Size,
  pub readonly spare_header: List<u8>,
  stamp: u64,
  suspect: Side,
  has_bad_block: Bool,  // If so, the next save writes the copies to their ends, to mend it.
}

type Side = left | right

fn Side.other(self) -> Side {
  claim result != self

  if self is :left { :right } else { :left }
}

type StampedValue { stamp: u64, value: [u8] }

fn encode(stamp: u64, value: [u8]) -> List<u8> { frame.seal(concat([stamp.le_bytes(), value])) }

fn decode(area: [u8]) -> StampedValue? {
  payload = try frame.open(area)
  StampedValue { stamp: try payload.le64(0), value: payload[stamp_bytes..] }
}

// Returns both copies for a new file.
pub fn initial(value: [u8], spare_header: [u8], copy_bytes: Size) -> List<u8> {
  claim result.size == 2 * copy_bytes

  frame.padded(encode(0, value) + spare_header, copy_bytes)
    + frame.padded(encode(1, value) + spare_header, copy_bytes)
}

// Returns all that follows each intact copy, which begins with its spare header if it has one.
pub fn spare_headers(copies: [u8]) -> List<List<u8>> {
  [copies[..copies.size / 2], copies[copies.size / 2..]].filter_map(area => {
    copy area[overhead + (try decode(area)).value.size..]
  })
}

// Whether this mirror suits copies that read back with these stamps, or none for a damaged one.
spec fn Mirror.follows(self, left: u64?, right: u64?) -> Bool {
  (first, second) = if @suspect is :left { (left, right) } else { (right, left) }
  second is some(spared) and spared <= (first else spared) <= @stamp
}

spec fn Mirror.offset_of(self, side: Side) -> Int {
  if side is :left { @offset } else { @offset + @copy_bytes }
}

// Reads the copies that were found at `offset`. Returns none if neither is intact.
pub fn load(
  copies: [u8],
  offset: Size,
  spare_header: [u8],
  has_bad_block: Bool = false,
) -> (Mirror, List<u8>)? {
  spec on_left = decode(copies[..copies.size / 2])
  spec on_right = decode(copies[copies.size / 2..])

  claim if result is some((loaded, _)) {
    loaded.offset == offset
      and loaded.copy_bytes == copies.size / 2
      and loaded.spare_header == spare_header
  }

  // The value is that of the intact copy with the highest stamp, if there is one.
  claim (result is none) == (on_left is none and on_right is none)
  claim if result is some((loaded, value)) {
    [on_left, on_right].any(found => found?.stamp == loaded.stamp and found?.value == value)
      and [on_left, on_right].all(found => (found?.stamp else 0) <= loaded.stamp)
  }

  // The copy to write first is the damaged one, or else the one that was written last.
  claim if result is some((loaded, _)) { loaded.follows(on_left?.stamp, on_right?.stamp) }

  copy_bytes = copies.size / 2
  (newest, suspect) = match (decode(copies[..copy_bytes]), decode(copies[copy_bytes..])) {
    (some(left), some(right)) if left.stamp > right.stamp => (left, Side.left)
    (some(_), some(right)) => (right, Side.right)
    (some(left), none) => (left, Side.right)
    (none, some(right)) => (right, Side.left)
    (none, none) => return none
  }

  (
    Mirror { offset, copy_bytes, spare_header, stamp: newest.stamp, suspect, has_bad_block },
    copy newest.value,
  )
}

// If this fails, the file has the old value or the new one.
pub fn Mirror.save(edit self, file: io.File, value: [u8]) {
  require value.size + overhead + @spare_header.size <= @copy_bytes, @copy_bytes % block_bytes == 0

  claim @offset == old @offset
    and @copy_bytes == old @copy_bytes
    and @spare_header == old @spare_header
  claim before disk.overwrite(_, _, contents) {
    contents.size <= old @copy_bytes and contents.size % block_bytes == 0
  }

  claim before disk.overwrite(_, _, contents) {
    if old @has_bad_block { contents.size == old @copy_bytes }
  }

  // The suspect copy is written first, and the other only once that has been synced.
  claim before disk.overwrite(target, at, contents) {
    identical(target, file)
      and if disk.overwrite never called {
        at == (old self).offset_of(old @suspect)
          and (encode(old @stamp + 1, value) + old @spare_header).is_prefix_of(contents)
      } else {
        disk.overwrite.calls.size == 1
          and last disk.overwrite returned _
          and at == (old self).offset_of((old @suspect).other())
          and (encode(old @stamp + 2, value) + old @spare_header).is_prefix_of(contents)
      }
  }

  // A save that succeeds is in both copies, and the next will begin with the newer one.
  claim if succeeds {
    disk.overwrite.calls.size == 2
      and disk.overwrite never failed
      and @stamp == old @stamp + 2
      and @suspect != old @suspect
  }

  @write_suspect(file, value)
  @suspect = @suspect.other()
  @write_suspect(file, value)
  @has_bad_block = false
}

fn Mirror.write_suspect(edit self, file: io.File, value: [u8]) {
  @stamp += 1
  encoded = encode(@stamp, value) + @spare_header
  size = if @has_bad_block { @copy_bytes } else { encoded.size.round_up(block_bytes) }
  disk.overwrite(file, @offset + Int(@suspect) * @copy_bytes, frame.padded(encoded, size))
}
