// Wraps bytes in a checksum and a length, so that a torn or rotten write is never read as data.
import crc

pub const overhead = 8

pub fn seal(payload: [u8]) -> List<u8> {
  claim result.size == payload.size + overhead

  checked = concat([u32(payload.size).le_bytes(), payload])
  concat([crc.crc32c(0, checked).le_bytes(), checked])
}

// Returns the payload of the frame that the area begins with, or none if it isn't intact.
pub fn open(area: [u8]) -> [u8]? {
  checked = try area.slice(4, overhead + Int(try area.le32(4)))
  if area.le32(0) == crc.crc32c(0, checked) { checked[4..] } else { none }
}

// A frame reads back, whatever an older and longer one has left after it.
pub proof fn reads_back(payload: [u8], area: [u8]) {
  claim if seal(payload) returns sealed and sealed.is_prefix_of(area) { open(area) == payload }
}

// Fills the rest of an area with zeros.
pub fn padded(take contents: List<u8>, area_bytes: Size) -> List<u8> {
  require contents.size <= area_bytes
  claim result.size == area_bytes

  contents.grow_to(area_bytes, 0)
  contents
}

test "a frame reads back" (payload: List<u8>) {
  expect open(padded(seal(payload), payload.size + 20)) == payload
}

test "a frame with any bit flipped doesn't read back" {
  var damaged = seal("last words")
  damaged[each(0..18)] ^= u8(1) << each(0..8)
  expect open(damaged) is none
}

test "blank and erased storage aren't frames" {
  expect open(List.filled(128, each(u8(0), 0xff))) is none
}
