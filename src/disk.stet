// Reads a note file past its bad blocks, and is the one way in which it's changed once it exists.
//
// A bad block can't be read or partly written, but recovers once it's written whole.
import io

pub const block_bytes = 4096
const read_tries = 3

// Returns none if the file ends first.
pub fn read_block(file: io.File, offset: Size) -> List<u8>? {
  claim io.File.read_exact.calls.size <= 3
  claim if fails { io.File.read_exact.calls.size == 3 }

  for _ in 1..read_tries {
    return file.read_exact(offset, block_bytes) catch _ { continue }
  }

  file.read_exact(offset, block_bytes)
}

// `bytes` has zeros in place of the blocks that couldn't be read, and `bad` has their places.
pub data Area { bytes: List<u8>, bad: List<Size> }

// Whether the first `count` bytes are the file's from `offset` on, other than in bad blocks.
spec fn Area.shows(self, contents: [u8], offset: Int, count: Int) -> Bool {
  count <= @bytes.size and every at in 0..count {
    @bad.has(at - at % block_bytes)
      or (0 <= offset + at < contents.size and contents[offset + at] == @bytes[at])
  }
}

// A keeper's writes may land in the middle of a report's read, and the mixture would look damaged.
// So this reads until it gets the same bytes twice running. Returns none if the file ends first.
//
// It reads a block at a time, so that one block's failure doesn't use up another's tries.
pub fn read_area(file: io.File, offset: Size, size: Size) -> Area? {
  require size % block_bytes == 0
  claim never uses files except [files.read]

  // No block that couldn't be read goes unmentioned, and the others have what the file does.
  claim if result is some(area) {
    area.bytes.size == size and area.bad.is_empty() == (read_block never failed)
  }

  claim every contents: List<u8> {
    if result is some(area) and io.holds(file.name, contents) { area.shows(contents, offset, size) }
  }

  var area = Area { bytes: List.filled(size, u8(0)), bad: [] }, is_first_pass = true
  loop {
    var has_changed = is_first_pass
    for index in 0..size / block_bytes {
      at = index * block_bytes
      if area.bad.has(at) { continue }
      found = read_block(file, offset + at) catch _ {
        area.bad.push(at)
        List.filled(block_bytes, u8(0))
      }

      block = try found
      if area.bytes[at..at + block_bytes] != block {
        area.bytes[at..at + block_bytes].copy_from(block)
        has_changed = true
      }
    }

    if not has_changed { return area }
    is_first_pass = false
  }
}

// The blocks already exist, so only the data is synced (fdatasync). A full sync would also commit
// the file system's journal for each note, just for the file's times, and wear out the flash.
pub fn overwrite(file: io.File, offset: Size, contents: [u8]) {
  claim never uses files except [io.File.write_at, Disk.sync]
  claim before io.File.write_at(target, at, written) {
    identical(target, file) and at == offset and written == contents
  }

  // It only returns once a sync that came after the write has succeeded.
  claim if succeeds {
    io.File.write_at returned _ and last Disk.sync returned :done
  }

  claim if succeeds {
    after io.File.write_at returned _ {
      any Disk.sync(handle, _) returned :done { identical(handle, file.handle) }
    }
  }

  file.write_at(offset, contents)
  if Disk.sync(file.handle, false) is :failed(reason) { fail file.error(reason) }
}

// Returns a new handle for writing, as long as the path still names the file that's open.
pub fn reopen(path: Path, open: io.File) -> io.File {
  file = io.open_to_write(path, create: false)
  if not file.stat().is_same_file(open.stat()) { fail file.error(:changed) }
  file
}
