// The one way in which a note file is changed once it exists.
import io

// The blocks already exist, so only the data is synced (fdatasync). A full sync would also commit
// the file system's journal for each note, just for the file's times, and wear out the flash.
pub fn overwrite(file: io.File, offset: Size, contents: [u8]) {
  claim never uses files except [io.File.write_at, Disk.sync]
  claim before io.File.write_at(target, at, written) {
    identical(target, file) and at == offset and written == contents
  }

  // It only returns once a sync that came after the write has succeeded.
  claim if succeeds {
    io.File.write_at returned _ and last Disk.sync returned :done
  }

  claim if succeeds {
    after io.File.write_at returned _ {
      any Disk.sync(handle, _) returned :done { identical(handle, file.handle) }
    }
  }

  file.write_at(offset, contents)
  if Disk.sync(file.handle, false) is :failed(reason) { fail file.error(reason) }
}
