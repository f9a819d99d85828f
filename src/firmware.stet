// The versions of the firmware that runs are counted under.
import ./ending { Cause }

pub const max_version_bytes = 32
pub const max_listed = 4

pub fn is_version(text: Str) -> Bool {
  1 <= text.size <= max_version_bytes and text.bytes.all(byte => byte is '!'..='~')
}

pub type Version = Text where is_version(it)

// What has been counted of a version since it was last put on the list.
pub data Release {
  version: Version,
  last_run: Size,
  // These are in the order of `Cause`. Maps wouldn't be sure to fit in the file.
  causes: [Size; 7] = [0; 7],
}

pub fn Release.count_of(self, cause: Cause) -> Int { @causes[Int(cause)] }

test is_version {
  "1.2"          => true
  "!"            => true
  "~".repeat(32) => true
  "~".repeat(33) => false
  ""             => false
  "1 2"          => false
  "1\t"          => false
  "\u{7f}"       => false
  "é"            => false
}
