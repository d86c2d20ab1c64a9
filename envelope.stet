// The signature, version, length and checksum around a save's contents (FORMAT.md). Every version
// has the same envelope, so that a newer save can be told from a damaged one.

import crc

// Why some bytes were refused.
pub type BadSave = not_a_star_file | newer_version | damaged

BadSave is Shown {
  fn text(self) -> Text {
    match self {
      :not_a_star_file => "this isn't a star file"
      :newer_version => "this star file is from a newer version"
      :damaged => "this star file is damaged"
    }
  }
}

const signature = "STARGRID"
const version = 1

const version_at = 8
const length_at = 12
const contents_at = 20
const checksum_size = 4

// Returns the start of a save. Append its contents, and then seal it.
pub fn begin() -> List<u8> {
  var out = copy signature.bytes
  out.put_le32(version)
  out.put_le64(0)
  out
}

pub fn seal(edit out: List<u8>) {
  require out.size >= contents_at

  out.store_le64(length_at, u64(out.size + checksum_size))
  out.put_le32(crc.crc32(0, out))
}

// Returns the contents of a whole save of this version.
pub fn contents(bytes: [u8]) -> [u8] fails BadSave {
  claim if succeeds { is_intact(bytes) }

  if not bytes.starts_with(signature) { fail :not_a_star_file }

  // A checksum alone would pass one in four billion of the saves that were cut short.
  end = bytes.size - checksum_size
  if end < contents_at or bytes.load_le64(length_at) != bytes.size { fail :damaged }
  if bytes.load_le32(end) != crc.crc32(0, bytes[..end]) { fail :damaged }

  written_by = bytes.load_le32(version_at)
  if written_by > version { fail :newer_version }
  if written_by != version { fail :damaged }

  bytes[contents_at..end]
}

// The claims are written in terms of this definition, which is never compiled.
pub spec fn is_intact(bytes: [u8]) -> Bool {
  bytes.size >= 24
    and bytes.le64(12) is some(length)
    and length == bytes.size
    and bytes.le32(bytes.size - 4) == crc.crc32_of(0, bytes[..bytes.size - 4])
}

// No save is the start of another, so one that's cut short or added to is always refused.
pub proof fn length_is_checked(short: [u8], long: [u8]) {
  require short.is_prefix_of(long), short.size < long.size
  claim not (is_intact(short) and is_intact(long))
}

pub proof fn each_byte_is_checked(bytes: [u8], at: Int, byte: u8) {
  require is_intact(bytes), 0 <= at < bytes.size, byte != bytes[at]
  claim not is_intact(bytes.with_item_at(at, byte))

  end = bytes.size - 4
  if at < end { crc.crc32_shows_change(0, bytes[..end], at, byte) }
}
