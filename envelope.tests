fn sealed(inside: [u8], written_by: u32 = version) -> List<u8> {
  var out = begin()
  out.store_le32(version_at, written_by)
  out.extend(inside)
  seal(edit out)
  out
}

test "the contents come back as they were sealed" (inside: List<u8>) {
  expect contents(sealed(inside)) == inside
}

test "a save that's cut short or added to is refused" (inside: List<u8>, extra: u8) {
  bytes = sealed(inside)
  for size in 0..8 { expect contents(bytes[..size]) fails :not_a_star_file }
  for size in 8..bytes.size { expect contents(bytes[..size]) fails :damaged }
  expect contents(bytes + [extra]) fails :damaged
}

test "a save that's added to is refused, even if it ends in a right checksum" {
  var bytes = sealed("stars")
  bytes.put_le32(crc.crc32(0, bytes))
  expect contents(bytes) fails :damaged
}

test "a higher version is newer only if its checksum is right" {
  expect contents(sealed("stars", each(u32(2), u32.max_value()))) fails :newer_version
  expect contents(sealed("stars", 0)) fails :damaged

  var bytes = sealed("stars")
  bytes[version_at] += 1
  expect contents(bytes) fails :damaged
}

test "each reason can be shown" {
  expect BadSave.all.map(reason => "{reason}") == [
    "this isn't a star file",
    "this star file is from a newer version",
    "this star file is damaged",
  ]
}
