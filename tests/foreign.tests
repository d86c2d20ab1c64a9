// Another observatory's program, written from FORMAT.md. It shares no code with the package, and
// writes whatever it's given, sound or not.

import crc
import stargrid { Star }

pub type Entry = region(List<Star>) | color_split(u64) | brightness_split(u64) | raw(List<u8>)

pub data Save {
  capacity: u64,
  stars: u64,
  pages: u64,
  update_reads: u64 = 0,
  color_cuts: List<F64> = [],
  brightness_cuts: List<F64> = [],
  outline: List<Entry>,
}

pub fn Save.bytes(self) -> List<u8> {
  var out = concat(["STARGRID", [u8(1), 0, 0, 0], [u8(0); 8]])
  out.extend(words([@capacity, @stars, @pages]))
  out.extend(words([u64(@color_cuts.size), u64(@brightness_cuts.size), @update_reads]))
  for at in @color_cuts + @brightness_cuts { out.put_le64(at.bits()) }
  for entry in @outline { out.extend(entry.bytes()) }
  out.put_le32(0)
  mended(out)
}

fn Entry.bytes(self) -> List<u8> {
  match self {
    :region(stars) => concat([[u8(0)], u64(stars.size).le_bytes(), [u8(0)], stars.flat_map(whole)])
    :color_split(index) => concat([[u8(1)], index.le_bytes()])
    :brightness_split(index) => concat([[u8(2)], index.le_bytes()])
    :raw(bytes) => bytes
  }
}

pub fn whole(star: Star) -> List<u8> {
  words([u64.wrap(star.id), star.color.bits(), star.brightness.bits()])
}

fn words(numbers: [u64]) -> List<u8> { numbers.flat_map(number => number.le_bytes().list()) }

// Makes the length and the checksum right.
pub fn mended(take bytes: List<u8>) -> List<u8> {
  var out = bytes
  out.store_le64(12, u64(out.size))
  out.store_le32(out.size - 4, crc.crc32(0, out[..out.size - 4]))
  out
}
