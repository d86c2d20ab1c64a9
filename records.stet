// One region's stars, as a save has them (FORMAT.md).

import cursor { Cursor }
import ./envelope { BadSave }
import ./plane { Star }

const whole_form = 0
const whole_size = 24

pub fn put(edit out: List<u8>, stars: [Star]) {
  out.put_le64(u64(stars.size))
  out.push(whole_form)
  for star in stars {
    out.put_le_i64(star.id)
    out.put_le64(star.color.bits())
    out.put_le64(star.brightness.bits())
  }
}

pub fn read(edit input: Cursor) -> List<Star> {
  count = Size.of(input.le64()) else fail BadSave.damaged
  if input.u8() != whole_form { fail BadSave.damaged }

  // Taking the bytes first means that a false count takes no memory.
  bytes = input.bytes(count * whole_size)
  List.filled_by(count, i => whole_star(bytes[i * whole_size..][..whole_size]))
}

fn whole_star(record: [u8]) -> Star {
  require record.size == whole_size

  Star {
    id: Int.wrap(record.load_le64(0)),
    color: F64.from_bits(record.load_le64(8)),
    brightness: F64.from_bits(record.load_le64(16)),
  }
}
