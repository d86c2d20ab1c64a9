// One region's stars, as a save has them (FORMAT.md).

import ./plane { Star }

const whole_form = 0

pub fn put(edit out: List<u8>, stars: [Star]) {
  out.put_le64(u64(stars.size))
  out.push(whole_form)
  for star in stars {
    out.put_le_i64(star.id)
    out.put_le64(star.color.bits())
    out.put_le64(star.brightness.bits())
  }
}
