// Measurements usually come with a few decimal places, so each is a whole number of ticks, such as
// 1.234 in ticks of 0.001. This converts between the two.
//
// Packed pages (frame.stet) and saves (records.stet) both use it. A change here can change a save's
// bytes, or the stars that an old save gives, so it has to keep to FORMAT.md.

import ./plane { Axis, Star }

// A tick count is an i32, which has room for at most nine places of a number near 1.
pub type Places = u8 where it <= 9

pub const ticks_per_unit: [F64; 10] = [1.0, 1e1, 1e2, 1e3, 1e4, 1e5, 1e6, 1e7, 1e8, 1e9]

pub inline fn value_of(ticks: Int, places: Places) -> F64 { F64(ticks) / ticks_per_unit[places] }

// Adding 1.5 * 2^52 rounds a float to a whole number, and leaves that in its low bits. The answer
// means nothing if it's too large for an i32, which callers find out by converting it back.
pub inline fn nearest_ticks(value: F64, places: Places) -> i32 {
  i32.wrap((value * ticks_per_unit[places] + 6_755_399_441_055_744.0).bits())
}

// This compares bits, since a minus zero has to come back as it was stored.
pub inline fn is_exact(value: F64, places: Places) -> Bool {
  value_of(nearest_ticks(value, places), places).bits() == value.bits()
}

// Returns the fewest places at which the stars are all exact on one axis, as are any other values.
pub inline fn fewest_places(stars: [Star], axis: Axis, others: [F64] = []) -> Places? {
  claim if result is some(places) {
    (every star in stars { is_exact(star.point().on(axis), places) })
      and every value in others { is_exact(value, places) }
  }

  for count in 0..ticks_per_unit.size {
    places = Places(count)
    if others.all(value => is_exact(value, places))
        and stars.all(star => is_exact(star.point().on(axis), places)) {
      return places
    }
  }

  none
}

// No two ticks round to the same float.
pub proof fn values_ascend(a: i32, b: i32, places: Places) {
  claim (a < b) == (value_of(a, places) < value_of(b, places))
  claim (a <= b) == (value_of(a, places) <= value_of(b, places))

  if a < b { prove value_of(a, places) < value_of(b, places) }
  if b < a { prove value_of(b, places) < value_of(a, places) }
}

pub proof fn equal_values(a: F64, b: F64, places: Places) {
  require a == b
  claim nearest_ticks(a, places) == nearest_ticks(b, places)
  claim identical(a + 0.0, b + 0.0)
}

pub proof fn no_minus_zero(ticks: i32, places: Places) {
  claim identical(value_of(ticks, places) + 0.0, value_of(ticks, places))

  values_ascend(ticks, 0, places)
}
