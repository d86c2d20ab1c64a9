// One region's stars, as a save has them (FORMAT.md). They take 8 bytes each if they're decimals
// that lie close together, and otherwise 24.
//
// The form depends on the stars alone. How a page is packed in memory also depends on its history,
// so saving that would let a reopened file give other bytes.

import cursor { Cursor }
import ./decimals { Places, fewest_places, nearest_ticks, value_of }
import ./envelope { BadSave }
import ./plane { Axis, PerAxis, Star }

const whole_form = 0
const whole_size = 24
const decimal_form = 1
const decimal_size = 8

// Gives each coordinate on one axis as a number of ticks above the lowest.
data Ticks { places: Places, lowest: i32 }

pub fn put(edit out: List<u8>, stars: [Star]) {
  claim (old out).is_prefix_of(out) and out.size <= old out.size + 9 + 24 * stars.size
  claim describes(out[old out.size..], stars)

  out.put_le64(u64(stars.size))
  if decimal_ticks(stars) is some(ticks) {
    out.push(decimal_form)
    put_ticks(edit out, ticks.color)
    put_ticks(edit out, ticks.brightness)
    spec header = out
    for done, star in stars {
      invariant header.is_prefix_of(out) and out.size == header.size + done * decimal_size
      invariant are_decimal(out[header.size..], stars[..done], ticks)

      put_decimal(edit out, star, ticks)
    }
  } else {
    out.push(whole_form)
    spec header = out
    for done, star in stars {
      invariant header.is_prefix_of(out) and out.size == header.size + done * whole_size
      invariant are_whole(out[header.size..], stars[..done])

      put_whole(edit out, star)
    }
  }
}

// This takes the stars' bytes before it makes their list, so a false count takes no memory.
pub fn read(edit input: Cursor) -> List<Star> {
  claim every stars: List<Star> {
    if describes(old input.rest, stars) { succeeds and identical(result, stars) }
  }

  count = Size.of(input.le64()) else fail BadSave.damaged
  form = input.u8()
  if form == whole_form {
    bytes = input.bytes(count * whole_size)
    return List.filled_by(count, i => whole_star(bytes[i * whole_size..][..whole_size]))
  }

  if form != decimal_form { fail BadSave.damaged }

  color = read_ticks(edit input)
  ticks = PerAxis { color, brightness: read_ticks(edit input) }
  bytes = input.bytes(count * decimal_size)
  List.filled_by(count, i => decimal_star(bytes[i * decimal_size..][..decimal_size], ticks))
}

fn put_whole(edit out: List<u8>, star: Star) {
  out.put_le_i64(star.id)
  out.put_le64(star.color.bits())
  out.put_le64(star.brightness.bits())
}

fn whole_star(record: [u8]) -> Star {
  require record.size == whole_size

  Star {
    id: Int.wrap(record.load_le64(0)),
    color: F64.from_bits(record.load_le64(8)),
    brightness: F64.from_bits(record.load_le64(16)),
  }
}

// Returns none if the decimal form would lose anything.
fn decimal_ticks(stars: [Star]) -> PerAxis<Ticks>? {
  claim if result is some(ticks) {
    stars.size > 0 and every star in stars {
      ticks.color.gives_back(star.color) and ticks.brightness.gives_back(star.brightness)
    }
  }

  if stars.is_empty() or stars.any(star => u32.of(star.id) is none) { return none }

  color = try ticks_on(:color, stars)
  PerAxis { color, brightness: try ticks_on(:brightness, stars) }
}

fn ticks_on(axis: Axis, stars: [Star]) -> Ticks? {
  claim if result is some(ticks) {
    every star in stars { ticks.gives_back(star.point().on(axis)) }
  }

  places = try fewest_places(stars, axis)
  var lowest = i32.max_value(), highest = i32.min_value()
  for done, star in stars {
    invariant every earlier in stars[..done] {
      lowest <= nearest_ticks(earlier.point().on(axis), places) <= highest
    }

    at = nearest_ticks(star.point().on(axis), places)
    (lowest, highest) = (min(lowest, at), max(highest, at))
  }

  if Int(highest) - lowest <= u16.max_value() { Ticks { places, lowest } } else { none }
}

fn put_ticks(edit out: List<u8>, ticks: Ticks) {
  out.push(ticks.places)
  out.put_le32(u32.wrap(ticks.lowest))
}

fn read_ticks(edit input: Cursor) -> Ticks {
  places = Places.of(input.u8()) else fail BadSave.damaged
  Ticks { places, lowest: i32.wrap(input.le32()) }
}

fn put_decimal(edit out: List<u8>, star: Star, ticks: PerAxis<Ticks>) {
  out.put_le32(u32(star.id))
  out.put_le16(ticks.color.steps_to(star.color))
  out.put_le16(ticks.brightness.steps_to(star.brightness))
}

fn decimal_star(record: [u8], ticks: PerAxis<Ticks>) -> Star {
  require record.size == decimal_size

  Star {
    id: record.load_le32(0),
    color: ticks.color.value(record.load_le16(4)),
    brightness: ticks.brightness.value(record.load_le16(6)),
  }
}

fn Ticks.steps_to(self, value: F64) -> u16 { u16(Int(nearest_ticks(value, @places)) - @lowest) }

fn Ticks.value(self, steps: u16) -> F64 { value_of(Int(@lowest) + steps, @places) }

// The claims above are written in terms of these definitions, which are never compiled.

spec fn Ticks.gives_back(self, value: F64) -> Bool {
  steps = Int(nearest_ticks(value, @places)) - @lowest
  0 <= steps <= 0xffff and identical(@value(u16(steps)), value)
}

// Whether some bytes begin with these stars.
spec fn describes(bytes: [u8], stars: [Star]) -> Bool {
  if bytes.size < 9 or bytes[..8].load_le64(0) != stars.size { return false }
  if bytes[8] == whole_form { return are_whole(bytes[9..], stars) }
  if bytes[8] != decimal_form or bytes.size < 19 or bytes[9] > 9 or bytes[14] > 9 { return false }

  color = Ticks { places: Places(bytes[9]), lowest: i32.wrap(bytes[10..14].load_le32(0)) }
  brightness = Ticks { places: Places(bytes[14]), lowest: i32.wrap(bytes[15..19].load_le32(0)) }
  are_decimal(bytes[19..], stars, PerAxis { color, brightness })
}

spec fn are_whole(bytes: [u8], stars: [Star]) -> Bool {
  bytes.size >= stars.size * whole_size and every i, star in stars {
    identical(whole_star(bytes[i * whole_size..][..whole_size]), star)
  }
}

spec fn are_decimal(bytes: [u8], stars: [Star], ticks: PerAxis<Ticks>) -> Bool {
  bytes.size >= stars.size * decimal_size and every i, star in stars {
    identical(decimal_star(bytes[i * decimal_size..][..decimal_size], ticks), star)
  }
}
