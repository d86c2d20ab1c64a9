import ./plane { bounds_of, is_inside, widened }
import ./tests/helpers { decimal, star }

fn frame_of(stars: [Star]) -> Frame? { Frame.around(stars, bounds_of(stars)) }

test "decimals that lie close together are packed, with their own places on each axis" {
  stars = [star(0, -0.1, 14.0), star(0, 0.14, 11.6), star(0, 0.001, 12.34)]
  frame = frame_of(stars) else panic("they fit")
  expect frame.bounds() == bounds_of(stars)
  expect frame.places == PerAxis { color: 3, brightness: 2 }
}

test "a frame refuses a value that it couldn't give back" {
  odd = each(-0.0, 0.1 + 0.2, 1e-10, 0.241, -0.24, 4_294_967.297, 1e300, F64.nan())
  stars = [star(0, 0.0, 0.0), star(0, 0.001, 0.001)]
  newcomer = each(star(0, odd, 0.0), star(0, 0.0, odd))
  expect frame_of(stars + [newcomer]) is none

  var frame = frame_of(stars) else panic("they fit")
  expect not frame.admit(newcomer.point()) and frame.bounds() == bounds_of(stars)
  expect frame.holds(newcomer.point()) == (odd == 0.0)
}

type TickOffset = Int where 0 <= it <= max_width

fn stars_from(low: i32, places: Places, offsets: [(TickOffset, TickOffset)]) -> List<Star> {
  start = min(Int(low), Int(i32.max_value()) - max_width)
  offsets.map(((x, y)) => star(0, decimal(start + x, places), decimal(start + y, 9 - places)))
}

test "each star comes back from its key, as frames take turns with one decoder" (
  pages: List<(i32, Places, List<(TickOffset, TickOffset)>)>,
) {
  var decoder = Decoder.new()
  for (low, places, offsets) in pages {
    stars = stars_from(low, places, offsets + [(1, 1)])
    frame = frame_of(stars) else panic("they fit")
    decoder.load(frame)
    for one in stars {
      key = frame.key_of(one.point())
      expect frame.holds(one.point()) and frame.point_of(key) == one.point()
      expect decoder.star(0, key) == one
    }
  }
}

test "a frame widens and shrinks to fit its stars, and has the keys that are in a window" (
  low: i32,
  places: Places,
  offsets: List<(TickOffset, TickOffset)>,
  corners: [(TickOffset, TickOffset); 2],
  is_open: Bool,
) {
  // Of two neighboring ticks, at least one needs all the places.
  stars = stars_from(low, places, [(100, 100), (101, 101)] + offsets + corners)
  var frame = frame_of(stars[..2]) else panic("they fit")
  for one in stars { expect frame.admit(one.point()) }
  expect frame.bounds() == bounds_of(stars)

  var window = bounds_of(stars.last_items(2))
  expect frame.shrunk_to(stars.last_items(2).map(one => frame.key_of(one.point()))).bounds()
    == window
  if is_open and window.color.low < window.color.high {
    window.color.low = window.color.low.nextafter(F64.infinity())
    window.color.high = window.color.high.nextafter(-F64.infinity())
  }

  keys = frame.keys_in(window)
  for one in stars {
    expect (keys is some(range) and range.has(frame.key_of(one.point()))) == is_inside(one, window)
  }
}
