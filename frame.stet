// Packs the coordinates of a page's stars into 16 bits each, where that loses nothing.
//
// Measurements usually come with a few decimal places, so each is a whole number of ticks, such as
// 1.234 in ticks of 0.001. A page's stars lie close together, so if its bounds are known, the low
// byte of that number is enough to tell which it is.

import ./plane { PerAxis, Point, Range, Star, Window }

// A tick count is an i32, which has room for at most nine places of a number near 1.
type Places = u8 where it <= 9

const ticks_per_unit: [F64; 10] = [1.0, 1e1, 1e2, 1e3, 1e4, 1e5, 1e6, 1e7, 1e8, 1e9]

// A Decoder fills its table in runs of this many ticks. A frame is narrow enough that the runs at
// its two ends never need the same entries.
const run = 16
const max_width = 256 - run

// A point's low byte of ticks in color, with that in brightness above it.
pub type Key = u16

// A page's bounds, which on each axis run from `low` to `low + width` ticks.
pub type Frame { low: PerAxis<i32>, width: PerAxis<u8>, places: PerAxis<Places> }

inline fn value_of(ticks: Int, places: Places) -> F64 { F64(ticks) / ticks_per_unit[places] }

// Adding 1.5 * 2^52 rounds a float to a whole number, and leaves that in its low bits. The answer
// means nothing if it's too large for an i32, which callers find out by converting it back.
inline fn nearest_ticks(value: F64, places: Places) -> i32 {
  i32.wrap((value * ticks_per_unit[places] + 6_755_399_441_055_744.0).bits())
}

// This compares bits, since a minus zero has to come back as it was stored.
inline fn is_exact(value: F64, places: Places) -> Bool {
  value_of(nearest_ticks(value, places), places).bits() == value.bits()
}

inline fn key_from(color: i32, brightness: i32) -> Key {
  u16(u8.wrap(color)) | u16(u8.wrap(brightness)) << 8
}

// Returns a frame that has these bounds and can hold each of the stars, which lie within them.
pub fn Frame.around(stars: [Star], bounds: Window) -> Frame? {
  color = try fit(bounds.color, stars, star => star.color)
  brightness = try fit(bounds.brightness, stars, star => star.brightness)
  Frame {
    low: PerAxis { color: color.low, brightness: brightness.low },
    width: PerAxis { color: color.width, brightness: brightness.width },
    places: PerAxis { color: color.places, brightness: brightness.places },
  }
}

// One axis of a frame.
data Fit { low: i32, width: u8, places: Places }

// Uses the fewest places that will do. A value that's exact with fewer is exact with those too,
// because it's between the two ends, so its ticks fit as well.
fn fit(range: Range, stars: [Star], coordinate: fn(Star) -> F64) -> Fit? {
  var places = try places_for(range.high, try places_for(range.low, 0))
  for star in stars { places = try places_for(coordinate(star), places) }
  if not (is_exact(range.low, places) and is_exact(range.high, places)) { return none }

  low = nearest_ticks(range.low, places)
  width = Int(nearest_ticks(range.high, places)) - low
  if width > max_width { none } else { Fit { low, width: u8(width), places } }
}

inline fn places_for(value: F64, at_least: Places) -> Places? {
  var places = at_least
  while not is_exact(value, places) { places = try Places.of(places + 1) }
  places
}

pub inline fn Frame.bounds(self) -> Window {
  Window {
    color: range_of(@low.color, @width.color, @places.color),
    brightness: range_of(@low.brightness, @width.brightness, @places.brightness),
  }
}

inline fn range_of(low: i32, width: u8, places: Places) -> Range {
  Range { low: value_of(low, places), high: value_of(Int(low) + width, places) }
}

// Returns the key of a point that the frame is known to hold.
pub inline fn Frame.key_of(self, point: Point) -> Key {
  key_from(
    nearest_ticks(point.color, @places.color),
    nearest_ticks(point.brightness, @places.brightness),
  )
}

// Whether a star of this frame could be at a point. Here minus zero is zero.
pub inline fn Frame.holds(self, point: Point) -> Bool {
  is_on_tick(point.color, @low.color, @width.color, @places.color)
    & is_on_tick(point.brightness, @low.brightness, @width.brightness, @places.brightness)
}

inline fn is_on_tick(value: F64, low: i32, width: u8, places: Places) -> Bool {
  ticks = nearest_ticks(value, places)
  (value_of(ticks, places) == value) & (u64.wrap(Int(ticks) - low) <= width)
}

// Widens the frame to hold a point and returns true, or returns false if it can't hold that.
pub inline fn Frame.admit(edit self, point: Point) -> Bool {
  if not (is_exact(point.color, @places.color) and is_exact(point.brightness, @places.brightness)) {
    return false
  }

  color = Int(nearest_ticks(point.color, @places.color))
  brightness = Int(nearest_ticks(point.brightness, @places.brightness))
  low = PerAxis {
    color: min(color, Int(@low.color)),
    brightness: min(brightness, Int(@low.brightness)),
  }

  color_width = max(color, Int(@low.color) + @width.color) - low.color
  brightness_width = max(brightness, Int(@low.brightness) + @width.brightness) - low.brightness
  if color_width > max_width or brightness_width > max_width { return false }

  @low = PerAxis { color: i32(low.color), brightness: i32(low.brightness) }
  @width = PerAxis { color: u8(color_width), brightness: u8(brightness_width) }
  true
}

// Returns the smallest frame that has some of this one's keys. There has to be at least one.
pub simd fn Frame.shrunk_to(self, keys: [Key]) -> Frame {
  (color, color_width) = shrunk(@low.color, keys, key => key)
  (brightness, brightness_width) = shrunk(@low.brightness, keys, key => key >> 8)
  Frame {
    low: PerAxis { color, brightness },
    width: PerAxis { color: color_width, brightness: brightness_width },
    places: @places,
  }
}

inline fn shrunk(low: i32, keys: [Key], byte_of: fn(Key) -> u16) -> (i32, u8) {
  var least: u16 = 255, most: u16 = 0
  for key in keys {
    offset = (byte_of(key) -% u16.wrap(low)) & 255
    (least, most) = (min(least, offset), max(most, offset))
  }

  (low + i32(least), u8(most - least))
}

pub inline fn Frame.point_of(self, key: Key) -> Point {
  Point {
    color: value_of(ticks_from(@low.color, u8.wrap(key)), @places.color),
    brightness: value_of(ticks_from(@low.brightness, u8(key >> 8)), @places.brightness),
  }
}

// Returns the first tick count from `low` on that has this low byte.
inline fn ticks_from(low: i32, byte: u8) -> Int { Int(low) + (byte -% u8.wrap(low)) }

// The keys whose points are in a window. Each byte is at most `width` past `low`, wrapping around.
pub type KeyRange { low: PerAxis<u16>, width: PerAxis<u16> }

pub inline fn KeyRange.has(self, key: Key) -> Bool {
  ((key -% @low.color) & 255 <= @width.color)
    & (((key >> 8) -% @low.brightness) & 255 <= @width.brightness)
}

// Returns none if the window falls between two ticks. It has to overlap the frame's bounds.
pub inline fn Frame.keys_in(self, window: Window) -> KeyRange? {
  bounds = @bounds()
  color = try bytes_in(window.color, bounds.color, @places.color)
  brightness = try bytes_in(window.brightness, bounds.brightness, @places.brightness)
  KeyRange {
    low: PerAxis { color: color.0, brightness: brightness.0 },
    width: PerAxis { color: color.1, brightness: brightness.1 },
  }
}

inline fn bytes_in(range: Range, bounds: Range, places: Places) -> (u16, u16)? {
  low = if range.low > bounds.low { range.low } else { bounds.low }
  high = if range.high < bounds.high { range.high } else { bounds.high }
  (near_low, near_high) = (Int(nearest_ticks(low, places)), Int(nearest_ticks(high, places)))
  first = near_low + Int(value_of(near_low, places) < low)
  last = near_high - Int(value_of(near_high, places) > high)
  if first > last { none } else { (u16(u8.wrap(first)), u16(last - first)) }
}

// Turns many keys back into points, by a table of the value for each byte. Neighboring pages share
// most of their ticks, so the table is filled in runs, and those are kept for the next frame.
pub type Decoder { color: Values = Values {}, brightness: Values = Values {} }

// `runs` says what's in each run of the table, as its first tick count plus the places.
type Values { by_byte: [F64; 256] = [0.0; 256], runs: [Int; 16] = [-1; 16] }

pub fn Decoder.new() -> Decoder { Decoder {} }

pub inline fn Decoder.load(edit self, frame: Frame) {
  @color.load(frame.low.color, frame.width.color, frame.places.color)
  @brightness.load(frame.low.brightness, frame.width.brightness, frame.places.brightness)
}

inline fn Values.load(edit self, low: i32, width: u8, places: Places) {
  var first = Int(low) & -run
  while first <= Int(low) + width {
    index = (first >> 4) & 15
    if @runs[index] != first + places {
      @runs[index] = first + places
      start = F64(first)
      for k in 0..run {
        @by_byte[index * run + k] = (start + F64(k)) / ticks_per_unit[places]
      }
    }

    first += run
  }
}

pub inline fn Decoder.star(self, id: Int, key: Key) -> Star {
  Star { id, color: @color.by_byte[key & 255], brightness: @brightness.by_byte[key >> 8] }
}
