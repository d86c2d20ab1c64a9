// Packs the coordinates of a page's stars into 16 bits each, where that loses nothing.
//
// A decimal is a whole number of ticks (decimals.stet). A page's stars lie close together, so if
// its bounds are known, the low byte of that number is enough to tell which it is.

part proofs/frame

import ./decimals { Places, fewest_places, is_exact, nearest_ticks, ticks_per_unit, value_of }
import ./plane { Axis, PerAxis, Point, Range, Star, Window, is_inside, is_within }

// A Decoder fills its table in runs of this many ticks. A frame is narrow enough that the runs at
// its two ends never need the same entries.
const run = 16
const max_width = 256 - run

// A point's low byte of ticks in color, with that in brightness above it.
pub type Key = u16

// A page's bounds, which on each axis run from `low` to `low + width` ticks.
pub type Frame { low: PerAxis<i32>, width: PerAxis<u8>, places: PerAxis<Places> }
  claim @color().is_narrow() and @brightness().is_narrow()

// One axis of a frame.
data Fit { low: i32, width: u8, places: Places }

inline fn Frame.color(self) -> Fit {
  Fit { low: @low.color, width: @width.color, places: @places.color }
}

inline fn Frame.brightness(self) -> Fit {
  Fit { low: @low.brightness, width: @width.brightness, places: @places.brightness }
}

inline fn Frame.of(color: Fit, brightness: Fit) -> Frame {
  proved require color.is_narrow() and brightness.is_narrow()

  Frame {
    low: PerAxis { color: color.low, brightness: brightness.low },
    width: PerAxis { color: color.width, brightness: brightness.width },
    places: PerAxis { color: color.places, brightness: brightness.places },
  }
}

inline fn key_from(color: u8, brightness: u8) -> Key {
  claim color_byte(result) == color and brightness_byte(result) == brightness

  u16(color) | u16(brightness) << 8
}

inline fn color_byte(key: Key) -> u8 { u8.wrap(key) }

inline fn brightness_byte(key: Key) -> u8 { u8(key >> 8) }

// Returns a frame that has these bounds and can hold each of the stars, which lie within them.
pub fn Frame.around(stars: [Star], bounds: Window) -> Frame? {
  claim if result is some(frame) {
    every star in stars {
      if is_inside(star, bounds) { frame.gives_back(star.point()) }
    }
  }

  color = try fit(bounds.color, stars, :color)
  brightness = try fit(bounds.brightness, stars, :brightness)
  Frame.of(color, brightness)
}

inline fn fit(range: Range, stars: [Star], axis: Axis) -> Fit? {
  claim if result is some(fit) {
    fit.is_narrow() and every star in stars {
      if range.has(star.point().on(axis)) { fit.gives_back(star.point().on(axis)) }
    }
  }

  places = try fewest_places(stars, axis, [range.low, range.high])
  low = nearest_ticks(range.low, places)
  width = Int(nearest_ticks(range.high, places)) - low
  if width > max_width { return none }

  fit = Fit { low, width: u8(width), places }
  prove every star in stars {
    if range.has(star.point().on(axis)) { fit.gives_back(star.point().on(axis)) }
  } by {
    exact_is_given_back(fit, star.point().on(axis))
  }

  fit
}

pub inline fn Frame.bounds(self) -> Window {
  claim plane.has_no_nan(result)
  claim every key: Key {
    if @has(key) { is_within(@point(key), result) }
  }

  bounds = Window { color: @color().range(), brightness: @brightness().range() }
  prove every key: Key {
    if @has(key) { is_within(@point(key), bounds) }
  } by {
    is_in_range(@color(), color_byte(key))
    is_in_range(@brightness(), brightness_byte(key))
  }

  bounds
}

inline fn Fit.range(self) -> Range {
  Range { low: value_of(@low, @places), high: value_of(Int(@low) + @width, @places) }
}

// Returns the key of a point that the frame is known to hold.
pub inline fn Frame.key_of(self, point: Point) -> Key {
  key_from(@color().byte_of(point.color), @brightness().byte_of(point.brightness))
}

inline fn Fit.byte_of(self, value: F64) -> u8 { u8.wrap(nearest_ticks(value, @places)) }

// Whether a star of this frame could be at a point. Here minus zero is zero.
pub inline fn Frame.holds(self, point: Point) -> Bool {
  @color().holds(point.color) & @brightness().holds(point.brightness)
}

inline fn Fit.holds(self, value: F64) -> Bool {
  ticks = nearest_ticks(value, @places)
  (value_of(ticks, @places) == value) & (u64.wrap(Int(ticks) - @low) <= @width)
}

// Widens the frame to hold a point and returns true, or returns false if it can't hold that.
pub inline fn Frame.admit(edit self, point: Point) -> Bool {
  claim if result { @gives_back(point) } else { self == old self }
  claim every key: Key {
    if (old self).has(key) { @agrees_on(key, old self) }
  }

  color = @color().widened(point.color) else return false
  brightness = @brightness().widened(point.brightness) else return false
  self = Frame.of(color, brightness)
  true
}

inline fn Fit.widened(self, value: F64) -> Fit? {
  proved require @is_narrow()
  claim if result is some(wider) {
    wider.is_narrow() and wider.gives_back(value) and every byte: u8 {
      if @has(byte) { wider.agrees_on(byte, self) }
    }
  }

  if not is_exact(value, @places) { return none }

  ticks = nearest_ticks(value, @places)
  low = min(ticks, @low)
  width = max(Int(ticks), Int(@low) + @width) - low
  if width > max_width { none } else { Fit { low, width: u8(width), places: @places } }
}

// Returns the smallest frame that has some of this one's keys.
pub simd fn Frame.shrunk_to(self, keys: [Key]) -> Frame {
  proved require keys.size > 0, every key in keys { @has(key) }
  claim every key in keys { result.agrees_on(key, self) }

  Frame.of(@color().shrunk(keys, color_byte), @brightness().shrunk(keys, brightness_byte))
}

inline fn Fit.shrunk(self, keys: [Key], byte_of: fn(Key) -> u8) -> Fit {
  proved require @is_narrow() and keys.size > 0
  proved require every key in keys { @has(byte_of(key)) }
  claim result.is_narrow() and every key in keys { result.agrees_on(byte_of(key), self) }

  var least: u8 = 255, most: u8 = 0
  for key in keys {
    invariant most <= @width

    offset = @offset_of(byte_of(key))
    (least, most) = (min(least, offset), max(most, offset))
  }

  Fit { low: @low + i32(least), width: most - least, places: @places }
}

pub inline fn Frame.point_of(self, key: Key) -> Point {
  claim identical(result, @point(key))

  Point {
    color: @color().value(color_byte(key)),
    brightness: @brightness().value(brightness_byte(key)),
  }
}

inline fn Fit.value(self, byte: u8) -> F64 { value_of(@ticks(byte), @places) }

// Returns the first tick count from `low` on that has this low byte.
inline fn Fit.ticks(self, byte: u8) -> Int { Int(@low) + @offset_of(byte) }

inline fn Fit.offset_of(self, byte: u8) -> u8 { byte -% u8.wrap(@low) }

// The keys whose points are in a window.
pub type KeyRange { color: ByteRange, brightness: ByteRange }

// The bytes that are at most `width` past `low`, wrapping around. They're kept as wide as keys, so
// that a vector of keys can be tested as it is.
data ByteRange { low: u16, width: u16 }

inline fn ByteRange.has(self, byte: u16) -> Bool { (byte -% @low) & 255 <= @width }

pub inline fn KeyRange.has(self, key: Key) -> Bool { @color.has(key) & @brightness.has(key >> 8) }

// Returns none if the window has none of the frame's ticks.
pub inline fn Frame.keys_in(self, window: Window) -> KeyRange? {
  proved require plane.is_forward(window)
  claim every key: Key {
    if @has(key) {
      (result is some(range) and range.has(key)) == is_within(@point(key), window)
    }
  }

  color = try @color().bytes_in(window.color)
  brightness = try @brightness().bytes_in(window.brightness)
  KeyRange { color, brightness }
}

inline fn Fit.bytes_in(self, range: Range) -> ByteRange? {
  proved require @is_narrow() and range.low <= range.high
  claim every byte: u16 {
    if @has(u8.wrap(byte)) {
      (result is some(bytes) and bytes.has(byte)) == range.has(@value(u8.wrap(byte)))
    }
  }

  (near_low, near_high) = (@tick_near(range.low), @tick_near(range.high))
  first = near_low + Int(value_of(near_low, @places) < range.low)
  last = near_high - Int(value_of(near_high, @places) > range.high)

  if first > last { return none }
  ByteRange { low: u16(u8.wrap(first)), width: u16(last - first) }
}

// Returns one of the frame's ticks that has no other between it and a value. This doesn't use
// `nearest_ticks`, since the prover can't tell that its trick with bits gives the nearest.
inline fn Fit.tick_near(self, value: F64) -> Int {
  proved require @is_narrow() and not value.is_nan()
  claim @low <= result <= @low + @width
  claim every ticks in Int(@low)..result { value_of(ticks, @places) < value }
  claim every ticks in result + 1..=Int(@low) + @width { value_of(ticks, @places) > value }

  near = Int(@low) + @steps_to(value).to_int_clamped(0, @width)
  prove every ticks in Int(@low)..=Int(@low) + @width {
    (ticks >= near or value_of(ticks, @places) < value)
      and (ticks <= near or value_of(ticks, @places) > value)
  } by {
    rounding_keeps_order(self, value, u8(ticks - @low))
  }

  near
}

// The half makes truncation round to the nearest.
inline fn Fit.steps_to(self, value: F64) -> F64 {
  value * ticks_per_unit[@places] - F64(@low) + 0.5
}

// Turns many keys back into points, by a table of the value for each byte. Neighboring pages share
// most of their ticks, so the table is filled in runs, and those are kept for the next frame.
pub type Decoder { color: Values = Values {}, brightness: Values = Values {} }

// `runs` says what's in each run of the table, as its first tick count plus the places.
type Values { by_byte: [F64; 256] = [0.0; 256], runs: [Int; 16] = [-1; 16] }
  claim every index, name in @runs { name == -1 or is_run(@by_byte, index, name) }

pub fn Decoder.new() -> Decoder { Decoder {} }

pub inline fn Decoder.load(edit self, frame: Frame) {
  claim every key: Key {
    if frame.has(key) { identical(@point(key), frame.point(key)) }
  }

  @color.load(frame.color())
  @brightness.load(frame.brightness())
}

inline fn Values.load(edit self, fit: Fit) {
  proved require fit.is_narrow()
  claim every byte: u8 {
    if fit.has(byte) { identical(@by_byte[byte], fit.value(byte)) }
  }

  start = Int(fit.low) >> 4
  for number in start..((Int(fit.low) + fit.width) >> 4) + 1 {
    invariant every index, name in @runs { name == -1 or is_run(@by_byte, index, name) }
    invariant every done in start..number { @runs[done & 15] == done * run + fit.places }

    (index, first) = (number & 15, number * run)
    if @runs[index] != first + fit.places {
      spec before = @by_byte
      @runs[index] = first + fit.places
      for k in 0..run {
        invariant every at in 0..256 {
          identical(
            @by_byte[at],
            if index * run <= at < index * run + k {
              value_of(first + at - index * run, fit.places)
            } else {
              before[at]
            },
          )
        }

        @by_byte[index * run + k] = (F64(first) + F64(k)) / ticks_per_unit[fit.places]
      }
    }
  }

  prove every byte: u8 {
    if fit.has(byte) { identical(@by_byte[byte], fit.value(byte)) }
  } by {
    ticks = fit.ticks(byte)
    prove start <= ticks >> 4 <= (fit.low + fit.width) >> 4
    prove (ticks >> 4) & 15 == Int(byte) / run
    name = @runs[(ticks >> 4) & 15]
    prove name == (ticks >> 4) * run + fit.places
  }
}

pub inline fn Decoder.point(self, key: Key) -> Point {
  Point {
    color: @color.by_byte[color_byte(key)],
    brightness: @brightness.by_byte[brightness_byte(key)],
  }
}

pub inline fn Decoder.star(self, id: Int, key: Key) -> Star { plane.star_at(id, @point(key)) }

// The claims above are written in terms of these definitions, which are never compiled.

// Whether a key is one that the frame could have given a point.
pub spec fn Frame.has(self, key: Key) -> Bool {
  opaque

  @color().has(color_byte(key)) and @brightness().has(brightness_byte(key))
}

// The point that a key stands for.
pub spec fn Frame.point(self, key: Key) -> Point {
  opaque

  Point {
    color: @color().value(color_byte(key)),
    brightness: @brightness().value(brightness_byte(key)),
  }
}

// Whether a point comes back from its key, bit for bit.
pub spec fn Frame.gives_back(self, point: Point) -> Bool {
  @has(@key_of(point)) and identical(@point(@key_of(point)), point)
}

pub spec fn Frame.agrees_on(self, key: Key, other: Frame) -> Bool {
  @has(key) and identical(@point(key), other.point(key))
}

// A key is the one that's looked for just when its point is. That point has no minus zero.
pub proof fn Frame.key_is_point(self, key: Key, point: Point) {
  require @has(key)
  claim (@point(key) == point) == (@holds(point) and @key_of(point) == key)
  claim if @point(key) == point { identical(@point(key), plane.without_minus_zero(point)) }

  byte_is_value(@color(), color_byte(key), point.color)
  byte_is_value(@brightness(), brightness_byte(key), point.brightness)
}
