// Stars, and the plane of color and brightness that they lie in.

pub type Axis = color | brightness

internal fn Axis.other(self) -> Axis {
  match self {
    :color => :brightness
    :brightness => :color
  }
}

// One value for each axis, so that code which treats the axes alike is written once.
pub data PerAxis<T: Any> { color: T, brightness: T }

pub fn PerAxis.on(self, axis: Axis) -> edit T {
  if axis is :color { @color } else { @brightness }
}

pub type Point = PerAxis<F64>

// One measurement of a star. The id is the caller's own, such as a catalog number.
pub data Star { id: Int, color: F64, brightness: F64 }

internal fn Star.point(self) -> Point { Point { color: @color, brightness: @brightness } }

pub inline fn star_at(id: Int, point: Point) -> Star {
  Star { id, color: point.color, brightness: point.brightness }
}

// Adding zero turns minus zero into zero, and changes nothing else.
pub inline fn without_minus_zero(point: Point) -> Point {
  Point { color: point.color + 0.0, brightness: point.brightness + 0.0 }
}

// Equal points have equal bits here.
pub fn bits_of(point: Point) -> (u64, u64) {
  Point { color, brightness } = without_minus_zero(point)
  (color.bits(), brightness.bits())
}

// A line across the plane. A star that's exactly on it belongs to the high side.
pub data Cut { axis: Axis, at: F64 }

pub type Side = low | high

pub fn Cut.side_of(self, star: Star) -> Side {
  if star.point().on(@axis) < @at { :low } else { :high }
}

pub fn Side.opposite(self) -> Side {
  match self {
    :low => :high
    :high => :low
  }
}

// The values from `low` to `high`, including both. An end that's left out is open.
pub data Range { low: F64 = -F64.infinity(), high: F64 = F64.infinity() }

internal fn Range.has(self, value: F64) -> Bool { (@low <= value) & (value <= @high) }

internal fn Range.meets(self, other: Range) -> Bool {
  max(@low, other.low) <= min(@high, other.high)
}

// `min` and `max` are much slower than this, since they have to allow for NaN.
fn Range.with_value(self, value: F64) -> Range {
  Range {
    low: if value < @low { value } else { @low },
    high: if value > @high { value } else { @high },
  }
}

fn Range.covers(self, other: Range) -> Bool { @low <= other.low and other.high <= @high }

// A range on each axis.
pub type Window = PerAxis<Range>

pub fn is_inside(star: Star, window: Window) -> Bool {
  window.color.has(star.color) & window.brightness.has(star.brightness)
}

pub fn overlap(a: Window, b: Window) -> Bool {
  a.color.meets(b.color) and a.brightness.meets(b.brightness)
}

pub fn covers(outer: Window, inner: Window) -> Bool {
  outer.color.covers(inner.color) and outer.brightness.covers(inner.brightness)
}

// Adds the stars that are inside the window to `found`. Which those are is hard to predict, so this
// stores every star, and moves on only from those that match.
pub fn collect_inside(stars: [Star], window: Window, edit found: List<Star>) {
  claim identical(found, old found + within(stars, window))

  var size = found.size
  found.extend(stars)
  for star in stars {
    found[size] = star
    size += Int(is_inside(star, window))
  }

  found.truncate(size)
}

// Returns the smallest window that has all the stars. With no stars, it overlaps nothing.
pub fn bounds_of(stars: [Star]) -> Window {
  claim every star in stars {
    if is_finite(star) { is_within(star.point(), result) }
  }

  claim has_no_nan(result)

  nothing = Range { low: F64.infinity(), high: -F64.infinity() }
  var bounds = Window { color: nothing, brightness: nothing }
  for at, star in stars {
    invariant has_no_nan(bounds)
    invariant every done in stars[..at] {
      if is_finite(done) { is_within(done.point(), bounds) }
    }

    bounds = widened(bounds, star)
  }

  bounds
}

pub fn widened(bounds: Window, star: Star) -> Window {
  Window {
    color: bounds.color.with_value(star.color),
    brightness: bounds.brightness.with_value(star.brightness),
  }
}

// The rules are stated in terms of these, which share no code with the searches that they check.

pub spec fn is_within(point: Point, window: Window) -> Bool {
  window.color.low <= point.color <= window.color.high
    and window.brightness.low <= point.brightness <= window.brightness.high
}

pub spec fn is_forward(window: Window) -> Bool {
  window.color.low <= window.color.high and window.brightness.low <= window.brightness.high
}

pub spec fn has_no_nan(window: Window) -> Bool {
  not (window.color.low.is_nan() or window.color.high.is_nan())
    and not (window.brightness.low.is_nan() or window.brightness.high.is_nan())
}

pub spec fn is_finite(star: Star) -> Bool { star.color.is_finite() and star.brightness.is_finite() }

pub spec fn within(stars: [Star], window: Window) -> [Star] {
  stars.filter(star => is_within(star.point(), window))
}

// The window that has just this point.
pub spec fn window_at(point: Point) -> Window {
  Window {
    color: Range { low: point.color, high: point.color },
    brightness: Range { low: point.brightness, high: point.brightness },
  }
}

pub spec fn on_side(stars: [Star], cut: Cut, side: Side) -> [Star] {
  stars.filter(star => cut.side_of(star) == side)
}

pub proof fn bits_stand_for_points(a: Point, b: Point) {
  claim if a == b { bits_of(a) == bits_of(b) }
  claim if bits_of(a) == bits_of(b) and not (a.color.is_nan() or a.brightness.is_nan()) { a == b }

  bits_stand_for_values(a.color, b.color)
  bits_stand_for_values(a.brightness, b.brightness)
}

proof fn bits_stand_for_values(a: F64, b: F64) {
  claim if a == b { (a + 0.0).bits() == (b + 0.0).bits() }
  claim if (a + 0.0).bits() == (b + 0.0).bits() and not a.is_nan() { a == b }
}
