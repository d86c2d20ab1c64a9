// What makes two stars the same record: they have one id, and are at one point.

import ./plane { Point, Star, bits_of }

// A point, in a form that a map or a set can hold. Minus zero and zero have the same spot.
pub type Spot = (u64, u64)

pub type Identity = (Int, Spot)

pub fn identity_of(star: Star) -> Identity {
  claim result == name_of(star)

  (star.id, bits_of(star.point()))
}

// The claims are written in terms of these definitions, which are never compiled.

pub spec fn spot_of(point: Point) -> Spot {
  opaque

  bits_of(point)
}

// A star's identity.
pub spec fn name_of(star: Star) -> Identity { (star.id, spot_of(star.point())) }

pub proof fn spots_stand_for_points(a: Point, b: Point) {
  about spot_of(a), spot_of(b)
  claim if a == b { spot_of(a) == spot_of(b) }
  claim if spot_of(a) == spot_of(b) and not (a.color.is_nan() or a.brightness.is_nan()) { a == b }

  plane.bits_stand_for_points(a, b)
}
