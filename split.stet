// Chooses where to split a crowded page.

part proofs/split

import sorted/numbers
import ./plane { Axis, Cut, PerAxis, Star }

// A cut on one axis, and how many stars it leaves on its emptier side. More is more even.
data Offer { at: F64, smaller_half: Size }

// Returns the cut that divides the stars most evenly, or none if they're all at one point. `cuts`
// has each scale's cuts, in order. Those are free, while a new one adds a whole row or column to
// the directory, so a new one is available only if none of them separates the stars.
pub fn choose(stars: [Star], cuts: PerAxis<[F64]>) -> Cut? {
  require stars.size > 0
  spec is_valid = are_finite(stars) and in_order(cuts.color) and in_order(cuts.brightness)

  // A split never makes an empty page, and is always possible unless the stars are at one point.
  claim if is_valid and result is some(cut) { evenness(stars, cut) > 0 }
  claim if is_valid and result is none {
    every star in stars { star.point() == stars[0].point() }
  }

  claim if is_valid and result is some(cut) { is_most_even(stars, cuts, cut) }

  values = PerAxis {
    color: sorted_values(stars, :color),
    brightness: sorted_values(stars, :brightness),
  }

  // A tie goes to the coarser scale, or one axis could get every cut, and a search on the other
  // would read every page.
  favored: Axis = if cuts.color.size <= cuts.brightness.size { :color } else { :brightness }

  if best_cut(values, cuts, favored) is some(existing) { return existing }

  (color, brightness) = (new_cuts(values.color), new_cuts(values.brightness))
  best = best_cut(values, PerAxis { color: color[..], brightness: brightness[..] }, favored)
  spec half = if best is some(cut) { evenness(stars, cut) } else { 0 }
  prove every other: Cut {
    if is_valid { evenness(stars, other) <= half }
  } by {
    median_is_best(
      values.on(other.axis),
      if other.axis is :color { color[1] } else { brightness[1] },
      other.at,
    )
  }

  prove every star in stars {
    if is_valid and best is none { star.point() == stars[0].point() }
  } by {
    inseparable_are_together(stars, star, stars[0])
  }

  best
}

fn sorted_values(stars: [Star], axis: Axis) -> List<F64> {
  claim result.size == stars.size
  claim if are_finite(stars) {
    in_order(result) and every value in result { value.is_finite() }
  }

  claim every at: F64 {
    smaller_half(result, at) == evenness(stars, Cut { axis, at })
  }

  var values = stars.map(star => star.point().on(axis))
  spec unsorted = values
  numbers.sort_floats(edit values)
  prove every at: F64 {
    count_below(values, at) == count_low(stars, Cut { axis, at })
  } by {
    order_keeps_count(values, unsorted, at)
    values_stand_for_stars(stars, unsorted, Cut { axis, at })
  }

  values
}

// Returns the cuts just below and just above the median, since no other is more even than both.
// They touch it so that a crowd at one point is fenced in. With a gap, each star that landed there
// would split the crowd's page again, and get a page and a cut of its own.
fn new_cuts(values: [F64]) -> [F64; 2] {
  require values.size > 0

  median = values[values.size / 2]
  [median, just_above(median)]
}

fn just_above(value: F64) -> F64 {
  claim if value.is_finite() { result > value }
  claim if value.is_finite() {
    every other: F64 {
      if other > value { other >= result }
    }
  }

  value.nextafter(F64.infinity())
}

// Returns the most even of the candidates, or none if each leaves all the stars on one side.
fn best_cut(values: PerAxis<List<F64>>, candidates: PerAxis<[F64]>, favored: Axis) -> Cut? {
  spec is_valid = in_order(values.color)
    and in_order(values.brightness)
    and in_order(candidates.color)
    and in_order(candidates.brightness)
  spec half = if result is some(cut) { smaller_half(values.on(cut.axis), cut.at) } else { 0 }
  claim if is_valid and result is some(cut) { half > 0 and candidates.on(cut.axis).has(cut.at) }
  claim if is_valid {
    every at in candidates.color { smaller_half(values.color, at) <= half }
  }

  claim if is_valid {
    every at in candidates.brightness { smaller_half(values.brightness, at) <= half }
  }

  var best: Cut? = none, best_half = 0
  for axis in [favored, favored.other()] {
    offer = most_even(values.on(axis), candidates.on(axis)) else continue
    if offer.smaller_half > best_half {
      best = Cut { axis, at: offer.at }
      best_half = offer.smaller_half
    }
  }

  best
}

// Both lists are in order. A cut gets less even as it moves away from the median, so only the
// nearest candidate on each side of that needs to be tried.
fn most_even(values: [F64], candidates: [F64]) -> Offer? {
  require values.size > 0
  claim (result is none) == candidates.is_empty()
  claim if in_order(values) and in_order(candidates) and result is some(offer) {
    candidates.has(offer.at)
      and offer.smaller_half == smaller_half(values, offer.at)
      and every at in candidates { smaller_half(values, at) <= offer.smaller_half }
  }

  median = values[values.size / 2]
  above = candidates.partition_point(at => at <= median)
  lower = candidates.get(above - 1).map(at => offer_at(values, at))
  upper = candidates.get(above).map(at => offer_at(values, at))
  if lower is some(low) and upper is some(high) and high.smaller_half > low.smaller_half {
    high
  } else {
    lower else upper
  }
}

fn offer_at(values: [F64], at: F64) -> Offer {
  claim identical(result.at, at)
  claim if in_order(values) { result.smaller_half == smaller_half(values, at) }

  below = values.partition_point(value => value < at)
  Offer { at, smaller_half: min(below, values.size - below) }
}

// The claims above are written in terms of these definitions, which are never compiled.

// Whether a cut is the most even of the existing ones, or if none of those separates the stars, of
// all the cuts that there could be.
pub spec fn is_most_even(stars: [Star], cuts: PerAxis<[F64]>, cut: Cut) -> Bool {
  if none_exceeds(stars, cuts, 0) {
    every other: Cut { evenness(stars, other) <= evenness(stars, cut) }
  } else {
    cuts.on(cut.axis).has(cut.at) and none_exceeds(stars, cuts, evenness(stars, cut))
  }
}

pub spec fn are_finite(stars: [Star]) -> Bool {
  every star in stars { star.color.is_finite() and star.brightness.is_finite() }
}

// How many stars a cut leaves on its emptier side.
pub spec fn evenness(stars: [Star], cut: Cut) -> Int {
  min(count_low(stars, cut), stars.size - count_low(stars, cut))
}

spec fn count_low(stars: [Star], cut: Cut) -> Int { stars.count(star => cut.side_of(star) is :low) }

spec fn none_exceeds(stars: [Star], cuts: PerAxis<[F64]>, limit: Int) -> Bool {
  (every at in cuts.color { evenness(stars, Cut { axis: :color, at }) <= limit })
    and every at in cuts.brightness { evenness(stars, Cut { axis: :brightness, at }) <= limit }
}

// This also rules out NaN, which isn't even at most itself.
pub spec fn in_order(values: [F64]) -> Bool {
  every i in 0..values.size {
    every j in i..values.size { values[i] <= values[j] }
  }
}

spec fn count_below(values: [F64], at: F64) -> Int { values.count(value => value < at) }

spec fn smaller_half(values: [F64], at: F64) -> Int {
  min(count_below(values, at), values.size - count_below(values, at))
}
