// Chooses where to split a crowded page.

import sorted/numbers
import ./plane { Axis, Cut, PerAxis, Star }

// A cut on one axis, and how many stars it leaves on its emptier side. More is more even.
data Offer { at: F64, smaller_half: Size }

// Returns the cut that divides the stars most evenly, or none if they're all at one point. `cuts`
// has each scale's cuts, in order. Those are free, while a new one adds a whole row or column to
// the directory, so a new one is available only if none of them separates the stars.
pub fn choose(stars: [Star], cuts: PerAxis<[F64]>) -> Cut? {
  require stars.size > 0

  values = PerAxis {
    color: sorted_values(stars, :color),
    brightness: sorted_values(stars, :brightness),
  }

  // A tie goes to the coarser scale, or one axis could get every cut, and a search on the other
  // would read every page.
  favored: Axis = if cuts.color.size <= cuts.brightness.size { :color } else { :brightness }

  // Any new cut divides the stars as a cut at one of their own values does.
  new_cuts = PerAxis { color: values.color[..], brightness: values.brightness[..] }
  best_cut(values, cuts, favored) else best_cut(values, new_cuts, favored)
}

fn sorted_values(stars: [Star], axis: Axis) -> List<F64> {
  var values = stars.map(star => star.point().on(axis))
  numbers.sort_floats(edit values)
  values
}

// Returns the most even of the candidates, or none if each leaves all the stars on one side.
fn best_cut(values: PerAxis<List<F64>>, candidates: PerAxis<[F64]>, favored: Axis) -> Cut? {
  var best: Cut? = none, best_half = 0
  for axis in [favored, favored.other()] {
    offer = most_even(values.on(axis), candidates.on(axis)) else continue
    if offer.smaller_half > best_half {
      best = Cut { axis, at: offer.at }
      best_half = offer.smaller_half
    }
  }

  best
}

// Both lists are in order. A cut gets less even as it moves away from the median, so only the
// nearest candidate on each side of that needs to be tried.
fn most_even(values: [F64], candidates: [F64]) -> Offer? {
  require values.size > 0

  median = values[values.size / 2]
  above = candidates.partition_point(at => at <= median)
  lower = candidates.get(above - 1).map(at => offer_at(values, at))
  upper = candidates.get(above).map(at => offer_at(values, at))
  if lower is some(low) and upper is some(high) and high.smaller_half > low.smaller_half {
    high
  } else {
    lower else upper
  }
}

fn offer_at(values: [F64], at: F64) -> Offer {
  below = values.partition_point(value => value < at)
  Offer { at, smaller_half: min(below, values.size - below) }
}
