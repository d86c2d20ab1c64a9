// Adds measurements so that decimals stay decimals.

const billion = 1e9

// From 2^23 on, floats are more than a billionth apart, so rounding one would give it back.
const too_coarse = 8_388_608.0

// Returns a sum that's rounded to nine decimal places, and is never minus zero.
//
// The fractions are added apart from the whole numbers, so the count of billionths is exact.
// `(a + b).round_to(9)` can be a billionth off in the millions, and overflows near 1e300.
pub fn rounded_sum(a: F64, b: F64) -> F64 {
  claim result.bits() != (-0.0).bits()

  // The error is really about half of this, but that's only tested.
  claim if a.abs() <= 1000.0 and b.abs() <= 1000.0 { (result - (a + b)).abs() <= 1.1e-9 }

  if not ((a + b).abs() < too_coarse) { return a + b }

  whole = a.trunc() + b.trunc()
  fraction = (a - a.trunc()) + (b - b.trunc())
  (whole * billion + (fraction * billion).round()) / billion + 0.0
}
