import random
import ./tests/helpers { decimal }

expect rounded_sum(0.1, 0.2) == 0.3
expect rounded_sum(1.2345678904, 0.2) == 1.43456789
expect rounded_sum(-1.2345678906, -0.2) == -1.434567891
expect rounded_sum(5_000_000.1, 0.2) == 5_000_000.3

test "a sum that rounds to zero is plain zero" {
  (a, b) = each((-0.2000000001, 0.2), (-0.0, -1e-12), (-5e-324, -0.0), (1e300, -1e300))
  expect rounded_sum(a, b).bits() == 0
}

test "a sum that's too large to have nine places is left as it is" {
  large = each(8_388_608.1, 123_456_789.123, 1e15, 1.2345e22, 1e300, F64.max_value())
  sign = each(1.0, -1.0)
  expect rounded_sum(sign * large, 0.5) == sign * large + 0.5
  expect rounded_sum(sign * F64.max_value(), sign * 1e300) == sign * F64.infinity()
}

test "rounding never makes a finite sum infinite" (a: F64, b: F64) {
  for other in [b, -a, -a.nextafter(0.0), 0.02] {
    expect rounded_sum(a, other).is_finite() == (a + other).is_finite()
  }
}

// Returns a number of either sign, and as often a short one as a long one.
fn digits_below(limit: Int, edit rng: random.Rng) -> Int {
  rng.below(limit >> rng.below(30)) * [1, -1][rng.below(2)]
}

test "decimals of nine places add up exactly, into the millions" (seed: u32) {
  var rng = random.new(seed)
  for _ in 0..100 {
    a = digits_below(8_000_000_000_000_000, edit rng)
    b = digits_below(100_000_000_000_000, edit rng)
    expect rounded_sum(decimal(a, 9), decimal(b, 9)) == decimal(a + b, 9)
  }
}

test "longer decimals round to the nearest, unless they're halfway" (seed: u32) {
  var rng = random.new(seed)
  for _ in 0..100 {
    (a, b) = (digits_below(1 << 50, edit rng), digits_below(1 << 50, edit rng))
    (down, up) = ((a + b + 499).floor_div(1000), (a + b + 500).floor_div(1000))
    expect [decimal(down, 9), decimal(up, 9)].has(rounded_sum(decimal(a, 12), decimal(b, 12)))
  }
}
