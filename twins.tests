// Runs a file beside the plain grid file, and compares all that a caller can see of the two.

import random
import ./stargrid { Found, GridFile, Range, Star }
import ./demo/sky { around }
import ./plain { PlainFile }
import ./tests/helpers { between, sorted_bits }

type Twins { file: GridFile, plain: PlainFile, stars: List<Star> = [] }

fn Twins.new(capacity: Int) -> Twins {
  Twins { file: GridFile.new(capacity), plain: PlainFile.new(capacity) }
}

// This compares bits, so a minus zero has to come back as it was stored.
fn contents(found: Found) -> (List<(Int, u64, u64)>, Int) {
  (sorted_bits(found.stars), found.pages_read)
}

fn Twins.insert(edit self, star: Star) {
  is_new = @plain.insert(star)
  expect @file.insert(star) == is_new
  if is_new { @stars.push(star) }
}

fn Twins.remove(edit self, star: Star) {
  expect @file.remove(star) == @plain.remove(star)
  if @stars.find(star) is some(at) { @stars.swap_remove(at) }
}

fn Twins.lookup(self, star: Star) {
  Star { color, brightness, .. } = star
  expect contents(@file.lookup(color, brightness)) == contents(@plain.lookup(color, brightness))
}

fn Twins.search(self, color: Range, brightness: Range) {
  expect contents(@file.search(color, brightness)) == contents(@plain.search(color, brightness))
}

fn Twins.expect_same_shape(self) {
  expect @file.size == @stars.size and @file.page_count() == @plain.page_count()
  expect @file.update_reads == @plain.update_reads
  expect @file.cuts(:color) == @plain.directory.cuts().color
  expect @file.cuts(:brightness) == @plain.directory.cuts().brightness
}

test "a file agrees with the plain one over some nights at an observatory" {
  set_time_limit(120s)
  var rng = random.new(1), twins = Twins.new(stargrid.default_capacity)
  for night in 0..4 {
    for i in 0..2000 {
      twins.insert(sky.observe_in_thousandths(night * 2000 + i, edit rng))
    }

    for _ in 0..200 { twins.remove(twins.stars[rng.below(twins.stars.size)]) }
    for _ in 0..500 { twins.lookup(twins.stars[rng.below(twins.stars.size)]) }
    for (width, height) in [(0.01, 0.05), (0.05, 0.5), (0.002, 99.0), (99.0, 0.01)] {
      for star in rng.sample(twins.stars, 10) {
        twins.search(around(star.color, width), around(star.brightness, height))
      }
    }

    twins.expect_same_shape()
  }
}

// Returns a range that leaves out at most 15 of the cuts at each end.
fn most_of(cuts: [F64], edit rng: random.Rng) -> Range {
  (low, high) = (cuts[rng.below(15)], cuts[cuts.size - 1 - rng.below(15)])
  Range { low: min(low, end_near(low, edit rng)), high: max(high, end_near(high, edit rng)) }
}

// A box of more than 8,192 cells is listed by stepping from page to page, and not by a sweep.
test "a file agrees with the plain one on large boxes of a fine grid" (seed: u32) {
  set_time_limit(120s)
  var rng = random.new(seed), twins = Twins.new(2)
  for id in 0..600 {
    along = F64(rng.below(100_000))
    twins.insert(Star { id, color: along, brightness: along + F64(rng.below(50)) })
  }

  for _ in 0..100 { twins.remove(twins.stars[rng.below(twins.stars.size)]) }

  (colors, brightnesses) = (twins.file.cuts(:color), twins.file.cuts(:brightness))
  expect colors.size >= 130 and brightnesses.size >= 130
  for _ in 0..10 {
    twins.search(most_of(colors, edit rng), most_of(brightnesses, edit rng))
  }
}

// How one coordinate is drawn: as one of some evenly spaced decimals, or now and then as an oddity.
data Spread { first: Int, count: Int, divisor: F64, odd_chance: F64 }

const oddities = [-0.0, 0.0, 0.1 + 0.2, 0.0005, 1e-9, 5e-324, 0.255, 0.256, 3e9, -1e300, 1.7e308]

fn Spread.any(edit rng: random.Rng) -> Spread {
  Spread {
    first: [0, -3, -130, 250, 2_147_483_500, -2_147_483_700, 1 << 53][rng.below(7)],
    count: [1, 3, 20, 255, 258, 600, 100_000][rng.below(7)],
    divisor: [1.0, 100.0, 1000.0, 1000.0, 1e9, 1e12, 7.0][rng.below(7)],
    odd_chance: [0.0, 0.0, 0.01, 0.3][rng.below(4)],
  }
}

fn Spread.draw(self, edit rng: random.Rng) -> F64 {
  if rng.chance(@odd_chance) { return oddities[rng.below(oddities.size)] }
  F64(@first + rng.below(@count)) / @divisor
}

// An end of a range is a value, the float on either side of it, or open.
fn end_near(value: F64, edit rng: random.Rng) -> F64 {
  toward = if rng.chance(0.5) { F64.infinity() } else { -F64.infinity() }
  [value, value, value.nextafter(toward), toward][rng.below(4)]
}

fn range_near(a: F64, b: F64, edit rng: random.Rng) -> Range {
  (one, other) = (end_near(a, edit rng), end_near(b, edit rng))
  between(one, other)
}

test "a file agrees with the plain one on any stars, as it grows and shrinks" (seed: u32) {
  var rng = random.new(seed)
  var twins = Twins.new([1, 2, 5, 16, 63, 64, 65, 163, 200][rng.below(9)])
  (color, brightness) = (Spread.any(edit rng), Spread.any(edit rng))
  first_id = [0, 0, -100, (1 << 32) - 200, Int.max_value() - 999, Int.min_value()][rng.below(6)]
  ids_ascend = rng.chance(0.5)
  for step in 0..800 {
    id = first_id + if ids_ascend { step } else { rng.below(400) }
    star = Star { id, color: color.draw(edit rng), brightness: brightness.draw(edit rng) }
    stored = rng.choice(twins.stars) else star
    target = if rng.chance(0.1) { [stored, Star { ..stored, id }][rng.below(2)] } else { star }
    if rng.chance(if step < 450 { 0.9 } else { 0.1 }) {
      twins.insert(target)
    } else {
      twins.remove(if rng.chance(0.9) { stored } else { target })
    }

    if step % 4 == 0 {
      twins.lookup(if rng.chance(0.5) { stored } else { star })
    }

    if step % 16 == 0 {
      colors = range_near(star.color, stored.color, edit rng)
      twins.search(colors, range_near(star.brightness, stored.brightness, edit rng))
      twins.expect_same_shape()
    }
  }
}
