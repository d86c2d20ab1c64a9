// Runs a million stars through a file, and checks it by full scans.

import random
import stargrid { GridFile, Range, Star }
import ../demo/sky
import ./helpers { check, load, remove_stored }

// The stars are in order of id.
fn check_searches(file: GridFile, stars: [Star], edit rng: random.Rng) {
  for _ in 0..20 {
    center = stars[rng.below(stars.size)]
    color = Range { low: center.color - 0.05 * rng.float(), high: center.color }
    brightness = Range { low: center.brightness, high: center.brightness + 0.5 * rng.float() }
    expected = stars.filter(star => {
      color.low <= star.color <= color.high and brightness.low <= star.brightness <= brightness.high
    })

    found = file.search(color, brightness)
    check(found.stars.sorted_by(star => star.id) == expected, "a search agrees with a scan")

    // The 40 is for the pages that the box's edges pass through.
    check(found.pages_read <= expected.size / 25 + 40, "a search reads few pages")
  }
}

fn check_realistic_sky() {
  var rng = random.new(7)
  stars = List.filled_by(1_000_000, id => sky.observe(id, edit rng))
  var file = load(stars)
  check(file.update_reads == stars.size, "an insertion reads one page")
  check(file.page_count() * stargrid.default_capacity * 65 <= file.size * 100, "pages are 65% full")
  check(file.cuts(:color).size * file.cuts(:brightness).size < 200_000, "the directory is small")
  for star in stars {
    found = file.lookup(star.color, star.brightness)
    check(found.stars == [star] and found.pages_read == 1, "a lookup reads one page")
  }

  check_searches(file, stars, edit rng)

  kept = stars[900_000..]
  for star in stars[..900_000] { remove_stored(edit file, star) }
  check(
    file.page_count() * stargrid.default_capacity * 33 <= file.size * 100,
    "pages stay a third full",
  )
  check_searches(file, kept, edit rng)

  for star in kept { remove_stored(edit file, star) }
  check(file.size == 0 and file.page_count() == 1, "an emptied file has one page")
}

// Most of these pages are packed. With a small capacity, there are more than 65,535 of them.
fn check_thousandths(capacity: Int) {
  var rng = random.new(8)
  stars = List.filled_by(1_000_000, id => sky.observe_in_thousandths(id, edit rng))
  var file = load(stars, capacity)
  check(file.search().stars.sorted_by(star => star.id) == stars, "a search finds them all")
  for star in stars {
    found = file.lookup(star.color, star.brightness)
    check(found.stars.count(other => other == star) == 1, "a lookup finds a star once")
    check(found.pages_read == found.stars.size.ceil_div(capacity), "a lookup reads few pages")
  }

  if capacity == stargrid.default_capacity { check_searches(file, stars, edit rng) }
  for star in stars {
    check(not file.insert(star) and file.remove(star), "a star is stored once")
  }

  check(file.size == 0 and file.page_count() == 1, "an emptied file has one page")
}

fn check_one_point() {
  stars = List.filled_by(1_000_000, id => Star { id, color: 99.99, brightness: 99.99 })
  var file = load(stars)
  check(
    file.lookup(99.99, 99.99).stars.sorted_by(star => star.id) == stars,
    "a lookup finds them all",
  )
  for star in stars { remove_stored(edit file, star) }
  check(file.update_reads <= 4 * stars.size, "an update reads few pages")
  check(file.size == 0 and file.page_count() == 1, "an emptied file has one page")
}

// One sparse page borders thousands of others, as when a few stars have a brightness and the rest
// have a placeholder. Removals there and beside it should take about as long as the loading did.
fn check_long_edge() {
  var rng = random.new(9)
  start = Clock.monotonic()
  known = List.filled_by(100, id => Star { id, color: 0.0, brightness: 9.0 })
  unknown = List.filled_by(1_000_000, id => Star {
    id,
    color: if id < 100 { 0.0 } else { rng.normal() },
    brightness: 99.99,
  })

  var file = load(known + unknown)
  loaded = Clock.monotonic()

  for star in known[5..] { remove_stored(edit file, star) }
  for _ in 0..100_000 {
    check(file.remove(known[0]) and file.insert(known[0]), "a star comes back")
  }

  for star in file.search().stars {
    if star.id % 10 >= 3 { remove_stored(edit file, star) }
  }

  check(Clock.monotonic() - loaded < (loaded - start) * 30, "a long edge doesn't slow removals")
}

fn main() {
  check_realistic_sky()
  check_thousandths(stargrid.default_capacity)
  check_thousandths(16)
  check_one_point()
  check_long_edge()
}
