// What the scripts in this folder share. It has no `main`, so it isn't run as one of them.

import random
import stargrid { Capacity, GridFile, Range, Star }
import ../demo/sky

pub data Wrong { what: Text }

Wrong is Shown {
  fn text(self) -> Text { "this check failed: {@what}" }
}

pub fn check(is_right: Bool, what: Str) {
  if not is_right { fail Wrong { what } }
}

pub fn add_new(edit file: GridFile, star: Star) { check(file.insert(star), "a new star is added") }

pub fn remove_stored(edit file: GridFile, star: Star) {
  check(file.remove(star), "a stored star is removed")
}

// Returns a file that has these stars, added in order.
pub fn load(stars: [Star], capacity: Capacity = stargrid.default_capacity) -> GridFile {
  var file = GridFile.new(capacity)
  for star in stars { add_new(edit file, star) }
  file
}

// Adds and removes as many stars as a night of bench/nights.stet does.
pub fn observe_night(night: Int, edit file: GridFile, edit catalog: List<Star>) {
  var rng = random.new(night)
  for id in night * 20_000..(night + 1) * 20_000 {
    star = sky.observe_in_thousandths(id, edit rng)
    add_new(edit file, star)
    catalog.push(star)
  }

  for _ in 0..2000 {
    remove_stored(edit file, catalog.swap_remove(rng.below(catalog.size)))
  }
}

// The arguments of a shift.
pub data Shift { offset: F64, color: Range = Range {}, brightness: Range = Range {} }

// Where a star should end up, worked out without the package.
pub fn Shift.moved(self, star: Star) -> Star {
  Star { ..star, brightness: (star.brightness + @offset).round_to(9) }
}

// Times some work on a copy of a file. It's the best of three tries, since the machine may be busy.
pub fn best_time<E>(file: GridFile, work: fn(edit GridFile) fails E) -> Duration fails E {
  var best = 24h
  for _ in 0..3 {
    var fresh = copy file
    start = Clock.monotonic()
    work(edit fresh)
    best = min(best, Clock.monotonic() - start)
  }

  best
}
