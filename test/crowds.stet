// Times updates at crowds of nearby sizes, which should all take about as long.

import stargrid { GridFile, Star }
import ./saves { check }

fn star_at(id: Int, value: F64) -> Star { Star { id, color: value, brightness: value } }

// Returns a file that has stars 0 to size - 1 at (value, value).
fn crowd_of(size: Int, capacity: Int, value: F64) -> GridFile {
  var file = GridFile.new(capacity)
  for id in 0..size {
    check(file.insert(star_at(id, value)), "a new star is added")
  }

  file
}

// Times some work on a copy of a file. It's the best of three tries, since the machine may be busy.
pub fn best_time<E>(file: GridFile, work: fn(edit GridFile) fails E) -> Duration fails E {
  var best = 24h
  for _ in 0..3 {
    var fresh = copy file
    start = Clock.monotonic()
    work(edit fresh)
    best = min(best, Clock.monotonic() - start)
  }

  best
}

// The 20 ms allow for a busy machine.
fn check_alike(name: Str, times: [Duration]) {
  sorted = times.sorted()
  check(sorted[sorted.size - 1] < sorted[0] * 3 + 20ms, "{name} took {times}")
}

fn time_replacing(size: Int) -> Duration {
  best_time(crowd_of(size, 4000, 99.99), (edit file) => {
    for k in 0..100_000 {
      check(file.remove(star_at(k, 99.99)), "a stored star is removed")
      check(file.insert(star_at(size + k, 99.99)), "a new star is added")
    }

    found = file.lookup(99.99, 99.99)
    ids = found.stars.map(star => star.id).sorted()
    check(ids == List.filled_by(size, i => 100_000 + i), "a lookup finds the newest stars")
    check(found.pages_read == 51, "a lookup reads as few pages as can hold them")
  })
}

// The offset is too small to change 1e30, so each star is removed and added at the same point.
fn time_shifting(size: Int, capacity: Int) -> Duration {
  best_time(crowd_of(size, capacity, 1e30), (edit file) => {
    check(file.shift(0.02) == size, "all stars are shifted")
    check(file.lookup(1e30, 1e30).stars.size == size, "they stay where they were")
  })
}

fn main() {
  check_alike("replacing the oldest stars", [200_001, 200_002].map(time_replacing))
  check_alike("a shift", [200_001, 200_002].map(size => time_shifting(size, 4000)))
  check_alike("a large shift", [1_000_006, 1_000_007].map(size => time_shifting(size, 163)))
}
