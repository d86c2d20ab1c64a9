// Times updates at crowds of nearby sizes, which should all take about as long.

import random
import stargrid { GridFile, Star }
import ./helpers { add_new, best_time, check, load, remove_stored }

fn star_at(id: Int, value: F64) -> Star { Star { id, color: value, brightness: value } }

// Returns a file that has stars 0 to size - 1 at (value, value).
fn crowd_of(size: Int, capacity: Int, value: F64) -> GridFile {
  load(List.filled_by(size, id => star_at(id, value)), capacity)
}

// The 20 ms allow for a busy machine.
fn check_alike(name: Str, times: [Duration]) {
  sorted = times.sorted()
  check(sorted[sorted.size - 1] < sorted[0] * 3 + 20ms, "{name} took {times}")
}

fn time_replacing(size: Int) -> Duration {
  best_time(crowd_of(size, 4000, 99.99), (edit file) => {
    for k in 0..100_000 {
      remove_stored(edit file, star_at(k, 99.99))
      add_new(edit file, star_at(size + k, 99.99))
    }

    found = file.lookup(99.99, 99.99)
    ids = found.stars.map(star => star.id).sorted()
    check(ids == List.filled_by(size, i => 100_000 + i), "a lookup finds the newest stars")
    check(found.pages_read == 51, "a lookup reads as few pages as can hold them")
  })
}

// The offset is too small to change 1e30, so each star is removed and added at the same point.
fn time_shifting(size: Int, capacity: Int) -> Duration {
  best_time(crowd_of(size, capacity, 1e30), (edit file) => {
    check(file.shift(0.02) == size, "all stars are shifted")
    check(file.lookup(1e30, 1e30).stars.size == size, "they stay where they were")
  })
}

type Pick = oldest | newest | any_one

// A turn removes some stars and adds as many, in either order. Those have new ids or old ones.
data Turn { pick: Pick, count: Int, adds_first: Bool, reuses_ids: Bool }

fn time_turns(file: GridFile, turn: Turn) -> Duration {
  best_time(file, (edit fresh) => {
    var rng = random.new(1), stored = Deque<Int>(), spare = Deque<Int>(), next_id = file.size
    for id in 0..file.size { stored.push_back(id) }
    for step in 0..40_000 {
      if (step / turn.count % 2 == 0) == turn.adds_first {
        id = spare.pop_front() else next_id
        add_new(edit fresh, star_at(id, 99.99))
        stored.push_back(id)
        next_id += 1
      } else {
        if turn.pick is :any_one {
          (at, last) = (rng.below(stored.size), stored.size - 1)
          (picked, newest) = (stored[at], stored[last])
          stored[at] = newest
          stored[last] = picked
        }

        leaving = if turn.pick is :oldest { stored.pop_front() } else { stored.pop_back() }
        id = leaving else panic("a crowd outlasts a turn")
        remove_stored(edit fresh, star_at(id, 99.99))
        if turn.reuses_ids { spare.push_back(id) }
      }
    }
  })
}

// Each visit splits the crowd's page, and then merges it again.
fn time_visits(file: GridFile, visitor: Star) -> Duration {
  best_time(file, (edit fresh) => {
    for _ in 0..500 {
      check(fresh.insert(visitor) and fresh.remove(visitor), "a star visits")
    }
  })
}

// Tries each kind of turn on the crowds that are within a few stars of filling some pages.
fn check_sizes_near(pages: Int, capacity: Int) {
  sizes = [-1, 0, 1, 2, 3].map(more => pages * capacity + more).filter(size => size > capacity)
  files = sizes.map(size => crowd_of(size, capacity, 99.99))
  for pick in Pick.all {
    for count in 1..=2 {
      for adds_first in [false, true] {
        for reuses_ids in [false, true] {
          turn = Turn { pick, count, adds_first, reuses_ids }
          check_alike("{turn} at {sizes}", files.map(file => time_turns(file, turn)))
        }
      }
    }
  }

  for visitor in [star_at(0, 0.0), star_at(0, 100.0)] {
    check_alike("visits to {sizes}", files.map(file => time_visits(file, visitor)))
  }
}

fn main() {
  for capacity in [163, 4000] {
    for pages in [1, 2, 10] { check_sizes_near(pages, capacity) }
  }

  check_alike("replacing the oldest stars", [200_001, 200_002].map(time_replacing))
  check_alike("a shift", [200_001, 200_002].map(size => time_shifting(size, 4000)))
  check_alike("a large shift", [1_000_006, 1_000_007].map(size => time_shifting(size, 163)))
}
