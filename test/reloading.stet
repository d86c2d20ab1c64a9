// Times shifts of files with small pages, beside removing all their stars and then adding them.

import random
import stargrid { GridFile, Range, Star }
import ./helpers { Shift, add_new, best_time, check, load, remove_stored }

// The 20 ms allow for a busy machine.
fn check_as_quick_as_reloading(name: Str, file: GridFile, shift: Shift) {
  stars = file.search(shift.color, shift.brightness).stars
  time = best_time(file, (edit fresh) => {
    check(fresh.shift(shift.offset, shift.color, shift.brightness) == stars.size, "all stars move")
  })

  reloading = best_time(file, (edit fresh) => {
    for star in stars { remove_stored(edit fresh, star) }
    for star in stars { add_new(edit fresh, shift.moved(star)) }
  })

  check(time < reloading * 3 + 20ms, "{name} took {time}, and {reloading} to reload")
}

fn check_row_of_small_pages() {
  var file = load(List.filled_by(40_000, id => Star { id, color: F64(id), brightness: 5.0 }), 1)
  check_as_quick_as_reloading("a row", file, Shift { offset: 0.02 })
  check(file.shift(0.02) == 40_000, "all stars move")
  for id in 0..40_000 {
    found = file.lookup(F64(id), 5.02)
    check(found.stars.map(star => star.id) == [id] and found.pages_read == 1, "each is found")
  }
}

// Stars along one line or two, which have about a cut for each page.
data Lines { capacity: Int, step: (Int, Int), count: Int, per_point: Int, is_shuffled: Bool }

fn Lines.any(edit rng: random.Rng) -> Lines {
  Lines {
    capacity: [1, 1, 2, 3, 4, 8, 30][rng.below(7)],
    step: [(1, 0), (-1, 0), (0, 1), (0, -1), (1, 0), (1, -1)][rng.below(6)],
    count: 1 + rng.below(2),
    per_point: [1, 1, 2, 5][rng.below(4)],
    is_shuffled: rng.chance(0.3),
  }
}

fn Lines.file(self, edit rng: random.Rng) -> GridFile {
  (dx, dy) = @step
  pages = if dx != 0 and dy != 0 { 1000 } else { 5000 }
  var stars = List.filled_by(pages * max((@capacity + 1) / 2, @per_point), id => {
    (along, across) = (id / @per_point / @count, id / @per_point % @count)
    Star { id, color: F64(dx * along + dy * across), brightness: F64(dy * along + dx * across) }
  })

  if @is_shuffled { rng.shuffle(edit stars) }
  load(stars, @capacity)
}

fn check_any_lines() {
  var rng = random.new(1)
  for _ in 0..80 {
    lines = Lines.any(edit rng)
    part = if rng.chance(0.7) { Range {} } else { Range { low: -1000.0, high: 1000.0 } }
    shift = Shift { offset: [0.02, -0.02, 3.5, -1e6][rng.below(4)], color: part, brightness: part }
    check_as_quick_as_reloading("{shift} of {lines}", lines.file(edit rng), shift)
  }
}

// The column shares the diagonal's cuts, so moving it adds cuts and drops none.
fn check_shared_cuts() {
  var file = GridFile.new(3)
  for id in 0..12_000 {
    (slope, along) = (F64(id / 6000), F64(-(id % 6000)))
    add_new(edit file, Star { id, color: slope * along, brightness: along })
  }

  check_as_quick_as_reloading("a column and a diagonal", file, Shift { offset: -6000.0 })
}

fn main() {
  check_row_of_small_pages()
  check_any_lines()
  check_shared_cuts()
}
