// Saves and opens large files, and prints how long that took.

import random
import stargrid { GridFile, Star, Summary }
import ./helpers { check, load, observe_night, remove_stored }

fn summary_of(file: GridFile, capacity: Int) -> Summary {
  Summary {
    capacity,
    size: file.size,
    page_count: file.page_count(),
    color_cuts: file.cuts(:color).size,
    brightness_cuts: file.cuts(:brightness).size,
  }
}

fn reopen(name: Str, file: GridFile, capacity: Int = stargrid.default_capacity) -> GridFile {
  start = Clock.monotonic()
  bytes = file.save()
  saved = Clock.monotonic()
  opened = GridFile.open(bytes)
  end = Clock.monotonic()
  Console.print(
    "{name}: {bytes.size} bytes, saved in {(saved - start).ms()} ms and opened in {(end - saved).ms()} ms"
  )

  // Each takes under a second. The limit is to catch quadratic work, even on a slow machine.
  check(end - start < 20s, "saving and opening are quick")
  check(bytes.size <= 24 * file.size + 128 * file.page_count() + 128, "a save is small")
  check(stargrid.summary(bytes) == summary_of(file, capacity), "a summary has the file's numbers")
  check(stargrid.summary(bytes) == summary_of(opened, capacity), "it opens with those numbers")
  check(opened.search().stars == file.search().stars, "it opens with the same stars")
  check(opened.save() == bytes, "it gives the same bytes")
  opened
}

fn check_nights() {
  var file = GridFile.new(), catalog = List<Star>()
  for night in 0..200 { observe_night(night, edit file, edit catalog) }
  check(file.size == 3_600_000 and file.save().size <= 10 * file.size, "a star takes 10 bytes")

  var opened = reopen("200 nights", file), same_catalog = copy catalog
  for night in 200..210 {
    observe_night(night, edit file, edit catalog)
    observe_night(night, edit opened, edit same_catalog)
  }

  check(opened.save() == file.save(), "an opened file carries on as the original does")
}

fn check_diagonal() {
  stars =
    List.filled_by(1_000_000, i => Star { id: i + 1, color: F64(i + 1), brightness: F64(i + 1) })
  var file = load(stars)
  check(file.save().size <= 25_561_088, "a save leaves out the directory's cells")

  file = reopen("a diagonal", file)
  check(file.page_count() == 12_195, "a diagonal keeps its pages")
  check(file.cuts(:color).size == 6097 and file.cuts(:brightness).size == 6097, "and its cuts")
  for star in stars { remove_stored(edit file, star) }
  check(file.page_count() == 1 and file.save().size <= 256, "an emptied file's save is small")
}

// A long chain, a very large page, and a very deep tree of splits.
fn check_extremes() {
  for (name, capacity, spacing) in [
    ("a chain", 1, 0.0),
    ("one page", 1_000_000, 0.0),
    ("a row", 1, 1.0),
  ] {
    stars =
      List.filled_by(1_000_000, id => Star { id, color: F64(id) * spacing, brightness: 1.0 / 3.0 })
    _ = reopen(name, load(stars, capacity), capacity)
  }
}

// Two thin branches side by side leave pages that are too large to merge, and a row of placeholders
// leaves one with too many heirs. Each has to stay, and go, when it does in the original.
fn check_thinning(capacity: Int) {
  var rng = random.new(capacity), stars = List<Star>()
  for i in 0..1500 {
    stars.push(Star { id: i, color: F64(3000 + i), brightness: F64(-1 - i) })
  }

  for i in 0..1500 {
    stars.push(Star { id: i, color: F64(i), brightness: F64(i) })
  }

  for i in 0..1500 {
    stars.push(Star { id: i, color: rng.normal(), brightness: 9999.0 })
  }

  var original = load(stars, capacity), file = copy original
  for done, star in stars {
    if done % 50 == 0 { file = GridFile.open(file.save()) }
    check(original.remove(star) and file.remove(star), "a stored star is removed")
    check(summary_of(file, capacity) == summary_of(original, capacity), "the same pages merge")
    check(file.update_reads == original.update_reads, "the same pages are read")
  }
}

fn main() {
  check_nights()
  check_diagonal()
  check_extremes()
  for capacity in [1, 2, 6] { check_thinning(capacity) }
}
