// Shifts the stars of large files, and prints how long that took beside doing it by hand.

import random
import stargrid { GridFile, Range, Star }
import ../demo/sky
import ./helpers { Shift, check, load, observe_night }

fn shift_by_hand(edit file: GridFile, shift: Shift) -> Size {
  stars = file.search(shift.color, shift.brightness).stars
  for star in stars {
    check(file.remove(star) and file.insert(shift.moved(star)), "a star is moved by hand")
  }

  stars.size
}

fn by_id(file: GridFile) -> List<Star> {
  var stars = file.search().stars
  stars.sort_by_int(star => star.id)
  stars
}

// Makes the shifts, and returns how many stars they moved.
fn shift_all(name: Str, edit file: GridFile, shifts: [Shift]) -> Int {
  var by_hand = copy file, count = 0, count_by_hand = 0
  start = Clock.monotonic()
  for shift in shifts {
    count += file.shift(shift.offset, shift.color, shift.brightness)
  }

  middle = Clock.monotonic()
  for shift in shifts { count_by_hand += shift_by_hand(edit by_hand, shift) }
  (time, time_by_hand) = (middle - start, Clock.monotonic() - middle)
  Console.print("{name}: {count} stars in {time.ms()} ms, and {time_by_hand.ms()} ms by hand")

  // It takes under three times as long. The rest of the limit allows for a busy machine.
  check(time < time_by_hand * 5 + 2s, "a shift takes a few times as long as doing it by hand")
  check(count == count_by_hand and by_id(file) == by_id(by_hand), "and gives the same stars")
  count
}

fn box_around(star: Star, offset: F64) -> Shift {
  Shift {
    offset,
    color: Range { low: star.color - 0.001, high: star.color + 0.001 },
    brightness: Range { low: star.brightness - 0.005, high: star.brightness + 0.005 },
  }
}

fn check_nights() {
  var file = GridFile.new(), catalog = List<Star>()
  for night in 0..200 { observe_night(night, edit file, edit catalog) }

  check(shift_all("200 nights", edit file, [Shift { offset: 0.02 }]) == 3_600_000, "all stars move")
  check(file.save().size <= 10 * file.size, "a shifted star still takes 10 bytes")
  check(file.shift(-0.02) == 3_600_000 and file.size == 3_600_000, "all stars move back")
  for star in catalog {
    check(file.lookup(star.color, star.brightness).stars.has(star), "a star is where it first was")
  }

  var rng = random.new(1)
  boxes = rng.sample(catalog, 20_000).map(star => box_around(star, 0.02))
  reads = file.update_reads
  count = shift_all("small boxes", edit file, boxes)
  check(file.update_reads - reads <= 4 * count + 5 * boxes.size, "a small box reads few pages")
}

// A long chain, a row of placeholders, and a diagonal, whose directory is very large.
fn check_extremes() {
  for (name, color_step, brightness_step) in [
    ("a chain", 0.0, 0.0),
    ("a row", 1.0, 0.0),
    ("a diagonal", 1.0, 1.0),
  ] {
    stars = List.filled_by(1_000_000, id => Star {
      id,
      color: F64(id) * color_step,
      brightness: F64(id) * brightness_step,
    })

    var file = load(stars)
    check(shift_all(name, edit file, [Shift { offset: 0.5 }]) == file.size, "all stars move")
  }
}

// Each measurement lands where the next one is, which doing it by hand would get wrong.
fn check_one_star() {
  var file = load(List.filled_by(1_000_000, i => Star { id: 7, color: 0.5, brightness: F64(i) }))
  check(file.shift(1.0) == 1_000_000, "all measurements move")
  levels = file.search().stars.map(star => star.brightness).sorted()
  check(levels == List.filled_by(1_000_000, i => F64(i + 1)), "each moves once")
}

// These are the sizes that README.md gives, in tenths of a byte for each star.
fn check_save_sizes() {
  var rng = random.new(8)
  file = load(List.filled_by(1_000_000, id => sky.observe_in_thousandths(id, edit rng)))
  mean = 1.0 / 30.0
  for (offset, tenths) in [
    (mean.round_to(3), 84),
    (0.0213, 84),
    (0.021345, 110),
    (0.0213456, 240),
    (mean, 240),
  ] {
    var shifted = copy file
    size = shifted.shift(offset)
    check((shifted.save().size * 10 / size - tenths).abs() <= 4, "a save's size after {offset}")
  }
}

fn main() {
  check_nights()
  check_extremes()
  check_one_star()
  check_save_sizes()
}
