// A nightly job: open yesterday's save, add a night's stars, and store the result.

import io
import random
import stargrid { GridFile, Star, Summary }
import ./sky

data TooLarge {}

// Allows about 4 GB. A save can give any numbers, so this doesn't multiply them as Ints.
fn fits_in_memory(summary: Summary) -> Bool {
  slots = F64(summary.page_count) * F64(summary.capacity)
  cells = F64(summary.color_cuts + 1) * F64(summary.brightness_cuts + 1)
  30.0 * slots + 7.0 * cells + 300.0 * F64(summary.page_count) + 100.0 * F64(summary.size) < 4e9
}

fn open_checked(bytes: [u8]) -> GridFile {
  if not fits_in_memory(stargrid.summary(bytes)) { fail TooLarge {} }
  GridFile.open(bytes)
}

// `io.update` replaces the save all at once, and leaves it as it was if anything fails.
fn add_night(path: Path, stars: [Star]) {
  io.update(path, yesterday => {
    var file = if yesterday is some(bytes) { open_checked(bytes) } else { GridFile.new() }
    for star in stars { _ = file.insert(star) }
    file.save()
  })
}

const stars_per_night = 4000

fn main() -> u8 {
  if Env.args() is [path, word]
      and word.to_int() is some(number)
      and u32.of(number) is some(night) {
    var rng = random.new(night)
    first_id = Int(night) * stars_per_night
    add_night("{path}", List.filled_by(stars_per_night, i => sky.observe(first_id + i, edit rng)))
    return 0
  }

  Log.line("usage: nightly FILE NIGHT")
  2
}
