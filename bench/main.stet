// Times each operation on several kinds of sky. The one argument is how many stars to use.

import random
import stargrid { GridFile, Range, Star }
import ../demo/sky { around }

const searches = 2000

fn per_call(total: Int, calls: Int) -> Text { (F64(total) / F64(calls)).to_fixed(1) }

// Runs some calls, which return how many pages they read, and prints the cost of each.
fn measure<E>(name: Str, calls: Int, run: fn() -> Int fails E) fails E {
  start = Clock.monotonic()
  reads = run()
  nanos = (Clock.monotonic() - start).micros() * 1000
  Console.print(
    "  {name.pad_end(22)}{per_call(nanos, calls).pad_start(10)} ns{per_call(reads, calls).pad_start(8)} reads"
  )
}

// Searches boxes of one size, each around one of the stars.
fn measure_search(name: Str, file: GridFile, stars: [Star], width: F64, height: F64) {
  var rng = random.new(2)
  measure(name, searches, () => {
    var reads = 0
    for _ in 0..searches {
      star = stars[rng.below(stars.size)]
      (color, brightness) = (around(star.color, width), around(star.brightness, height))
      reads += file.search(color, brightness).pages_read
    }

    reads
  })
}

fn measure_all(name: Str, stars: [Star]) {
  Console.print(name)
  var file = GridFile.new()
  measure("insert", stars.size, () => {
    for star in stars { _ = file.insert(star) }
    file.update_reads
  })

  fill = 100 * file.size / (file.page_count() * stargrid.default_capacity)
  Console.print(
    "  {file.page_count()} pages, {fill}% full, {file.cuts(:color).size} x {file.cuts(:brightness).size} cuts"
  )
  measure(
    "lookup",
    stars.size,
    () => stars.sum(star => file.lookup(star.color, star.brightness).pages_read),
  )
  measure_search("search a small box", file, stars, 0.01, 0.05)
  measure_search("search a large box", file, stars, 0.05, 0.5)
  measure_search("search by color", file, stars, 0.002, F64.infinity())
  measure_search("search by brightness", file, stars, F64.infinity(), 0.01)

  before = file.update_reads
  measure("remove", stars.size, () => {
    for star in stars { _ = file.remove(star) }
    file.update_reads - before
  })
}

fn main() -> u8 {
  count = match Env.args() {
    [] => 1_000_000
    [word] if word.to_int() is some(n) and n >= 1 => n
    else => {
      Log.line("usage: bench [COUNT]")
      return 2
    }
  }

  var rng = random.new(1)
  stars = List.filled_by(count, id => sky.observe(id, edit rng))
  measure_all("A realistic sky", stars)
  measure_all("The same, in order of color", stars.sorted_by(star => star.color))
  measure_all("The same, rounded to hundredths", stars.map(star => Star {
    ..star,
    color: star.color.round_to(2),
    brightness: star.brightness.round_to(2),
  }))

  line = stars.map(star => Star { ..star, brightness: 4.5 * star.color })
  measure_all("A band with no width", line)
  measure_all("The same, in order of color", line.sorted_by(star => star.color))
  0
}
