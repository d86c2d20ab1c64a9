// A month at an observatory: add each night's stars, search them, and withdraw a bad night.

import random
import stargrid { GridFile, Range, Star }
import ./sky

const nights = 30
const stars_per_night = 4000

fn observe_night(night: Int) -> List<Star> {
  var rng = random.new(night)
  List.filled_by(stars_per_night, i => sky.observe(night * stars_per_night + i, edit rng))
}

fn print_size(when: Str, file: GridFile) {
  cuts = "{file.cuts(:color).size} cuts in color and {file.cuts(:brightness).size} in brightness"
  Console.print("{when}: {file.size} stars on {file.page_count()} pages, with {cuts}")
}

fn print_found(what: Str, found: stargrid.Found) {
  Console.print(
    "  {what}: {found.stars.size.with_noun("star", "stars")}, from {found.pages_read.with_noun("page", "pages")}"
  )
}

fn main() {
  var file = GridFile.new()
  for night in 1..=nights {
    for star in observe_night(night) { _ = file.insert(star) }
    if night == 1 or night == nights { print_size("Night {night}", file) }
  }

  print_found(
    "Like the Sun",
    file.search(Range { low: 0.63, high: 0.67 }, Range { low: 4.7, high: 4.9 }),
  )
  print_found("Red giants", file.search(Range { low: 1.0 }, Range { high: 2.0 }))
  print_found("White dwarfs", file.search(Range { high: 0.5 }, Range { low: 10.0 }))

  cloudy = observe_night(13)
  print_found("One exact point", file.lookup(cloudy[0].color, cloudy[0].brightness))
  for star in cloudy { _ = file.remove(star) }
  print_size("Without night 13", file)
  print_found("The same point", file.lookup(cloudy[0].color, cloudy[0].brightness))
}
