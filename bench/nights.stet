// Times many nights at an observatory, in one file. The one argument is how many nights.
//
// What's found goes to standard output, so that two builds can be compared, and the times go to
// standard error. Those leave out making up the stars and drawing them from the catalog.

import io
import random
import stargrid { Found, GridFile, Range, Star }
import ../demo/sky { around }

const added_per_night = 20_000
const removed_per_night = 2000
const lookups_per_night = 10_000

// A kind of search. Its box is centered on a stored star.
table Shape        | per_night: Size | width: F64     | height: F64 {
  small_box        | 300             | 0.01           | 0.05
  large_box        | 20              | 0.05           | 0.5
  color_strip      | 10              | 0.002          | F64.infinity()
  brightness_strip | 10              | F64.infinity() | 0.01
}

// What one kind of call has found and cost so far.
data Tally { calls: Int = 0, stars: Int = 0, id_sum: Int = 0, reads: Int = 0, time: Duration = 0s }

fn Tally.add(edit self, found: Found) {
  @stars += found.stars.size
  @id_sum += found.stars.sum(star => star.id)
  @reads += found.pages_read
}

// Makes one call for each star, and times them together.
fn Tally.run<E>(edit self, stars: [Star], call: fn(Star, edit Tally) fails E) fails E {
  start = Clock.monotonic()
  for star in stars { call(star, edit self) }
  @time += Clock.monotonic() - start
  @calls += stars.size
}

fn Tally.print(self, name: Str) {
  Console.print("{name}: {@stars} stars, whose ids add up to {@id_sum}, in {@reads} reads")
  nanos = @time.micros() * 1000 / @calls
  io.print_error(
    "{name.pad_end(18)}{"{@time.ms()}".pad_start(6)} ms{"{nanos}".pad_start(9)} ns each"
  )
}

fn draw(count: Size, catalog: [Star], edit rng: random.Rng) -> List<Star> {
  List.filled_by(count, _ => catalog[rng.below(catalog.size)])
}

fn observe_nights(nights: Int) {
  var file = GridFile.new(), catalog = List<Star>(), rng = random.new(1)
  var inserts = Tally {}, removals = Tally {}, lookups = Tally {}
  var searches = Shape.all.map(_ => Tally {})
  for night in 0..nights {
    first_id = night * added_per_night
    added = List.filled_by(added_per_night, i => sky.observe_in_thousandths(first_id + i, edit rng))
    catalog.extend(added)
    inserts.run(added, (star, edit tally) => { tally.stars += Int(file.insert(star)) })

    removed = List.filled_by(removed_per_night, _ => catalog.swap_remove(rng.below(catalog.size)))
    removals.run(removed, (star, edit tally) => { tally.stars += Int(file.remove(star)) })

    lookups.run(draw(lookups_per_night, catalog, edit rng), (star, edit tally) => {
      tally.add(file.lookup(star.color, star.brightness))
    })

    for i, shape in Shape.all {
      searches[i].run(draw(shape.per_night, catalog, edit rng), (star, edit tally) => {
        tally.add(
          file.search(around(star.color, shape.width), around(star.brightness, shape.height))
        )
      })
    }
  }

  inserts.print("insert")
  removals.print("remove")
  lookups.print("lookup")
  for i, shape in Shape.all { searches[i].print(shape.name) }

  cuts = "{file.cuts(:color).size} x {file.cuts(:brightness).size} cuts"
  Console.print("{file.size} stars, {file.page_count()} pages, {cuts}, {file.update_reads} reads")
  total = ([inserts, removals, lookups].list() + searches).sum(tally => tally.time.micros())
  io.print_error("{"in the file".pad_end(18)}{"{total / 1000}".pad_start(6)} ms")
}

fn main() -> u8 {
  nights = match Env.args() {
    [] => 200
    [word] if word.to_int() is some(n) and n >= 1 => n
    else => {
      Log.line("usage: nights [COUNT]")
      return 2
    }
  }

  observe_nights(nights)
  0
}
