// Runs a file beside a plain list of stars.

import random
import stargrid { GridFile, Range, Star }
import ./foreign
import ./helpers { between, reopened }
import ./skies { Order, Sky }

type Model { file: GridFile, capacity: Int, stars: List<Star> = [] }

fn Model.new(capacity: Int) -> Model { Model { file: GridFile.new(capacity), capacity } }

fn in_order(stars: [Star]) -> List<Star> {
  stars.sorted_by(star => (star.id, star.color, star.brightness))
}

fn Model.insert(edit self, star: Star) {
  expect @file.insert(star) == not @stars.has(star)
  @stars.push_unique(star)
  expect @file.size == @stars.size
}

fn Model.remove(edit self, star: Star) {
  expect @file.remove(star) == @stars.has(star)
  @stars.retain(other => other != star)
  expect @file.size == @stars.size
}

fn Model.lookup(self, color: F64, brightness: F64) {
  expected = @stars.filter(star => star.color == color and star.brightness == brightness)
  found = @file.lookup(color, brightness)
  expect in_order(found.stars) == in_order(expected)
  expect found.pages_read
    == if expected.size <= @capacity { 1 } else { expected.size.ceil_div(@capacity) }
}

// Returns the ranges of the box that has these stars at its corners.
fn box_of(a: Star, b: Star) -> (Range, Range) {
  (between(a.color, b.color), between(a.brightness, b.brightness))
}

fn is_in(star: Star, color: Range, brightness: Range) -> Bool {
  color.low <= star.color <= color.high and brightness.low <= star.brightness <= brightness.high
}

fn Model.search(self, a: Star, b: Star) {
  (color, brightness) = box_of(a, b)
  expected = @stars.filter(star => is_in(star, color, brightness))
  expect in_order(@file.search(color, brightness).stars) == in_order(expected)
}

fn to_nine_places(value: F64) -> F64 { value.to_fixed(9).to_float() else panic("it's a number") }

fn Model.shift(edit self, offset: F64, a: Star, b: Star) {
  (color, brightness) = box_of(a, b)
  var after = copy @stars, count = 0
  for edit star in after {
    if offset != 0.0 and is_in(star, color, brightness) {
      star.brightness = to_nine_places(star.brightness + offset)
      count += 1
    }
  }

  if after.any(star => after.count(other => other == star) > 1) {
    before = @file.save()
    expect @file.shift(offset, color, brightness) fails :collision(_)
    expect @file.save() == before
  } else {
    expect @file.shift(offset, color, brightness) == count
    @stars = after
  }

  expect @file.size == @stars.size
}

fn Model.search_all(self) {
  found = @file.search()
  expect in_order(found.stars) == in_order(@stars) and found.pages_read <= @file.page_count()
}

// With so few values, stars often share a coordinate, a point or everything.
type Level0To3 = Int where 0 <= it < 4
type Capacity1To4 = Int where 1 <= it <= 4

data Sample { id: Level0To3, color: Level0To3, brightness: Level0To3 }
type Offset = Int where -2 <= it <= 2

type Step =
  | insert(Sample)
  | remove(Sample)
  | remove_stored(u8)
  | search(Sample, Sample)
  | shift(Offset, Sample, Sample)
  | reopen

fn Sample.star(self) -> Star {
  Star { id: @id, color: F64(@color), brightness: F64(@brightness) }
}

test "a file agrees with a plain list" (capacity: Capacity1To4, steps: List<Step>) {
  var model = Model.new(capacity)
  for step in steps {
    match step {
      :insert(sample) => model.insert(sample.star())
      :remove(sample) => model.remove(sample.star())
      :remove_stored(pick) => if not model.stars.is_empty() {
        model.remove(model.stars[Int(pick) % model.stars.size])
      }
      :search(a, b) => model.search(a.star(), b.star())
      :shift(offset, a, b) => model.shift(F64(offset), a.star(), b.star())
      :reopen => model.file = reopened(model.file)
    }

    model.search_all()
    for i in 0..16 { model.lookup(F64(i / 4), F64(i % 4)) }
  }
}

// Generated lists of steps are short, so this one grows a larger file and shrinks it, twice.
test "a file agrees with a plain list over a long run" (
  seed: u32,
  sky: Sky,
  large_pages: Bool,
  capacity: Capacity1To4,
) {
  var rng = random.new(seed), model = Model.new(if large_pages { capacity + 4 } else { capacity })
  for id in 0..600 {
    star = sky.star(id, edit rng)
    is_growing = id % 300 < 150
    if rng.chance(if is_growing { 0.9 } else { 0.1 }) {
      model.insert(star)
    } else {
      model.remove(rng.choice(model.stars) else star)
    }

    other = rng.choice(model.stars) else star
    model.lookup(other.color, other.brightness)
    if id % 5 == 0 { model.search(star, other) }
    if id % 50 == 0 { model.search_all() }
  }
}

// Ids repeat, so stars get in each other's way. Some have a tenth decimal place, for a shift to
// lose.
test "a file agrees with a plain list over many shifts" (seed: u32, sky: Sky) {
  var rng = random.new(seed), model = Model.new([1, 2, 3, 8, 30][rng.below(5)])
  (id_count, divisor) = ([2, 20, 200][rng.below(3)], [1.0, 10.0, 1000.0][rng.below(3)])
  for step in 0..150 {
    drawn = sky.star(step, edit rng)
    hair = if rng.chance(0.1) { 1e-10 } else { 0.0 }
    star = Star { ..drawn, id: rng.below(id_count), brightness: drawn.brightness / divisor + hair }
    model.insert(star)
    if step % 5 != 0 { continue }

    other = rng.choice(model.stars) else star
    offset = [1.0, -1.0, 2.0, -3.0, 0.25, 500.0, 1e-12, 0.0][rng.below(8)] / divisor
    model.shift(offset, star, other)
    model.search_all()
    for one in rng.sample(model.stars, min(model.stars.size, 5)) {
      model.lookup(one.color, one.brightness)
    }
  }
}

// A page borders others on four sides, so one that's a third full can keep four sparse ones from
// merging. That leaves a fifteenth at the very worst.
test "pages stay a fifteenth full, in whatever order a file is filled and thinned" (
  seed: u32,
  sky: Sky,
  filling: Order,
) {
  capacity = 64
  var rng = random.new(seed), full = GridFile.new(capacity)
  first_night = filling.of(List.filled_by(2000, id => sky.star(id, edit rng)), edit rng)
  second_night =
    first_night.filter(_ => rng.chance(0.75)).map(star => Star { ..star, id: -1 - star.id })
  for star in first_night + second_night { expect full.insert(star) }

  for thinning in Order.all {
    var file = copy full
    for star in thinning.of(full.search().stars, edit rng) {
      if rng.chance(0.99) { expect file.remove(star) }
    }

    expect (file.page_count() - 1) * capacity <= file.size * 15
  }
}

// Opens bytes that were tampered with, unless they're refused or could fill the memory.
fn Model.open(bytes: [u8]) -> Model? {
  summary = stargrid.summary(bytes) catch _ { return none }
  if summary.capacity > 1000 { return none }

  file = GridFile.open(bytes) catch _ { return none }
  expect file.size == summary.size and file.page_count() == summary.page_count
  expect file.cuts(:color).size == summary.color_cuts
  expect file.cuts(:brightness).size == summary.brightness_cuts

  stars = file.search().stars
  expect stars.size == file.size and stars.all(star => stars.count(other => other == star) == 1)
  Model { file, capacity: summary.capacity, stars }
}

test "whatever opens after tampering agrees with a plain list, until it's emptied" (
  seed: u32,
  sky: Sky,
  capacity: Capacity1To4,
) {
  var rng = random.new(seed), original = GridFile.new(capacity)
  for id in 0..12 { _ = original.insert(sky.star(id - 3, edit rng)) }

  for _ in 0..60 {
    var bytes = original.save()
    for _ in 0..=rng.below(2) {
      at = 20 + rng.below(bytes.size - 24)
      bytes[at] = [bytes[at] +% 1, bytes[at] -% 1, u8(rng.below(256))][rng.below(3)]
    }

    var model = Model.open(foreign.mended(bytes)) else continue
    for id in 0..6 { model.insert(sky.star(id, edit rng)) }
    expect reopened(model.file).save() == model.file.save()
    for star in rng.sample(model.stars, model.stars.size) {
      model.lookup(star.color, star.brightness)
      model.remove(star)
    }

    model.search_all()
    expect model.file.page_count() == 1
    expect model.file.cuts(:color).is_empty() and model.file.cuts(:brightness).is_empty()
  }
}
