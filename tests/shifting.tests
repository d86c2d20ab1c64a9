// Shifts the stars in a box.

import stargrid { BadRange, BadShift, GridFile, Range, Star }
import ./helpers { file_of, range, reopened, sorted_bits, star }

fn expect_stars(file: GridFile, stars: [Star]) {
  expect sorted_bits(file.search().stars) == sorted_bits(stars) and file.size == stars.size
}

// Returns why a shift is refused, and checks that it changes nothing.
fn shift_refusal(
  edit file: GridFile,
  offset: F64,
  color: Range = Range {},
  brightness: Range = Range {},
) -> BadShift? {
  before = file.save()
  _ = file.shift(offset, color, brightness) catch reason {
    expect file.save() == before
    return reason
  }

  none
}

fn three_stars() -> GridFile {
  file_of(163, [star(1, 0.5, 4.83), star(2, 0.7, 4.9), star(3, 1.2, 4.85)])
}

test "a shift moves the stars in its box, and no others" {
  var file = three_stars()
  reads = file.update_reads
  expect file.shift(0.02, color: range(0.5, 0.7)) == 2
  expect_stars(file, [star(1, 0.5, 4.85), star(2, 0.7, 4.92), star(3, 1.2, 4.85)])
  expect file.update_reads > reads
}

test "each sum is rounded to nine places, and a color keeps the sign of its zero" {
  var file =
    file_of(163, [star(1, 0.5, 0.1), star(2, 0.6, 1.2345678904), star(3, -0.0, -0.2000000001)])
  expect file.shift(0.2) == 3
  expect_stars(file, [star(1, 0.5, 0.3), star(2, 0.6, 1.43456789), star(3, -0.0, 0.0)])
}

test "a star that lands in the box isn't shifted again" {
  var file = file_of(2, [1, 2, 3, 4, 5, 6].map(n => star(n, F64(n), F64(n))))
  expect file.shift(1.0, brightness: range(2.0, 4.0)) == 3
  expect file.search().stars.sorted_by(one => one.id).map(one => one.brightness)
    == [1.0, 3.0, 4.0, 5.0, 5.0, 6.0]
  expect not file.insert(star(2, 2.0, 3.0)) and not file.remove(star(2, 2.0, 2.0))
}

test "an overflowed point is shifted onto another star's" {
  var file = file_of(2, List.filled_by(5, i => star(i + 1, 0.5, 9.0)) + [star(6, 0.5, 8.5)])
  expect file.shift(-0.5, brightness: Range { low: 9.0 }) == 5
  for one in [reopened(file), file] {
    expect one.lookup(0.5, 8.5).stars.size == 6 and one.lookup(0.5, 8.5).pages_read == 3
    expect one.lookup(0.5, 9.0).stars.is_empty() and one.lookup(0.5, 9.0).pages_read == 1
  }
}

test "a shift counts its reads to find, check, remove and add each star" {
  // A star that stays in the box needs no check of where it lands.
  var file = three_stars()
  expect file.shift(0.02) == 3 and file.update_reads == 3 + 1 + 3 * 2
  expect file.shift(1.0, brightness: Range { high: 4.85 }) == 1 and file.update_reads == 10 + 1 + 3
}

test "a shift reads overflow pages only if their stars are in its box" {
  var file = file_of(2, List.filled_by(5, id => star(id, 0.5, 9.0)))
  expect file.shift(1.0, color: Range { low: 0.6 }) == 0 and file.update_reads == 5 + 1

  var by_hand = copy file
  found = by_hand.search()
  for one in found.stars {
    expect by_hand.remove(one) and by_hand.insert(Star { ..one, brightness: 10.0 })
  }

  expect file.shift(1.0) == 5 and found.pages_read == 3
  expect file.update_reads == by_hand.update_reads + 3
}

test "a shift is refused for an offset that isn't finite" {
  var file = three_stars()
  offset = each(F64.nan(), F64.infinity(), -F64.infinity())
  expect shift_refusal(edit file, offset, each(Range {}, range(8.0, 9.0), range(2.0, 1.0)))
    == :offset_not_finite
}

test "a shift is refused for a range that a search would refuse" {
  var file = three_stars()
  (offset, bad) = (each(0.02, 0.0), each(range(5.0, 4.0), range(F64.nan(), 4.0)))
  expect shift_refusal(edit file, offset, brightness: bad)
    == :bad_range(BadRange { axis: :brightness })
  expect shift_refusal(edit file, offset, color: bad) == :bad_range(BadRange { axis: :color })
}

test "an offset of zero, or an empty box, shifts nothing" {
  odd = star(1, 0.5, 0.30000000000000004)
  var file = file_of(163, [odd])
  expect file.shift(each(0.0, -0.0)) == 0 and file.update_reads == 1
  expect file.shift(0.02, color: range(1.0, 2.0)) == 0
  expect_stars(file, [odd])
}

test "a tiny offset just rounds, and a star isn't in its own way" {
  var file = file_of(163, [star(1, 0.5, 0.30000000000000004), star(1, 0.5, 0.4)])
  expect file.shift(each(1e-12, -5e-324)) == 2
  expect_stars(file, [star(1, 0.5, 0.3), star(1, 0.5, 0.4)])
}

test "measurements of one star take each other's places" {
  levels = each([1.0, 2.0, 3.0, 4.0], [4.0, 3.0, 2.0, 1.0], [2.0, 4.0, 1.0, 3.0])
  var file = file_of(each(1, 2, 163), levels.map(level => star(7, 0.5, level)))
  offset = each(1.0, -1.0, 2.0)
  expect file.shift(offset, brightness: range(1.0, 4.0)) == 4
  expect_stars(file, levels.map(level => star(7, 0.5, level + offset)))
}

test "a shift is refused if a star would land on a measurement of it that stays" {
  // With a small capacity, the one that stays is on an overflow page.
  staying = List.filled_by(5, id => star(id, each(0.0, -0.0), 0.3))
  var file = file_of(each(1, 2, 163), staying + [star(9, 0.0, 0.1), star(0, 0.0, 0.1)])
  expect shift_refusal(edit file, 0.2, brightness: Range { high: 0.2 })
    == :collision(star(0, 0.0, 0.1))
}

test "a shift that was refused for a collision goes through once the other star is removed" {
  var file = file_of(163, [star(1, 0.5, 4.83), star(1, 0.5, 4.85), star(2, 0.6, 4.0)])
  bright = Range { high: 4.84 }
  expect shift_refusal(edit file, 0.02, brightness: bright) == :collision(star(1, 0.5, 4.83))

  expect file.remove(star(1, 0.5, 4.85)) and file.shift(0.02, brightness: bright) == 2
  expect_stars(file, [star(1, 0.5, 4.85), star(2, 0.6, 4.02)])
}

test "a shift is refused if two measurements of a star would round to one" {
  (offset, other) = each((0.02, 0.30000000000000004), (1e-12, 0.3000000001), (1e20, 5.0))
  var file = file_of(each(1, 163), [star(1, 0.5, 0.1), star(7, 0.0, 0.3), star(7, -0.0, other)])
  expect shift_refusal(edit file, offset) is some(:collision(one)) and one.id == 7
}

test "a shift is refused if a brightness would overflow, but not if it's only large" {
  sign = each(1.0, -1.0)
  extreme = star(2, 0.5, sign * F64.max_value())
  var file = file_of(each(1, 163), [star(1, 0.5, 0.0), extreme])
  expect shift_refusal(edit file, sign * 1e300) == :too_far(extreme)

  expect file.shift(sign * 0.02) == 2
  expect_stars(file, [star(1, 0.5, sign * 0.02), extreme])
}

test "each reason for refusing a shift can be shown" {
  one = star(7, 0.5, 4.83)
  expect "{BadShift.offset_not_finite}" == "the offset isn't a finite number"
  expect "{BadShift.bad_range(BadRange { axis: :brightness })}"
    == "the range of brightness doesn't run from low to high"
  expect "{BadShift.too_far(one)}" == "the brightness of star 7 would no longer be a finite number"
  expect "{BadShift.collision(one)}" == "star 7 would become the same as another measurement of it"
}
