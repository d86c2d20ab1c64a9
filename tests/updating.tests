// Adds and removes stars, and sees pages split and merge.

import stargrid { BadRange, Found, GridFile, NotFinite, Star }
import ./helpers { crowd, file_of, ids, range, star }

test "an empty file has one page and no cuts" {
  file = GridFile.new()
  expect file.size == 0 and file.page_count() == 1
  expect file.cuts(:color).is_empty() and file.cuts(:brightness).is_empty()
  expect file.lookup(0.0, 0.0) == Found { stars: [], pages_read: 1 }
}

test "a page is split when it overfills, and no sooner" {
  var file = file_of(3, [star(1, 0.5, 1.0), star(2, 0.5, 2.0), star(3, 0.5, 3.0)])
  expect file.page_count() == 1

  expect file.insert(star(4, 0.6, 4.0))
  expect file.page_count() == 2 and file.update_reads == 4
  expect file.cuts(:color).is_empty() and file.cuts(:brightness) == [3.0]
  expect file.lookup(0.5, 3.0) == Found { stars: [star(3, 0.5, 3.0)], pages_read: 1 }
}

test "the same star isn't stored twice, but a new measurement of it is stored" {
  var file = file_of(2, crowd(5))
  for one in crowd(5) { expect not file.insert(one) }
  expect file.insert(star(0, 1.0, 5.1))
  expect file.size == 6
}

test "a duplicate is noticed whether its id is the highest so far or not" {
  stars = [Int.min_value(), 7, 3, Int.max_value()].map(id => star(id, 1.0, 5.0))
  var file = GridFile.new(each(1, 8))
  for one in stars { expect file.insert(one) and not file.insert(one) }
  expect file.remove(stars[3]) and file.insert(stars[3]) and file.size == 4
}

test "a star that isn't finite is refused" {
  var file = file_of(2, crowd(3))
  bad = each(F64.nan(), F64.infinity(), -F64.infinity())
  expect file.insert(star(7, bad, 1.0)) fails NotFinite { id: 7, axis: :color }
  expect file.insert(star(7, 1.0, bad)) fails NotFinite { id: 7, axis: :brightness }
  expect file.size == 3 and file.lookup(bad, bad).stars.is_empty()
  expect "{NotFinite { id: 7, axis: :color }}" == "the color of star 7 isn't a finite number"
}

test "a refusal names color if both axes are bad, and counts no read" {
  var file = GridFile.new()
  backward = range(2.0, 1.0)
  expect file.insert(star(7, F64.nan(), F64.infinity())) fails NotFinite { id: 7, axis: :color }
  expect file.search(backward, backward) fails BadRange { axis: :color }
  expect file.shift(0.02, backward, backward) fails :bad_range(BadRange { axis: :color })
  expect file.update_reads == 0
}

test "every finite number is a coordinate, and minus zero is zero" {
  values = [-F64.max_value(), -1.0, 0.0, F64(0).nextafter(1.0), F64.max_value()]
  stars = values.flat_map(color => values.map(brightness => star(0, color, brightness)))
  var file = file_of(each(1, 2, 3), stars)
  for one in stars {
    expect file.lookup(one.color, one.brightness) == Found { stars: [one], pages_read: 1 }
  }

  expect not file.insert(star(0, -0.0, -0.0))
}

test "a star that a packed page can't hold comes back as it was stored" {
  var file = file_of(8, [star(1, 0.01, 0.01), star(2, 0.02, 0.02)])
  odd = each(
    star(3, -0.0, 0.01),
    star(3, 0.01, 0.015),
    star(3, 0.1 + 0.2, 0.01),
    star(3, 0.01, 9.0),
    star(-3, 0.01, 0.02),
    star(1 << 32, 0.01, 0.02),
  )

  expect file.insert(odd) and not file.insert(odd)
  [found] = file.lookup(odd.color + 0.0, odd.brightness).stars else panic("one star is there")
  expect found == odd and found.color.bits() == odd.color.bits()
  expect ids(file.search()) == [1, 2, odd.id].sorted()
}

test "a removal takes only the star that has all three of its fields" {
  var file = file_of(2, [star(1, 1.0, 5.0), star(2, 1.0, 5.0), star(1, 1.0, 6.0)])
  expect not file.remove(star(3, 1.0, 5.0)) and not file.remove(star(1, F64.nan(), 5.0))
  expect file.remove(star(1, 1.0, 5.0)) and not file.remove(star(1, 1.0, 5.0))
  expect file.size == 2 and ids(file.lookup(1.0, 5.0)) == [2] and ids(file.lookup(1.0, 6.0)) == [1]
}

test "a sparse page is merged once its neighbor has room to spare" {
  stars = List.filled_by(9, i => star(i, F64(i), 0.0))
  var file = file_of(8, stars)
  expect file.cuts(:color) == [4.0]

  // Pages of 2 and 5 stars would fit on one, but it would be nearly full.
  expect file.remove(stars[0]) and file.remove(stars[1]) and file.page_count() == 2
  expect file.remove(stars[2]) and file.page_count() == 1 and file.cuts(:color).is_empty()
  expect ids(file.search()) == [3, 4, 5, 6, 7, 8]
}

test "a merge counts its page and each heir that gets stars, unless the page is empty" {
  stars = List.filled_by(9, i => star(i, F64(i), 0.0))
  var file = file_of(8, stars)
  for one in stars[..3] { expect file.remove(one) }
  expect file.page_count() == 1 and file.update_reads == 9 + 3 + 2

  file = file_of(1, stars[..2])
  expect file.remove(stars[0]) and file.page_count() == 1 and file.update_reads == 2 + 1
}

test "a file that keeps only recent stars stays small" {
  var file = GridFile.new(4)
  for id in 0..2000 {
    expect file.insert(star(id, F64(id), F64(id)))
    if id >= 20 {
      expect file.remove(star(id - 20, F64(id - 20), F64(id - 20)))
    }

    expect file.page_count() <= 12 and file.cuts(:color).size + file.cuts(:brightness).size < 12
  }
}

test "a file that's thinned from one end doesn't keep a page for each star" {
  // The first night leaves the pages half full, and the second fills them to seven eighths.
  first_night = List.filled_by(3200, i => star(i, F64(i), 0.0))
  second_night = first_night.filter(one => one.id % 4 != 0).map(one => Star { ..one, id: -one.id })
  var file = file_of(64, first_night + second_night)
  for one in (first_night + second_night).sorted_by(one => one.color) {
    if one.id % 32 != 0 { expect file.remove(one) }
  }

  expect file.size == 100 and file.search().pages_read <= 6
}
