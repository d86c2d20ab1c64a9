fn star(id: Int, color: F64, brightness: F64) -> Star { Star { id, color, brightness } }

fn file_of(capacity: Capacity, stars: [Star]) -> GridFile {
  var file = GridFile.new(capacity)
  for one in stars { expect file.insert(one) }
  file
}

fn ids(found: Found) -> List<Int> { found.stars.map(one => one.id).sorted() }

// Stars 0 to count - 1, all at (1, 5).
fn pile(count: Size) -> List<Star> { List.filled_by(count, id => star(id, 1.0, 5.0)) }

test "an empty file has one page and no cuts" {
  file = GridFile.new()
  expect file.size == 0 and file.page_count() == 1
  expect file.cuts(:color).is_empty() and file.cuts(:brightness).is_empty()
  expect file.lookup(0.0, 0.0) == Found { stars: [], pages_read: 1 }
}

test "a page is split when it overfills, and no sooner" {
  var file = file_of(3, [star(1, 0.5, 1.0), star(2, 0.5, 2.0), star(3, 0.5, 3.0)])
  expect file.page_count() == 1

  expect file.insert(star(4, 0.6, 4.0))
  expect file.page_count() == 2 and file.update_reads == 4
  expect file.cuts(:color).is_empty() and file.cuts(:brightness) == [3.0]
  expect file.lookup(0.5, 3.0) == Found { stars: [star(3, 0.5, 3.0)], pages_read: 1 }
}

test "the same star isn't stored twice, but a new measurement of it is stored" {
  var file = file_of(2, pile(5))
  for one in pile(5) { expect not file.insert(one) }
  expect file.insert(star(0, 1.0, 5.1))
  expect file.size == 6
}

test "stars at one point overflow, and only a lookup of that point pays for it" {
  var file = file_of(2, pile(5))
  expect file.page_count() == 3 and file.cuts(:color).is_empty()
  expect ids(file.lookup(1.0, 5.0)) == [0, 1, 2, 3, 4] and file.lookup(1.0, 5.0).pages_read == 3
  expect file.lookup(1.0, 6.0) == Found { stars: [], pages_read: 1 }

  // The head of the chain has room, but a star at another point gets a page of its own.
  reads = file.update_reads
  neighbor = star(9, 1.0, each(4.0, 6.0))
  expect file.insert(neighbor) and file.update_reads == reads + 1
  expect file.lookup(1.0, neighbor.brightness) == Found { stars: [neighbor], pages_read: 1 }
  expect ids(file.lookup(1.0, 5.0)) == [0, 1, 2, 3, 4]
}

test "a star that isn't finite is refused" {
  var file = file_of(2, pile(3))
  bad = each(F64.nan(), F64.infinity(), -F64.infinity())
  expect file.insert(star(7, bad, 1.0)) fails NotFinite { id: 7, axis: :color }
  expect file.insert(star(7, 1.0, bad)) fails NotFinite { id: 7, axis: :brightness }
  expect file.size == 3 and file.lookup(bad, bad).stars.is_empty()
  expect "{NotFinite { id: 7, axis: :color }}" == "the color of star 7 isn't a finite number"
}

test "every finite number is a coordinate, and minus zero is zero" {
  values = [-F64.max_value(), -1.0, 0.0, F64(0).nextafter(1.0), F64.max_value()]
  stars = values.flat_map(color => values.map(brightness => star(0, color, brightness)))
  var file = file_of(each(1, 2, 3), stars)
  for one in stars {
    expect file.lookup(one.color, one.brightness) == Found { stars: [one], pages_read: 1 }
  }

  expect not file.insert(star(0, -0.0, -0.0))
}

fn range(low: F64, high: F64) -> Range { Range { low, high } }

// Star 10 * x + y is at (x, y), for x and y from 0 to 4.
fn lattice() -> List<Star> {
  List.filled_by(25, i => star(i / 5 * 10 + i % 5, F64(i / 5), F64(i % 5)))
}

test "a search includes both ends of each range" {
  file = file_of(each(1, 2, 4, 30), lattice())
  expect ids(file.search(range(1.0, 2.0), range(3.0, 4.0))) == [13, 14, 23, 24]
  expect ids(file.search(range(2.0, 2.0), range(3.0, 3.0))) == [23]
  expect ids(file.search(range(1.1, 1.9), range(0.0, 4.0))) == []
}

test "a range or an end that's left out is open" {
  file = file_of(2, lattice())
  expect ids(file.search(brightness: Range { high: 0.0 })) == [0, 10, 20, 30, 40]
  expect ids(file.search(Range { low: 4.0 })) == [40, 41, 42, 43, 44]
  expect ids(file.search(Range { low: F64.infinity() }, Range { high: -F64.infinity() })) == []
  expect file.search().stars.size == 25 and file.search().pages_read == file.page_count()
}

test "a search reads overflow pages only if their stars match" {
  file = file_of(2, pile(5))
  expect ids(file.search(range(0.0, 1.0))) == [0, 1, 2, 3, 4]
  expect file.search(range(0.0, 0.9)) == Found { stars: [], pages_read: 1 }
}

test "a backward range is refused" {
  file = file_of(2, lattice())
  bad = each(range(2.0, 1.0), range(F64.nan(), 1.0), range(1.0, F64.nan()))
  expect file.search(color: bad) fails BadRange { axis: :color }
  expect file.search(brightness: bad) fails BadRange { axis: :brightness }
  expect "{BadRange { axis: :color }}" == "the range of color doesn't run from low to high"
}

test "a removal takes only the star that has all three of its fields" {
  var file = file_of(2, [star(1, 1.0, 5.0), star(2, 1.0, 5.0), star(1, 1.0, 6.0)])
  expect not file.remove(star(3, 1.0, 5.0)) and not file.remove(star(1, F64.nan(), 5.0))
  expect file.remove(star(1, 1.0, 5.0)) and not file.remove(star(1, 1.0, 5.0))
  expect file.size == 2 and ids(file.lookup(1.0, 5.0)) == [2] and ids(file.lookup(1.0, 6.0)) == [1]
}

test "a chain of overflow pages shrinks, whichever of its stars is removed" {
  var file = file_of(2, pile(5))
  gone = each(0..5)
  expect file.remove(star(gone, 1.0, 5.0))
  expect ids(file.lookup(1.0, 5.0)) == [0, 1, 2, 3, 4].filter(id => id != gone)
  expect file.page_count() == 2
}
