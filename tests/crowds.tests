// Adds and removes stars at a crowd, and beside one.

import stargrid { Found, GridFile, Range }
import ./helpers { Unit, crowd, file_of, ids, range, reopened, star }

test "stars at one point overflow, and only a lookup of that point pays for it" {
  var file = file_of(2, crowd(5))
  expect file.page_count() == 3 and file.cuts(:color).is_empty()
  expect ids(file.lookup(1.0, 5.0)) == [0, 1, 2, 3, 4] and file.lookup(1.0, 5.0).pages_read == 3
  expect file.lookup(1.0, 6.0) == Found { stars: [], pages_read: 1 }

  // The chain's newest page has room, but a star at another point gets a page of its own.
  reads = file.update_reads
  neighbor = star(9, 1.0, each(4.0, 6.0))
  expect file.insert(neighbor) and file.update_reads == reads + 1
  expect file.lookup(1.0, neighbor.brightness) == Found { stars: [neighbor], pages_read: 1 }
  expect ids(file.lookup(1.0, 5.0)) == [0, 1, 2, 3, 4]
}

test "a chain of overflow pages shrinks, whichever of its stars is removed" {
  var file = file_of(2, crowd(5))
  gone = each(0..5)
  expect file.remove(star(gone, 1.0, 5.0))
  expect ids(file.lookup(1.0, 5.0)) == [0, 1, 2, 3, 4].filter(id => id != gone)
  expect file.page_count() == 2
}

test "an overflowed page takes over an empty neighbor, but never its stars" {
  outsiders = [star(-1, 2.0, 5.0), star(-2, 3.0, 5.0)]
  var file = file_of(8, crowd(9) + outsiders)
  expect file.remove(outsiders[0]) and file.page_count() == 3
  expect file.lookup(3.0, 5.0) == Found { stars: [outsiders[1]], pages_read: 1 }
  expect file.remove(outsiders[1]) and file.page_count() == 2
}

test "an update doesn't read along a chain of overflow pages" {
  var file = file_of(3, crowd(300))
  expect file.update_reads == 300
  for i in 0..300 {
    before = file.update_reads
    expect file.remove(star(i * 7 % 300, 1.0, 5.0)) and file.update_reads <= before + 2
  }
}

test "minus zero is zero on an overflow page too" {
  var file = file_of(1, [star(1, 0.0, 0.0), star(2, 0.0, 0.0)])
  expect not file.insert(star(1, -0.0, -0.0)) and file.remove(star(1, -0.0, 0.0))
  expect ids(file.lookup(-0.0, -0.0)) == [2]
}

test "stars that close in on an overflowed point don't get a page each" {
  var file = file_of(10, crowd(30))
  (dx, dy) = (each(-1.0, 0.0, 1.0), each(-1.0, 1.0))
  for step in reverse 1..=500 {
    expect file.insert(star(step, 1.0 + dx * F64(step), 5.0 + dy * F64(step)))
  }

  // That's 3 pages for the crowd, and the rest half full.
  expect file.page_count() <= 103
}

test "updates at a crowd count their reads, and a save lists it from its oldest page" {
  stars = List.filled_by(7, i => star(i + 1, 0.5, 9.0))
  var file = file_of(2, stars)
  expect file.page_count() == 4 and file.update_reads == 7
  expect file.remove(stars[6]) and file.page_count() == 3 and file.update_reads == 8
  expect file.remove(stars[0]) and file.update_reads == 10
  expect not file.remove(star(99, 0.5, 9.0)) and file.update_reads == 11
  expect not file.insert(stars[1]) and file.update_reads == 12

  // The save ends with a record of 8 bytes for each star, and then its checksum.
  bytes = file.save()
  expect bytes.size == 132
  expect List.filled_by(5, i => bytes.load_le32(88 + 8 * i)) == [6, 2, 3, 4, 5]
}

test "a crowd that has shrunk can share its page, and is split off when it grows again" {
  stars = List.filled_by(11, i => star(i + 1, 1.0, 5.0))
  neighbor = star(20, 2.0, 5.0)
  var file = file_of(8, stars[..9])
  expect file.remove(stars[0]) and file.remove(stars[1]) and file.insert(neighbor)
  expect file.page_count() == 1
    and file.cuts(:color).is_empty()
    and file.cuts(:brightness).is_empty()

  expect file.insert(stars[9]) and file.page_count() == 2
  expect file.insert(stars[10]) and file.page_count() == 3
  found = file.lookup(1.0, 5.0)
  expect ids(found) == [3, 4, 5, 6, 7, 8, 9, 10, 11] and found.pages_read == 2
  expect file.lookup(2.0, 5.0) == Found { stars: [neighbor], pages_read: 1 }
}

test "a page's bounds shrink to its point when it overflows" {
  var file = file_of(2, [star(1, 0.0, 0.0), star(2, 9.0, 9.0)])
  expect file.remove(star(2, 9.0, 9.0)) and file.insert(star(3, 0.0, 0.0))
  expect file.search(range(8.0, 9.0)) == Found { stars: [], pages_read: 1 }
  expect file.insert(star(4, 0.0, 0.0))
  expect file.search(range(8.0, 9.0)) == Found { stars: [], pages_read: 0 }
}

test "the cut between a crowd and one star touches the crowd, unless the capacity is 1" {
  (capacity, color, at) =
    each((2, 5.0, F64(1).nextafter(2.0)), (1, 5.0, 5.0), (2, -5.0, 1.0), (1, -5.0, 1.0))
  file = file_of(capacity, [1, 2, 3].map(id => star(id, 1.0, 0.0)) + [star(9, color, 0.0)])
  expect file.cuts(:color) == [at] and file.cuts(:brightness).is_empty()
}

// Returns a file that has stars 0 to count - 1 at (-99, -99).
fn crowd_of(count: Size, capacity: Int = stargrid.default_capacity) -> GridFile {
  file_of(capacity, List.filled_by(count, id => star(id, -99.0, -99.0)))
}

type Line = row | column

// Adds 100,000 stars that close in on the crowd from above, and checks that they share pages.
fn expect_pages_shared(take file: GridFile, line: Line, reopens: Bool = false) {
  size = file.size
  for k in reverse 1..=100_000 {
    if reopens and k % 10_000 == 0 { file = reopened(file) }
    value = F64(k) / 100_000.0
    (color, brightness) = if line is :row { (value, -99.0) } else { (-99.0, value) }
    expect file.insert(star(1000 + k, color, brightness)) and file.page_count() <= 1300
  }

  if reopens { file = reopened(file) }
  expect file.size == size + 100_000 and file.page_count() <= 1300

  tenth = Range { low: 0.5, high: 0.6 }
  found = if line is :row { file.search(color: tenth) } else { file.search(brightness: tenth) }
  expect found.stars.size == 10_001 and found.pages_read <= 130

  at_crowd = file.lookup(-99.0, -99.0)
  expect at_crowd.stars.size == size and at_crowd.pages_read == if size == 327 { 3 } else { 2 }
}

test "a row or a column that closes in on a crowd shares pages" {
  expect_pages_shared(crowd_of(each(164, 327)), each(Line.all))
}

test "a row shares pages beside a crowd that has lost a star" {
  var file = crowd_of(165)
  expect file.remove(star(0, -99.0, -99.0))
  expect_pages_shared(file, :row)
}

test "a row shares pages beside a crowd, in a file that's reopened now and then" {
  expect_pages_shared(crowd_of(164), :row, reopens: true)
}

test "a thin band that closes in on a crowd shares pages" {
  var file = crowd_of(164)
  for k in reverse 1..=20_000 {
    expect file.insert(star(1000 + k, F64(k) / 100_000.0, F64(k) / 10_000.0))
    expect file.page_count() <= 260
  }

  expect file.size == 20_164
}

test "a row shares pages beside a crowd, in a file that has many cuts already" {
  var file = crowd_of(164)
  expect file.insert(star(500, -99.0, 5.0))
  for k in 1..=100_000 { expect file.insert(star(1000 + k, F64(k) / 100_000.0, 5.0)) }
  for k in reverse 1..=1000 {
    expect file.insert(star(1_000_000 + k, F64(k) / 1000.0, -99.0))
  }

  found = file.search(brightness: Range { low: -99.0, high: -99.0 })
  expect found.stars.size == 1164 and found.pages_read <= 20
}

test "a row shares pages of two beside a crowd of three" {
  var file = GridFile.new(2)
  for id in 1..=3 { expect file.insert(star(id, 0.0, 0.0)) }
  for k in reverse 1..=100 { expect file.insert(star(100 + k, F64(k), 0.0)) }
  expect file.size == 103 and file.page_count() <= 55
}

type Capacity2To9 = Int where 2 <= it <= 9
type Side = (Unit, Unit) where it != (0, 0)
type Sides = List<Side> where 1 <= it.size <= 3

// Stars close in on a crowd from each of some sides in turn. Before that, the file may get many
// cuts from stars that are far away, and the crowd may have been larger.
data Approach {
  capacity: Capacity2To9,
  sides: Sides,
  has_cuts: Bool,
  departed: Unit,
  reopens: Bool,
}

const steps = 100

// Returns how many pages the approaching stars add to a file whose crowd has this size.
fn Approach.pages_added(self, size: Size) -> Int {
  largest = size + (@departed + 1) * (@capacity - 1)
  var file = crowd_of(largest, @capacity)
  for id in size..largest { expect file.remove(star(id - size, -99.0, -99.0)) }
  if @has_cuts {
    for k in -steps..=steps {
      at = -99.0 + F64(k)
      expect file.insert(star(k, at, 1000.0)) and file.insert(star(k, 1000.0, at))
    }
  }

  before = file.page_count()
  for id, (dx, dy) in @sides {
    if @reopens { file = reopened(file) }
    for k in reverse 1..=steps {
      distance = F64(k) / 4.0
      expect file.insert(star(id, -99.0 + F64(dx) * distance, -99.0 + F64(dy) * distance))
    }
  }

  file.page_count() - before
}

test "stars that close in on a crowd share pages, whatever its size" (approach: Approach) {
  capacity = approach.capacity
  added = List.filled_by(2 * capacity + 1, more => approach.pages_added(capacity + 1 + more))
  expect added.all(count => count == added[0])

  // A split leaves half a page on each side, unless it has to make do with an existing cut.
  if not approach.has_cuts and approach.sides.size == 1 {
    expect added[0] <= steps / ((capacity + 1) / 2) + 2
  }
}
