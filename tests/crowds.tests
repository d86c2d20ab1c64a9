// Adds stars at and beside a crowd, through the package's public calls alone.

import stargrid { GridFile, Range }
import ./helpers { Unit, file_of, reopened, star }

// Returns a file that has stars 0 to count - 1 at (-99, -99).
fn crowd_of(count: Size, capacity: Int = stargrid.default_capacity) -> GridFile {
  file_of(capacity, List.filled_by(count, id => star(id, -99.0, -99.0)))
}

type Line = row | column

// Adds 100,000 stars that close in on the crowd from above, and checks that they share pages.
fn expect_pages_shared(take file: GridFile, line: Line, reopens: Bool = false) {
  crowd = file.size
  for k in reverse 1..=100_000 {
    if reopens and k % 10_000 == 0 { file = reopened(file) }
    value = F64(k) / 100_000.0
    (color, brightness) = if line is :row { (value, -99.0) } else { (-99.0, value) }
    expect file.insert(star(1000 + k, color, brightness)) and file.page_count() <= 1300
  }

  if reopens { file = reopened(file) }
  expect file.size == crowd + 100_000 and file.page_count() <= 1300

  tenth = Range { low: 0.5, high: 0.6 }
  found = if line is :row { file.search(color: tenth) } else { file.search(brightness: tenth) }
  expect found.stars.size == 10_001 and found.pages_read <= 130

  at_crowd = file.lookup(-99.0, -99.0)
  expect at_crowd.stars.size == crowd and at_crowd.pages_read == if crowd == 327 { 3 } else { 2 }
}

test "a row or a column that closes in on a crowd shares pages" {
  expect_pages_shared(crowd_of(each(164, 327)), each(Line.all))
}

test "a row shares pages beside a crowd that has lost a star" {
  var file = crowd_of(165)
  expect file.remove(star(0, -99.0, -99.0))
  expect_pages_shared(file, :row)
}

test "a row shares pages beside a crowd, in a file that's reopened now and then" {
  expect_pages_shared(crowd_of(164), :row, reopens: true)
}

test "a thin band that closes in on a crowd shares pages" {
  var file = crowd_of(164)
  for k in reverse 1..=20_000 {
    expect file.insert(star(1000 + k, F64(k) / 100_000.0, F64(k) / 10_000.0))
    expect file.page_count() <= 260
  }

  expect file.size == 20_164
}

test "a row shares pages beside a crowd, in a file that has many cuts already" {
  var file = crowd_of(164)
  expect file.insert(star(500, -99.0, 5.0))
  for k in 1..=100_000 { expect file.insert(star(1000 + k, F64(k) / 100_000.0, 5.0)) }
  for k in reverse 1..=1000 {
    expect file.insert(star(1_000_000 + k, F64(k) / 1000.0, -99.0))
  }

  found = file.search(brightness: Range { low: -99.0, high: -99.0 })
  expect found.stars.size == 1164 and found.pages_read <= 20
}

test "a row shares pages of two beside a crowd of three" {
  var file = GridFile.new(2)
  for id in 1..=3 { expect file.insert(star(id, 0.0, 0.0)) }
  for k in reverse 1..=100 { expect file.insert(star(100 + k, F64(k), 0.0)) }
  expect file.size == 103 and file.page_count() <= 55
}

type Capacity2To9 = Int where 2 <= it <= 9
type Side = (Unit, Unit) where it != (0, 0)
type Sides = List<Side> where 1 <= it.size <= 3

// Stars close in on a crowd from each of some sides in turn. Before that, the file may get many
// cuts from stars that are far away, and the crowd may have been larger.
data Approach {
  capacity: Capacity2To9,
  sides: Sides,
  has_cuts: Bool,
  departed: Unit,
  reopens: Bool,
}

const steps = 100

// Returns how many pages the approaching stars add to a file whose crowd has this size.
fn Approach.pages_added(self, crowd: Size) -> Int {
  largest = crowd + (@departed + 1) * (@capacity - 1)
  var file = crowd_of(largest, @capacity)
  for id in crowd..largest { expect file.remove(star(id - crowd, -99.0, -99.0)) }
  if @has_cuts {
    for k in -steps..=steps {
      at = -99.0 + F64(k)
      expect file.insert(star(k, at, 1000.0)) and file.insert(star(k, 1000.0, at))
    }
  }

  before = file.page_count()
  for id, (dx, dy) in @sides {
    if @reopens { file = reopened(file) }
    for k in reverse 1..=steps {
      distance = F64(k) / 4.0
      expect file.insert(star(id, -99.0 + F64(dx) * distance, -99.0 + F64(dy) * distance))
    }
  }

  file.page_count() - before
}

test "stars that close in on a crowd share pages, whatever its size" (approach: Approach) {
  capacity = approach.capacity
  added = List.filled_by(2 * capacity + 1, more => approach.pages_added(capacity + 1 + more))
  expect added.all(count => count == added[0])

  // A split leaves half a page on each side, unless it has to make do with an existing cut.
  if not approach.has_cuts and approach.sides.size == 1 {
    expect added[0] <= steps / ((capacity + 1) / 2) + 2
  }
}
