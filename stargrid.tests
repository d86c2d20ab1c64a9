import random
import ./tests/helpers { Unit, file_of, ids, range, reopened, star }
import ./tests/skies { Order, Sky }

// Stars 0 to count - 1, all at (1, 5).
fn pile(count: Size) -> List<Star> { List.filled_by(count, id => star(id, 1.0, 5.0)) }

test "an empty file has one page and no cuts" {
  file = GridFile.new()
  expect file.size == 0 and file.page_count() == 1
  expect file.cuts(:color).is_empty() and file.cuts(:brightness).is_empty()
  expect file.lookup(0.0, 0.0) == Found { stars: [], pages_read: 1 }
}

test "a page is split when it overfills, and no sooner" {
  var file = file_of(3, [star(1, 0.5, 1.0), star(2, 0.5, 2.0), star(3, 0.5, 3.0)])
  expect file.page_count() == 1

  expect file.insert(star(4, 0.6, 4.0))
  expect file.page_count() == 2 and file.update_reads == 4
  expect file.cuts(:color).is_empty() and file.cuts(:brightness) == [3.0]
  expect file.lookup(0.5, 3.0) == Found { stars: [star(3, 0.5, 3.0)], pages_read: 1 }
}

test "the same star isn't stored twice, but a new measurement of it is stored" {
  var file = file_of(2, pile(5))
  for one in pile(5) { expect not file.insert(one) }
  expect file.insert(star(0, 1.0, 5.1))
  expect file.size == 6
}

test "a duplicate is noticed whether its id is the highest so far or not" {
  stars = [Int.min_value(), 7, 3, Int.max_value()].map(id => star(id, 1.0, 5.0))
  var file = GridFile.new(each(1, 8))
  for one in stars { expect file.insert(one) and not file.insert(one) }
  expect file.remove(stars[3]) and file.insert(stars[3]) and file.size == 4
}

test "stars at one point overflow, and only a lookup of that point pays for it" {
  var file = file_of(2, pile(5))
  expect file.page_count() == 3 and file.cuts(:color).is_empty()
  expect ids(file.lookup(1.0, 5.0)) == [0, 1, 2, 3, 4] and file.lookup(1.0, 5.0).pages_read == 3
  expect file.lookup(1.0, 6.0) == Found { stars: [], pages_read: 1 }

  // The chain's newest page has room, but a star at another point gets a page of its own.
  reads = file.update_reads
  neighbor = star(9, 1.0, each(4.0, 6.0))
  expect file.insert(neighbor) and file.update_reads == reads + 1
  expect file.lookup(1.0, neighbor.brightness) == Found { stars: [neighbor], pages_read: 1 }
  expect ids(file.lookup(1.0, 5.0)) == [0, 1, 2, 3, 4]
}

test "a star that isn't finite is refused" {
  var file = file_of(2, pile(3))
  bad = each(F64.nan(), F64.infinity(), -F64.infinity())
  expect file.insert(star(7, bad, 1.0)) fails NotFinite { id: 7, axis: :color }
  expect file.insert(star(7, 1.0, bad)) fails NotFinite { id: 7, axis: :brightness }
  expect file.size == 3 and file.lookup(bad, bad).stars.is_empty()
  expect "{NotFinite { id: 7, axis: :color }}" == "the color of star 7 isn't a finite number"
}

test "every finite number is a coordinate, and minus zero is zero" {
  values = [-F64.max_value(), -1.0, 0.0, F64(0).nextafter(1.0), F64.max_value()]
  stars = values.flat_map(color => values.map(brightness => star(0, color, brightness)))
  var file = file_of(each(1, 2, 3), stars)
  for one in stars {
    expect file.lookup(one.color, one.brightness) == Found { stars: [one], pages_read: 1 }
  }

  expect not file.insert(star(0, -0.0, -0.0))
}

// Star 10 * x + y is at (x, y), for x and y from 0 to 4.
fn lattice() -> List<Star> {
  List.filled_by(25, i => star(i / 5 * 10 + i % 5, F64(i / 5), F64(i % 5)))
}

test "a star that a packed page can't hold comes back as it was stored" {
  var file = file_of(8, [star(1, 0.01, 0.01), star(2, 0.02, 0.02)])
  odd = each(
    star(3, -0.0, 0.01),
    star(3, 0.01, 0.015),
    star(3, 0.1 + 0.2, 0.01),
    star(3, 0.01, 9.0),
    star(-3, 0.01, 0.02),
    star(1 << 32, 0.01, 0.02),
  )

  expect file.insert(odd) and not file.insert(odd)
  [found] = file.lookup(odd.color + 0.0, odd.brightness).stars else panic("one star is there")
  expect found == odd and found.color.bits() == odd.color.bits()
  expect ids(file.search()) == [1, 2, odd.id].sorted()
}

test "a search includes both ends of each range" {
  file = file_of(each(1, 2, 4, 30), lattice())
  expect ids(file.search(range(1.0, 2.0), range(3.0, 4.0))) == [13, 14, 23, 24]
  expect ids(file.search(range(2.0, 2.0), range(3.0, 3.0))) == [23]
  expect ids(file.search(range(1.1, 1.9), range(0.0, 4.0))) == []
}

test "a range or an end that's left out is open" {
  file = file_of(2, lattice())
  expect ids(file.search(brightness: Range { high: 0.0 })) == [0, 10, 20, 30, 40]
  expect ids(file.search(Range { low: 4.0 })) == [40, 41, 42, 43, 44]
  expect ids(file.search(Range { low: F64.infinity() }, Range { high: -F64.infinity() })) == []
  expect file.search().stars.size == 25 and file.search().pages_read == file.page_count()
}

test "a search reads overflow pages only if their stars match" {
  file = file_of(2, pile(5))
  expect ids(file.search(range(0.0, 1.0))) == [0, 1, 2, 3, 4]
  expect file.search(range(0.0, 0.9)) == Found { stars: [], pages_read: 0 }
}

test "a search reads no page for the empty sky beside a band" {
  file = file_of(4, List.filled_by(200, i => star(i, F64(i), F64(i))))
  expect file.search(range(0.0, 90.0), range(100.0, 200.0)).pages_read == 0
  expect file.search(brightness: range(150.0, 150.0))
    == Found { stars: [star(150, 150.0, 150.0)], pages_read: 1 }
}

test "a backward range is refused" {
  file = file_of(2, lattice())
  bad = each(range(2.0, 1.0), range(F64.nan(), 1.0), range(1.0, F64.nan()))
  expect file.search(color: bad) fails BadRange { axis: :color }
  expect file.search(brightness: bad) fails BadRange { axis: :brightness }
  expect "{BadRange { axis: :color }}" == "the range of color doesn't run from low to high"
}

test "a removal takes only the star that has all three of its fields" {
  var file = file_of(2, [star(1, 1.0, 5.0), star(2, 1.0, 5.0), star(1, 1.0, 6.0)])
  expect not file.remove(star(3, 1.0, 5.0)) and not file.remove(star(1, F64.nan(), 5.0))
  expect file.remove(star(1, 1.0, 5.0)) and not file.remove(star(1, 1.0, 5.0))
  expect file.size == 2 and ids(file.lookup(1.0, 5.0)) == [2] and ids(file.lookup(1.0, 6.0)) == [1]
}

test "a chain of overflow pages shrinks, whichever of its stars is removed" {
  var file = file_of(2, pile(5))
  gone = each(0..5)
  expect file.remove(star(gone, 1.0, 5.0))
  expect ids(file.lookup(1.0, 5.0)) == [0, 1, 2, 3, 4].filter(id => id != gone)
  expect file.page_count() == 2
}

test "a sparse page is merged once its neighbor has room to spare" {
  stars = List.filled_by(9, i => star(i, F64(i), 0.0))
  var file = file_of(8, stars)
  expect file.cuts(:color) == [4.0]

  // Pages of 2 and 5 stars would fit on one, but it would be nearly full.
  expect file.remove(stars[0]) and file.remove(stars[1]) and file.page_count() == 2
  expect file.remove(stars[2]) and file.page_count() == 1 and file.cuts(:color).is_empty()
  expect ids(file.search()) == [3, 4, 5, 6, 7, 8]
}

test "an overflowed page takes over an empty neighbor, but never its stars" {
  outsiders = [star(-1, 2.0, 5.0), star(-2, 3.0, 5.0)]
  var file = file_of(8, pile(9) + outsiders)
  expect file.remove(outsiders[0]) and file.page_count() == 3
  expect file.lookup(3.0, 5.0) == Found { stars: [outsiders[1]], pages_read: 1 }
  expect file.remove(outsiders[1]) and file.page_count() == 2
}

test "a file that keeps only recent stars stays small" {
  var file = GridFile.new(4)
  for id in 0..2000 {
    expect file.insert(star(id, F64(id), F64(id)))
    if id >= 20 {
      expect file.remove(star(id - 20, F64(id - 20), F64(id - 20)))
    }

    expect file.page_count() <= 12 and file.cuts(:color).size + file.cuts(:brightness).size < 12
  }
}

test "a file that's thinned from one end doesn't keep a page for each star" {
  // The first night leaves the pages half full, and the second fills them to seven eighths.
  first_night = List.filled_by(3200, i => star(i, F64(i), 0.0))
  second_night = first_night.filter(one => one.id % 4 != 0).map(one => Star { ..one, id: -one.id })
  var file = file_of(64, first_night + second_night)
  for one in (first_night + second_night).sorted_by(one => one.color) {
    if one.id % 32 != 0 { expect file.remove(one) }
  }

  expect file.size == 100 and file.search().pages_read <= 6
}

test "stars that close in on an overflowed point don't get a page each" {
  var file = file_of(10, pile(30))
  (dx, dy) = (each(-1.0, 0.0, 1.0), each(-1.0, 1.0))
  for step in reverse 1..=500 {
    expect file.insert(star(step, 1.0 + dx * F64(step), 5.0 + dy * F64(step)))
  }

  // That's 3 pages for the pile, and the rest half full.
  expect file.page_count() <= 103
}

test "an update doesn't read along a chain of overflow pages" {
  var file = file_of(3, pile(300))
  expect file.update_reads == 300
  for i in 0..300 {
    before = file.update_reads
    expect file.remove(star(i * 7 % 300, 1.0, 5.0)) and file.update_reads <= before + 2
  }
}

test "a crowd is indexed until it leaves a quarter of a page empty" {
  stars = pile(9)
  var file = file_of(8, stars[..8])
  expect not file.crowds.has(stars[0].point()) and file.insert(stars[8])
  for one in stars[..3] { expect file.crowds.has(one.point()) and file.remove(one) }
  expect not file.crowds.has(stars[0].point()) and ids(file.lookup(1.0, 5.0)) == [3, 4, 5, 6, 7, 8]
}

test "minus zero is zero on an overflow page too" {
  var file = file_of(1, [star(1, 0.0, 0.0), star(2, 0.0, 0.0)])
  expect not file.insert(star(1, -0.0, -0.0)) and file.remove(star(1, -0.0, 0.0))
  expect ids(file.lookup(-0.0, -0.0)) == [2]
}

// The rest of this file looks inside a file, at its cells and its pages.

// A point in each interval of a scale.
fn probes(file: GridFile, axis: Axis) -> List<F64> { [-F64.max_value()] + file.cuts(axis).list() }

// The cells that name each page, as positions on the two scales.
fn cells_by_page(file: GridFile) -> Map<PageId, List<(Int, Int)>> {
  var cells = Map<PageId, List<(Int, Int)>>()
  rows = probes(file, :brightness)
  for i, color in probes(file, :color) {
    for j, brightness in rows {
      cells.get_or_insert(file.directory.page_at(Point { color, brightness }), []).push((i, j))
    }
  }

  cells
}

// The stars on each page of a chain.
fn chain(file: GridFile, head: PageId) -> List<List<Star>> {
  var pages = List<List<Star>>(), next: PageId? = head, reads: Size = 0
  while next is some(id) {
    pages.push(file.disk.read(id, edit reads))
    next = file.disk.overflow(id)
  }

  pages
}

fn expect_rectangle(cells: [(Int, Int)]) {
  columns = cells.map(cell => cell.0).sorted()
  rows = cells.map(cell => cell.1).sorted()
  last = cells.size - 1
  expect cells.size == (columns[last] - columns[0] + 1) * (rows[last] - rows[0] + 1)
}

fn expect_sound(file: GridFile) {
  var star_count = 0, page_count = 0
  for head, cells in cells_by_page(file) {
    expect_rectangle(cells)
    pages = chain(file, head)
    stars = pages.flatten()
    expect stars.all(one => file.directory.page_at(one.point()) == head)
    expect pages.size == 1 or stars.all(one => one.point() == stars[0].point())
    expect not stars.is_empty() or file.page_count() == 1
    expect stars.all(one => plane.is_inside(one, file.disk.bounds(head)))
    star_count += stars.size
    page_count += pages.size
    for i, page in pages {
      expect i == 1 or pages.size == 1 or page.size == file.disk.capacity
      expect page.all(one => (file.crowds.find(one) is not none) == file.crowds.has(one.point()))
    }

    expect pages.size == 1 or file.crowds.has(stars[0].point())
  }

  expect star_count == file.size and page_count == file.page_count()
}

// The most stars that any of these cuts leaves on its emptier side.
fn best_half(stars: [Star], color_cuts: [F64], brightness_cuts: [F64]) -> Int {
  below = color_cuts.map(at => stars.count(one => one.color < at))
    + brightness_cuts.map(at => stars.count(one => one.brightness < at))
  below.map(count => min(count, stars.size - count)).max() else 0
}

// Inserts a star, and checks that any split was as even as the available cuts allowed.
fn insert_checked(edit file: GridFile, newcomer: Star) {
  stars = chain(file, file.directory.page_at(newcomer.point())).flatten() + [newcomer]
  existing = best_half(stars, file.cuts(:color), file.cuts(:brightness))
  anywhere = best_half(stars, stars.map(one => one.color), stars.map(one => one.brightness))
  cut_count = file.cuts(:color).size + file.cuts(:brightness).size
  expect file.insert(newcomer)

  home = file.directory.page_at(newcomer.point())
  together = stars.count(one => file.directory.page_at(one.point()) == home)
  half = min(together, stars.size - together)
  new_cuts = file.cuts(:color).size + file.cuts(:brightness).size - cut_count
  if stars.size <= file.disk.capacity {
    expect half == 0 and new_cuts == 0
  } else if existing > 0 {
    expect half == existing and new_cuts == 0
  } else {
    expect half == anywhere and new_cuts == Int(anywhere > 0)
  }
}

type CapacityTo8 = Int where 1 <= it <= 8

test "pages stay rectangles and splits are even, as a file grows and empties" (
  seed: u32,
  sky: Sky,
  capacity: CapacityTo8,
) {
  var rng = random.new(seed), file = GridFile.new(capacity), stars = List<Star>()
  for id in 0..400 {
    if stars.is_empty() or rng.chance(if id < 150 { 0.9 } else { 0.1 }) {
      newcomer = sky.star(id, edit rng)
      insert_checked(edit file, newcomer)
      stars.push(newcomer)
    } else {
      expect file.remove(stars.swap_remove(rng.below(stars.size)))
    }

    if id % 20 == 0 { expect_sound(file) }
    if id % 100 == 0 { expect_sound(reopened(file)) }
  }

  for one in stars { expect file.remove(one) }
  expect file.page_count() == 1
    and file.cuts(:color).is_empty()
    and file.cuts(:brightness).is_empty()
}

// Each time that the page of a cell changes, the directory has to rewrite that cell.
test "withdrawing one branch of stars doesn't hand the empty sky beside it from page to page" {
  withdrawn = List.filled_by(1000, i => star(i, 2000.0 + F64(i), -1.0 - F64(i)))
  kept = List.filled_by(1000, i => star(i, F64(i), F64(i)))
  var file = file_of(each(2, 6), withdrawn + kept), changes = 0

  // The cuts of both branches cross here, so this corner has about a quarter of all the cells.
  corner = Point { color: 2999.0, brightness: 999.0 }
  for one in withdrawn[..500] {
    before = file.directory.page_at(corner)
    expect file.remove(one)
    changes += Int(file.directory.page_at(corner) != before)
  }

  expect changes <= 10

  // The corner's page is left empty. It still takes stars, and goes when the rest do.
  expect file.disk.size(file.directory.page_at(corner)) == 0
  expect reopened(file).page_count() == file.page_count()
  visitor = star(-1, corner.color, corner.brightness)
  expect file.insert(visitor)
  expect file.lookup(corner.color, corner.brightness) == Found { stars: [visitor], pages_read: 1 }
  for one in [visitor] + withdrawn[500..] + kept { expect file.remove(one) }
  expect file.page_count() == 1
}

// A thin line of stars, in one of nine parts of the plane. A double one is two lines side by side.
data Branch { place: (Unit, Unit), direction: (Unit, Unit), is_double: Bool }

fn Branch.stars(self, first_id: Int, count: Size) -> List<Star> {
  List.filled_by(count, i => {
    beside = if @is_double { i % 2 * count / 2 } else { 0 }
    color = @place.0 * 3 * count + @direction.0 * i - @direction.1 * beside
    brightness = @place.1 * 3 * count + @direction.1 * i + @direction.0 * beside
    star(first_id + i, F64(color), F64(brightness))
  })
}

fn cell_counts(file: GridFile) -> List<(PageId, Int)> {
  pages = file.directory.pages_in(Window { color: Range {}, brightness: Range {} })
  pages.map(page => (page, file.directory.cell_count(page)))
}

// A page that's merged has all its cells rewritten. The directory itself can grow as the square of
// the number of pages, so that's as much as can be asked of the time that it takes to shrink.
test "emptying a file rewrites at most a quadratic number of cells" (
  seed: u32,
  branches: [Branch; 2],
  filling: Order,
  emptying: Order,
) {
  var rng = random.new(seed), rewritten = 0
  (first, second) = (branches[0].stars(0, 600), branches[1].stars(600, 600))
  var file = file_of(1, filling.of(first, edit rng) + filling.of(second, edit rng))
  pages = file.page_count()
  for one in emptying.of(first, edit rng) + emptying.of(second, edit rng) {
    before = cell_counts(file)
    expect file.remove(one)
    rewritten += before.sum(((page, cells)) => if file.directory.has_region(page) {
      0
    } else {
      cells
    })
  }

  expect rewritten <= 4 * pages * pages and file.page_count() == 1
}
