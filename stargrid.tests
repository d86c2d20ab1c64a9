// Looks inside a file, at its index, its cells and its pages.

import random
import ./tests/helpers { Unit, crowd, file_of, ids, reopened, star }
import ./tests/skies { Order, Sky }

test "a crowd is indexed until it leaves a quarter of a page empty" {
  stars = crowd(9)
  var file = file_of(8, stars[..8])
  expect not file.index.is_listed(stars[0].point()) and file.insert(stars[8])
  for one in stars[..3] {
    expect file.index.is_listed(one.point()) and file.remove(one)
  }

  expect not file.index.is_listed(stars[0].point())
    and ids(file.lookup(1.0, 5.0)) == [3, 4, 5, 6, 7, 8]
}

// A point in each interval of a scale.
fn probes(file: GridFile, axis: Axis) -> List<F64> { [-F64.max_value()] + file.cuts(axis).list() }

// The cells that name each page, as positions on the two scales.
fn cells_by_page(file: GridFile) -> Map<PageId, List<(Int, Int)>> {
  var cells = Map<PageId, List<(Int, Int)>>()
  rows = probes(file, :brightness)
  for i, color in probes(file, :color) {
    for j, brightness in rows {
      cells.get_or_insert(file.directory.page_at(Point { color, brightness }), []).push((i, j))
    }
  }

  cells
}

// The stars on each page of a chain.
fn chain(file: GridFile, head: PageId) -> List<List<Star>> {
  var pages = List<List<Star>>(), next: PageId? = head
  while next is some(id) {
    pages.push(file.disk.stars(id))
    next = file.disk.overflow(id)
  }

  pages
}

fn expect_rectangle(cells: [(Int, Int)]) {
  columns = cells.map(cell => cell.0).sorted()
  rows = cells.map(cell => cell.1).sorted()
  last = cells.size - 1
  expect cells.size == (columns[last] - columns[0] + 1) * (rows[last] - rows[0] + 1)
}

fn expect_sound(file: GridFile) {
  var star_count = 0, page_count = 0
  for head, cells in cells_by_page(file) {
    expect_rectangle(cells)
    pages = chain(file, head)
    stars = pages.flatten()
    expect stars.all(one => file.directory.page_at(one.point()) == head)
    expect pages.size == 1 or stars.all(one => one.point() == stars[0].point())
    expect not stars.is_empty() or file.page_count() == 1
    expect stars.all(one => plane.is_inside(one, file.disk.bounds(head)))
    star_count += stars.size
    page_count += pages.size
    for i, page in pages {
      expect i == 1 or pages.size == 1 or page.size == file.disk.capacity
      expect page.all(
        one => (file.index.find(one) is not none) == file.index.is_listed(one.point())
      )
    }

    expect pages.size == 1 or file.index.is_listed(stars[0].point())
  }

  expect star_count == file.size and page_count == file.page_count()
}

// The most stars that any of these cuts leaves on its emptier side.
fn best_half(stars: [Star], color_cuts: [F64], brightness_cuts: [F64]) -> Int {
  below = color_cuts.map(at => stars.count(one => one.color < at))
    + brightness_cuts.map(at => stars.count(one => one.brightness < at))
  below.map(count => min(count, stars.size - count)).max() else 0
}

// Inserts a star, and checks that any split was as even as the available cuts allowed.
fn insert_checked(edit file: GridFile, newcomer: Star) {
  stars = chain(file, file.directory.page_at(newcomer.point())).flatten() + [newcomer]
  existing = best_half(stars, file.cuts(:color), file.cuts(:brightness))
  anywhere = best_half(stars, stars.map(one => one.color), stars.map(one => one.brightness))
  cut_count = file.cuts(:color).size + file.cuts(:brightness).size
  expect file.insert(newcomer)

  home = file.directory.page_at(newcomer.point())
  together = stars.count(one => file.directory.page_at(one.point()) == home)
  half = min(together, stars.size - together)
  new_cuts = file.cuts(:color).size + file.cuts(:brightness).size - cut_count
  if stars.size <= file.disk.capacity {
    expect half == 0 and new_cuts == 0
  } else if existing > 0 {
    expect half == existing and new_cuts == 0
  } else {
    expect half == anywhere and new_cuts == Int(anywhere > 0)
  }
}

type Capacity1To8 = Int where 1 <= it <= 8

test "pages stay rectangles and splits are even, as a file grows and empties" (
  seed: u32,
  sky: Sky,
  capacity: Capacity1To8,
) {
  var rng = random.new(seed), file = GridFile.new(capacity), stars = List<Star>()
  for id in 0..400 {
    if stars.is_empty() or rng.chance(if id < 150 { 0.9 } else { 0.1 }) {
      newcomer = sky.star(id, edit rng)
      insert_checked(edit file, newcomer)
      stars.push(newcomer)
    } else {
      expect file.remove(stars.swap_remove(rng.below(stars.size)))
    }

    if id % 20 == 0 { expect_sound(file) }
    if id % 100 == 0 { expect_sound(reopened(file)) }
  }

  for one in stars { expect file.remove(one) }
  expect file.page_count() == 1
    and file.cuts(:color).is_empty()
    and file.cuts(:brightness).is_empty()
}

// Each time that the page of a cell changes, the directory has to rewrite that cell.
test "withdrawing one branch of stars doesn't hand the empty sky beside it from page to page" {
  withdrawn = List.filled_by(1000, i => star(i, 2000.0 + F64(i), -1.0 - F64(i)))
  kept = List.filled_by(1000, i => star(i, F64(i), F64(i)))
  var file = file_of(each(2, 6), withdrawn + kept), changes = 0

  // The cuts of both branches cross here, so this corner has about a quarter of all the cells.
  corner = Point { color: 2999.0, brightness: 999.0 }
  for one in withdrawn[..500] {
    before = file.directory.page_at(corner)
    expect file.remove(one)
    changes += Int(file.directory.page_at(corner) != before)
  }

  expect changes <= 10

  // The corner's page is left empty. It still takes stars, and goes when the rest do.
  expect file.disk.size(file.directory.page_at(corner)) == 0
  expect reopened(file).page_count() == file.page_count()
  visitor = star(-1, corner.color, corner.brightness)
  expect file.insert(visitor)
  expect file.lookup(corner.color, corner.brightness) == Found { stars: [visitor], pages_read: 1 }
  for one in [visitor] + withdrawn[500..] + kept { expect file.remove(one) }
  expect file.page_count() == 1
}

// A thin line of stars, in one of nine parts of the plane. A double one is two lines side by side.
data Branch { place: (Unit, Unit), direction: (Unit, Unit), is_double: Bool }

fn Branch.stars(self, first_id: Int, count: Size) -> List<Star> {
  List.filled_by(count, i => {
    beside = if @is_double { i % 2 * count / 2 } else { 0 }
    color = @place.0 * 3 * count + @direction.0 * i - @direction.1 * beside
    brightness = @place.1 * 3 * count + @direction.1 * i + @direction.0 * beside
    star(first_id + i, F64(color), F64(brightness))
  })
}

fn cell_counts(file: GridFile) -> List<(PageId, Int)> {
  pages = file.directory.pages_in(Window { color: Range {}, brightness: Range {} })
  pages.map(page => (page, file.directory.cell_count(page)))
}

// A page that's merged has all its cells rewritten. The directory itself can grow as the square of
// the number of pages, so that's as much as can be asked of the time that it takes to shrink.
test "emptying a file rewrites at most a quadratic number of cells" (
  seed: u32,
  branches: [Branch; 2],
  filling: Order,
  emptying: Order,
) {
  var rng = random.new(seed), rewritten = 0
  (first, second) = (branches[0].stars(0, 600), branches[1].stars(600, 600))
  var file = file_of(1, filling.of(first, edit rng) + filling.of(second, edit rng))
  pages = file.page_count()
  for one in emptying.of(first, edit rng) + emptying.of(second, edit rng) {
    before = cell_counts(file)
    expect file.remove(one)
    rewritten += before.sum(((page, cells)) => if file.directory.has_region(page) {
      0
    } else {
      cells
    })
  }

  expect rewritten <= 4 * pages * pages and file.page_count() == 1
}
