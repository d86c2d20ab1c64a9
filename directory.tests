import random
import ./plane { Range }

fn point(color: F64, brightness: F64) -> Point { Point { color, brightness } }

test "a cut through a page that isn't being split leaves that page both cells" {
  var directory = Directory.new(0)
  expect directory.split(0, Cut { axis: :color, at: 1.0 }, 1) == :high
  expect directory.split(1, Cut { axis: :brightness, at: 5.0 }, 2) == :high

  expect directory.page_at(point(0.0, 4.0)) == 0 and directory.page_at(point(0.0, 5.0)) == 0
  expect directory.page_at(point(1.0, 4.0)) == 1 and directory.page_at(point(1.0, 5.0)) == 2
}

test "a second split at the same place adds no cut" {
  var directory = Directory.new(0)
  _ = directory.split(0, Cut { axis: :color, at: 1.0 }, 1)
  _ = directory.split(1, Cut { axis: :brightness, at: 5.0 }, 2)
  _ = directory.split(0, Cut { axis: :brightness, at: 5.0 }, 3)
  expect directory.cuts().color == [1.0] and directory.cuts().brightness == [5.0]
  expect directory.page_at(point(0.0, 5.0)) == 3
}

test "a page's number can be above 65,535" {
  var directory = Directory.new(1)
  for i in 0..20 {
    page = directory.page_at(point(F64(i), 0.0))
    _ = directory.split(page, Cut { axis: :color, at: F64(i) }, PageId(65_530 + i))
  }

  for i in 0..20 { expect directory.page_at(point(F64(i), 0.0)) == 65_530 + i }
}

// The model is a small board that has a page on each square. Cuts are at whole numbers.
const width = 8

type BoardIndex = Int where 0 <= it < width
type Board = Map<(Int, Int), PageId>

// Splits the page of square (x, y) at that square's low edge, unless the page ends there.
data Split { x: BoardIndex, y: BoardIndex, axis: Axis }

fn new_board() -> Board {
  Map.of_pairs(List.filled_by(width * width, i => ((i / width, i % width), PageId(0))))
}

fn page_on(board: Board, x: Int, y: Int) -> PageId { board.get((x, y)) else panic("off the board") }

fn split_both(edit directory: Directory, edit board: Board, split: Split, new_page: PageId) {
  page = page_on(board, split.x, split.y)
  is_color = split.axis is :color
  before = if is_color { (split.x - 1, Int(split.y)) } else { (Int(split.x), split.y - 1) }
  if board.get(before) != page { return }

  at = if is_color { split.x } else { split.y }
  given = directory.split(page, Cut { axis: split.axis, at: F64(at) }, new_page)
  for (x, y) in board.keys() {
    is_low = (if is_color { x } else { y }) < at
    if page_on(board, x, y) == page and is_low == (given is :low) { board[(x, y)] = new_page }
  }
}

fn expect_same(directory: Directory, board: Board) {
  for (x, y), page in board {
    expect directory.page_at(point(F64(x), F64(y))) == page
    expect directory.page_at(point(F64(x) + 0.5, F64(y) + 0.5)) == page
  }
}

test "it agrees with a plain board" (splits: List<Split>) {
  var directory = Directory.new(0), board = new_board()
  for index, split in splits {
    split_both(edit directory, edit board, split, PageId(index + 1))
    expect_same(directory, board)
  }
}

test "a window meets the same pages as on the board, each once" (
  splits: List<Split>,
  x: (BoardIndex, BoardIndex),
  y: (BoardIndex, BoardIndex),
) {
  var directory = Directory.new(0), board = new_board()
  for index, split in splits {
    split_both(edit directory, edit board, split, PageId(index + 1))
  }

  (left, right, bottom, top) = (min(x.0, x.1), max(x.0, x.1), min(y.0, y.1), max(y.0, y.1))
  var expected = Set<PageId>()
  for i in left..=right {
    for j in bottom..=top { expected.add(page_on(board, i, j)) }
  }

  window = Window {
    color: Range { low: F64(left), high: F64(right) },
    brightness: Range { low: F64(bottom), high: F64(top) },
  }

  expect directory.pages_in(window).sorted() == expected.keys().sorted()
  expect directory.walk(window).sorted() == expected.keys().sorted()
}

test "a dissolved page's neighbors stretch across it, and its cut goes" {
  var directory = Directory.new(0)
  _ = directory.split(0, Cut { axis: :color, at: 1.0 }, 1)
  _ = directory.split(1, Cut { axis: :brightness, at: 5.0 }, 2)
  expect directory.heirs(0) == [1, 2] and directory.heirs(1) == [2]

  directory.dissolve(0, [1, 2])
  expect directory.page_at(point(0.0, 4.0)) == 1 and directory.page_at(point(0.0, 5.0)) == 2
  expect directory.cuts().color.is_empty() and directory.cuts().brightness == [5.0]
}

test "a page has no heirs while too many would take over" {
  var directory = Directory.new(0)
  _ = directory.split(0, Cut { axis: :brightness, at: 0.0 }, 1)
  for i in 1..=most_heirs {
    expect directory.heirs(0).size == i
    _ = directory.split(
      directory.page_at(point(F64(i), 0.0)),
      Cut { axis: :color, at: F64(i) },
      PageId(i + 1),
    )
  }

  expect directory.heirs(0).is_empty()
}

test "pages can be dissolved in any order, down to one page and no cuts" (
  splits: List<Split>,
  seed: u32,
) {
  var directory = Directory.new(0), board = new_board(), rng = random.new(seed)
  for index, split in splits {
    split_both(edit directory, edit board, split, PageId(index + 1))
  }

  var pages = Set.of(board.values()).keys()
  while pages.size > 1 {
    gone = pages.swap_remove(rng.below(pages.size))
    heirs = directory.heirs(gone)
    directory.dissolve(gone, heirs)
    for (x, y) in board.keys() {
      now = directory.page_at(point(F64(x), F64(y)))
      expect if page_on(board, x, y) == gone { heirs.has(now) } else { now == page_on(board, x, y) }
      board[(x, y)] = now
    }

    // A page has just the squares of its region, so it's a rectangle.
    for page in pages {
      Region { color, brightness } = directory.regions[page]
      for (x, y), owner in board {
        expect (owner == page)
          == (color.low <= F64(x) < color.high and brightness.low <= F64(y) < brightness.high)
      }
    }
  }

  expect directory.heirs(pages[0]).is_empty()
  expect directory.cuts().color.is_empty() and directory.cuts().brightness.is_empty()
  expect directory.grid.cells.size() <= 4
}

// The finite edges of all the regions, which are just the cuts that a scale should have.
fn edges(directory: Directory, pages: [PageId], axis: Axis) -> List<F64> {
  spans = pages.map(page => directory.regions[page].on(axis))
  var ends = spans.flat_map(span => [span.low, span.high]).filter(end => end.is_finite())
  ends.sort_by(end => end)
  ends.dedup()
  ends
}

const cut_values = [
  -F64.max_value(),
  -2.5,
  -5e-324,
  -0.0,
  0.0,
  5e-324,
  1.0,
  2.0,
  3.0,
  F64.max_value(),
]

// Draws one of a directory's pages and dissolves it, or more often draws a cut and splits it there.
// Nothing changes if that cut misses the page.
fn split_or_dissolve(
  edit directory: Directory,
  edit pages: List<PageId>,
  new_page: PageId,
  edit rng: random.Rng,
) {
  at = rng.below(pages.size)
  if pages.size > 1 and rng.chance(0.2) {
    gone = pages.swap_remove(at)
    return directory.dissolve(gone, directory.heirs(gone))
  }

  cut = Cut { axis: Axis.all[rng.below(2)], at: cut_values[rng.below(cut_values.size)] }
  span = directory.regions[pages[at]].on(cut.axis)
  if span.low < cut.at < span.high {
    _ = directory.split(pages[at], cut, new_page)
    pages.push(new_page)
  }
}

// No proof shows that a page always has heirs that line its edge, so this tries many layouts.
test "any page can be dissolved between splits, and just the cuts in use are kept" (seed: u32) {
  var rng = random.new(seed), directory = Directory.new(0), pages: List<PageId> = [0]
  for step in 1..=300 {
    split_or_dissolve(edit directory, edit pages, PageId(step), edit rng)
    for axis in Axis.all {
      expect directory.cuts().on(axis) == edges(directory, pages, axis)
    }

    page = pages[rng.below(pages.size)]
    expect directory.donors(page).sorted()
      == pages.filter(other => directory.heirs(other).has(page)).sorted()

    everywhere = Window { color: Range {}, brightness: Range {} }
    expect directory.pages_in(everywhere).sorted() == pages.sorted()
    expect directory.walk(everywhere).sorted() == pages.sorted()
  }
}

test "an outline lists each split before its low side and its high side" {
  (first, second) = (Cut { axis: :color, at: 1.0 }, Cut { axis: :brightness, at: 5.0 })
  var directory = Directory.new(0)
  expect directory.outline() == [:leaf(0)]

  _ = directory.split(0, first, 1)
  _ = directory.split(0, second, 2)
  expect directory.outline() == [:split(first), :split(second), :leaf(0), :leaf(2), :leaf(1)]

  directory.dissolve(1, [0, 2])
  expect directory.outline() == [:split(second), :leaf(0), :leaf(2)]
}

// A page's lowest corner names it in both directories, though its numbers in them differ.
fn corner_of(directory: Directory, page: PageId) -> Point {
  point(directory.regions[page].color.low, directory.regions[page].brightness.low)
}

test "a directory that's made from an outline has the same regions and heirs" (seed: u32) {
  var rng = random.new(seed), directory = Directory.new(0), pages: List<PageId> = [0]
  for step in 1..=200 {
    split_or_dissolve(edit directory, edit pages, PageId(step), edit rng)
    if step % 10 != 0 { continue }

    outline = directory.outline()
    twin = Directory.from_outline(directory.cuts(), outline)
    expect twin.regions.size == pages.size and twin.outline().size == outline.size
    for i, node in twin.outline() {
      expect node == outline[i] or (node is :leaf(_) and outline[i] is :leaf(_))
    }

    for page in pages {
      same = twin.page_at(corner_of(directory, page))
      expect corner_of(twin, same) == corner_of(directory, page)
      expect twin.cell_count(same) == directory.cell_count(page)
      expect twin.heirs(same).map(heir => corner_of(twin, heir))
        == directory.heirs(page).map(heir => corner_of(directory, heir))
    }
  }
}
