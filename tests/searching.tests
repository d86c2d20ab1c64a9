// Searches boxes, and counts the pages that are read.

import stargrid { BadRange, Found, Range, Star }
import ./helpers { crowd, file_of, ids, range, star }

// Star 10 * x + y is at (x, y), for x and y from 0 to 4.
fn lattice() -> List<Star> {
  List.filled_by(25, i => star(i / 5 * 10 + i % 5, F64(i / 5), F64(i % 5)))
}

test "a search includes both ends of each range" {
  file = file_of(each(1, 2, 4, 30), lattice())
  expect ids(file.search(range(1.0, 2.0), range(3.0, 4.0))) == [13, 14, 23, 24]
  expect ids(file.search(range(2.0, 2.0), range(3.0, 3.0))) == [23]
  expect ids(file.search(range(1.1, 1.9), range(0.0, 4.0))) == []
}

test "a range or an end that's left out is open" {
  file = file_of(2, lattice())
  expect ids(file.search(brightness: Range { high: 0.0 })) == [0, 10, 20, 30, 40]
  expect ids(file.search(Range { low: 4.0 })) == [40, 41, 42, 43, 44]
  expect ids(file.search(Range { low: F64.infinity() }, Range { high: -F64.infinity() })) == []
  expect file.search().stars.size == 25 and file.search().pages_read == file.page_count()
}

test "a search reads overflow pages only if their stars match" {
  file = file_of(2, crowd(5))
  expect ids(file.search(range(0.0, 1.0))) == [0, 1, 2, 3, 4]
  expect file.search(range(0.0, 0.9)) == Found { stars: [], pages_read: 0 }
}

test "a search reads no page for the empty sky beside a band" {
  file = file_of(4, List.filled_by(200, i => star(i, F64(i), F64(i))))
  expect file.search(range(0.0, 90.0), range(100.0, 200.0)).pages_read == 0
  expect file.search(brightness: range(150.0, 150.0))
    == Found { stars: [star(150, 150.0, 150.0)], pages_read: 1 }
}

test "a backward range is refused" {
  file = file_of(2, lattice())
  bad = each(range(2.0, 1.0), range(F64.nan(), 1.0), range(1.0, F64.nan()))
  expect file.search(color: bad) fails BadRange { axis: :color }
  expect file.search(brightness: bad) fails BadRange { axis: :brightness }
  expect "{BadRange { axis: :color }}" == "the range of color doesn't run from low to high"
}
