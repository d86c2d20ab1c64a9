import ./tests/helpers { star }

// These stars lie in a column, in order of id.
fn nth(id: Int) -> Star { star(id, 0.5, F64(id)) }

test "each page keeps its own stars" {
  var disk = Disk.new(2)
  first = disk.allocate()
  second = disk.allocate()
  expect disk.append_if_room(first, nth(1)) == 0
  disk.replace_page(second, [nth(3), nth(4)], first)
  expect disk.append_if_room(first, nth(2)) == 1
  expect disk.append_if_room(first, nth(5)) is none

  expect disk.stars(first) == [nth(1), nth(2)] and disk.overflow(first) is none
  expect disk.stars(second) == [nth(3), nth(4)] and disk.overflow(second) == first
}

test "a freed page is used again, and comes back empty" {
  var disk = Disk.new(2)
  first = disk.allocate()
  second = disk.allocate()
  disk.replace_page(first, [nth(1)], second)
  disk.free(first)
  expect disk.pages_in_use() == 1

  expect disk.allocate() == first
  expect disk.stars(first).is_empty() and disk.overflow(first) is none
  expect disk.pages_in_use() == 2
}

// The claims would hold of a disk that packed nothing.
test "a page of decimals stays packed as it's added to, overwritten and divided" {
  var disk = Disk.new(8)
  (page, other) = (disk.allocate(), disk.allocate())
  expect disk.append_if_room(page, nth(1)) == 0
  for id in 2..6 { expect disk.try_append_packed(page, nth(id)) == id - 1 }
  disk.replace_star(page, 0, nth(6))
  disk.divide(page, disk.stars(page), other, Cut { axis: :brightness, at: 4.0 }, :low)

  expect disk.stars(other) == [nth(2), nth(3)] and disk.stars(page) == [nth(6), nth(4), nth(5)]
  for id in [page, other] {
    expect disk.headers[id] is :packed(_, _) and disk.bounds(id) == bounds_of(disk.stars(id))
  }
}

fn stars_at(disk: Disk, page: PageId, point: Point) -> List<Star> {
  var found = List<Star>(), reads: Size = 0
  disk.collect_at(page, point, edit found, edit reads)
  found
}

// There are only 65,536 keys, so many of these stars share one, whether or not they're on the page.
test "a star is found by its coordinates, and not by its key alone" {
  var disk = Disk.new(each(200, 600))
  size = disk.capacity
  page = disk.allocate()
  disk.replace_page(page, List.filled_by(size, nth), none)
  expect (disk.headers[page] is :packed(_, _)) == (size == 200)
  for slot in 0..size {
    expect stars_at(disk, page, nth(slot).point()) == [nth(slot)]
    expect disk.find(page, nth(slot)) == slot
    expect disk.find(page, Star { ..nth(slot), id: -1 }) is none
  }

  for id in size..3000 {
    stranger = Star { ..nth(id), id: id % 256 }
    expect stars_at(disk, page, stranger.point()).is_empty()
    expect disk.find(page, stranger) is none
  }
}
