fn star(id: Int) -> Star { Star { id, color: 0.5, brightness: F64(id) } }

test "each page keeps its own stars, and each read is counted" {
  var disk = Disk.new(2), reads: Size = 0
  first = disk.allocate()
  second = disk.allocate()
  disk.append(first, star(1))
  disk.write(second, [star(3), star(4)], first)
  disk.append(first, star(2))

  one = disk.read(first, edit reads)
  two = disk.read(second, edit reads)
  expect one == [star(1), star(2)] and disk.overflow(first) is none
  expect two == [star(3), star(4)] and disk.overflow(second) == first
  expect reads == 2
}

test "a freed page is used again, and comes back empty" {
  var disk = Disk.new(2), reads: Size = 0
  first = disk.allocate()
  second = disk.allocate()
  disk.write(first, [star(1)], second)
  disk.free(first)
  expect disk.pages_in_use() == 1

  expect disk.allocate() == first
  expect disk.read(first, edit reads).is_empty() and disk.overflow(first) is none
  expect disk.pages_in_use() == 2
}

// The claims would hold of a disk that packed nothing.
test "a page of decimals stays packed as it's added to, overwritten and divided" {
  var disk = Disk.new(8)
  (page, other) = (disk.allocate(), disk.allocate())
  disk.append(page, star(1))
  for id in 2..6 { expect disk.append_packed(page, star(id)) }
  disk.overwrite(page, 0, star(6))
  disk.divide(page, disk.stars(page), other, Cut { axis: :brightness, at: 4.0 }, :low)

  expect disk.stars(other) == [star(2), star(3)] and disk.stars(page) == [star(6), star(4), star(5)]
  for id in [page, other] {
    expect disk.headers[id] is :packed(_, _) and disk.bounds(id) == bounds_of(disk.stars(id))
  }
}

fn stars_at(disk: Disk, page: PageId, point: Point) -> List<Star> {
  var found = List<Star>(), reads: Size = 0
  disk.collect_at(page, point, edit found, edit reads)
  found
}

// There are only 65,536 keys, so many of these stars share one, whether or not they're on the page.
test "a star is found by its coordinates, and not by its key alone" {
  var disk = Disk.new(each(200, 600)), reads: Size = 0
  size = disk.capacity
  page = disk.allocate()
  disk.write(page, List.filled_by(size, star), none)
  expect (disk.headers[page] is :packed(_, _)) == (size == 200)
  for slot in 0..size {
    expect stars_at(disk, page, star(slot).point()) == [star(slot)]
    expect disk.find(page, star(slot), edit reads) == slot
    expect disk.find(page, Star { ..star(slot), id: -1 }, edit reads) is none
  }

  for id in size..3000 {
    stranger = Star { ..star(id), id: id % 256 }
    expect stars_at(disk, page, stranger.point()).is_empty()
    expect disk.find(page, stranger, edit reads) is none
  }
}
