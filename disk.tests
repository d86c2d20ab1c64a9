fn star(id: Int) -> Star { Star { id, color: 0.5, brightness: F64(id) } }

test "each page keeps its own stars, and each read is counted" {
  var disk = Disk.new(2), reads: Size = 0
  first = disk.allocate()
  second = disk.allocate()
  disk.append(first, star(1))
  disk.write(second, [star(3), star(4)], first)
  disk.append(first, star(2))

  one = disk.read(first, edit reads)
  two = disk.read(second, edit reads)
  expect one.stars == [star(1), star(2)] and one.overflow is none
  expect two.stars == [star(3), star(4)] and two.overflow == first
  expect reads == 2
}

test "a freed page is used again, and comes back empty" {
  var disk = Disk.new(2), reads: Size = 0
  first = disk.allocate()
  second = disk.allocate()
  disk.write(first, [star(1)], second)
  disk.free(first)
  expect disk.pages_in_use() == 1

  expect disk.allocate() == first
  expect disk.read(first, edit reads) == Page { stars: [], overflow: none, tags: [] }
  expect disk.pages_in_use() == 2
}

// There are only 256 tags, so many of these stars share one.
test "a star is found by its coordinates, and not by its tag alone" {
  var disk = Disk.new(600), reads: Size = 0
  id = disk.allocate()
  disk.write(id, List.filled_by(600, star), none)
  page = disk.read(id, edit reads)
  for slot in 0..600 {
    expect page.next_at(star(slot).point(), 0) == slot and page.find(star(slot)) == slot
    expect page.next_at(star(slot).point(), slot + 1) is none
    expect page.find(Star { ..star(slot), id: -1 }) is none and page.find(star(slot + 600)) is none
  }
}
