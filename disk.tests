fn star(id: Int) -> Star { Star { id, color: 0.5, brightness: F64(id) } }

test "each page keeps its own stars, and each read is counted" {
  var disk = Disk.new(2), reads: Size = 0
  first = disk.allocate()
  second = disk.allocate()
  disk.append(first, star(1))
  disk.write(second, [star(3), star(4)], first)
  disk.append(first, star(2))

  expect disk.read(first, edit reads) == Page { stars: [star(1), star(2)], overflow: none }
  expect disk.read(second, edit reads) == Page { stars: [star(3), star(4)], overflow: first }
  expect reads == 2
}

test "a freed page is used again, and comes back empty" {
  var disk = Disk.new(2), reads: Size = 0
  first = disk.allocate()
  second = disk.allocate()
  disk.write(first, [star(1)], second)
  disk.free(first)
  expect disk.pages_in_use() == 1

  expect disk.allocate() == first
  expect disk.read(first, edit reads) == Page { stars: [], overflow: none }
  expect disk.pages_in_use() == 2
}
