// A simulated disk of equal pages. The only way to see a page's stars is `read`, which counts.
// Each page also has a small header that's kept in memory, and costs nothing to look at.

import ./plane { Point, Star, Window, bits_of, bounds_of, widened }

pub type PageId = u32

// How many stars fit on a page.
pub type Capacity = Size where it >= 1

// What a read returns. `overflow` is the page that continues this one.
pub type Page { pub readonly stars: [Star], pub readonly overflow: PageId?, tags: [u8] }

// Each star has a tag, which is a one-byte hash of its coordinates. Searching those for a point
// touches a few cache lines, where the stars themselves fill about sixty.
fn tag_of(point: Point) -> u8 {
  (color, brightness) = bits_of(point)
  mixed = color ^ brightness.rotate_left(29)
  u8((mixed *% 0x9e37_79b9_7f4a_7c15) >> 56)
}

// Returns the first slot from `start` on whose star is at this point.
pub fn Page.next_at(self, point: Point, start: Size) -> Size? {
  tag = tag_of(point)
  var slot = start
  while slot < @tags.size {
    slot += try @tags[slot..].find(tag)
    if @stars[slot].point() == point { return slot }
    slot += 1
  }

  none
}

pub fn Page.find(self, star: Star) -> Size? {
  first = try @next_at(star.point(), 0)
  first + try @stars[first..].find(star)
}

// All the page's stars are within `bounds`. Only `write` shrinks those, since doing so on each
// removal made removals up to six times as slow.
pub data Header { size: Size = 0, overflow: PageId? = none, bounds: Window = bounds_of([]) }

// Page n has the slots from n * capacity on, and its stars are at the front of those.
pub type Disk {
  pub readonly capacity: Capacity,
  headers: List<Header> = [],
  slots: List<Star> = [],
  tags: List<u8> = [],
  vacant: List<PageId> = [],
}

pub fn Disk.new(capacity: Capacity) -> Disk { Disk { capacity } }

pub fn Disk.pages_in_use(self) -> Size { @headers.size - @vacant.size }

// Returns an empty page.
pub fn Disk.allocate(edit self) -> PageId {
  if @vacant.pop() is some(page) { return page }

  page = PageId(@headers.size)
  @headers.push(Header {})
  @slots.grow_by(@capacity, Star { id: 0, color: 0.0, brightness: 0.0 })
  @tags.grow_by(@capacity, 0)
  page
}

// Discards a page's stars, and lets `allocate` use it again.
pub fn Disk.free(edit self, page: PageId) {
  @headers[page] = Header {}
  @vacant.push(page)
}

pub fn Disk.header(self, page: PageId) -> Header { @headers[page] }

pub fn Disk.read(self, page: PageId, edit reads: Size) -> Page {
  claim reads == old reads + 1

  reads += 1
  header = @headers[page]
  start = @first_slot(page)
  end = start + header.size
  Page { stars: @slots[start..end], overflow: header.overflow, tags: @tags[start..end] }
}

// Adds a star to a page that has room for it.
pub fn Disk.append(edit self, page: PageId, star: Star) {
  require @headers[page].size < @capacity

  @store(page, @headers[page].size, star)
  edit header = @headers[page]
  header.size += 1
  header.bounds = widened(header.bounds, star)
}

// Takes the last star off a page that isn't empty.
pub fn Disk.pop(edit self, page: PageId) -> Star {
  @headers[page].size -= 1
  @slots[@first_slot(page) + @headers[page].size]
}

// Puts a star in place of one of a page's own.
pub fn Disk.overwrite(edit self, page: PageId, slot: Size, star: Star) {
  require slot < @headers[page].size

  @store(page, slot, star)
  @headers[page].bounds = widened(@headers[page].bounds, star)
}

// Replaces all that a page holds.
pub fn Disk.write(edit self, page: PageId, stars: [Star], overflow: PageId?) {
  require stars.size <= @capacity

  for slot, star in stars { @store(page, slot, star) }
  @headers[page] = Header { size: stars.size, overflow, bounds: bounds_of(stars) }
}

fn Disk.store(edit self, page: PageId, slot: Size, star: Star) {
  at = @first_slot(page) + slot
  @slots[at] = star
  @tags[at] = tag_of(star.point())
}

fn Disk.first_slot(self, page: PageId) -> Int { Int(page) * @capacity }
