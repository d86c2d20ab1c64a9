// A simulated disk of pages that each hold the same number of stars. The calls that take `reads`
// count a read. Each page also has a small header that's kept in memory, and costs nothing.
//
// A page is packed if its stars allow that, and then each has a 16-bit key that gives its point
// (frame.stet) and a 32-bit id. Otherwise the page is plain: its stars are kept whole in a block,
// and their keys are hashes of their points. Either way, a point is found by its key.

import masks
import ./frame { Decoder, Frame, Key }
import ./plane { Point, Star, Window, bits_of, bounds_of, covers, widened }

pub type PageId = u32

// How many stars fit on a page.
pub type Capacity = Size where it >= 1

type BlockId = u32

// All of a page's stars are within its bounds, which on a packed page are its frame. Only `write`
// and `divide` shrink those, since doing so on each removal made removals up to six times as slow.
//
// A packed page's size comes first, since the header then takes 16 bytes and not 20.
type Header = packed(u16, Frame) | plain(BlockId) | empty

data Block { size: Size, overflow: PageId?, bounds: Window }

// This many keys are compared at once, so `keys` has this many to spare at its end.
const lanes = 64

// Page n has the keys and ids from n * capacity on, and block n has the stars from there on.
pub type Disk {
  pub readonly capacity: Capacity,
  headers: List<Header> = [],
  keys: List<Key> = List.filled(lanes, Key(0)),
  ids: List<u32> = [],
  vacant: List<PageId> = [],
  blocks: List<Block> = [],
  whole_stars: List<Star> = [],
  vacant_blocks: List<BlockId> = [],
}

pub fn Disk.new(capacity: Capacity) -> Disk { Disk { capacity } }

pub fn Disk.pages_in_use(self) -> Size { @headers.size - @vacant.size }

// Returns an empty page.
pub fn Disk.allocate(edit self) -> PageId {
  if @vacant.pop() is some(page) { return page }

  page = PageId(@headers.size)
  @headers.push(:empty)
  @keys.grow_by(@capacity, 0)
  page
}

// Discards a page's stars, and lets `allocate` use it again.
pub fn Disk.free(edit self, page: PageId) {
  @clear(page)
  @vacant.push(page)
}

fn Disk.clear(edit self, page: PageId) {
  if @headers[page] is :plain(block) { @vacant_blocks.push(block) }
  @headers[page] = :empty
}

pub inline fn Disk.size(self, page: PageId) -> Size {
  match @headers[page] {
    :packed(size, _) => size
    :plain(block) => @blocks[block].size
    :empty => 0
  }
}

pub inline fn Disk.prefetch_header(self, page: PageId) { @headers.prefetch(page) }

// The page that continues this one.
pub inline fn Disk.overflow(self, page: PageId) -> PageId? {
  if @headers[page] is :plain(block) { @blocks[block].overflow } else { none }
}

pub inline fn Disk.bounds(self, page: PageId) -> Window {
  match @headers[page] {
    :packed(_, frame) => frame.bounds()
    :plain(block) => @blocks[block].bounds
    :empty => bounds_of([])
  }
}

pub fn Disk.read(self, page: PageId, edit reads: Size) -> List<Star> {
  claim reads == old reads + 1

  reads += 1
  @stars(page)
}

// This and `star` are for a page whose read has been counted already.
pub fn Disk.stars(self, page: PageId) -> List<Star> {
  var stars = List<Star>()
  if @headers[page] is :empty { return stars }

  var decoder = Decoder.new()
  stars.reserve(@size(page) + 1)  // Most callers add one.
  @add_all(page, edit decoder, edit stars)
  stars
}

pub fn Disk.star(self, page: PageId, slot: Size) -> Star {
  require slot < @size(page)

  match @headers[page] {
    :packed(_, frame) => {
      at = @start_of(page) + slot
      Point { color, brightness } = frame.point_of(@keys[at])
      Star { id: @ids[at], color, brightness }
    }
    :plain(block) => @whole_stars[@start_of(block) + slot]
    :empty => panic("an empty page has no slots")
  }
}

fn hash_of(point: Point) -> Key {
  (color, brightness) = bits_of(point)
  mixed = color ^ brightness.rotate_left(29)
  Key((mixed *% 0x9e37_79b9_7f4a_7c15) >> 48)
}

// Returns the first of a page's slots whose key is wanted, and which then passes a closer look.
inline fn Disk.first_slot(
  self,
  page: PageId,
  size: Size,
  is_wanted: fn(Key) -> Bool,
  passes: fn(Int) -> Bool,
) -> Int? {
  start = @start_of(page)
  for first in 0..size by lanes {
    keys = @keys[start + first..start + first + lanes]
    var wanted = masks.bitmask_x64(k => is_wanted(keys[k]))
    wanted &= u64.max_value() >> max(first + lanes - size, 0)
    while wanted != 0 {
      slot = first + masks.first_set_bit(wanted)
      if passes(slot) { return slot }
      wanted = masks.clear_first_set_bit(wanted)
    }
  }

  none
}

inline fn Disk.each_slot(
  self,
  page: PageId,
  size: Size,
  is_wanted: fn(Key) -> Bool,
  visit: fn(Int),
) {
  _ = @first_slot(page, size, is_wanted, slot => {
    visit(slot)
    false
  })
}

// Returns the slot that has this star.
pub simd fn Disk.find(self, page: PageId, star: Star, edit reads: Size) -> Int? {
  claim reads == old reads + 1

  reads += 1
  match @headers[page] {
    :packed(size, frame) => {
      if not frame.holds(star.point()) { return none }
      (key, start) = (frame.key_of(star.point()), @start_of(page))
      @prefetch(page)
      @first_slot(page, size, other => other == key, slot => @ids[start + slot] == star.id)
    }
    :plain(block) => {
      (key, stars) = (hash_of(star.point()), @stars_in(block))
      @first_slot(page, stars.size, other => other == key, slot => stars[slot] == star)
    }
    :empty => none
  }
}

// A lookup makes room for this many stars while it waits for the page's keys.
const usual_matches = 8

// Adds a page's stars that are at a point to `found`.
pub inline fn Disk.collect_at(
  self,
  page: PageId,
  point: Point,
  edit found: List<Star>,
  edit reads: Size,
) {
  claim reads == old reads + 1
  claim if are_at(old found, point) { are_at(found, point) }

  spec were_at = are_at(found, point)
  reads += 1
  match @headers[page] {
    :packed(size, frame) => {
      @prefetch(page)
      if not frame.holds(point) { return }

      // A packed page has no minus zero, and adding zero turns that into zero.
      (color, brightness) = (point.color + 0.0, point.brightness + 0.0)
      (key, start) = (frame.key_of(point), @start_of(page))
      found.reserve(usual_matches)
      @each_slot(
        page,
        size,
        other => other == key,
        slot => {
          invariant if were_at { are_at(found, point) }

          found.push(Star { id: @ids[start + slot], color, brightness })
        },
      )
    }
    :plain(block) => {
      (key, stars) = (hash_of(point), @stars_in(block))
      @each_slot(
        page,
        stars.size,
        other => other == key,
        slot => {
          invariant if were_at { are_at(found, point) }

          if stars[slot].point() == point { found.push(stars[slot]) }
        },
      )
    }
    :empty => {}
  }
}

pub spec fn are_at(stars: [Star], point: Point) -> Bool {
  every star in stars {
    star.color == point.color and star.brightness == point.brightness
  }
}

// A search starts to fetch each page this long before it reads it.
const pages_ahead = 2

// Reads some pages whose bounds overlap a window, and returns their stars that are inside it.
pub simd fn Disk.collect_inside(
  self,
  pages: [PageId],
  window: Window,
  edit reads: Size,
) -> List<Star> {
  reads += pages.size
  for page in pages.first_items(pages_ahead) { @prefetch(page) }
  var found = List<Star>(), decoder = Decoder.new()
  most = pages.sum(page => @size(page))
  found.reserve_exact(most)
  for index, page in pages {
    if pages.get(index + pages_ahead) is some(later) { @prefetch(later) }
    if covers(window, @bounds(page)) {
      @add_all(page, edit decoder, edit found)
    } else {
      @add_inside(page, window, edit decoder, edit found)
    }
  }

  // The caller may keep the list, so it shouldn't be mostly spare room.
  if most > 8 * found.size + @capacity { found.shrink_to_fit() }
  found
}

// Asks for the start of a page, a cache line at a time, and leaves the rest to the processor. Ids
// are fetched along with the keys, since waiting for one and then the other takes twice as long.
inline fn Disk.prefetch(self, page: PageId) {
  match @headers[page] {
    :packed(size, _) => {
      (start, count) = (@start_of(page), min(Int(size), 256))
      for at in 0..count + 31 by 32 { @keys.prefetch(start + at) }
      for at in 0..count + 15 by 16 { @ids.prefetch(start + at) }
    }
    :plain(block) => for at in 0..16 by 2 { @whole_stars.prefetch(@start_of(block) + at) }
    :empty => {}
  }
}

simd fn Disk.add_all(self, page: PageId, edit decoder: Decoder, edit found: List<Star>) {
  match @headers[page] {
    :packed(size, frame) => {
      decoder.load(frame)
      start = @start_of(page)
      (keys, ids) = (@keys[start..start + size], @ids[start..start + size])
      for slot, key in keys { found.push(decoder.star(ids[slot], key)) }
    }
    :plain(block) => found.extend(@stars_in(block))
    :empty => {}
  }
}

simd fn Disk.add_inside(
  self,
  page: PageId,
  window: Window,
  edit decoder: Decoder,
  edit found: List<Star>,
) {
  match @headers[page] {
    :packed(size, frame) => {
      range = frame.keys_in(window) else return
      decoder.load(frame)
      start = @start_of(page)
      (keys, ids) = (@keys[start..start + size], @ids[start..start + size])
      @each_slot(
        page,
        size,
        key => range.has(key),
        slot => { found.push(decoder.star(ids[slot], keys[slot])) },
      )
    }
    :plain(block) => plane.collect_inside(@stars_in(block), window, edit found)
    :empty => {}
  }
}

// The quick case of `append`. It returns false, and changes nothing, unless the page is packed and
// has room, and the star suits its frame.
pub inline fn Disk.append_packed(edit self, page: PageId, star: Star) -> Bool {
  start = @start_of(page)
  :packed(size, frame) = edit @headers[page] else return false
  id = u32.of(star.id) else return false
  if size == @capacity or not frame.admit(star.point()) { return false }

  @keys[start + size] = frame.key_of(star.point())
  @ids[start + size] = id
  size += 1
  true
}

// Adds a star to a page that has room for it.
pub inline fn Disk.append(edit self, page: PageId, star: Star) {
  require @size(page) < @capacity

  if not @append_packed(page, star) { @put(page, @size(page), star) }
}

// Puts a star in place of one of a page's own.
pub fn Disk.overwrite(edit self, page: PageId, slot: Size, star: Star) {
  require slot < @size(page)

  at = @start_of(page) + slot
  if edit @headers[page] is :packed(_, frame)
      and u32.of(star.id) is some(id)
      and frame.admit(star.point()) {
    (@keys[at], @ids[at]) = (frame.key_of(star.point()), id)
  } else {
    @put(page, slot, star)
  }
}

// Puts a star in a slot that's in use, or in the first one that isn't. A page that isn't plain is
// stored again, with more places or as a plain page if the star needs that.
inline fn Disk.put(edit self, page: PageId, slot: Size, star: Star) {
  at = @start_of(page) + slot
  if @headers[page] is :plain(block) {
    @keys[at] = hash_of(star.point())
    @whole_stars[@start_of(block) + slot] = star
    edit header = @blocks[block]
    header.size = max(header.size, slot + 1)
    header.bounds = widened(header.bounds, star)
  } else {
    @store_again_with(page, slot, star)
  }
}

fn Disk.store_again_with(edit self, page: PageId, slot: Size, star: Star) {
  var stars = @stars(page)
  if slot < stars.size { stars[slot] = star } else { stars.push(star) }
  @store(page, stars, none, widened(@bounds(page), star))
}

// Takes a star off a page, and moves the last one into its slot.
pub fn Disk.swap_remove(edit self, page: PageId, slot: Size) {
  require slot < @size(page)

  (start, last) = (@start_of(page), @size(page) - 1)
  @keys[start + slot] = @keys[start + last]
  if edit @headers[page] is :packed(size, _) {
    @ids[start + slot] = @ids[start + last]
    size -= 1
  } else if @headers[page] is :plain(block) {
    @whole_stars[@start_of(block) + slot] = @whole_stars[@start_of(block) + last]
    @blocks[block].size = last
  }
}

// Replaces all that a page holds.
pub fn Disk.write(edit self, page: PageId, stars: [Star], overflow: PageId?) {
  require stars.size <= @capacity

  @store(page, stars, overflow, bounds_of(stars))
}

// Moves some of a page's stars, which are `stars`, to an empty page, and shrinks its bounds. Any
// overflow pages go with the first star, and so don't have to be read.
pub fn Disk.divide(edit self, page: PageId, stars: [Star], other: PageId, moves: fn(Star) -> Bool) {
  :packed(_, frame) = @headers[page] else {
    overflow = @overflow(page)
    for (target, is_other) in [(other, true), (page, false)] {
      half = stars.filter(star => moves(star) == is_other)
      @write(target, half, if moves(stars[0]) == is_other { overflow } else { none })
    }

    return
  }

  // Which side a star goes to is hard to predict, so it's stored on both, and counted on one.
  (start, other_start) = (@start_of(page), @start_of(other))
  @ids.grow_to(other_start + @capacity, 0)
  var moved = 0
  for slot, star in stars {
    (key, id) = (@keys[start + slot], @ids[start + slot])
    (@keys[start + slot - moved], @ids[start + slot - moved]) = (key, id)
    (@keys[other_start + moved], @ids[other_start + moved]) = (key, id)
    moved += Int(moves(star))
  }

  for (target, size) in [(other, moved), (page, stars.size - moved)] {
    keys = @keys[@start_of(target)..][..size]
    @headers[target] = if size == 0 { :empty } else { :packed(u16(size), frame.shrunk_to(keys)) }
  }
}

fn Disk.store(edit self, page: PageId, stars: [Star], overflow: PageId?, bounds: Window) {
  @clear(page)
  start = @start_of(page)
  may_pack = overflow is none
    and @capacity <= u16.max_value()
    and stars.all(star => u32.of(star.id) is not none)
  if may_pack and Frame.around(stars, bounds) is some(frame) {
    @ids.grow_to(start + @capacity, 0)
    for slot, star in stars {
      @keys[start + slot] = frame.key_of(star.point())
      @ids[start + slot] = u32(star.id)
    }

    @headers[page] = :packed(u16(stars.size), frame)
  } else {
    block = @allocate_block(Block { size: stars.size, overflow, bounds })
    for slot, star in stars { @keys[start + slot] = hash_of(star.point()) }
    @whole_stars[@start_of(block)..][..stars.size].copy_from(stars)
    @headers[page] = :plain(block)
  }
}

fn Disk.allocate_block(edit self, header: Block) -> BlockId {
  if @vacant_blocks.pop() is some(block) {
    @blocks[block] = header
    return block
  }

  @blocks.push(header)
  @whole_stars.grow_by(@capacity, Star { id: 0, color: 0.0, brightness: 0.0 })
  BlockId(@blocks.size - 1)
}

inline fn Disk.stars_in(self, block: BlockId) -> [Star] {
  @whole_stars[@start_of(block)..][..@blocks[block].size]
}

inline fn Disk.start_of(self, page_or_block: u32) -> Int { Int(page_or_block) * @capacity }
