// A simulated disk of pages that each hold the same number of stars. Each page also has a small
// header that's kept in memory, and costs nothing to read. The calls that take `reads` count a
// query's reads, and the file counts those of an update (reads.stet).
//
// A page is packed if its stars allow that, and then each has a 16-bit key that gives its point
// (frame.stet) and a 32-bit id. Otherwise the page is plain: its stars are kept whole in a block,
// and their keys are hashes of their points. Either way, a point is found by its key.
//
// The claims hide all of that. They treat a page as a list of the stars that were written to it.

part proofs/disk

import masks
import ./frame { Decoder, Frame, Key }
import ./plane { Cut, Point, Side, Star, Window, bits_of, bounds_of, covers, star_at, widened }
import ./plane { has_no_nan, is_finite, is_forward, is_within, on_side, window_at, within }

pub type PageId = u32

// How many stars fit on a page.
pub type Capacity = Size where it >= 1

type BlockId = u32

// All of a page's stars are within its bounds, which on a packed page are its frame. Only
// `replace_page` and `divide` shrink those, since doing so on each removal made removals up to six
// times as slow.
//
// A packed page's size comes first, since the header then takes 16 bytes and not 20.
type Header = packed(u16, Frame) | plain(BlockId) | empty

data Block { size: Size, overflow: PageId?, bounds: Window }

// This many keys are compared at once, so `keys` has this many to spare at its end.
const lanes = 64

// Page n has the keys and ids from n * capacity on, and block n has the stars from there on.
pub type Disk {
  pub readonly capacity: Capacity,
  headers: List<Header> = [],
  keys: List<Key> = List.filled(lanes, Key(0)),
  ids: List<u32> = [],
  vacant: List<PageId> = [],
  blocks: List<Block> = [],
  whole_stars: List<Star> = [],
  vacant_blocks: List<BlockId> = [],

  // The stars that each page was given.
  contents: ProofOnly<List<List<Star>>> = proof_only([]),
}
  claim @has_room()
  claim every page in 0..@headers.size { @is_stored(page) }
  claim are_slots(@vacant, @headers.size) and are_slots(@vacant_blocks, @blocks.size)
  claim owns_blocks(@headers, @vacant_blocks)

pub fn Disk.new(capacity: Capacity) -> Disk {
  claim result.capacity == capacity
  claim every id: PageId { identical(result.page(id), unused_page()) }

  Disk { capacity }
}

// Returns a disk whose first pages are in use, and empty.
pub fn Disk.with_pages(capacity: Capacity, count: Size) -> Disk {
  claim result.capacity == capacity
  claim every id: PageId {
    identical(result.page(id), Page { ..unused_page(), is_used: id < count })
  }

  Disk {
    capacity,
    headers: List.filled(count, Header.empty),
    keys: List.filled(count * capacity + lanes, Key(0)),
    contents: proof_only(range_list(0, count).map(_ => List<Star>())),
  }
}

pub fn Disk.pages_in_use(self) -> Size { @headers.size - @vacant.size }

// Returns a page that wasn't in use.
pub fn Disk.allocate(edit self) -> PageId {
  claim not (old self).page(result).is_used
  claim @is_after(old self, result, Page { ..(old self).page(result), is_used: true })

  if @vacant.pop() is some(page) { return page }

  page = PageId(@headers.size)
  @headers.push(:empty)
  @keys.grow_by(@capacity, 0)
  @contents = proof_only(@contents + [[]])
  page
}

// Discards a page's stars, and lets `allocate` use it again.
pub fn Disk.free(edit self, page: PageId) {
  proved require @page(page).is_used
  claim @is_after(old self, page, unused_page())

  @clear(page)
  @vacant.push(page)
}

fn Disk.clear(edit self, page: PageId) {
  claim page < @headers.size and @headers[page] is :empty
  claim @is_after(old self, page, Page { ..unused_page(), is_used: (old self).page(page).is_used })

  if @headers[page] is :plain(block) { @vacant_blocks.push(block) }
  @headers[page] = :empty
  @contents = proof_only(@contents.with_item_at(page, []))
}

pub inline fn Disk.size(self, page: PageId) -> Size {
  claim result == @page(page).stars.size and result <= @capacity

  match @headers[page] {
    :packed(size, _) => size
    :plain(block) => @blocks[block].size
    :empty => 0
  }
}

pub inline fn Disk.prefetch_header(self, page: PageId) { @headers.prefetch(page) }

// The page that continues this one.
pub inline fn Disk.overflow(self, page: PageId) -> PageId? {
  claim result == @page(page).overflow

  if @headers[page] is :plain(block) { @blocks[block].overflow } else { none }
}

pub inline fn Disk.bounds(self, page: PageId) -> Window {
  claim has_no_nan(result)
  claim every star in @page(page).stars { is_within(star.point(), result) }

  match @headers[page] {
    :packed(_, frame) => frame.bounds()
    :plain(block) => @blocks[block].bounds
    :empty => bounds_of([])
  }
}

// Whether a page's bounds show that it has no star but at this point.
pub fn Disk.is_confined_to(self, page: PageId, point: Point) -> Bool {
  claim if result {
    every star in @page(page).stars { star.point() == point }
  }

  Window { color, brightness } = @bounds(page)
  color.low == point.color == color.high and brightness.low == point.brightness == brightness.high
}

pub fn Disk.stars(self, page: PageId) -> List<Star> {
  claim identical(result, @page(page).stars)

  var stars = List<Star>()
  if @headers[page] is :empty { return stars }

  var decoder = Decoder.new()
  stars.reserve(@size(page) + 1)  // Most callers add one.
  @add_all(page, edit decoder, edit stars)
  stars
}

pub fn Disk.star(self, page: PageId, slot: Size) -> Star {
  require slot < @size(page)
  claim slot < @page(page).stars.size and identical(result, @page(page).stars[slot])

  match @headers[page] {
    :packed(_, frame) => {
      at = @start_of(page) + slot
      star_at(@ids[at], frame.point_of(@keys[at]))
    }
    :plain(block) => @whole_stars[@start_of(block) + slot]
    :empty => panic("an empty page has no slots")
  }
}

fn hash_of(point: Point) -> Key {
  (color, brightness) = bits_of(point)
  mixed = color ^ brightness.rotate_left(29)
  Key((mixed *% 0x9e37_79b9_7f4a_7c15) >> 48)
}

// Returns a bit for each of the next slots, from `first` on, that's in use and has a wanted key.
inline fn Disk.wanted_slots(
  self,
  page: PageId,
  first: Int,
  size: Size,
  is_wanted: fn(Key) -> Bool,
) -> u64 {
  proved require 0 <= first < size
  claim every k in 0..lanes {
    has_bit(result, k) == (first + k < size and is_wanted(@key(page, first + k)))
  }

  keys = @keys[@start_of(page) + first..][..lanes]
  masks.bitmask_x64(k => is_wanted(keys[k])) & first_bits(min(size - first, lanes))
}

inline fn first_bits(count: Int) -> u64 {
  proved require 1 <= count <= lanes
  claim every k in 0..lanes { has_bit(result, k) == (k < count) }

  u64.max_value() >> (lanes - count)
}

// Returns the first of a page's slots that has this key, and then passes a closer look.
inline fn Disk.first_slot(
  self,
  page: PageId,
  size: Size,
  key: Key,
  passes: fn(Int) -> Bool,
) -> Int? {
  claim if result is some(slot) {
    0 <= slot < size and @key(page, slot) == key and passes(slot)
  } else {
    every slot in 0..size { not (@key(page, slot) == key and passes(slot)) }
  }

  var first = 0
  while first < size {
    invariant first >= 0
    invariant every slot in 0..min(first, size) { not (@key(page, slot) == key and passes(slot)) }

    var wanted = @wanted_slots(page, first, size, other => other == key)
    while wanted != 0 {
      invariant every k in 0..lanes {
        if has_bit(wanted, k) { first + k < size and @key(page, first + k) == key }
      }

      invariant every slot in first..min(first + lanes, size) {
        if @key(page, slot) == key and passes(slot) { has_bit(wanted, slot - first) }
      }

      slot = first + masks.first_set_bit(wanted)
      if passes(slot) { return slot }
      wanted = masks.clear_first_set_bit(wanted)
    }

    first += lanes
  }

  none
}

// Returns the slot that has this star.
pub simd fn Disk.find(self, page: PageId, star: Star) -> Int? {
  spec stored = @page(page).stars
  claim if result is some(slot) {
    0 <= slot < stored.size and stored[slot] == star
  } else {
    every other in stored { other != star }
  }

  proof @finds_by_key(page, star.point())
  match @headers[page] {
    :packed(size, frame) => {
      if not frame.holds(star.point()) { return none }
      (key, start) = (frame.key_of(star.point()), @start_of(page))
      @prefetch(page)
      @first_slot(page, size, key, slot => @ids[start + slot] == star.id)
    }
    :plain(block) => {
      stars = @stars_in(block)
      @first_slot(page, stars.size, hash_of(star.point()), slot => stars[slot] == star)
    }
    :empty => none
  }
}

// Does what `find` does, but tries a likely slot first. Stars at one point all have the same key,
// so `find` has to look at each of them.
pub fn Disk.find_from(self, page: PageId, likely: Size, star: Star) -> Int? {
  spec stored = @page(page).stars
  claim if result is some(slot) {
    0 <= slot < stored.size and stored[slot] == star
  } else {
    every other in stored { other != star }
  }

  if likely < @size(page) and @star(page, likely) == star { likely } else { @find(page, star) }
}

// Adds a page's stars that are in a window to `found`. Their keys are wanted, and for a slot whose
// key is wanted, `matching` returns its star if that's one of them.
inline fn Disk.collect(
  self,
  page: PageId,
  size: Size,
  window: ProofOnly<Window>,
  is_wanted: fn(Key) -> Bool,
  matching: fn(Int) -> Star?,
  edit found: List<Star>,
) {
  spec stars = @page(page).stars
  proved require size == stars.size
  proved require every slot, star in stars {
    if is_wanted(@key(page, slot)) and matching(slot) is some(given) {
      is_within(star.point(), window) and identical(given, star)
    } else {
      not is_within(star.point(), window)
    }
  }

  claim identical(found, old found + within(stars, window))

  var first = 0
  while first < size {
    invariant identical(found, old found + within(stars[..min(first, size)], window))

    var wanted = @wanted_slots(page, first, size, is_wanted)
    spec var next = first
    while wanted != 0 {
      invariant first <= next <= min(first + lanes, size)
      invariant identical(found, old found + within(stars[..next], window))
      invariant every k in 0..lanes {
        has_bit(wanted, k) == (next <= first + k < size and is_wanted(@key(page, first + k)))
      }

      slot = first + masks.first_set_bit(wanted)

      proof skip_outside(stars, window, next, slot)
      proof within_next(stars, window, slot)
      if matching(slot) is some(star) { found.push(star) }
      wanted = masks.clear_first_set_bit(wanted)
      spec next = slot + 1
    }

    prove every skipped in next..min(first + lanes, size) {
      not is_within(stars[skipped].point(), window)
    }

    first += lanes
  }
}

// A lookup makes room for this many stars while it waits for the page's keys.
const usual_matches = 8

// Adds a page's stars that are at a point to `found`.
pub inline fn Disk.collect_at(
  self,
  page: PageId,
  point: Point,
  edit found: List<Star>,
  edit reads: Size,
) {
  spec window = window_at(point)
  claim reads == old reads + 1
  claim identical(found, old found + within(@page(page).stars, window))

  reads += 1
  proof @finds_by_key(page, point)
  match @headers[page] {
    :packed(size, frame) => {
      @prefetch(page)
      if not frame.holds(point) { return }

      // A packed page has no minus zero.
      stored = plane.without_minus_zero(point)
      (key, start) = (frame.key_of(point), @start_of(page))
      found.reserve(usual_matches)
      @collect(
        page,
        size,
        proof_only(window),
        other => other == key,
        slot => star_at(@ids[start + slot], stored),
        edit found,
      )
    }
    :plain(block) => {
      (key, stars) = (hash_of(point), @stars_in(block))
      @collect(
        page,
        stars.size,
        proof_only(window),
        other => other == key,
        slot => if stars[slot].point() == point { stars[slot] } else { none },
        edit found,
      )
    }
    :empty => {}
  }
}

// A search starts to fetch each page this long before it reads it.
const pages_ahead = 2

// Reads some pages, and returns their stars that are inside a window.
pub simd fn Disk.collect_inside(
  self,
  pages: [PageId],
  window: Window,
  edit reads: Size,
) -> List<Star> {
  proved require is_forward(window)
  claim reads == old reads + pages.size
  claim Disk.add_all.calls.size + Disk.add_inside.calls.size == pages.size
  claim identical(result, @stars_within(pages, window))

  for page in pages.first_items(pages_ahead) { @prefetch(page) }
  var found = List<Star>(), decoder = Decoder.new()
  most = pages.sum(page => @size(page))
  found.reserve_exact(most)
  for index, page in pages {
    // Each page so far has been looked at once, and has given its matches.
    invariant identical(found, @stars_within(pages[..index], window))
      and Disk.add_all.calls.size + Disk.add_inside.calls.size == index

    if pages.get(index + pages_ahead) is some(later) { @prefetch(later) }
    reads += 1
    if covers(window, @bounds(page)) {
      @add_all(page, edit decoder, edit found)
    } else {
      @add_inside(page, window, edit decoder, edit found)
    }
  }

  // The caller may keep the list, so it shouldn't be mostly spare room.
  if most > 8 * found.size + @capacity { found.shrink_to_fit() }
  found
}

// Asks for the start of a page, a cache line at a time, and leaves the rest to the processor. Ids
// are fetched along with the keys, since waiting for one and then the other takes twice as long.
inline fn Disk.prefetch(self, page: PageId) {
  match @headers[page] {
    :packed(size, _) => {
      (start, count) = (@start_of(page), min(Int(size), 256))
      for at in 0..count + 31 by 32 { @keys.prefetch(start + at) }
      for at in 0..count + 15 by 16 { @ids.prefetch(start + at) }
    }
    :plain(block) => for at in 0..16 by 2 { @whole_stars.prefetch(@start_of(block) + at) }
    :empty => {}
  }
}

simd fn Disk.add_all(self, page: PageId, edit decoder: Decoder, edit found: List<Star>) {
  spec stars = @page(page).stars
  claim identical(found, old found + stars)

  match @headers[page] {
    :packed(size, frame) => {
      decoder.load(frame)
      start = @start_of(page)
      (keys, ids) = (@keys[start..start + size], @ids[start..start + size])
      for slot, key in keys {
        invariant identical(found, old found + stars[..slot])

        found.push(decoder.star(ids[slot], key))
      }
    }
    :plain(block) => found.extend(@stars_in(block))
    :empty => {}
  }
}

simd fn Disk.add_inside(
  self,
  page: PageId,
  window: Window,
  edit decoder: Decoder,
  edit found: List<Star>,
) {
  proved require is_forward(window)
  spec stars = @page(page).stars
  claim identical(found, old found + within(stars, window))

  match @headers[page] {
    :packed(size, frame) => {
      range = frame.keys_in(window) else return

      decoder.load(frame)
      start = @start_of(page)
      (keys, ids) = (@keys[start..start + size], @ids[start..start + size])
      @collect(
        page,
        size,
        proof_only(window),
        key => range.has(key),
        slot => decoder.star(ids[slot], keys[slot]),
        edit found,
      )
    }
    :plain(block) => plane.collect_inside(@stars_in(block), window, edit found)
    :empty => {}
  }
}

// The quick case of `append_if_room`. It returns none, and changes nothing, unless the page is
// packed and has room, and the star suits its frame.
inline fn Disk.try_append_packed(edit self, page: PageId, star: Star) -> Size? {
  spec before = (old self).page(page)
  proved require is_finite(star)
  claim if result is none { identical(self, old self) }
  claim if result is some(slot) {
    slot == before.stars.size < @capacity
      and before.overflow is none
      and @is_after(old self, page, before.plus(star))
  }

  start = @start_of(page)
  :packed(size, frame) = edit @headers[page] else return none
  id = u32.of(star.id) else return none
  if size == @capacity or not frame.admit(star.point()) { return none }

  slot: Size = size
  @keys[start + slot] = frame.key_of(star.point())
  @ids[start + slot] = id
  size += 1
  @contents = proof_only(@contents.with_item_at(page, before.stars + [star]))
  prove @is_stored(page)
  slot
}

// Adds a star after a page's others, and returns its slot. It returns none if the page is full.
pub inline fn Disk.append_if_room(edit self, page: PageId, star: Star) -> Size? {
  spec before = (old self).page(page)
  proved require is_finite(star)
  claim if result is none { before.stars.size == @capacity and identical(self, old self) }
  claim if result is some(slot) {
    slot == before.stars.size < @capacity and @is_after(old self, page, before.plus(star))
  }

  if @try_append_packed(page, star) is some(slot) { return slot }

  slot = @size(page)
  if slot == @capacity { return none }

  @set_slot(page, slot, star)
  slot
}

// Puts a star in place of one of a page's own.
pub fn Disk.replace_star(edit self, page: PageId, slot: Size, star: Star) {
  require slot < @size(page)
  spec before = (old self).page(page)
  proved require is_finite(star)
  claim @is_after(old self, page, before.with_star(slot, star))

  at = @start_of(page) + slot
  if edit @headers[page] is :packed(_, frame)
      and u32.of(star.id) is some(id)
      and frame.admit(star.point()) {
    (@keys[at], @ids[at]) = (frame.key_of(star.point()), id)
    @contents = proof_only(@contents.with_item_at(page, before.with_star(slot, star).stars))
    prove @is_stored(page)
  } else {
    @set_slot(page, slot, star)
  }
}

// Puts a star in a slot that's in use, or in the first one that isn't. This works on a page of any
// form, but is slow unless it's plain, so callers try a packed page's own frame first.
inline fn Disk.set_slot(edit self, page: PageId, slot: Size, star: Star) {
  spec before = (old self).page(page)
  proved require is_finite(star), slot <= before.stars.size, slot < @capacity
  claim @is_after(old self, page, before.with_star(slot, star))

  if @headers[page] is :plain(block) {
    (at, whole_at) = (@start_of(page) + slot, @start_of(block) + slot)
    @keys[at] = hash_of(star.point())
    @whole_stars[whole_at] = star
    edit header = @blocks[block]
    header.size = max(header.size, slot + 1)
    header.bounds = widened(header.bounds, star)
    @contents = proof_only(@contents.with_item_at(page, before.with_star(slot, star).stars))
    prove @is_stored(page)
  } else {
    @reencode_with_star(page, slot, star)
  }
}

// The page may get more decimal places, or become plain, if the star needs that.
fn Disk.reencode_with_star(edit self, page: PageId, slot: Size, star: Star) {
  spec before = (old self).page(page)
  proved require is_finite(star), slot <= before.stars.size, slot < @capacity
  proved require before.overflow is none
  claim @is_after(old self, page, before.with_star(slot, star))

  var stars = @stars(page)
  if slot < stars.size { stars[slot] = star } else { stars.push(star) }
  @encode(page, stars, none, widened(@bounds(page), star))
}

// Takes a star off a page, and moves the last one into its slot.
pub fn Disk.swap_remove(edit self, page: PageId, slot: Size) {
  require slot < @size(page)
  spec before = (old self).page(page)
  claim @is_after(old self, page, before.minus(slot))

  (start, last) = (@start_of(page), @size(page) - 1)
  if edit @headers[page] is :packed(size, _) {
    @ids[start + slot] = @ids[start + last]
    size -= 1
  } else if @headers[page] is :plain(block) {
    whole_start = @start_of(block)
    @whole_stars[whole_start + slot] = @whole_stars[whole_start + last]
    @blocks[block].size = last
  }

  @keys[start + slot] = @keys[start + last]
  @contents = proof_only(@contents.with_item_at(page, before.minus(slot).stars))
}

// Replaces all that a page holds.
pub fn Disk.replace_page(edit self, page: PageId, stars: [Star], overflow: PageId?) {
  require stars.size <= @capacity
  proved require every star in stars { is_finite(star) }
  claim @is_after(old self, page, Page { ..(old self).page(page), stars, overflow })

  @encode(page, stars, overflow, bounds_of(stars))
}

// Sets the page that continues this one. A plain page stays plain, so doing it again is quick.
pub fn Disk.link(edit self, page: PageId, overflow: PageId?) {
  claim @is_after(old self, page, Page { ..(old self).page(page), overflow })

  if @headers[page] is :plain(block) {
    @blocks[block].overflow = overflow
  } else {
    @replace_page(page, @stars(page), overflow)
  }
}

// Moves a page's stars that are on one side of a cut to an empty page, and shrinks its bounds. Any
// overflow pages go with the first of its `stars`, and so don't have to be read.
pub fn Disk.divide(edit self, page: PageId, stars: [Star], other: PageId, cut: Cut, side: Side) {
  spec before = (old self).page(page)
  proved require identical(stars, before.stars), stars.size > 0, other != page
  claim @is_divided(old self, page, other, cut, side)

  @clear(other)
  if @headers[page] is :packed(_, frame) {
    return @divide_packed(page, stars, frame, other, cut, side)
  }

  overflow = @overflow(page)
  @replace_with_half(other, stars, overflow, cut, side)
  @replace_with_half(page, stars, overflow, cut, side.opposite())
}

fn Disk.replace_with_half(
  edit self,
  page: PageId,
  stars: [Star],
  overflow: PageId?,
  cut: Cut,
  side: Side,
) {
  spec whole = Page { ..(old self).page(page), stars, overflow }
  proved require stars.size > 0, every star in stars { is_finite(star) }
  claim @is_after(old self, page, whole.half(cut, side))

  half = stars.filter(star => cut.side_of(star) == side)
  @replace_page(page, half, if cut.side_of(stars[0]) == side { overflow } else { none })
}

// Which side a star goes to is hard to predict, so it's stored on both, and counted on one.
inline fn Disk.divide_packed(
  edit self,
  page: PageId,
  stars: [Star],
  frame: Frame,
  other: PageId,
  cut: Cut,
  side: Side,
) {
  proved require page < @headers.size and other < @headers.size and @headers[other] is :empty
  proved require @headers[page] is :packed(_, own) and own == frame
  proved require identical(stars, @page(page).stars), other != page
  claim @is_divided(old self, page, other, cut, side)

  (start, other_start) = (@start_of(page), @start_of(other))
  prove @is_stored(page) and @is_stored(other)
  @ids.grow_to(other_start + @capacity, 0)
  spec (keys, ids) = (@keys, @ids)
  spec var gone: List<Star> = [], kept: List<Star> = []
  var moved = 0
  for slot, star in stars {
    invariant identical(gone, on_side(stars[..slot], cut, side))
    invariant identical(kept, on_side(stars[..slot], cut, side.opposite()))
    invariant every at in 0..keys.size {
      start <= at < start + slot or other_start <= at < other_start + slot or @keys[at] == keys[at]
    }

    invariant every at in 0..ids.size {
      start <= at < start + slot or other_start <= at < other_start + slot or @ids[at] == ids[at]
    }

    // Each side's stars so far are at the start of its page.
    invariant are_packed(gone, frame, @keys, @ids, other_start)
    invariant are_packed(kept, frame, @keys, @ids, start)

    prove is_packed(star, frame, @keys, @ids, start + slot)
    (key, id) = (@keys[start + slot], @ids[start + slot])
    (@keys[start + slot - moved], @ids[start + slot - moved]) = (key, id)
    (@keys[other_start + moved], @ids[other_start + moved]) = (key, id)
    moved += Int(cut.side_of(star) == side)
    spec gone = if cut.side_of(star) == side { gone + [star] } else { gone }
    spec kept = if cut.side_of(star) == side { kept } else { kept + [star] }
  }

  @headers[other] =
    shrunk_header(proof_only(gone), moved, frame, @keys, proof_only(@ids), other_start)
  @headers[page] =
    shrunk_header(proof_only(kept), stars.size - moved, frame, @keys, proof_only(@ids), start)
  @contents = proof_only(@contents.with_item_at(other, gone).with_item_at(page, kept))
  prove @is_stored(page)
  prove @is_stored(other)
}

inline fn shrunk_header(
  stars: ProofOnly<List<Star>>,
  size: Int,
  frame: Frame,
  keys: [Key],
  ids: ProofOnly<List<u32>>,
  start: Int,
) -> Header {
  proved require size == stars.size and are_packed(stars, frame, keys, ids, start)
  claim match result {
    :packed(count, shrunk) => count == size and are_packed(stars, shrunk, keys, ids, start)
    :plain(_) => false
    :empty => size == 0
  }

  if size == 0 { return :empty }

  :packed(u16(size), frame.shrunk_to(keys[start..][..size]))
}

// Lays out a whole page afresh. It's packed if that loses nothing, and otherwise plain.
fn Disk.encode(edit self, page: PageId, stars: [Star], overflow: PageId?, bounds: Window) {
  proved require stars.size <= @capacity, has_no_nan(bounds)
  proved require every star in stars { is_finite(star) and is_within(star.point(), bounds) }
  claim @is_after(old self, page, Page { ..(old self).page(page), stars, overflow })

  @clear(page)
  may_pack = overflow is none
    and @capacity <= u16.max_value()
    and stars.all(star => u32.of(star.id) is not none)
  if may_pack and Frame.around(stars, bounds) is some(frame) {
    @encode_packed(page, stars, frame)
  } else {
    @encode_plain(page, stars, Block { size: stars.size, overflow, bounds })
  }
}

inline fn Disk.encode_packed(edit self, page: PageId, stars: [Star], frame: Frame) {
  proved require page < @headers.size and @headers[page] is :empty
  proved require stars.size <= @capacity
  proved require every star in stars { is_finite(star) and frame.gives_back(star.point()) }
  claim @is_after(old self, page, Page { ..(old self).page(page), stars })

  start = @start_of(page)
  @ids.grow_to(start + @capacity, 0)
  for slot, star in stars {
    @keys[start + slot] = frame.key_of(star.point())
    @ids[start + slot] = u32(star.id)
  }

  @headers[page] = :packed(u16(stars.size), frame)
  @contents = proof_only(@contents.with_item_at(page, stars))
}

inline fn Disk.encode_plain(edit self, page: PageId, stars: [Star], header: Block) {
  proved require page < @headers.size and @headers[page] is :empty
  proved require header.size == stars.size, stars.size <= @capacity, has_no_nan(header.bounds)
  proved require every star in stars { is_finite(star) and is_within(star.point(), header.bounds) }
  claim @is_after(old self, page, Page {
    ..(old self).page(page),
    stars,
    overflow: header.overflow,
  })

  block = @allocate_block()
  (start, whole_start) = (@start_of(page), @start_of(block))
  for slot, star in stars { @keys[start + slot] = hash_of(star.point()) }
  @whole_stars[whole_start..][..stars.size].copy_from(stars)
  @blocks[block] = header
  @headers[page] = :plain(block)
  @contents = proof_only(@contents.with_item_at(page, stars))
}

fn Disk.allocate_block(edit self) -> BlockId {
  claim result < @blocks.size and not @vacant_blocks.has(result)
  claim every header in @headers { header != :plain(result) }
  claim @headers == old @headers and @capacity == old @capacity
  claim every id: PageId { identical(@page(id), (old self).page(id)) }

  if @vacant_blocks.pop() is some(block) { return block }

  @blocks.push(Block { size: 0, overflow: none, bounds: bounds_of([]) })
  @whole_stars.grow_by(@capacity, Star { id: 0, color: 0.0, brightness: 0.0 })
  BlockId(@blocks.size - 1)
}

inline fn Disk.stars_in(self, block: BlockId) -> [Star] {
  @whole_stars[@start_of(block)..][..@blocks[block].size]
}

inline fn Disk.start_of(self, page_or_block: u32) -> Int {
  claim result == run_start(page_or_block, @capacity)

  Int(page_or_block) * @capacity
}

// The claims above are written in terms of these definitions, which are never compiled.

// All that a caller can know of a page, apart from its bounds.
pub spec data Page { stars: List<Star>, overflow: PageId?, is_used: Bool }

pub spec fn unused_page() -> Page { Page { stars: [], overflow: none, is_used: false } }

pub spec fn Disk.page(self, id: PageId) -> Page {
  opaque

  if id >= @headers.size or id >= @contents.size { return unused_page() }
  Page {
    stars: @contents[id],
    overflow: if @headers[id] is :plain(block) { @blocks.get(block)?.overflow } else { none },
    is_used: not @vacant.has(id),
  }
}

// Whether this disk is an earlier one with just one page changed.
pub spec fn Disk.is_after(self, before: Disk, id: PageId, now: Page) -> Bool {
  @capacity == before.capacity
    and identical(@page(id), now)
    and every other: PageId { other == id or identical(@page(other), before.page(other)) }
}

pub spec fn Disk.is_divided(
  self,
  before: Disk,
  page: PageId,
  other: PageId,
  cut: Cut,
  side: Side,
) -> Bool {
  whole = before.page(page)
  @capacity == before.capacity
    and identical(@page(page), whole.half(cut, side.opposite()))
    and identical(@page(other), Page {
      ..whole.half(cut, side),
      is_used: before.page(other).is_used,
    })
    and every id: PageId {
      id == page or id == other or identical(@page(id), before.page(id))
    }
}

pub spec fn Page.plus(self, star: Star) -> Page { Page { ..self, stars: @stars + [star] } }

pub spec fn Page.plus_all(self, more: [Star]) -> Page { Page { ..self, stars: @stars + more } }

pub spec fn Page.with_star(self, slot: Int, star: Star) -> Page {
  if not 0 <= slot < @stars.size { return @plus(star) }
  Page { ..self, stars: @stars.with_item_at(slot, star) }
}

pub spec fn Page.minus(self, slot: Int) -> Page {
  if not 0 <= slot < @stars.size { return self }
  last = @stars.size - 1
  Page { ..self, stars: @stars.with_item_at(slot, @stars[last])[..last] }
}

pub spec fn Page.half(self, cut: Cut, side: Side) -> Page {
  has_first = @stars.size > 0 and cut.side_of(@stars[0]) == side
  Page {
    ..self,
    stars: on_side(@stars, cut, side),
    overflow: if has_first { @overflow } else { none },
  }
}

pub proof fn Disk.pages_are_sound(self) {
  claim every id: PageId {
    @page(id).stars.size <= @capacity and every star in @page(id).stars { is_finite(star) }
  }
}

// The stars of some pages that are in a window.
pub spec fn Disk.stars_within(self, pages: [PageId], window: Window) -> [Star] {
  if pages.size == 0 { return [] }
  last = pages.size - 1
  @stars_within(pages[..last], window) + within(@page(pages[last]).stars, window)
}
