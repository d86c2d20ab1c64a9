// A simulated disk of pages that each hold the same number of stars. Each page also has a small
// header that's kept in memory, and costs nothing to read. The calls that take `reads` count a
// query's reads, and the file counts those of an update (reads.stet).
//
// A page is packed if its stars allow that, and then each has a 16-bit key that gives its point
// (frame.stet) and a 32-bit id. Otherwise the page is plain: its stars are kept whole in a block,
// and their keys are hashes of their points. Either way, a point is found by its key.
//
// The claims hide all of that. They treat a page as a list of the stars that were written to it.

part disk/allocating, disk/scanning, disk/editing, disk/encoding, disk/dividing, proofs/disk

import masks
import ./frame { Decoder, Frame, Key }
import ./plane { Cut, Point, Side, Star, Window, bits_of, bounds_of, covers, star_at, widened }
import ./plane { has_no_nan, is_finite, is_forward, is_within, on_side, window_at, within }

pub type PageId = u32

// How many stars fit on a page.
pub type Capacity = Size where it >= 1

type BlockId = u32

// All of a page's stars are within its bounds, which on a packed page are its frame. Only
// `replace_page` and `divide` shrink those, since doing so on each removal made removals up to six
// times as slow.
//
// A packed page's size comes first, since the header then takes 16 bytes and not 20.
type Header = packed(u16, Frame) | plain(BlockId) | empty

data Block { size: Size, overflow: PageId?, bounds: Window }

// This many keys are compared at once, so `keys` has this many to spare at its end.
const lanes = 64

// Page n has the keys and ids from n * capacity on, and block n has the stars from there on.
pub type Disk {
  pub readonly capacity: Capacity,
  headers: List<Header> = [],
  keys: List<Key> = List.filled(lanes, Key(0)),
  ids: List<u32> = [],
  vacant: List<PageId> = [],
  blocks: List<Block> = [],
  whole_stars: List<Star> = [],
  vacant_blocks: List<BlockId> = [],

  // The stars that each page was given.
  contents: ProofOnly<List<List<Star>>> = proof_only([]),
}
  claim @has_room()
  claim every page in 0..@headers.size { @is_stored(page) }
  claim are_slots(@vacant, @headers.size) and are_slots(@vacant_blocks, @blocks.size)
  claim owns_blocks(@headers, @vacant_blocks)

pub fn Disk.new(capacity: Capacity) -> Disk {
  claim result.capacity == capacity
  claim every id: PageId { identical(result.page(id), unused_page()) }

  Disk { capacity }
}

// Returns a disk whose first pages are in use, and empty.
pub fn Disk.with_pages(capacity: Capacity, count: Size) -> Disk {
  claim result.capacity == capacity
  claim every id: PageId {
    identical(result.page(id), Page { ..unused_page(), is_used: id < count })
  }

  Disk {
    capacity,
    headers: List.filled(count, Header.empty),
    keys: List.filled(count * capacity + lanes, Key(0)),
    contents: proof_only(range_list(0, count).map(_ => List<Star>())),
  }
}

pub inline fn Disk.size(self, page: PageId) -> Size {
  claim result == @page(page).stars.size and result <= @capacity

  match @headers[page] {
    :packed(size, _) => size
    :plain(block) => @blocks[block].size
    :empty => 0
  }
}

pub inline fn Disk.prefetch_header(self, page: PageId) { @headers.prefetch(page) }

// The page that continues this one.
pub inline fn Disk.overflow(self, page: PageId) -> PageId? {
  claim result == @page(page).overflow

  if @headers[page] is :plain(block) { @blocks[block].overflow } else { none }
}

pub inline fn Disk.bounds(self, page: PageId) -> Window {
  claim has_no_nan(result)
  claim every star in @page(page).stars { is_within(star.point(), result) }

  match @headers[page] {
    :packed(_, frame) => frame.bounds()
    :plain(block) => @blocks[block].bounds
    :empty => bounds_of([])
  }
}

// Whether a page's bounds show that it has no star but at this point.
pub fn Disk.is_confined_to(self, page: PageId, point: Point) -> Bool {
  claim if result {
    every star in @page(page).stars { star.point() == point }
  }

  Window { color, brightness } = @bounds(page)
  color.low == point.color == color.high and brightness.low == point.brightness == brightness.high
}

pub fn Disk.stars(self, page: PageId) -> List<Star> {
  claim identical(result, @page(page).stars)

  var stars = List<Star>()
  if @headers[page] is :empty { return stars }

  var decoder = Decoder.new()
  stars.reserve(@size(page) + 1)  // Most callers add one.
  @add_all(page, edit decoder, edit stars)
  stars
}

pub fn Disk.star(self, page: PageId, slot: Size) -> Star {
  require slot < @size(page)
  claim slot < @page(page).stars.size and identical(result, @page(page).stars[slot])

  match @headers[page] {
    :packed(_, frame) => {
      at = @start_of(page) + slot
      star_at(@ids[at], frame.point_of(@keys[at]))
    }
    :plain(block) => @whole_stars[@start_of(block) + slot]
    :empty => panic("an empty page has no slots")
  }
}

inline fn Disk.stars_in(self, block: BlockId) -> [Star] {
  @whole_stars[@start_of(block)..][..@blocks[block].size]
}

inline fn Disk.start_of(self, page_or_block: u32) -> Int {
  claim result == run_start(page_or_block, @capacity)

  Int(page_or_block) * @capacity
}

// The claims above are written in terms of these definitions, which are never compiled.

// All that a caller can know of a page, apart from its bounds.
pub spec data Page { stars: List<Star>, overflow: PageId?, is_used: Bool }

pub spec fn unused_page() -> Page { Page { stars: [], overflow: none, is_used: false } }

pub spec fn Disk.page(self, id: PageId) -> Page {
  opaque

  if id >= @headers.size or id >= @contents.size { return unused_page() }
  Page {
    stars: @contents[id],
    overflow: if @headers[id] is :plain(block) { @blocks.get(block)?.overflow } else { none },
    is_used: not @vacant.has(id),
  }
}

// Whether this disk is an earlier one with just one page changed.
pub spec fn Disk.is_after(self, before: Disk, id: PageId, now: Page) -> Bool {
  @capacity == before.capacity
    and identical(@page(id), now)
    and every other: PageId { other == id or identical(@page(other), before.page(other)) }
}

pub spec fn Disk.is_divided(
  self,
  before: Disk,
  page: PageId,
  other: PageId,
  cut: Cut,
  side: Side,
) -> Bool {
  whole = before.page(page)
  @capacity == before.capacity
    and identical(@page(page), whole.half(cut, side.opposite()))
    and identical(@page(other), Page {
      ..whole.half(cut, side),
      is_used: before.page(other).is_used,
    })
    and every id: PageId {
      id == page or id == other or identical(@page(id), before.page(id))
    }
}

pub spec fn Page.plus(self, star: Star) -> Page { Page { ..self, stars: @stars + [star] } }

pub spec fn Page.plus_all(self, more: [Star]) -> Page { Page { ..self, stars: @stars + more } }

pub spec fn Page.with_star(self, slot: Int, star: Star) -> Page {
  if not 0 <= slot < @stars.size { return @plus(star) }
  Page { ..self, stars: @stars.with_item_at(slot, star) }
}

pub spec fn Page.minus(self, slot: Int) -> Page {
  if not 0 <= slot < @stars.size { return self }
  last = @stars.size - 1
  Page { ..self, stars: @stars.with_item_at(slot, @stars[last])[..last] }
}

pub spec fn Page.half(self, cut: Cut, side: Side) -> Page {
  has_first = @stars.size > 0 and cut.side_of(@stars[0]) == side
  Page {
    ..self,
    stars: on_side(@stars, cut, side),
    overflow: if has_first { @overflow } else { none },
  }
}

pub proof fn Disk.pages_are_sound(self) {
  claim every id: PageId {
    @page(id).stars.size <= @capacity and every star in @page(id).stars { is_finite(star) }
  }
}

// The stars of some pages that are in a window.
pub spec fn Disk.stars_within(self, pages: [PageId], window: Window) -> [Star] {
  if pages.size == 0 { return [] }
  last = pages.size - 1
  @stars_within(pages[..last], window) + within(@page(pages[last]).stars, window)
}
