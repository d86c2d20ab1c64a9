// A grid file that indexes stars by color and brightness.
//
// The stars are kept on simulated disk pages, and each page serves one rectangle of the plane. A
// directory in memory says which page that is. A page that fills is split in two, unless all its
// stars are at one point, and then they continue on overflow pages. A page that becomes sparse is
// merged into its neighbors.

pub module

import ./directory { Directory }
import ./disk { Disk, PageId }
import ./plane { Point, Window, bits_of, overlap }
import ./split

pub type Axis = plane.Axis
pub type Star = plane.Star
pub type Range = plane.Range
pub type Capacity = disk.Capacity

// A 4 KiB page has room for this many whole stars of 24 bytes, and a header.
pub const default_capacity = 163

// The stars that a query found, in no particular order, and what it cost.
pub data Found { stars: List<Star>, pages_read: Size }

// A star's color or brightness was infinite or NaN, so there's no place for it.
pub data NotFinite { id: Int, axis: Axis }

NotFinite is Shown {
  fn text(self) -> Text { "the {@axis.name} of star {@id} isn't a finite number" }
}

// A search's range had its low end above its high end, or a NaN. This is refused because an empty
// answer would hide the mistake, which is easy to make when brighter stars have lower magnitudes.
pub data BadRange { axis: Axis }

BadRange is Shown {
  fn text(self) -> Text { "the range of {@axis.name} doesn't run from low to high" }
}

// The page that the directory names is the head of its chain. If it has overflow pages, they're
// full, the head isn't empty, and all the chain's stars are at one point.
pub type GridFile {
  directory: Directory,
  disk: Disk,

  // The page of each star that's on an overflow page. Without this, an update would read the whole
  // chain, and loading a catalog that puts all its unknowns at one point would take quadratic time.
  overflowed: Map<StarKey, PageId> = Map(),

  // No stored star has a greater id. Ids usually ascend, and then a newcomer can't be a duplicate.
  highest_id: Int = Int.min_value(),

  // How many stars the file has.
  pub readonly size: Size = 0,

  // How many pages have been read in order to change the file. A query reports its own reads.
  pub readonly update_reads: Size = 0,
}

type StarKey = (Int, (u64, u64))

fn key_of(star: Star) -> StarKey { (star.id, bits_of(star.point())) }

// Returns an empty file whose pages hold `capacity` stars each.
pub fn GridFile.new(capacity: Capacity = default_capacity) -> GridFile {
  var pages = Disk.new(capacity)
  first = pages.allocate()
  GridFile { directory: Directory.new(first), disk: pages }
}

// How many pages are in use, counting overflow pages.
pub fn GridFile.page_count(self) -> Size { @disk.pages_in_use() }

// The points at which a scale is divided, in ascending order.
pub fn GridFile.cuts(self, axis: Axis) -> [F64] { @directory.cuts().on(axis) }

// Finds the stars that have exactly this color and brightness.
pub simd fn GridFile.lookup(self, color: F64, brightness: F64) -> Found {
  claim every star in result.stars { star.color == color and star.brightness == brightness }
  claim if @disk.overflow(@directory.page_at(Point { color, brightness })) is none {
    result.pages_read == 1
  }

  point = Point { color, brightness }
  var stars = List<Star>(), pages_read: Size = 0
  var next: PageId? = @directory.page_at(point)
  while next is some(id) {
    @disk.collect_at(id, point, edit stars, edit pages_read)

    // A chain's stars are all at one point, so the rest of it matches only if this page did.
    next = if @disk.overflow(id) is some(more) and not stars.is_empty() { more } else { none }
  }

  Found { stars, pages_read }
}

// Finds the stars that are within both ranges. A range that's left out matches every star.
pub fn GridFile.search(self, color: Range = Range {}, brightness: Range = Range {}) -> Found
    fails BadRange {
  claim fails == not (color.low <= color.high and brightness.low <= brightness.high)

  if not (color.low <= color.high) { fail BadRange { axis: :color } }
  if not (brightness.low <= brightness.high) { fail BadRange { axis: :brightness } }

  window = Window { color, brightness }
  heads = @directory.pages_in(window)
  for id in heads { @disk.prefetch_header(id) }

  var pages = List<PageId>()
  pages.reserve(heads.size)
  for id in heads {
    // Beside a narrow band, most of a page's region is empty sky.
    var next: PageId? = if overlap(@disk.bounds(id), window) { id } else { none }
    while next is some(page) {
      pages.push(page)
      next = @disk.overflow(page)
    }
  }

  var pages_read: Size = 0
  stars = @disk.collect_inside(pages, window, edit pages_read)
  Found { stars, pages_read }
}

// Adds a star, and returns true. If the file already has one with the same id, color and
// brightness, it returns false instead.
pub fn GridFile.insert(edit self, star: Star) -> Bool fails NotFinite {
  claim fails == not (star.color.is_finite() and star.brightness.is_finite())
  claim if fails { identical(self, old self) }
  claim if succeeds and not result {
    identical(self, GridFile { ..old self, update_reads: @update_reads })
  }

  if not star.color.is_finite() { fail NotFinite { id: star.id, axis: :color } }
  if not star.brightness.is_finite() { fail NotFinite { id: star.id, axis: :brightness } }

  // The page counts as read even if it needn't be searched, since it's about to be changed.
  id = @directory.page_at(star.point())
  if star.id > @highest_id {
    @highest_id = star.id
    @update_reads += 1
  } else if @has(id, star) {
    return false
  }

  if not @disk.append_packed(id, star) { @add_to_chain(id, star) }
  @size += 1
  true
}

fn GridFile.has(edit self, head: PageId, star: Star) -> Bool {
  claim identical(self, GridFile { ..old self, update_reads: @update_reads })

  @disk.find(head, star, edit @update_reads) is not none
    or (@disk.overflow(head) is not none and @overflowed.has(key_of(star)))
}

fn GridFile.add_to_chain(edit self, head: PageId, star: Star) {
  proved require plane.is_finite(star)

  overflow = @disk.overflow(head)
  may_join = overflow is none or @disk.star(head, 0).point() == star.point()
  if may_join and @disk.size(head) < @disk.capacity {
    @disk.append(head, star)
  } else {
    @make_room(head, star)
  }
}

// Stores a head's stars and a newcomer on two pages.
fn GridFile.make_room(edit self, id: PageId, newcomer: Star) {
  proved require plane.is_finite(newcomer)

  var stars = @disk.stars(id)
  stars.push(newcomer)
  residents = stars[..stars.size - 1]
  new_id = @disk.allocate()
  cut = split.choose(stars, @directory.cuts()) else {
    for star in residents { @overflowed[key_of(star)] = new_id }
    @disk.write(new_id, residents, @disk.overflow(id))
    @disk.write(id, [newcomer], new_id)
    return
  }

  given = @directory.split(id, cut, new_id)
  @disk.divide(id, residents, new_id, cut, given)
  @disk.append(if cut.side_of(newcomer) == given { new_id } else { id }, newcomer)
}

// Removes the star that has this id, color and brightness, and returns whether there was one.
pub fn GridFile.remove(edit self, star: Star) -> Bool {
  claim result or identical(self, GridFile { ..old self, update_reads: @update_reads })

  id = @directory.page_at(star.point())
  (remaining, overflow) = (@disk.size(id) - 1, @disk.overflow(id))

  // The head's last star fills the gap, so that overflow pages stay full.
  if @disk.find(id, star, edit @update_reads) is some(slot) {
    @disk.swap_remove(id, slot)
  } else {
    page = @overflowed.get(key_of(star)) else return false
    @replace_overflowed(page, star, @disk.star(id, remaining))
    @disk.swap_remove(id, remaining)
  }

  if remaining == 0 and overflow is some(next) { @promote(next, id) }
  if overflow is none and remaining * 3 <= @disk.capacity { @merge_if_room(id) }

  @size -= 1
  true
}

fn GridFile.replace_overflowed(edit self, page: PageId, gone: Star, substitute: Star) {
  proved require plane.is_finite(substitute)

  slot = @disk.find(page, gone, edit @update_reads) else panic("an overflowed star is on its page")
  @disk.overwrite(page, slot, substitute)
  _ = @overflowed.swap_remove(key_of(gone))
  @overflowed[key_of(substitute)] = page
}

// Moves a chain's first overflow page into its empty head.
fn GridFile.promote(edit self, next: PageId, head: PageId) {
  (stars, overflow) = (@disk.read(next, edit @update_reads), @disk.overflow(next))
  for star in stars { _ = @overflowed.swap_remove(key_of(star)) }
  @disk.write(head, stars, overflow)
  @disk.free(next)
}

// Hands a sparse page's region and stars to its neighbors. Each has to be left a quarter empty, so
// that the next few insertions don't split it again.
fn GridFile.merge_if_room(edit self, id: PageId) {
  size = @disk.size(id)
  heirs = @directory.heirs(id)
  have_room = heirs.all(heir => {
    @disk.overflow(heir) is none and (@disk.size(heir) + size) * 4 <= @disk.capacity * 3
  })

  if heirs.is_empty() or (size > 0 and not have_room) { return }

  @directory.dissolve(id, heirs)
  if size > 0 {
    stars = @disk.read(id, edit @update_reads)
    for heir, moved in stars.group_by(star => @directory.page_at(star.point())) {
      @disk.write(heir, @disk.read(heir, edit @update_reads) + moved, none)
    }
  }

  @disk.free(id)
}
