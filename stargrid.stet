// A grid file that indexes stars by color and brightness.
//
// The stars are kept on simulated disk pages, and each page serves one rectangle of the plane. A
// directory in memory says which page that is. A page that fills is split in two, unless all its
// stars are at one point, and then they continue on overflow pages. A page that becomes sparse is
// merged into its neighbors.

pub module

part adding, removing, merging, shifting, reads, saving, opening, proofs/stargrid, proofs/shifting

import ./crowds { CrowdIndex, Place }
import ./directory { Directory, split_count }
import ./disk { Disk, PageId }
import ./envelope
import ./identity { Identity, Spot, identity_of, name_of, spot_of }
import ./layout
import ./plane { Cut, Point, Window, bits_of, is_finite, is_within, overlap, window_at }
import ./rounding { rounded_sum }
import ./ruler
import ./snapshot { Snapshot, is_among }
import ./split

pub type Axis = plane.Axis
pub type Star = plane.Star
pub type Range = plane.Range
pub type Capacity = disk.Capacity
pub type Summary = snapshot.Summary
pub type BadSave = envelope.BadSave

// A 4 KiB page has room for this many whole stars of 24 bytes, and a header.
pub const default_capacity = 163

// The stars that a query found, in no particular order, and what it cost.
pub data Found { stars: List<Star>, pages_read: Size }

// A star's color or brightness was infinite or NaN, so there's no place for it.
pub data NotFinite { id: Int, axis: Axis }

NotFinite is Shown {
  fn text(self) -> Text { "the {@axis.name} of star {@id} isn't a finite number" }
}

// A search's range had its low end above its high end, or a NaN. This is refused because an empty
// answer would hide the mistake, which is easy to make when brighter stars have lower magnitudes.
pub data BadRange { axis: Axis }

BadRange is Shown {
  fn text(self) -> Text { "the range of {@axis.name} doesn't run from low to high" }
}

// Why a shift was refused. A star is given as the file has it.
pub type BadShift = offset_not_finite | bad_range(BadRange) | too_far(Star) | collision(Star)

BadShift is Shown {
  fn text(self) -> Text {
    match self {
      :offset_not_finite => "the offset isn't a finite number"
      :bad_range(range) => range.text()
      :too_far(star) => "the brightness of star {star.id} would no longer be a finite number"
      :collision(star) => "star {star.id} would become the same as another measurement of it"
    }
  }
}

// The page that the directory names is the head of its chain. If it has overflow pages, all the
// chain's stars are at one point. Those pages are linked from the newest to the oldest, and all but
// the newest are full, as the head is. So a chain grows and shrinks without moving a page's stars,
// and a split sees the same full head whatever the size of the crowd.
pub type GridFile {
  directory: Directory,
  disk: Disk,

  // Where each crowd's stars are. Without this, an update would read the whole chain, and loading a
  // catalog that puts all its unknowns at one point would take quadratic time.
  index: CrowdIndex = CrowdIndex.new(),

  // No stored star has a greater id. Ids usually ascend, and then a newcomer can't be a duplicate.
  highest_id: Int = Int.min_value(),

  // How many stars the file has.
  pub readonly size: Size = 0,

  // How many pages have been read in order to change the file, as reads.stet counts them. The count
  // stops at 2^56, which only a made-up save could bring it near.
  pub readonly update_reads: Size = 0,

  // The stars that were added and haven't been removed.
  catalog: ProofOnly<SpecMap<Identity, Star>> = proof_only(SpecMap()),

  // The overflow pages of each point that has any, in the order of their chain.
  chains: ProofOnly<SpecMap<Spot, List<PageId>>> = proof_only(SpecMap()),
}
  // Each star of the catalog is on one page, once, and the pages have no others.
  claim every page: PageId {
    every star: Star { @is_counted(page, star) }
  }
  // The catalog has each star under its own identity, and none above the highest id.
  claim every star: Star {
    if @stored(star) is some(kept) { kept == star and is_finite(kept) and kept.id <= @highest_id }
  }
  // The index, the directory and the links between pages agree with `chains`.
  claim every star: Star { @is_indexed(star) }
  claim every page: PageId {
    if @directory.serves(page) { @is_head(page) }
  }
  claim every point: Point {
    if @chain(point).size > 0 { @is_linked(point) }
  }
  claim every method { @disk.capacity == old @disk.capacity }

// Returns an empty file whose pages hold `capacity` stars each.
pub fn GridFile.new(capacity: Capacity = default_capacity) -> GridFile {
  claim result.disk.capacity == capacity
  claim result.size == 0 and every star: Star { result.stored(star) is none }

  var pages = Disk.new(capacity)
  first = pages.allocate()
  GridFile { directory: Directory.new(first), disk: pages }
}

// How many pages are in use, counting overflow pages.
pub fn GridFile.page_count(self) -> Size { @disk.pages_in_use() }

// The points at which a scale is divided, in ascending order.
pub fn GridFile.cuts(self, axis: Axis) -> [F64] {
  claim ruler.are_cuts(result)
  claim every at: F64 { result.has(at) == @directory.has_cut(Cut { axis, at }) }

  @directory.cuts().on(axis)
}

// Finds the stars that have exactly this color and brightness.
pub simd fn GridFile.lookup(self, color: F64, brightness: F64) -> Found {
  claim every star: Star {
    result.stars.count_of(star)
      == Int(@holds(star) and star.color == color and star.brightness == brightness)
  }

  // It reads one page, or as few as can hold the stars that it found.
  claim result.pages_read >= 1 and result.stars.size <= result.pages_read * @disk.capacity
  claim result.pages_read == 1 or result.stars.size > (result.pages_read - 1) * @disk.capacity

  // It counts each time that it looks at a page's stars, and uses no other way to see them.
  claim Disk.collect_at.calls.size == result.pages_read
  claim never uses Disk.add_all
  claim never uses Disk.add_inside
  claim never uses Disk.find
  claim never uses Disk.star

  point = Point { color, brightness }
  head = @directory.page_at(point)
  spec (window, pages) = (window_at(point), @pages_from(head))
  proof @chain_is_whole(head)
  proof @chain_matches_together(head, point)
  var stars = List<Star>(), pages_read: Size = 0
  var next: PageId? = head
  while next is some(id) {
    invariant identical(stars, @disk.stars_within(pages[..pages_read], window))
    invariant next == if pages_read > 0 and stars.size == 0 { none } else { pages.get(pages_read) }
    invariant Disk.collect_at.calls.size == pages_read
    invariant if pages_read > 1 { stars.size > 0 and @chain(point).size > 0 }
    invariant if pages_read > 0 {
      stars.size
        == plane.within(@on(head), window).size
          + if pages_read > 1 { @on(pages[1]).size + (pages_read - 2) * @disk.capacity } else { 0 }
    }

    @disk.collect_at(id, point, edit stars, edit pages_read)

    // A chain's stars are all at one point, so the rest of it matches only if this page did.
    next = if @disk.overflow(id) is some(more) and not stars.is_empty() { more } else { none }
  }

  prove every star: Star {
    stars.count_of(star) == Int(@holds(star) and is_within(star.point(), window))
  } by {
    @count_within(pages[..pages_read], window, star)
    if star.point() == point { @directory.equal_points(star.point(), point) }
  }

  Found { stars, pages_read }
}

// Finds the stars that are within both ranges. A range that's left out matches every star.
pub fn GridFile.search(self, color: Range = Range {}, brightness: Range = Range {}) -> Found
    fails BadRange {
  claim fails == not (color.low <= color.high and brightness.low <= brightness.high)
  claim if succeeds {
    every star: Star {
      is_in_box = color.low <= star.color <= color.high
        and brightness.low <= star.brightness <= brightness.high
      result.stars.count_of(star) == Int(@holds(star) and is_in_box)
    }
  }

  claim if succeeds {
    result.pages_read == @pages_to_read(Window { color, brightness }).size
  }

  // It counts each time that it looks at a page's stars, and uses no other way to see them.
  claim if succeeds {
    Disk.add_all.calls.size + Disk.add_inside.calls.size == result.pages_read
  }

  claim never uses Disk.collect_at
  claim never uses Disk.find
  claim never uses Disk.star

  window = checked_window(color, brightness)
  pages = @pages_to_read(window)
  var pages_read: Size = 0
  stars = @disk.collect_inside(pages, window, edit pages_read)
  prove every star: Star {
    stars.count_of(star) == Int(@holds(star) and is_within(star.point(), window))
  } by {
    @count_within(pages, window, star)
  }

  Found { stars, pages_read }
}

inline fn checked_window(color: Range, brightness: Range) -> Window fails BadRange {
  if not (color.low <= color.high) { fail BadRange { axis: :color } }
  if not (brightness.low <= brightness.high) { fail BadRange { axis: :brightness } }

  Window { color, brightness }
}

// Lists each page that has a star in the window. It lists none twice, and none whose chain serves a
// region outside the window.
fn GridFile.pages_to_read(self, window: Window) -> List<PageId> {
  proved require plane.is_forward(window)
  claim every star: Star {
    if @holds(star) and is_within(star.point(), window) { result.count_of(@home(star)) == 1 }
  }

  claim every page: PageId {
    result.count_of(page) <= Int(@directory.meets(@head_of(page), window))
  }

  heads = @directory.pages_in(window)
  for id in heads { @disk.prefetch_header(id) }

  var pages = List<PageId>()
  pages.reserve(heads.size)
  proof @directory.owners_meet(window)
  for done, id in heads {
    invariant every page: PageId {
      pages.count_of(page) <= heads[..done].count_of(@head_of(page))
    }

    invariant every star: Star {
      if @holds(star) and is_within(star.point(), window) {
        pages.count_of(@home(star)) == heads[..done].count_of(@directory.owner(star.point()))
      }
    }

    proof count_of_positive(heads, id)
    proof @chain_is_whole(id)
    spec (before, chain) = (pages, @pages_from(id))
    spec var count = 1

    // Beside a narrow band, most of a page's region is empty sky.
    bounds = @disk.bounds(id)
    if not overlap(bounds, window) {
      proof @chain_is_outside(id, bounds, window)
      continue
    }

    // The head comes last, so that a shift takes a crowd's stars off its newest page as it goes.
    var next = @disk.overflow(id)
    while next is some(page) {
      invariant 1 <= count <= chain.size and next == chain.get(count)
      invariant pages == before + chain[1..count]

      pages.push(page)
      next = @disk.overflow(page)
      spec count += 1
    }

    pages.push(id)
  }

  pages
}

// Whether the file has a star with this id, color and brightness.
fn GridFile.has(self, head: PageId, star: Star) -> Bool {
  proved require head == @directory.owner(star.point())
  claim result == (@stored(star) is not none)

  if @index.is_listed(star.point()) { return @index.find(star) is not none }

  proof @is_on_head(head, star)
  @disk.find(head, star) is not none
}

// Adds a star, and returns true. If the file already has one with the same id, color and
// brightness, it returns false instead.
pub fn GridFile.insert(edit self, star: Star) -> Bool fails NotFinite {
  claim fails == not (star.color.is_finite() and star.brightness.is_finite())
  claim if fails { identical(self, old self) }
  claim if succeeds { result == ((old self).stored(star) is none) }
  claim if succeeds and not result {
    identical(self, GridFile { ..old self, update_reads: @update_reads })
  }

  claim if succeeds and result {
    @has_gained(old self, star) and @size == old @size + 1 and @is_split_well(old self, star)
  }

  claim if succeeds { @update_reads == (old self).reads_after(1) }

  if not star.color.is_finite() { fail NotFinite { id: star.id, axis: :color } }
  if not star.brightness.is_finite() { fail NotFinite { id: star.id, axis: :brightness } }

  id = @directory.page_at(star.point())
  @count_reads(1)
  if star.id > @highest_id { @highest_id = star.id } else if @has(id, star) { return false }

  @add_star(id, star)
  @size += 1
  true
}

// Removes the star that has this id, color and brightness, and returns whether there was one.
pub fn GridFile.remove(edit self, star: Star) -> Bool {
  claim result == ((old self).stored(star) is not none)
  claim result or identical(self, GridFile { ..old self, update_reads: (old self).reads_after(1) })
  claim if result { @has_lost(old self, star) and @size == old @size - 1 }

  id = @directory.page_at(star.point())
  @count_reads(1)
  if @index.is_listed(star.point()) {
    if not @remove_listed(id, star) { return false }
  } else {
    proof @is_on_head(id, star)
    slot = @disk.find(id, star) else return false
    @remove_from_head(id, slot, proof_only(star))
  }

  @size -= 1
  if @is_sparse_head(id) { @merge_after_removal(id) }
  true
}

// Adds an offset to the brightness of each star that's within both ranges, and returns how many
// stars that was. Each sum is rounded to nine decimal places. An offset of zero shifts nothing.
pub fn GridFile.shift(
  edit self,
  offset: F64,
  color: Range = Range {},
  brightness: Range = Range {},
) -> Size fails BadShift {
  spec box = Window { color, brightness }
  claim succeeds
    == (offset.is_finite()
      and plane.is_forward(box)
      and (offset == 0.0 or (old self).can_shift(offset, box)))
  claim if fails { identical(self, old self) }
  claim if succeeds and offset == 0.0 { result == 0 and identical(self, old self) }
  claim if succeeds and offset != 0.0 {
    @has_shifted(old self, offset, box)
      and any moved: List<Star> { (old self).are_in_box(moved, box) and result == moved.size }
  }

  // No star is lost.
  claim @size == old @size

  if not offset.is_finite() { fail :offset_not_finite }
  window = checked_window(color, brightness) catch range { fail :bad_range(range) }
  if offset == 0.0 { return 0 }

  Found { stars, pages_read } = @find_to_shift(window)
  proof @clear_means_can_shift(stars, offset, window)
  places_checked = @check_targets(stars, offset, window)

  // Nothing has changed so far, and nothing fails from here on.
  @count_reads(pages_read + places_checked)
  proof @targets_are_apart(stars, offset, window)
  @move_all(stars, offset)
  proof @counts_give_shift(old self, stars, offset, window)
  stars.size
}

// Returns the file as bytes, which FORMAT.md describes.
pub fn GridFile.save(self) -> List<u8> {
  var out = envelope.begin()
  @put_contents(edit out)
  envelope.seal(edit out)
  out
}

// Returns the file that was saved as these bytes. It carries on as the original would.
pub fn GridFile.open(bytes: [u8]) -> GridFile fails BadSave {
  claim if succeeds {
    every star: Star {
      result.holds(star) == snapshot.lists(layout.snapshot_of(bytes).outline, star)
    }
  }

  claim if succeeds {
    result.size == summary(bytes).size and result.disk.capacity == summary(bytes).capacity
  }

  claim if succeeds { envelope.is_intact(bytes) }

  // Nothing is built of a file that isn't sound, since it might not fit in memory.
  claim before GridFile.restore(built) { Snapshot.is_sound(built) returned true }

  saved = layout.snapshot_of(bytes)
  if not saved.is_sound() { fail :damaged }

  GridFile.restore(saved)
}

// Returns how large a saved file is, without building it or judging whether it's sound.
pub fn summary(bytes: [u8]) -> Summary fails BadSave {
  claim never panics
  claim terminates
  claim if succeeds { envelope.is_intact(bytes) }

  layout.summary_of(bytes)
}

// The claims above are written in terms of these definitions, which are never compiled.

// The file's star that has this one's id, color and brightness.
pub spec fn GridFile.stored(self, star: Star) -> Star? { @catalog.get(name_of(star)) }

// Whether the file has this very star, down to the sign of a zero.
pub spec fn GridFile.holds(self, star: Star) -> Bool {
  @stored(star) is some(kept) and identical(kept, star)
}

pub spec fn GridFile.has_gained(self, before: GridFile, star: Star) -> Bool {
  every other: Star {
    identical(@stored(other), if other == star { some(star) } else { before.stored(other) })
  }
}

pub spec fn GridFile.has_lost(self, before: GridFile, star: Star) -> Bool {
  every other: Star {
    identical(@stored(other), if other == star { none } else { before.stored(other) })
  }
}

// Whether these are the file's stars in a box, each once.
spec fn GridFile.are_in_box(self, stars: [Star], box: Window) -> Bool {
  every star: Star {
    stars.count_of(star) == Int(@holds(star) and is_within(star.point(), box))
  }
}

// What a shift makes of a star.
spec fn after_shift(star: Star, offset: F64, box: Window) -> Star {
  if is_within(star.point(), box) { plus(star, offset) } else { star }
}

spec fn plus(star: Star, offset: F64) -> Star {
  opaque

  Star { id: star.id, color: star.color, brightness: rounded_sum(star.brightness, offset) }
}

// Whether a shift would leave each star finite, and no two the same.
spec fn GridFile.can_shift(self, offset: F64, box: Window) -> Bool {
  every star: Star {
    if @holds(star) {
      is_finite(after_shift(star, offset, box)) and every other: Star {
        if @holds(other) and other != star {
          after_shift(other, offset, box) != after_shift(star, offset, box)
        }
      }
    }
  }
}

spec fn GridFile.has_shifted(self, before: GridFile, offset: F64, box: Window) -> Bool {
  every star: Star {
    @holds(star) == any source: Star {
      before.holds(source) and identical(after_shift(source, offset, box), star)
    }
  }
}

// An insertion splits a page just when that's full and its stars can be separated, and then it
// uses the most even cut.
spec fn GridFile.is_split_well(self, before: GridFile, star: Star) -> Bool {
  head = before.directory.owner(star.point())
  if not before.is_full(head) or are_at(before.on(head), star.point()) {
    return identical(@directory, before.directory)
  }

  any cut: Cut {
    split.is_most_even(before.on(head) + [star], before.directory.cuts(), cut)
      and @is_split_at(before, star, cut)
      and @has_added(before, cut)
  }
}

// Whether a star's page has given one side of a cut to a new page, and no other point has moved.
spec fn GridFile.is_split_at(self, before: GridFile, star: Star, cut: Cut) -> Bool {
  head = before.directory.owner(star.point())
  any given: plane.Side {
    any new_page: PageId {
      not before.directory.serves(new_page) and every point: Point {
        is_given = before.directory.owner(point) == head
          and (cut.at <= point.on(cut.axis)) == (given is :high)
        @directory.owner(point) == if is_given { new_page } else { before.directory.owner(point) }
      }
    }
  }
}

// Whether the scales have this cut, and are otherwise as they were.
spec fn GridFile.has_added(self, before: GridFile, cut: Cut) -> Bool {
  every other: Cut {
    @directory.has_cut(other) == (before.directory.has_cut(other) or other == cut)
  }
}

spec fn GridFile.is_full(self, page: PageId) -> Bool { @on(page).size == @disk.capacity }

spec fn GridFile.on(self, page: PageId) -> [Star] { @disk.page(page).stars }

spec fn GridFile.is_counted(self, page: PageId, star: Star) -> Bool {
  @on(page).count_of(star) == Int(@holds(star) and @home(star) == page)
}

// The index has just the stored stars of the points that it lists. An overflow page that it gives
// is on the chain of the star's point.
spec fn GridFile.is_indexed(self, star: Star) -> Bool {
  (@index.place(name_of(star)) is not none)
      == (@stored(star) is not none and @index.lists(spot_of(star.point())))
    and if @overflowed(name_of(star)) is some(page) { @chain(star.point()).has(page) }
}

spec fn GridFile.overflowed(self, name: Identity) -> PageId? {
  (try @index.place(name)).overflow_page
}

// The page on which a star belongs.
spec fn GridFile.home(self, star: Star) -> PageId {
  @overflowed(name_of(star)) else @directory.owner(star.point())
}

spec fn GridFile.chain(self, point: Point) -> [PageId] { @chains.get(spot_of(point)) else [] }

// A page that serves a region is in use, and continues only on the chain of its stars' point.
spec fn GridFile.is_head(self, id: PageId) -> Bool {
  page = @disk.page(id)
  page.is_used
    and (page.overflow is none or (page.stars.size > 0 and @chain(page.stars[0].point()).size > 0))
}

// A point's chain starts at the page that serves it, and goes through pages of its stars. Only the
// first overflow page may have room.
spec fn GridFile.is_linked(self, point: Point) -> Bool {
  (head, chain) = (@disk.page(@directory.owner(point)), @chain(point))
  head.stars.size == @disk.capacity
    and are_at(head.stars, point)
    and head.overflow == chain.get(0)
    and every i, id in chain {
      page = @disk.page(id)
      page.is_used
        and not @directory.serves(id)
        and (if i == 0 { page.stars.size > 0 } else { page.stars.size == @disk.capacity })
        and are_at(page.stars, point)
        and page.overflow == chain.get(i + 1)
        and every earlier in 0..i { chain[earlier] != id }
    }
}

spec fn are_at(stars: [Star], point: Point) -> Bool {
  every star in stars { star.point() == point }
}
