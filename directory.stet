// Says which page serves each point, and which rectangle each page serves.

part outline, proofs/directory

import ./disk { PageId }
import ./grid { Grid, Region, Span, begins_at, is_in, whole_plane }
import ./plane { Axis, Cut, PerAxis, Point, Side, Window, is_forward, is_within }
import ./ruler { are_cuts, interval_of }

// One of a region's four edges.
data Edge { axis: Axis, side: Side }

pub type Directory {
  grid: Grid,

  // This is indexed by page. A page that serves no region has `nowhere`.
  regions: List<Region>,
  last_split: Size = 0,
}
  // Every point is served by exactly one page, and all that a page serves is one rectangle.
  claim every point: Point { is_in(point, @region(@grid.owner(point))) }
  claim every page: PageId {
    every point: Point {
      if is_in(point, @region(page)) { @grid.owner(point) == page }
    }
  }
  claim every region in @regions { is_proper(region) or region == nowhere() }
  claim every cut: Cut { @grid.uses(cut) == uses_by(@regions, cut) }

inline fn nowhere() -> Region {
  Region { color: Span { low: 0.0, high: 0.0 }, brightness: Span { low: 0.0, high: 0.0 } }
}

// Returns a directory in which one page serves the whole plane.
pub fn Directory.new(page: PageId) -> Directory {
  claim every point: Point { result.owner(point) == page }
  claim every other: PageId { result.serves(other) == (other == page) }

  var regions = List.filled(page, nowhere())
  regions.push(whole_plane())
  Directory { grid: Grid.new(page), regions }
}

pub fn Directory.cuts(self) -> PerAxis<[F64]> {
  claim are_cuts(result.color) and are_cuts(result.brightness)
  claim every cut: Cut { result.on(cut.axis).has(cut.at) == @has_cut(cut) }

  @grid.cuts()
}

pub inline fn Directory.page_at(self, point: Point) -> PageId {
  claim result == @owner(point) and @serves(result)

  @grid.page_at(point)
}

pub fn Directory.has_region(self, page: PageId) -> Bool {
  claim result == @serves(page)

  page < @regions.size and @regions[page] != nowhere()
}

// How many cells name a page.
pub fn Directory.cell_count(self, page: PageId) -> Int { @grid.cell_count(@regions[page]) }

// Looking at a cell is about a hundred times as quick as stepping to a page, but one page may have
// thousands of cells. A sweep of this many takes about 10 us.
const most_cells_to_sweep = 8192

// Returns each page whose region meets the window, once.
pub fn Directory.pages_in(self, window: Window) -> List<PageId> {
  proved require is_forward(window)
  claim every page: PageId { result.count_of(page) == Int(@meets(page, window)) }

  lines = @grid.scales.color.offsets_meeting(window.color)
  offsets = @grid.scales.brightness.offsets_meeting(window.brightness)
  if lines.size * offsets.size > most_cells_to_sweep { return @walk(window) }

  spec box = @box_around(window)
  pages = @sweep(lines, offsets, proof_only(box))
  prove every page: PageId { @meets(page, window) == overlap(@box(page), box) } by {
    @boxes_meet(page, window)
  }

  pages
}

// A page is a rectangle, so just one of its cells has no other before it on either axis. Every cell
// is stored, and only those are kept, since which they are is hard to predict.
fn Directory.sweep(self, lines: [Size], offsets: [Size], box: ProofOnly<Box>) -> List<PageId> {
  proved require 0 <= box.left < box.right <= @grid.scales.color.offsets.size
  proved require 0 <= box.bottom < box.top <= @grid.scales.brightness.offsets.size
  proved require lines == @grid.scales.color.offsets[box.left..box.right]
  proved require offsets == @grid.scales.brightness.offsets[box.bottom..box.top]
  claim every page: PageId { result.count_of(page) == Int(overlap(@box(page), box)) }

  var pages = List<PageId>(), count = 0, previous_line = List.filled(offsets.size, -1)
  spec var kept: List<PageId> = []
  for line in lines { @grid.cells.prefetch(line + offsets[0]) }
  for i, line in lines {
    invariant count == kept.size <= pages.size and pages[..count] == kept

    pages.grow_to(count + offsets.size, 0)
    var previous = -1
    for j, offset in offsets {
      invariant every page: PageId { kept.count_of(page) == Int(is_swept(@box(page), box, i, j)) }
      invariant previous == @cell_in(box, i, j - 1) and previous_line.size == offsets.size
      invariant every k, page in previous_line {
        page == @cell_in(box, if k < j { i } else { i - 1 }, k)
      }

      page = @grid.cells.get(line + offset)
      is_first = (page != previous) & (page != previous_line[j])
      proof @sweep_step(box, i, j)
      pages[count] = page
      count += Int(is_first)
      spec kept = if is_first { kept + [page] } else { kept }
      previous = page
      previous_line[j] = page
    }
  }

  pages.truncate(count)
  pages
}

// Steps from page to page, starting with those on the window's lowest color. Each other page is
// added by the one neighbor that's beside its lowest corner in the window, so there's no need to
// remember which have been seen.
fn Directory.walk(self, window: Window) -> List<PageId> {
  proved require is_forward(window)
  claim every page: PageId { result.count_of(page) == Int(@meets(page, window)) }

  var pages = List<PageId>(), done = 0
  @add_column(edit pages, window, window.color.low, Span.whole())

  while done < pages.size {
    invariant every page: PageId {
      pages.count_of(page) == Int(@is_reached(page, window, pages[..done]))
    }

    spec (before, parent) = (pages, pages[done])
    proof once_is_not_earlier(pages, done)
    region = @regions[pages[done]]
    if region.color.ends_by(window.color.high) {
      @add_column(edit pages, window, region.color.high, region.brightness)
    }

    done += 1
    prove pages[..done] == before[..done - 1] + [parent]
    prove every page: PageId {
      pages.count_of(page) == Int(@is_reached(page, window, pages[..done]))
    } by {
      @next_column(page, parent, window)
    }
  }

  prove every page: PageId { pages.count_of(page) == Int(@meets(page, window)) } by {
    if @meets(page, window) { @all_are_reached(page, window, pages) }
  }

  pages
}

// Adds each page at this color whose lowest brightness in the window is within `beside`.
fn Directory.add_column(self, edit pages: List<PageId>, window: Window, color: F64, beside: Span) {
  proved require is_forward(window) and span_meets(beside, window.brightness)
  claim (old pages).is_prefix_of(pages)
  claim every page: PageId {
    pages.count_of(page)
      == (old pages).count_of(page) + Int(@is_in_column(page, window, color, beside))
  }

  line = @grid.scales.color.offset_at(color)
  var brightness = max(beside.low, window.brightness.low)
  loop {
    invariant (old pages).is_prefix_of(pages)

    // The pages that have been added are those that begin below this brightness.
    invariant @is_step(window, color, beside, brightness)
    invariant every page: PageId {
      pages.count_of(page)
        == (old pages).count_of(page)
          + Int(@is_in_column(page, window, color, beside) and @corner(page, window) < brightness)
    }

    page = @grid.cells.get(line + @grid.scales.brightness.offset_at(brightness))
    span = @regions[page].brightness
    prove page == @grid.owner(Point { color, brightness })
    proof @column_step(window, color, beside, brightness)
    if max(span.low, window.brightness.low) >= beside.low { pages.push(page) }
    if span.high >= beside.high or not span.ends_by(window.brightness.high) { return }
    brightness = span.high
  }
}

// Divides a page's region at a cut that crosses it, gives one side to `new_page`, and returns
// which. That's the side with fewer cells, since each of them has to be rewritten.
pub fn Directory.split(edit self, page: PageId, cut: Cut, new_page: PageId) -> Side {
  proved require not @serves(new_page)
  claim @regions.size == max(old @regions.size, new_page + 1)
  claim every other: Cut {
    @has_cut(other) == ((old self).has_cut(other) or other == cut)
  }

  claim every other: PageId {
    @serves(other) == ((old self).serves(other) or other == new_page)
  }

  claim every point: Point {
    is_given =
      (old self).owner(point) == page and (cut.at <= point.on(cut.axis)) == (result is :high)
    @owner(point) == if is_given { new_page } else { (old self).owner(point) }
  }

  region = @regions[page]
  span = region.on(cut.axis)
  if not span.low < cut.at < span.high { panic("a page is split by a cut that crosses it") }
  proof @region_fits(page)
  @grid.add_cut(cut)

  @last_split += 1
  low = with_span(region, cut.axis, Span { ..span, high: cut.at, high_split: @last_split })
  high = with_span(region, cut.axis, Span { ..span, low: cut.at, low_split: @last_split })
  proof halves_fit(old @grid, @grid, region, cut, low, high)
  is_low_smaller = @grid.cell_count(low) < @grid.cell_count(high)
  (given, kept) = if is_low_smaller { (low, high) } else { (high, low) }

  @grid.assign(given, new_page)
  spec regions = @regions
  @regions.grow_to(Int(new_page) + 1, nowhere())
  prove every other: Cut { uses_by(@regions, other) == uses_by(regions, other) } by {
    nowhere_uses_none(regions, @regions, other)
  }

  set_region(edit @regions, edit @grid, new_page, given)
  set_region(edit @regions, edit @grid, page, kept)

  if is_low_smaller { :low } else { :high }
}

// Replaces a page's region, and keeps the cuts' counts in step.
fn set_region(edit regions: List<Region>, edit own_grid: Grid, page: PageId, region: Region) {
  proved require page < regions.size
  proved require regions[page] == nowhere() or own_grid.fits(regions[page])
  proved require region == nowhere() or own_grid.fits(region)
  proved require every cut: Cut { own_grid.uses(cut) == uses_by(regions, cut) }
  claim identical(regions, (old regions).with_item_at(page, region))
  claim every cut: Cut { own_grid.uses(cut) == uses_by(regions, cut) }
  claim every point: Point { own_grid.owner(point) == (old own_grid).owner(point) }
  claim identical(own_grid.cuts(), (old own_grid).cuts())

  if region != nowhere() { own_grid.tally(region, 1) }
  if regions[page] != nowhere() { own_grid.tally(regions[page], -1) }
  regions[page] = region
}

fn with_span(region: Region, axis: Axis, span: Span) -> Region {
  if axis is :color {
    Region { ..region, color: span }
  } else {
    Region { ..region, brightness: span }
  }
}

// A page with more heirs than this stays. That's rare, since no page is an heir of more than four.
const most_heirs = 64

// Returns the pages that would take over this one's region if it were dissolved. There are none
// only if it serves the whole plane, or if there would be too many.
//
// They're the pages across its newest edge. The split that made that edge divided a rectangle, of
// which this page has one side and other pages have the rest. So those that touch the edge cover it
// exactly, and are still rectangles when they're stretched across this one.
pub fn Directory.heirs(self, page: PageId) -> List<PageId> {
  claim every heir in result { @serves(heir) }

  // Any removal from a sparse page asks this, so its work mustn't grow with the file.
  claim Directory.page_across.calls.size <= 64

  region = @regions[page]
  edge = newest_edge(region) else return []
  along = edge.axis.other()
  var pages = List<PageId>(), at = region.on(along).low
  while at < region.on(along).high {
    invariant Directory.page_across.calls.size == pages.size <= most_heirs

    if pages.size == most_heirs { return [] }

    heir = @page_across(region, edge, at)
    pages.push(heir)
    at = @regions[heir].on(along).high
  }

  pages
}

// Rewriting this many cells takes about as long as the rest of a merge.
const few_cells = 4096

// Whether a page has too many cells to give to these heirs. Dissolving it rewrites them all, so if
// they went from one small page to the next, a run of merges would take cubic time. Of two pages
// that are each other's only heir, at most one is too large.
pub fn Directory.dwarfs(self, page: PageId, heirs: [PageId]) -> Bool {
  cells = @cell_count(page)
  cells > few_cells and cells > 2 * heirs.sum(heir => @cell_count(heir))
}

// Returns the pages that have this one among their heirs. Each spans the whole of one of its edges.
pub fn Directory.donors(self, page: PageId) -> List<PageId> {
  region = @regions[page]
  var pages = List<PageId>()
  for axis in Axis.all {
    for side in Side.all {
      // At the plane's border this is the page itself, and its newest edge may be the one opposite.
      neighbor = @page_across(region, Edge { axis, side }, region.on(axis.other()).low)
      faces_page = newest_edge(@regions[neighbor]) == Edge { axis, side: side.opposite() }
      if neighbor != page and faces_page { pages.push(neighbor) }
    }
  }

  pages
}

// Returns the page just beyond a region's edge, at one place along that edge.
fn Directory.page_across(self, region: Region, edge: Edge, at: F64) -> PageId {
  claim @serves(result)

  span = region.on(edge.axis)
  across = if edge.side is :low { span.low.nextafter(-F64.infinity()) } else { span.high }
  (color, brightness) = if edge.axis is :color { (across, at) } else { (at, across) }
  @page_at(Point { color, brightness })
}

// Gives a page's region to its heirs, which undoes the last split that bounds it. That they cover
// its edge exactly isn't proved, so it's checked here.
pub fn Directory.dissolve(edit self, page: PageId, heirs: [PageId]) {
  claim every other: PageId {
    @serves(other) == ((old self).serves(other) and other != page)
  }

  claim every point: Point {
    if (old self).owner(point) == page {
      heirs.has(@owner(point))
    } else {
      @owner(point) == (old self).owner(point)
    }
  }

  region = @regions[page]
  edge = newest_edge(region) else panic("the only page is never dissolved")
  for heir in heirs {
    invariant every other: PageId { other == page or @serves(other) == (old self).serves(other) }
    invariant every point: Point {
      @owner(point) == (old self).owner(point)
        or ((old self).owner(point) == page and heirs.has(@owner(point)))
    }

    @hand_over(page, edge, heir)
  }

  if @regions[page] != nowhere() { panic("a page's heirs take all of its region") }

  span = region.on(edge.axis)
  @drop_if_unused(Cut { axis: edge.axis, at: if edge.side is :low { span.low } else { span.high } })
}

fn Directory.drop_if_unused(edit self, cut: Cut) {
  claim identical(@regions, old @regions)
  claim every point: Point { @owner(point) == (old self).owner(point) }

  proof if @grid.has_cut(cut) and @grid.uses(cut) <= 0 { @unused_is_idle(cut) }
  @grid.drop_if_unused(cut)
}

// Stretches a page across the lowest part of a neighbor's region.
fn Directory.hand_over(edit self, page: PageId, edge: Edge, heir: PageId) {
  claim every other: PageId { other == page or @serves(other) == (old self).serves(other) }
  claim every point: Point {
    @owner(point) == (old self).owner(point)
      or ((old self).owner(point) == page and @owner(point) == heir)
  }

  (region, own) = (@regions[page], @regions[heir])
  if not can_stretch(own, region, edge) { panic("a page's heirs lie along its newest edge") }

  (strip, stretched, rest) = stretch(own, region, edge)
  proof @region_fits(page)
  proof @region_fits(heir)
  @grid.assign(strip, heir)
  set_region(edit @regions, edit @grid, heir, stretched)
  set_region(edit @regions, edit @grid, page, rest)
}

// Whether a region touches a neighbor's edge, from that edge's low end and not past its high end.
fn can_stretch(own: Region, neighbor: Region, edge: Edge) -> Bool {
  (own_depth, depth) = (own.on(edge.axis), neighbor.on(edge.axis))
  (own_length, length) = (own.on(edge.axis.other()), neighbor.on(edge.axis.other()))
  touches = match edge.side {
    :low => own_depth.high == depth.low
    :high => own_depth.low == depth.high
  }

  touches and length.low == own_length.low < own_length.high <= length.high
}

// Returns the strip of a neighbor that a region gains, the stretched region, and what's left.
fn stretch(own: Region, neighbor: Region, edge: Edge) -> (Region, Region, Region) {
  proved require is_proper(own) and is_proper(neighbor) and can_stretch(own, neighbor, edge)
  claim identical(result.0, with_span(own, edge.axis, neighbor.on(edge.axis)))
  claim every other: Grid {
    if other.fits(own) and other.fits(neighbor) {
      other.fits(result.1) and (result.2 == nowhere() or other.fits(result.2))
    }
  }

  claim is_proper(result.1) and (is_proper(result.2) or result.2 == nowhere())
  claim every point: Point {
    is_in(point, result.1) == (is_in(point, own) or is_in(point, result.0))
      and is_in(point, neighbor) == (is_in(point, result.0) or is_in(point, result.2))
      and not (is_in(point, result.0) and is_in(point, result.2))
  }

  (axis, along) = (edge.axis, edge.axis.other())
  depth = neighbor.on(axis)
  deeper = match edge.side {
    :low => Span { ..own.on(axis), high: depth.high, high_split: depth.high_split }
    :high => Span { ..own.on(axis), low: depth.low, low_split: depth.low_split }
  }

  left = Span { ..neighbor.on(along), low: own.on(along).high }
  rest = if left.low < left.high { with_span(neighbor, along, left) } else { nowhere() }
  (with_span(own, axis, depth), with_span(own, axis, deeper), rest)
}

fn newest_edge(region: Region) -> Edge? {
  var edge: Edge? = none, newest = 0
  for axis in Axis.all {
    span = region.on(axis)
    for (side, number) in [(Side.low, span.low_split), (Side.high, span.high_split)] {
      if number > newest { (edge, newest) = (Edge { axis, side }, number) }
    }
  }

  edge
}

// The claims above are written in terms of these definitions, which are never compiled.

spec fn Directory.region(self, page: PageId) -> Region {
  if page < @regions.size { @regions[page] } else { nowhere() }
}

spec fn uses_by(regions: [Region], cut: Cut) -> Int {
  regions.count(region => begins_at(region, cut))
}

spec fn is_proper(region: Region) -> Bool {
  region.color.low < region.color.high and region.brightness.low < region.brightness.high
}

// The page that serves a point.
pub spec fn Directory.owner(self, point: Point) -> PageId {
  opaque

  @grid.owner(point)
}

pub spec fn Directory.has_cut(self, cut: Cut) -> Bool {
  opaque

  @grid.has_cut(cut)
}

// Whether a page has a region.
pub spec fn Directory.serves(self, page: PageId) -> Bool {
  opaque

  is_proper(@region(page))
}

// Whether a page's region has a point of a window.
pub spec fn Directory.meets(self, page: PageId, window: Window) -> Bool {
  opaque

  span_meets(@region(page).color, window.color)
    and span_meets(@region(page).brightness, window.brightness)
}

spec fn span_meets(span: Span, range: plane.Range) -> Bool {
  span.low < span.high and span.low <= range.high and not span.ends_by(range.low)
}

pub proof fn Directory.owners_serve(self) {
  claim every point: Point { @serves(@owner(point)) }
}

pub proof fn Directory.owners_meet(self, window: Window) {
  claim every point: Point {
    if is_within(point, window) { @meets(@owner(point), window) }
  }

  claim every page: PageId {
    if @meets(page, window) { @serves(page) }
  }
}

// Minus zero is served by the same page as zero.
pub proof fn Directory.equal_points(self, a: Point, b: Point) {
  require a == b
  claim @owner(a) == @owner(b)
}
