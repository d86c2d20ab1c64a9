// Says which page serves each point, and which rectangle each page serves.

import ./disk { PageId }
import ./grid { Grid, Region, Span }
import ./plane { Axis, Cut, PerAxis, Point, Side, Window }

// One of a region's four edges.
data Edge { axis: Axis, side: Side }

pub type Directory {
  grid: Grid,

  // This is indexed by page. An entry means nothing unless some cell names that page.
  regions: List<Region>,
  last_split: Size = 0,
}

// Returns a directory in which one page serves the whole plane.
pub fn Directory.new(page: PageId) -> Directory {
  whole = Span.whole()
  Directory {
    grid: Grid.new(page),
    regions: List.filled(Int(page) + 1, Region { color: whole, brightness: whole }),
  }
}

pub fn Directory.cuts(self) -> PerAxis<[F64]> { @grid.cuts() }

pub inline fn Directory.page_at(self, point: Point) -> PageId { @grid.page_at(point) }

// Looking at a cell is about a hundred times as quick as stepping to a page, but one page may have
// thousands of cells. A sweep of this many takes about 10 us.
const most_cells_to_sweep = 8192

// Returns each page whose region meets the window, once. Its ranges mustn't be backward.
pub fn Directory.pages_in(self, window: Window) -> List<PageId> {
  lines = @grid.scales.color.offsets_meeting(window.color)
  offsets = @grid.scales.brightness.offsets_meeting(window.brightness)
  if lines.size * offsets.size <= most_cells_to_sweep {
    @sweep(lines, offsets)
  } else {
    @walk(window)
  }
}

// A page is a rectangle, so just one of its cells has no other before it on either axis. Every cell
// is stored, and only those are kept, since which they are is hard to predict.
fn Directory.sweep(self, lines: [Size], offsets: [Size]) -> List<PageId> {
  var pages = List<PageId>(), count = 0, previous_line = List.filled(offsets.size, -1)
  for line in lines { @grid.cells.prefetch(line + offsets[0]) }
  for line in lines {
    pages.grow_to(count + offsets.size, 0)
    var previous = -1
    for i, offset in offsets {
      page = @grid.cells.get(line + offset)
      pages[count] = page
      count += Int((page != previous) & (page != previous_line[i]))
      previous = page
      previous_line[i] = page
    }
  }

  pages.truncate(count)
  pages
}

// Steps from page to page, starting with those on the window's lowest color. Each other page is
// added by the one neighbor that's beside its lowest corner in the window, so there's no need to
// remember which have been seen.
fn Directory.walk(self, window: Window) -> List<PageId> {
  var pages = List<PageId>(), done = 0
  @add_column(edit pages, window, window.color.low, Span.whole())
  while done < pages.size {
    region = @regions[pages[done]]
    if region.color.ends_by(window.color.high) {
      @add_column(edit pages, window, region.color.high, region.brightness)
    }

    done += 1
  }

  pages
}

// Adds each page at this color whose lowest brightness in the window is within `beside`.
fn Directory.add_column(self, edit pages: List<PageId>, window: Window, color: F64, beside: Span) {
  line = @grid.scales.color.offset_at(color)
  var brightness = max(beside.low, window.brightness.low)
  loop {
    page = @grid.cells.get(line + @grid.scales.brightness.offset_at(brightness))
    span = @regions[page].brightness
    if max(span.low, window.brightness.low) >= beside.low { pages.push(page) }
    if span.high >= beside.high or not span.ends_by(window.brightness.high) { return }
    brightness = span.high
  }
}

// Divides a page's region at a cut that crosses it, gives one side to `new_page`, and returns
// which. That's the side with fewer cells, since each of them has to be rewritten.
pub fn Directory.split(edit self, page: PageId, cut: Cut, new_page: PageId) -> Side {
  region = @regions[page]
  span = region.on(cut.axis)
  if not span.low < cut.at < span.high { panic("a page is split by a cut that crosses it") }
  @grid.use_cut(cut)

  var low = region, high = region
  @last_split += 1
  low.on(cut.axis) = Span { ..span, high: cut.at, high_split: @last_split }
  high.on(cut.axis) = Span { ..span, low: cut.at, low_split: @last_split }
  is_low_smaller = @grid.cell_count(low) < @grid.cell_count(high)
  (given, kept) = if is_low_smaller { (low, high) } else { (high, low) }

  @regions.grow_to(Int(new_page) + 1, given)
  @regions[new_page] = given
  @regions[page] = kept
  @grid.assign(given, new_page)
  if is_low_smaller { :low } else { :high }
}

// Returns the pages that would take over this one's region if it were dissolved. There are none
// only if it serves the whole plane.
//
// They're the pages across its newest edge. The split that made that edge divided a rectangle, of
// which this page has one side and other pages have the rest. So those that touch the edge cover it
// exactly, and are still rectangles when they're stretched across this one.
pub fn Directory.heirs(self, page: PageId) -> List<PageId> {
  region = @regions[page]
  Edge { axis, side } = newest_edge(region) else return []
  span = region.on(axis)
  across = if side is :low { span.low.nextafter(-F64.infinity()) } else { span.high }
  along = axis.other()
  var pages = List<PageId>(), at = region.on(along).low
  while at < region.on(along).high {
    heir = @page_at(
      if axis is :color {
        Point { color: across, brightness: at }
      } else {
        Point { color: at, brightness: across }
      }
    )
    pages.push(heir)
    at = @regions[heir].on(along).high
  }

  pages
}

// Gives a page's region to its heirs, which undoes the last split that bounds it.
pub fn Directory.dissolve(edit self, page: PageId) {
  region = @regions[page]
  Edge { axis, side } = newest_edge(region) else panic("the only page is never dissolved")
  span = region.on(axis)
  for heir in @heirs(page) {
    var gained = copy @regions[heir]
    gained.on(axis) = span
    @grid.assign(gained, heir)

    edit stretched = @regions[heir].on(axis)
    stretched = match side {
      :low => Span { ..stretched, high: span.high, high_split: span.high_split }
      :high => Span { ..stretched, low: span.low, low_split: span.low_split }
    }
  }

  @grid.release_cut(Cut { axis, at: if side is :low { span.low } else { span.high } })
}

fn newest_edge(region: Region) -> Edge? {
  var edge: Edge? = none, newest = 0
  for axis in Axis.all {
    span = region.on(axis)
    for (side, number) in [(Side.low, span.low_split), (Side.high, span.high_split)] {
      if number > newest { (edge, newest) = (Edge { axis, side }, number) }
    }
  }

  edge
}
