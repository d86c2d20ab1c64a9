// The grid: a scale of cuts on each axis, and a flat table that gives the page for each cell.
//
// The table's rows and columns aren't in the order of the scales. Each interval of a scale says
// where its line of cells is, so a new cut copies one line into spare room and moves nothing else.

import ./cells { Cells }
import ./disk { PageId }
import ./plane { Axis, Cut, PerAxis, Point, Range, Side, Window }
import ./ruler { Ruler }

// A region's extent on one axis. It includes `low` but not `high`, and each is a cut or infinite.
// Splits are numbered from 1, and each end has the number of the split that made it, or 0.
data Span { low: F64, high: F64, low_split: Size = 0, high_split: Size = 0 }

fn Span.whole() -> Span { Span { low: -F64.infinity(), high: F64.infinity() } }

// Whether another span takes over at or before this value.
fn Span.ends_by(self, value: F64) -> Bool { @high <= value and @high.is_finite() }

// The rectangle that a page serves.
type Region = PerAxis<Span>

// One of a region's four edges.
data Edge { axis: Axis, side: Side }

// Interval i lies between cuts i - 1 and i. A cell's place in the table is the sum of its two
// intervals' offsets.
type Scale {
  ruler: Ruler = Ruler.new([]),
  offsets: List<Size> = [0],

  // For each cut, how many splits were made at it and haven't been undone.
  uses: List<Size> = [],

  // The table has room for `line_limit` lines on this axis, `stride` cells apart.
  lines_used: Size = 1,
  line_limit: Size = 1,
  stride: Size = 1,
}

pub type Directory {
  scales: PerAxis<Scale>,
  cells: Cells,

  // This is indexed by page. An entry means nothing unless some cell names that page.
  regions: List<Region>,
  last_split: Size = 0,
}

// Returns a directory in which one page serves the whole plane.
pub fn Directory.new(page: PageId) -> Directory {
  whole = Span.whole()
  var cells = Cells.new(1)
  cells.set(0, page)
  Directory {
    scales: PerAxis { color: Scale {}, brightness: Scale {} },
    cells,
    regions: List.filled(Int(page) + 1, Region { color: whole, brightness: whole }),
  }
}

pub fn Directory.cuts(self) -> PerAxis<[F64]> {
  PerAxis { color: @scales.color.ruler.cuts(), brightness: @scales.brightness.ruler.cuts() }
}

pub inline fn Directory.page_at(self, point: Point) -> PageId {
  @cells.get(@scales.color.offset_at(point.color) + @scales.brightness.offset_at(point.brightness))
}

// Looking at a cell is about a hundred times as quick as stepping to a page, but one page may have
// thousands of cells. A sweep of this many takes about 10 us.
const most_cells_to_sweep = 8192

// Returns each page whose region meets the window, once. Its ranges mustn't be backward.
pub fn Directory.pages_in(self, window: Window) -> List<PageId> {
  lines = @scales.color.offsets_meeting(window.color)
  offsets = @scales.brightness.offsets_meeting(window.brightness)
  if lines.size * offsets.size <= most_cells_to_sweep {
    @sweep(lines, offsets)
  } else {
    @walk(window)
  }
}

// A page is a rectangle, so just one of its cells has no other before it on either axis. Every cell
// is stored, and only those are kept, since which they are is hard to predict.
fn Directory.sweep(self, lines: [Size], offsets: [Size]) -> List<PageId> {
  var pages = List<PageId>(), count = 0, previous_line = List.filled(offsets.size, -1)
  for line in lines { @cells.prefetch(line + offsets[0]) }
  for line in lines {
    pages.grow_to(count + offsets.size, 0)
    var previous = -1
    for i, offset in offsets {
      page = @cells.get(line + offset)
      pages[count] = page
      count += Int((page != previous) & (page != previous_line[i]))
      previous = page
      previous_line[i] = page
    }
  }

  pages.truncate(count)
  pages
}

// Steps from page to page, starting with those on the window's lowest color. Each other page is
// added by the one neighbor that's beside its lowest corner in the window, so there's no need to
// remember which have been seen.
fn Directory.walk(self, window: Window) -> List<PageId> {
  var pages = List<PageId>(), done = 0
  @add_column(edit pages, window, window.color.low, Span.whole())
  while done < pages.size {
    region = @regions[pages[done]]
    if region.color.ends_by(window.color.high) {
      @add_column(edit pages, window, region.color.high, region.brightness)
    }

    done += 1
  }

  pages
}

// Adds each page at this color whose lowest brightness in the window is within `beside`.
fn Directory.add_column(self, edit pages: List<PageId>, window: Window, color: F64, beside: Span) {
  line = @scales.color.offset_at(color)
  var brightness = max(beside.low, window.brightness.low)
  loop {
    page = @cells.get(line + @scales.brightness.offset_at(brightness))
    span = @regions[page].brightness
    if max(span.low, window.brightness.low) >= beside.low { pages.push(page) }
    if span.high >= beside.high or not span.ends_by(window.brightness.high) { return }
    brightness = span.high
  }
}

// Divides a page's region at a cut that crosses it, gives one side to `new_page`, and returns
// which. That's the side with fewer cells, since each of them has to be rewritten.
pub fn Directory.split(edit self, page: PageId, cut: Cut, new_page: PageId) -> Side {
  region = @regions[page]
  span = region.on(cut.axis)
  if not span.low < cut.at < span.high { panic("a page is split by a cut that crosses it") }
  @use_cut(cut)

  var low = region, high = region
  @last_split += 1
  low.on(cut.axis) = Span { ..span, high: cut.at, high_split: @last_split }
  high.on(cut.axis) = Span { ..span, low: cut.at, low_split: @last_split }
  is_low_smaller = @cell_count(low) < @cell_count(high)
  (given, kept) = if is_low_smaller { (low, high) } else { (high, low) }

  @regions.grow_to(Int(new_page) + 1, given)
  @regions[new_page] = given
  @regions[page] = kept
  @assign(given, new_page)
  if is_low_smaller { :low } else { :high }
}

// Returns the pages that would take over this one's region if it were dissolved. There are none
// only if it serves the whole plane.
//
// They're the pages across its newest edge. The split that made that edge divided a rectangle, of
// which this page has one side and other pages have the rest. So those that touch the edge cover it
// exactly, and are still rectangles when they're stretched across this one.
pub fn Directory.heirs(self, page: PageId) -> List<PageId> {
  region = @regions[page]
  Edge { axis, side } = newest_edge(region) else return []
  scale = @scales.on(axis)
  span = region.on(axis)
  line = scale.offsets[
    if side is :low { scale.interval_at(span.low) - 1 } else { scale.interval_at(span.high) }
  ]

  along = axis.other()
  var pages = List<PageId>(), at = region.on(along).low
  while at < region.on(along).high {
    heir = @cells.get(line + @scales.on(along).offset_at(at))
    pages.push(heir)
    at = @regions[heir].on(along).high
  }

  pages
}

// Gives a page's region to its heirs, which undoes the last split that bounds it.
pub fn Directory.dissolve(edit self, page: PageId) {
  region = @regions[page]
  Edge { axis, side } = newest_edge(region) else panic("the only page is never dissolved")
  span = region.on(axis)
  for heir in @heirs(page) {
    var gained = copy @regions[heir]
    gained.on(axis) = span
    @assign(gained, heir)

    edit stretched = @regions[heir].on(axis)
    stretched = match side {
      :low => Span { ..stretched, high: span.high, high_split: span.high_split }
      :high => Span { ..stretched, low: span.low, low_split: span.low_split }
    }
  }

  @release_cut(Cut { axis, at: if side is :low { span.low } else { span.high } })
}

fn newest_edge(region: Region) -> Edge? {
  var edge: Edge? = none, newest = 0
  for axis in Axis.all {
    span = region.on(axis)
    for (side, number) in [(Side.low, span.low_split), (Side.high, span.high_split)] {
      if number > newest { (edge, newest) = (Edge { axis, side }, number) }
    }
  }

  edge
}

// Adds a cut to its scale, unless it's there. Each cell that it divides keeps its page on both
// sides.
fn Directory.use_cut(edit self, cut: Cut) {
  interval = @scales.on(cut.axis).interval_at(cut.at)
  if @scales.on(cut.axis).ruler.cuts().get(interval - 1) == cut.at {
    @scales.on(cut.axis).uses[interval - 1] += 1
    return
  }

  if @scales.on(cut.axis).is_full() { @repack() }

  edit scale = @scales.on(cut.axis)
  old_line = scale.offsets[interval]
  new_line = scale.lines_used * scale.stride
  scale.lines_used += 1
  scale.ruler.add(cut.at)
  scale.uses.insert(interval, 1)
  scale.offsets.insert(interval + 1, new_line)
  for offset in @scales.on(cut.axis.other()).offsets {
    @cells.set(new_line + offset, @cells.get(old_line + offset))
  }
}

// Drops a cut once no split uses it. The lines on its two sides are then alike, so one can go.
fn Directory.release_cut(edit self, cut: Cut) {
  edit scale = @scales.on(cut.axis)
  index = scale.interval_at(cut.at) - 1
  scale.uses[index] -= 1
  if scale.uses[index] > 0 { return }

  scale.ruler.remove(index)
  scale.uses.remove(index)
  scale.offsets.remove(index + 1)
  if scale.offsets.size * 2 < scale.line_limit { @repack() }
}

// Builds the table again, in the order of the scales and with some spare room on each axis.
fn Directory.repack(edit self) {
  brightness = @scales.brightness.packed(1)
  color = @scales.color.packed(brightness.line_limit)
  var cells = Cells.new(color.line_limit * brightness.line_limit)
  for i, old_line in @scales.color.offsets {
    new_line = color.offsets[i]
    for j, offset in @scales.brightness.offsets {
      cells.set(new_line + j, @cells.get(old_line + offset))
    }
  }

  @scales = PerAxis { color, brightness }
  @cells = cells
}

// Points each cell of a region at a page.
fn Directory.assign(edit self, region: Region, page: PageId) {
  offsets = @scales.brightness.offsets_in(region.brightness)
  for line in @scales.color.offsets_in(region.color) {
    for offset in offsets { @cells.set(line + offset, page) }
  }
}

fn Directory.cell_count(self, region: Region) -> Int {
  @scales.color.offsets_in(region.color).size
    * @scales.brightness.offsets_in(region.brightness).size
}

inline fn Scale.interval_at(self, value: F64) -> Int { @ruler.interval_at(value) }

inline fn Scale.offset_at(self, value: F64) -> Size { @offsets[@interval_at(value)] }

fn Scale.offsets_meeting(self, range: Range) -> [Size] {
  @offsets[@interval_at(range.low)..@interval_at(range.high) + 1]
}

// Returns the offsets of the intervals that make up a span.
fn Scale.offsets_in(self, span: Span) -> [Size] {
  @offsets[@interval_at(span.low)..@ruler.cuts().partition_point(cut => cut < span.high) + 1]
}

fn Scale.is_full(self) -> Bool { @lines_used == @line_limit }

// The spare room is in proportion to the size, so repacking costs each new cut a few lines' worth.
fn Scale.packed(self, stride: Size) -> Scale {
  lines = @offsets.size
  Scale {
    ..self,
    ruler: Ruler.new(@ruler.cuts()),
    offsets: List.filled_by(lines, i => i * stride),
    lines_used: lines,
    line_limit: lines + lines / 4 + 1,
    stride,
  }
}
