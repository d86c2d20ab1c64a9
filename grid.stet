// A scale of cuts on each axis, and a flat table that gives the page for each cell.
//
// The table's rows and columns aren't in the order of the scales. Each interval of a scale says
// where its line of cells is, so a new cut copies one line into spare room and moves nothing else.

part proofs/grid

import ./cells { Cells }
import ./disk { PageId }
import ./plane { Axis, Cut, PerAxis, Point, Range }
import ./ruler { Ruler, are_cuts, interval_of }

// A region's extent on one axis. It includes `low` but not `high`, and each is a cut or infinite.
// Splits are numbered from 1, and each end has the number of the split that made it, or 0.
pub data Span { low: F64, high: F64, low_split: Size = 0, high_split: Size = 0 }

pub fn Span.whole() -> Span { Span { low: -F64.infinity(), high: F64.infinity() } }

// Whether another span takes over at or before this value.
pub fn Span.ends_by(self, value: F64) -> Bool { @high <= value and @high.is_finite() }

// A rectangle of whole cells.
pub type Region = PerAxis<Span>

pub fn whole_plane() -> Region { Region { color: Span.whole(), brightness: Span.whole() } }

// Interval i lies between cuts i - 1 and i. A cell's place in the table is the sum of its two
// intervals' offsets.
pub type Scale {
  ruler: Ruler = Ruler.new([]),
  pub readonly offsets: List<Size> = [0],

  // For each cut, how many regions begin at it.
  uses: List<Size> = [],

  // The table has room for `line_limit` lines on this axis, `stride` cells apart.
  lines_used: Size = 1,
  line_limit: Size = 1,
  stride: Size = 1,
}
  claim @offsets.size == @ruler.cuts().size + 1 and @lines_used <= @line_limit and @stride >= 1
  claim are_apart(@offsets, @stride, @lines_used * @stride)
  claim @uses.size == @ruler.cuts().size

pub type Grid { pub readonly scales: PerAxis<Scale>, pub readonly cells: Cells }
  // A whole line of brightness fits between two lines of color.
  claim @scales.brightness.stride == 1 and @scales.brightness.line_limit <= @scales.color.stride

// Returns a grid of one cell.
pub fn Grid.new(page: PageId) -> Grid {
  claim every point: Point { result.owner(point) == page }
  claim every cut: Cut { result.uses(cut) == 0 }

  var cells = Cells.new(1)
  cells.set(0, page)
  Grid { scales: PerAxis { color: Scale {}, brightness: Scale {} }, cells }
}

// Returns a grid that has these cuts, and page 0 in each cell. Adding them one at a time could take
// quadratic time, even on one axis.
pub fn Grid.with_cuts(cuts: PerAxis<[F64]>) -> Grid {
  proved require are_cuts(cuts.color) and are_cuts(cuts.brightness)
  claim every point: Point { result.owner(point) == 0 }
  claim every cut: Cut { result.uses(cut) == 0 }

  brightness = Scale.with_cuts(cuts.brightness, 1)
  color = Scale.with_cuts(cuts.color, brightness.line_limit)
  cells = Cells.new(color.line_limit * brightness.line_limit)
  Grid { scales: PerAxis { color, brightness }, cells }
}

pub fn Grid.cuts(self) -> PerAxis<[F64]> {
  PerAxis { color: @scales.color.cuts(), brightness: @scales.brightness.cuts() }
}

pub inline fn Grid.page_at(self, point: Point) -> PageId {
  claim result == @owner(point)

  @cells.get(@scales.color.offset_at(point.color) + @scales.brightness.offset_at(point.brightness))
}

// Adds a cut to its scale, unless it's there. Each cell that it divides keeps its page on both
// sides.
pub fn Grid.add_cut(edit self, cut: Cut) {
  proved require cut.at.is_finite()
  claim every other: Cut { @uses(other) == (old self).uses(other) }
  claim every point: Point { @owner(point) == (old self).owner(point) }
  claim every other: Cut {
    @has_cut(other) == ((old self).has_cut(other) or other == cut)
  }

  interval = @scales.on(cut.axis).interval_at(cut.at)
  if @scales.on(cut.axis).cuts().get(interval - 1) == cut.at { return }
  if @scales.on(cut.axis).is_full() { @repack() }
  @add_line(cut)
}

fn Grid.add_line(edit self, cut: Cut) {
  proved require cut.at.is_finite() and not @has_cut(cut) and not @scales.on(cut.axis).is_full()
  claim every other: Cut { @uses(other) == (old self).uses(other) }
  claim every point: Point { @owner(point) == (old self).owner(point) }
  claim every other: Cut {
    @has_cut(other) == ((old self).has_cut(other) or other == cut)
  }

  old_line = @scales.on(cut.axis).offset_at(cut.at)
  new_line = @scales.on(cut.axis).spare_line()
  proof @spare_line_is_unused(cut.axis)
  copy_line(edit @cells, old_line, new_line, @scales.on(cut.axis.other()).offsets)
  @scales.on(cut.axis).add(cut.at)
}

fn copy_line(edit cells: Cells, from: Size, to: Size, offsets: [Size]) {
  proved require every offset in offsets { is_off_line(from + offset, to, offsets) }
  claim every offset in offsets { cells.page(to + offset) == (old cells).page(from + offset) }
  claim every at: Int {
    if is_off_line(at, to, offsets) { cells.page(at) == (old cells).page(at) }
  }

  for offset in offsets {
    invariant every at: Int {
      if is_off_line(at, to, offsets) { cells.page(at) == (old cells).page(at) }
    }

    cells.set(to + offset, cells.get(from + offset))
  }
}

// Counts a region at the cuts where it begins, or with a change of -1, stops counting it.
pub fn Grid.tally(edit self, region: Region, change: Int) {
  proved require @fits(region)
  claim every point: Point { @owner(point) == (old self).owner(point) }
  claim identical(@cuts(), (old self).cuts())
  claim every cut: Cut {
    @uses(cut) == (old self).uses(cut) + if begins_at(region, cut) { change } else { 0 }
  }

  @scales.color.tally(region.color.low, change)
  @scales.brightness.tally(region.brightness.low, change)
}

// Drops a cut if no region begins at it. The lines on its two sides are then alike, so one can go.
pub fn Grid.drop_if_unused(edit self, cut: Cut) {
  proved require not @has_cut(cut) or @uses(cut) > 0 or @is_idle(cut)
  claim every point: Point { @owner(point) == (old self).owner(point) }
  claim every other: Cut { @uses(other) == (old self).uses(other) }

  index = @scales.on(cut.axis).interval_at(cut.at) - 1
  if @scales.on(cut.axis).cuts()[index] != cut.at { panic("a cut that's dropped is on its scale") }
  if @scales.on(cut.axis).uses[index] > 0 { return }

  @scales.on(cut.axis).remove(index)
  prove every point: Point { @owner(point) == (old self).owner(point) } by {
    across = interval_of(@scales.on(cut.axis.other()).cuts(), point.on(cut.axis.other()))
    prove (old self).cell_on(cut.axis, index, across)
      == (old self).cell_on(cut.axis, index + 1, across)
  }

  if @scales.on(cut.axis).is_mostly_spare() { @repack() }
}

// Builds the table again, in the order of the scales and with some spare room on each axis.
fn Grid.repack(edit self) {
  claim every other: Cut { @uses(other) == (old self).uses(other) }
  claim every point: Point { @owner(point) == (old self).owner(point) }
  claim identical(@cuts(), (old self).cuts())
  claim not @scales.color.is_full() and not @scales.brightness.is_full()

  brightness = @scales.brightness.packed(1)
  color = @scales.color.packed(brightness.line_limit)
  var cells = Cells.new(color.line_limit * brightness.line_limit)
  for i, old_line in @scales.color.offsets {
    invariant every done in 0..i {
      @is_copied(cells, done, color.offsets[done], brightness.offsets.size)
    }

    new_line = color.offsets[i]
    for j, offset in @scales.brightness.offsets {
      invariant every done in 0..i {
        @is_copied(cells, done, color.offsets[done], brightness.offsets.size)
      }

      invariant @is_copied(cells, i, new_line, j)

      cells.set(new_line + j, @cells.get(old_line + offset))
    }
  }

  @scales = PerAxis { color, brightness }
  @cells = cells
  prove every point: Point { @owner(point) == (old self).owner(point) } by {
    i = interval_of(@scales.color.cuts(), point.color)
    j = interval_of(@scales.brightness.cuts(), point.brightness)
    prove @cells.page(@scales.color.offsets[i] + j) == (old self).cell(i, j)
  }
}

// Points each cell of a region at a page.
pub fn Grid.assign(edit self, region: Region, page: PageId) {
  proved require @fits(region)
  claim identical(@scales, old @scales)
  claim every point: Point {
    @owner(point) == if is_in(point, region) { page } else { (old self).owner(point) }
  }

  lines = @scales.color.offsets_in(region.color)
  offsets = @scales.brightness.offsets_in(region.brightness)
  spec (left, bottom) =
    (@scales.color.first(region.color), @scales.brightness.first(region.brightness))
  for i, line in lines {
    for j, offset in offsets {
      invariant is_painted(@scales, @cells, old @cells, page, left, bottom, i, j, offsets.size)

      @cells.set(line + offset, page)
    }
  }

  prove every point: Point {
    @owner(point) == if is_in(point, region) { page } else { (old self).owner(point) }
  } by {
    @scales.color.span_is_intervals(region.color, point.color)
    @scales.brightness.span_is_intervals(region.brightness, point.brightness)
  }
}

pub fn Grid.cell_count(self, region: Region) -> Int {
  @scales.color.offsets_in(region.color).size
    * @scales.brightness.offsets_in(region.brightness).size
}

pub fn Scale.cuts(self) -> [F64] {
  claim are_cuts(result) and result.size + 1 == @offsets.size

  @ruler.cuts()
}

inline fn Scale.interval_at(self, value: F64) -> Int {
  claim result == interval_of(@cuts(), value)

  @ruler.interval_at(value)
}

pub inline fn Scale.offset_at(self, value: F64) -> Size {
  claim result == @offset(value)

  @offsets[@interval_at(value)]
}

pub fn Scale.offsets_meeting(self, range: Range) -> [Size] {
  spec first = interval_of(@cuts(), range.low)
  spec last = interval_of(@cuts(), range.high)
  claim first <= last + 1 and result == @offsets[first..last + 1]

  @offsets[@interval_at(range.low)..@interval_at(range.high) + 1]
}

// Returns the offsets of the intervals that make up a span.
fn Scale.offsets_in(self, span: Span) -> [Size] {
  claim @first(span) <= @end(span) and result == @offsets[@first(span)..@end(span)]

  end = if span.high.is_finite() { @interval_at(span.high) } else { @offsets.size }
  @offsets[@interval_at(span.low)..end]
}

fn Scale.is_full(self) -> Bool { @lines_used == @line_limit }

fn Scale.is_mostly_spare(self) -> Bool { @offsets.size * 2 < @line_limit }

fn Scale.spare_line(self) -> Size { @lines_used * @stride }

fn Scale.tally(edit self, low: F64, change: Int) {
  proved require not low.is_finite() or @cuts().has(low)
  claim identical(self, Scale { ..old self, uses: @uses })
  claim every at: F64 {
    @uses_at(at) == (old self).uses_at(at) + if at == low and at.is_finite() { change } else { 0 }
  }

  if not low.is_finite() { return }

  index = @interval_at(low) - 1
  @uses[index] = @uses[index] + change
}

// Adds a cut, and gives the interval above it the spare line.
fn Scale.add(edit self, cut: F64) {
  proved require cut.is_finite() and not @cuts().has(cut) and not @is_full()
  claim every at: F64 { @uses_at(at) == (old self).uses_at(at) }
  claim @stride == old @stride and @line_limit == old @line_limit
  claim every at: F64 { @cuts().has(at) == ((old self).cuts().has(at) or at == cut) }
  claim every value: F64 {
    @offset(value) == (old self).offset(value)
      or (@offset(value) == (old self).spare_line()
        and (old self).offset(value) == (old self).offset(cut))
  }

  (interval, line) = (@interval_at(cut), @spare_line())
  @lines_used += 1
  @ruler.add(cut)
  @uses.insert(interval, 0)
  @offsets.insert(interval + 1, line)
  prove every value: F64 {
    interval_of(@ruler.cuts(), value) == interval_of((old self).cuts(), value) + Int(cut <= value)
  }
}

// Removes a cut, and the line of the interval above it.
fn Scale.remove(edit self, index: Int) {
  proved require @uses.get(index) == 0
  claim every at: F64 { @uses_at(at) == (old self).uses_at(at) }
  claim @stride == old @stride and @line_limit == old @line_limit
  claim every value: F64 {
    @offset(value) == (old self).offset(value)
      or (@offset(value) == (old @offsets)[index]
        and (old self).offset(value) == (old @offsets)[index + 1])
  }

  @ruler.remove(index)
  @uses.remove(index)
  @offsets.remove(index + 1)
}

fn Scale.packed(self, stride: Size) -> Scale {
  proved require stride >= 1
  claim identical(result.cuts(), @cuts()) and result.stride == stride
  claim result.uses == @uses
  claim result.lines_used == @offsets.size < result.line_limit
  claim every i, offset in result.offsets { offset == i * stride }

  Scale { ..Scale.with_cuts(@cuts(), stride), uses: @uses }
}

// The spare room is in proportion to the size, so repacking costs each new cut a few lines' worth.
fn Scale.with_cuts(cuts: [F64], stride: Size) -> Scale {
  proved require are_cuts(cuts) and stride >= 1
  claim identical(result.cuts(), cuts) and result.stride == stride
  claim every count in result.uses { count == 0 }
  claim result.lines_used == cuts.size + 1 < result.line_limit
  claim every i, offset in result.offsets { offset == i * stride }

  lines = cuts.size + 1
  Scale {
    ruler: Ruler.new(cuts),
    offsets: List.filled_by(lines, i => i * stride),
    uses: List.filled(cuts.size, Size(0)),
    lines_used: lines,
    line_limit: lines + lines / 4 + 1,
    stride,
  }
}

// The claims above are written in terms of these definitions, which are never compiled.

// The page that the table gives for a point.
pub spec fn Grid.owner(self, point: Point) -> PageId {
  opaque

  @cells.page(@scales.color.offset(point.color) + @scales.brightness.offset(point.brightness))
}

pub spec fn Grid.cell(self, i: Int, j: Int) -> PageId {
  @cells.page((@scales.color.offsets.get(i) else 0) + (@scales.brightness.offsets.get(j) else 0))
}

pub spec fn Grid.cell_on(self, axis: Axis, line: Int, across: Int) -> PageId {
  if axis is :color { @cell(line, across) } else { @cell(across, line) }
}

// Whether each cell beside a cut has the same page as the one across it.
pub spec fn Grid.is_idle(self, cut: Cut) -> Bool {
  above = interval_of(@scales.on(cut.axis).cuts(), cut.at)
  every across in 0..@scales.on(cut.axis.other()).offsets.size {
    @cell_on(cut.axis, above - 1, across) == @cell_on(cut.axis, above, across)
  }
}

pub spec fn Grid.uses(self, cut: Cut) -> Int { @scales.on(cut.axis).uses_at(cut.at) }

spec fn Scale.uses_at(self, at: F64) -> Int {
  opaque

  index = interval_of(@cuts(), at) - 1
  if @cuts().get(index) == at { @uses.get(index) else 0 } else { 0 }
}

pub spec fn begins_at(region: Region, cut: Cut) -> Bool {
  span = region.on(cut.axis)
  span.low == cut.at and cut.at.is_finite() and span.low < span.high
}

pub spec fn Scale.offset(self, value: F64) -> Int {
  claim any offset in @offsets { offset == result }

  @offsets[interval_of(@cuts(), value)]
}

// A NaN is above no cut, so it counts as minus infinity.
pub spec fn Span.has(self, value: F64) -> Bool {
  (@low <= value or @low == -F64.infinity()) and not @ends_by(value)
}

pub spec fn is_in(point: Point, region: Region) -> Bool {
  region.color.has(point.color) and region.brightness.has(point.brightness)
}

pub spec fn Grid.has_cut(self, cut: Cut) -> Bool { @scales.on(cut.axis).cuts().has(cut.at) }

// Whether a region is a rectangle of one or more whole cells.
pub spec fn Grid.fits(self, region: Region) -> Bool {
  @scales.color.fits(region.color) and @scales.brightness.fits(region.brightness)
}

pub spec fn Scale.fits(self, span: Span) -> Bool {
  span.low < span.high
    and (not span.low.is_finite() or @cuts().has(span.low))
    and (not span.high.is_finite() or @cuts().has(span.high))
}

// A span's intervals run from `first` up to `end`.
pub spec fn Scale.first(self, span: Span) -> Int { interval_of(@cuts(), span.low) }

pub spec fn Scale.end(self, span: Span) -> Int {
  if span.high.is_finite() { interval_of(@cuts(), span.high) } else { @offsets.size }
}

pub proof fn Scale.span_is_intervals(self, span: Span, value: F64) {
  require @fits(span)
  claim span.has(value) == (@first(span) <= interval_of(@cuts(), value) < @end(span))
}
