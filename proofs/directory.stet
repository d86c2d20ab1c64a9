part of directory

// Each finite edge of a region is at a cut, or else a cell would have points of two pages.
proof fn Directory.region_fits(self, page: PageId) {
  require is_proper(@region(page))
  claim @grid.fits(@region(page))

  region = @region(page)
  @span_fits(page, :color)
  @span_fits(page, :brightness)
}

proof fn Directory.span_fits(self, page: PageId, axis: Axis) {
  require is_proper(@region(page))
  claim @grid.scales.on(axis).fits(@region(page).on(axis))

  (scale, span) = (@grid.scales.on(axis), @region(page).on(axis))
  below_low = start_of(scale.cuts(), interval_of(scale.cuts(), span.low))
  below_high = start_of(scale.cuts(), interval_of(scale.cuts(), span.high))
  @cells_are_whole(page, axis, span.low, below_low)
  @cells_are_whole(page, axis, below_high, span.high)
}

proof fn Directory.cells_are_whole(self, page: PageId, axis: Axis, a: F64, b: F64) {
  spec cuts = @grid.scales.on(axis).cuts()
  spec region = @region(page)

  require is_proper(region), interval_of(cuts, a) == interval_of(cuts, b)

  claim if region.on(axis).has(a) { region.on(axis).has(b) }

  corner = Point { color: region.color.low, brightness: region.brightness.low }
  one = if axis is :color {
    Point { ..corner, color: a }
  } else {
    Point { ..corner, brightness: a }
  }

  two = if axis is :color {
    Point { ..corner, color: b }
  } else {
    Point { ..corner, brightness: b }
  }

  prove @grid.owner(one) == @grid.owner(two)
}

// The lowest value in an interval.
spec fn start_of(cuts: [F64], interval: Int) -> F64 {
  require are_cuts(cuts), 0 <= interval <= cuts.size
  claim interval_of(cuts, result) == interval

  if interval == 0 { -F64.infinity() } else { cuts[interval - 1] }
}

proof fn halves_fit(
  before: Grid,
  after: Grid,
  region: Region,
  cut: Cut,
  low: Region,
  high: Region,
) {
  spec span = region.on(cut.axis)

  require before.fits(region), span.low < cut.at < span.high
  require every other: Cut {
    after.has_cut(other) == (before.has_cut(other) or other == cut)
  }

  require identical(low, with_span(region, cut.axis, Span {
    ..span,
    high: cut.at,
    high_split: low.on(cut.axis).high_split,
  }))

  require identical(high, with_span(region, cut.axis, Span {
    ..span,
    low: cut.at,
    low_split: high.on(cut.axis).low_split,
  }))

  claim after.fits(low) and after.fits(high)
  claim every point: Point {
    is_in(point, high) == (is_in(point, region) and cut.at <= point.on(cut.axis))
      and is_in(point, low) == (is_in(point, region) and not (cut.at <= point.on(cut.axis)))
  }

  prove after.has_cut(cut)
  prove after.has_cut(Cut { axis: :color, at: region.color.low })
    or not region.color.low.is_finite()
  prove after.has_cut(Cut { axis: :color, at: region.color.high })
    or not region.color.high.is_finite()
  prove after.has_cut(Cut { axis: :brightness, at: region.brightness.low })
    or not region.brightness.low.is_finite()
  prove after.has_cut(Cut { axis: :brightness, at: region.brightness.high })
    or not region.brightness.high.is_finite()
}

proof fn nowhere_uses_none(before: [Region], after: [Region], cut: Cut) {
  require before.size <= after.size, identical(after[..before.size], before)
  require every page in before.size..after.size { after[page] == nowhere() }
  decreases after.size
  claim uses_by(after, cut) == uses_by(before, cut)

  if after.size > before.size { nowhere_uses_none(before, after[..after.size - 1], cut) }
}

// A region that has a cell just above a cut, and doesn't begin there, has the cell below it too.
proof fn Directory.unused_is_idle(self, cut: Cut) {
  require @grid.has_cut(cut), @grid.uses(cut) <= 0
  claim @grid.is_idle(cut)

  above = interval_of(@grid.scales.on(cut.axis).cuts(), cut.at)
  prove every across in 0..@grid.scales.on(cut.axis.other()).offsets.size {
    @grid.cell_on(cut.axis, above - 1, across) == @grid.cell_on(cut.axis, above, across)
  } by {
    page = @grid.cell_on(cut.axis, above, across)
    if cut.axis is :color {
      @cell_is_in_box(above, across, page)
      @cell_is_in_box(above - 1, across, page)
    } else {
      @cell_is_in_box(across, above, page)
      @cell_is_in_box(across, above - 1, page)
    }

    @region_fits(page)
    prove @grid.scales.on(cut.axis).first(@region(page).on(cut.axis)) != above
  }
}

// Sweeping

// The cells from `left` up to `right`, and from `bottom` up to `top`.
spec data Box { left: Int, right: Int, bottom: Int, top: Int }

spec fn Box.has(self, i: Int, j: Int) -> Bool { @left <= i < @right and @bottom <= j < @top }

spec fn overlap(a: Box, b: Box) -> Bool {
  max(a.left, b.left) < min(a.right, b.right) and max(a.bottom, b.bottom) < min(a.top, b.top)
}

spec fn Directory.box(self, page: PageId) -> Box {
  opaque

  (scales, region) = (@grid.scales, @region(page))
  Box {
    left: scales.color.first(region.color),
    right: scales.color.end(region.color),
    bottom: scales.brightness.first(region.brightness),
    top: scales.brightness.end(region.brightness),
  }
}

spec fn Directory.box_around(self, window: Window) -> Box {
  (colors, brightnesses) = (@grid.scales.color.cuts(), @grid.scales.brightness.cuts())
  Box {
    left: interval_of(colors, window.color.low),
    right: interval_of(colors, window.color.high) + 1,
    bottom: interval_of(brightnesses, window.brightness.low),
    top: interval_of(brightnesses, window.brightness.high) + 1,
  }
}

// The page of a cell, counting from a box's corner, or -1 before that.
spec fn Directory.cell_in(self, box: Box, i: Int, j: Int) -> Int {
  if i < 0 or j < 0 { -1 } else { Int(@grid.cell(box.left + i, box.bottom + j)) }
}

// Whether a page's first cell in a box comes before this one.
spec fn is_swept(page: Box, box: Box, i: Int, j: Int) -> Bool {
  (line, offset) = (max(page.left - box.left, 0), max(page.bottom - box.bottom, 0))
  overlap(page, box) and (line < i or (line == i and offset < j))
}

proof fn Directory.cell_is_in_box(self, i: Int, j: Int, page: PageId) {
  spec scales = @grid.scales

  require 0 <= i < scales.color.offsets.size, 0 <= j < scales.brightness.offsets.size

  claim (@grid.cell(i, j) == page) == @box(page).has(i, j)

  point = Point {
    color: start_of(scales.color.cuts(), i),
    brightness: start_of(scales.brightness.cuts(), j),
  }

  prove @grid.owner(point) == @grid.cell(i, j)
  if is_proper(@region(page)) {
    @region_fits(page)
    scales.color.span_is_intervals(@region(page).color, point.color)
    scales.brightness.span_is_intervals(@region(page).brightness, point.brightness)
  }
}

proof fn Directory.nowhere_has_no_cells(self, page: PageId) {
  require not is_proper(@region(page))
  claim @box(page).left == @box(page).right
}

proof fn Directory.sweep_step(self, box: Box, i: Int, j: Int) {
  require 0 <= box.left <= box.left + i < box.right <= @grid.scales.color.offsets.size
  require 0 <= box.bottom <= box.bottom + j < box.top <= @grid.scales.brightness.offsets.size

  spec here = @cell_in(box, i, j)
  spec is_first = here != @cell_in(box, i - 1, j) and here != @cell_in(box, i, j - 1)

  claim every page: PageId {
    Int(is_swept(@box(page), box, i, j + 1))
      == Int(is_swept(@box(page), box, i, j)) + Int(is_first and page == here)
  } by {
    @cell_is_in_box(box.left + i, box.bottom + j, page)
    if i > 0 { @cell_is_in_box(box.left + i - 1, box.bottom + j, page) }
    if j > 0 { @cell_is_in_box(box.left + i, box.bottom + j - 1, page) }
  }
}

proof fn Directory.boxes_meet(self, page: PageId, window: Window) {
  require is_forward(window)
  claim @meets(page, window) == overlap(@box(page), @box_around(window))

  if is_proper(@region(page)) {
    @region_fits(page)
    intervals_meet(@grid.scales.color, @region(page).color, window.color)
  } else {
    @nowhere_has_no_cells(page)
  }
}

proof fn intervals_meet(scale: grid.Scale, span: Span, range: plane.Range) {
  require scale.fits(span), range.low <= range.high

  spec low = interval_of(scale.cuts(), range.low)
  spec high = interval_of(scale.cuts(), range.high)

  claim span_meets(span, range) == (max(scale.first(span), low) < min(scale.end(span), high + 1))

  ruler.intervals_ascend(scale.cuts(), range.low, range.high)
}

// Walking

// A page's lowest brightness in a window.
spec fn Directory.corner(self, page: PageId, window: Window) -> F64 {
  low = @region(page).brightness.low
  if low > window.brightness.low { low } else { window.brightness.low }
}

spec fn Directory.is_in_column(
  self,
  page: PageId,
  window: Window,
  color: F64,
  beside: Span,
) -> Bool {
  @region(page).color.has(color)
    and span_meets(@region(page).brightness, window.brightness)
    and beside.has(@corner(page, window))
}

// Whether a walk up a column may be at this brightness, with each earlier page behind it.
spec fn Directory.is_step(self, window: Window, color: F64, beside: Span, brightness: F64) -> Bool {
  beside.has(brightness)
    and window.brightness.low <= brightness <= window.brightness.high
    and (brightness == beside.low
      or brightness == window.brightness.low
      or brightness == @region(@grid.owner(Point { color, brightness })).brightness.low)
}

proof fn Directory.column_step(self, window: Window, color: F64, beside: Span, brightness: F64) {
  require is_forward(window), span_meets(beside, window.brightness)
  require @is_step(window, color, beside, brightness)

  spec here = @grid.owner(Point { color, brightness })
  spec span = @region(here).brightness
  spec is_last = span.high >= beside.high or not span.ends_by(window.brightness.high)

  claim span.has(brightness) and span.low < span.high
  claim @is_in_column(here, window, color, beside)
    == (max(span.low, window.brightness.low) >= beside.low)
  claim if @is_in_column(here, window, color, beside) { @corner(here, window) == brightness }
  claim every page: PageId {
    if page != here and @is_in_column(page, window, color, beside) {
      @corner(page, window) < brightness or (not is_last and @corner(page, window) >= span.high)
    }
  } by {
    prove @grid.owner(Point { color, brightness: @corner(page, window) }) == page
  }

  claim is_last or @is_step(window, color, beside, span.high)
}

// The page that's beside a page's lowest corner in a window.
spec fn Directory.parent(self, page: PageId, window: Window) -> PageId {
  @grid.owner(Point {
    color: just_below(@region(page).color.low),
    brightness: @corner(page, window),
  })
}

spec fn just_below(value: F64) -> F64 {
  opaque

  claim if value.is_finite() { result < value }
  claim if value.is_finite() {
    every other: F64 {
      if other < value { other <= result }
    }
  }

  value.nextafter(-F64.infinity())
}

// Whether a walk has added a page by the time that it has left some others.
spec fn Directory.is_reached(self, page: PageId, window: Window, left: [PageId]) -> Bool {
  @meets(page, window)
    and (@region(page).color.low <= window.color.low or left.has(@parent(page, window)))
}

proof fn Directory.next_column(self, page: PageId, parent: PageId, window: Window) {
  require is_forward(window), @meets(parent, window)

  spec region = @region(parent)
  spec is_added = region.color.ends_by(window.color.high)
    and @is_in_column(page, window, region.color.high, region.brightness)

  claim is_added
    == (@meets(page, window)
      and @region(page).color.low > window.color.low
      and @parent(page, window) == parent)

  (low, brightness) = (@region(page).color.low, @corner(page, window))
  shared = Point { color: if low > region.color.low { low } else { region.color.low }, brightness }
  beside = Point { color: just_below(low), brightness }
  prove if is_in(shared, region) and is_in(shared, @region(page)) { page == parent }
  prove (@parent(page, window) == parent) == is_in(beside, region)
}

proof fn Directory.all_are_reached(self, page: PageId, window: Window, pages: [PageId]) {
  require is_forward(window), @meets(page, window)
  require every other: PageId {
    pages.count_of(other) == Int(@is_reached(other, window, pages))
  }

  decreases @grid.scales.color.first(@region(page).color)
  claim @is_reached(page, window, pages)

  span = @region(page).color
  if span.low > window.color.low {
    parent = @parent(page, window)
    prove is_in(
      Point { color: just_below(span.low), brightness: @corner(page, window) },
      @region(parent),
    )
    prove @meets(parent, window)
    @region_fits(page)
    @all_are_reached(parent, window, pages)
  }
}

proof fn once_is_not_earlier(pages: [PageId], at: Int) {
  require 0 <= at < pages.size, pages.count_of(pages[at]) <= 1
  claim pages.count_of(pages[at]) == 1 and not pages[..at].has(pages[at])
}
