// The directory's table of pages. Each call starts by reading it, so it should fit in the
// processor's cache. The upper halves of the page numbers are left out while they're all zero.

import ./disk { PageId }

pub type Cells { lower: List<u16>, upper: List<u16> = [] }
  claim @upper.size == 0 or @upper.size == @lower.size

// Returns a table in which each cell names page 0.
pub fn Cells.new(size: Size) -> Cells {
  claim result.size() == size
  claim every at in 0..size { result.page(at) == 0 }

  Cells { lower: List.filled(size, u16(0)) }
}

pub fn Cells.size(self) -> Size { @lower.size }

pub inline fn Cells.prefetch(self, at: Int) { @lower.prefetch(at) }

pub inline fn Cells.get(self, at: Int) -> PageId {
  claim result == @page(at)

  lower = PageId(@lower[at])
  if @upper.is_empty() { lower } else { lower | PageId(@upper[at]) << 16 }
}

pub inline fn Cells.set(edit self, at: Int, page: PageId) {
  claim @size() == (old self).size() and @page(at) == page
  claim every other: Int { other == at or @page(other) == (old self).page(other) }

  @lower[at] = u16(page & 0xffff)
  if page > 0xffff { @upper.grow_to(@lower.size, 0) }
  if not @upper.is_empty() { @upper[at] = u16(page >> 16) }
}

// The page that a cell names.
pub spec fn Cells.page(self, at: Int) -> PageId {
  opaque

  PageId(Int(@lower.get(at) else 0) + Int(@upper.get(at) else 0) * 0x1_0000)
}
