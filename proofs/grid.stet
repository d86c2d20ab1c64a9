part of grid

// Whether each line has `stride` cells to itself, before `end`.
spec fn are_apart(offsets: [Size], stride: Int, end: Int) -> Bool {
  every j, offset in offsets {
    offset + stride <= end and every i in 0..j {
      offsets[i] + stride <= offset or offset + stride <= offsets[i]
    }
  }
}

spec fn is_off_line(at: Int, line: Int, offsets: [Size]) -> Bool {
  every offset in offsets { at != line + offset }
}

// No cell that's in use is on a scale's spare line.
proof fn Grid.spare_line_is_unused(self, axis: Axis) {
  require not @scales.on(axis).is_full()

  spec scale = @scales.on(axis)
  spec offsets = @scales.on(axis.other()).offsets

  claim every line in scale.offsets {
    every offset in offsets {
      is_off_line(line + offset, scale.lines_used * scale.stride, offsets)
    }
  }
}

// Whether the first cells of line i are in a new table, from `start` on.
spec fn Grid.is_copied(self, cells: Cells, i: Int, start: Int, count: Int) -> Bool {
  every j in 0..count { cells.page(start + j) == @cell(i, j) }
}

// Whether `assign` has finished some lines, and some cells of the next one.
spec fn is_painted(
  scales: PerAxis<Scale>,
  cells: Cells,
  before: Cells,
  page: PageId,
  left: Int,
  bottom: Int,
  lines_done: Int,
  cells_done: Int,
  height: Int,
) -> Bool {
  every i, line in scales.color.offsets {
    every j, offset in scales.brightness.offsets {
      is_done = left <= i < left + lines_done and bottom <= j < bottom + height
        or i == left + lines_done and bottom <= j < bottom + cells_done
      cells.page(line + offset) == if is_done { page } else { before.page(line + offset) }
    }
  }
}
