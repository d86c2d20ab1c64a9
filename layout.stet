// The contents of a save: a header, the two scales, and the directory's outline with the stars of
// each region (FORMAT.md).

import cursor { Cursor }
import ./disk { Capacity }
import ./envelope { BadSave }
import ./plane { Axis, Cut, PerAxis, Star }
import ./records

// What a save says that it holds. `size` is the number of stars.
pub data Summary {
  capacity: Capacity,
  size: Size,
  page_count: Size,
  color_cuts: Size,
  brightness_cuts: Size,
}

// The first byte of each entry of the outline.
const region_tag = 0
const color_tag = 1
const brightness_tag = 2

// Returns a save as far as its outline.
pub fn begin(summary: Summary, update_reads: Size, cuts: PerAxis<[F64]>) -> List<u8> {
  Summary { capacity, size, page_count, color_cuts, brightness_cuts } = summary
  var out = envelope.begin()
  for number in [capacity, size, page_count, color_cuts, brightness_cuts, update_reads] {
    out.put_le64(u64(number))
  }

  for axis in Axis.all {
    for at in cuts.on(axis) { out.put_le64(at.bits()) }
  }

  out
}

pub fn put_split(edit out: List<u8>, cut: Cut, cuts: PerAxis<[F64]>) {
  out.push(if cut.axis is :color { color_tag } else { brightness_tag })
  out.put_le64(u64(cuts.on(cut.axis).partition_point(at => at < cut.at)))
}

pub fn put_region(edit out: List<u8>, stars: [Star]) {
  out.push(region_tag)
  records.put(edit out, stars)
}

pub fn summary_of(bytes: [u8]) -> Summary fails BadSave {
  var input = cursor.new(envelope.contents(bytes))
  read_summary(edit input) catch cursor.Error(_) { fail BadSave.damaged }
}

fn read_summary(edit input: Cursor) -> Summary {
  capacity = Capacity.of(input.le64()) else fail BadSave.damaged
  size = read_size(edit input)
  page_count = read_size(edit input)
  color_cuts = read_size(edit input)
  brightness_cuts = read_size(edit input)
  Summary { capacity, size, page_count, color_cuts, brightness_cuts }
}

fn read_size(edit input: Cursor) -> Size { Size.of(input.le64()) else fail BadSave.damaged }
