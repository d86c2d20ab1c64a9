// The contents of a save: a header, the two scales, and the directory's outline with the stars of
// each region (FORMAT.md).

import cursor { Cursor }
import ./disk { Capacity }
import ./envelope { BadSave }
import ./plane { Axis, Cut, PerAxis, Star }
import ./records
import ./snapshot { SavedNode, Snapshot, Summary }

// The first byte of each node of the outline.
const region_tag = 0
const color_tag = 1
const brightness_tag = 2

pub fn put_header(edit out: List<u8>, summary: Summary, update_reads: Size) {
  Summary { capacity, size, page_count, color_cuts, brightness_cuts } = summary
  for number in [capacity, size, page_count, color_cuts, brightness_cuts, update_reads] {
    out.put_le64(u64(number))
  }
}

pub fn put_scales(edit out: List<u8>, cuts: PerAxis<[F64]>) {
  for axis in Axis.all {
    for at in cuts.on(axis) { out.put_le64(at.bits()) }
  }
}

pub fn put_split(edit out: List<u8>, cut: Cut, cuts: PerAxis<[F64]>) {
  out.push(if cut.axis is :color { color_tag } else { brightness_tag })
  out.put_le64(u64(cuts.on(cut.axis).partition_point(at => at < cut.at)))
}

pub fn put_region(edit out: List<u8>, stars: [Star]) {
  out.push(region_tag)
  records.put(edit out, stars)
}

pub fn summary_of(bytes: [u8]) -> Summary fails BadSave {
  var input = cursor.new(envelope.contents(bytes))
  read_summary(edit input) catch cursor.Error(_) { fail BadSave.damaged }
}

// This takes time and memory in proportion to the bytes, whatever numbers they have.
pub fn snapshot_of(bytes: [u8]) -> Snapshot fails BadSave {
  claim never panics
  claim terminates
  claim if succeeds { result.summary == summary_of(bytes) }

  var input = cursor.new(envelope.contents(bytes))
  read_snapshot(edit input) catch cursor.Error(_) { fail BadSave.damaged }
}

fn read_snapshot(edit input: Cursor) -> Snapshot {
  summary = read_summary(edit input)
  update_reads = read_size(edit input)
  color = read_scale(edit input, summary.color_cuts)
  brightness = read_scale(edit input, summary.brightness_cuts)
  cuts = PerAxis { color, brightness }

  var outline = List<SavedNode>()
  while not input.is_at_end() { outline.push(read_node(edit input, cuts)) }
  Snapshot { summary, update_reads, cuts, outline }
}

fn read_summary(edit input: Cursor) -> Summary {
  capacity = Capacity.of(input.le64()) else fail BadSave.damaged
  size = read_size(edit input)
  page_count = read_size(edit input)
  color_cuts = read_size(edit input)
  brightness_cuts = read_size(edit input)
  Summary { capacity, size, page_count, color_cuts, brightness_cuts }
}

fn read_scale(edit input: Cursor, count: Size) -> List<F64> {
  bytes = input.bytes(count * 8)
  List.filled_by(count, i => F64.from_bits(bytes.load_le64(i * 8)))
}

fn read_node(edit input: Cursor, cuts: PerAxis<List<F64>>) -> SavedNode {
  axis: Axis = match input.u8() {
    layout.region_tag => return :leaf(records.read(edit input))
    layout.color_tag => :color
    layout.brightness_tag => :brightness
    else => fail BadSave.damaged
  }

  at = cuts.on(axis).get(read_size(edit input)) else fail BadSave.damaged
  :split(Cut { axis, at })
}

fn read_size(edit input: Cursor) -> Size { Size.of(input.le64()) else fail BadSave.damaged }
