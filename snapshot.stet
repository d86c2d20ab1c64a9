// What a save describes, as plain values.

import ./disk { Capacity }
import ./plane { Cut, PerAxis, Star }

// What a save says that it holds. `size` is the number of stars.
pub data Summary {
  capacity: Capacity,
  size: Size,
  page_count: Size,
  color_cuts: Size,
  brightness_cuts: Size,
}

// An outline lists each split, then its low side, and then its high side.
pub type Entry = split(Cut) | region(List<Star>)

pub data Snapshot {
  summary: Summary,
  update_reads: Size,
  cuts: PerAxis<List<F64>>,
  outline: List<Entry>,
}
