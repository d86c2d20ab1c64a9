// The cuts of one scale, with a table that usually says where a value falls among them in one step.
//
// The table divides the scale into equal buckets, several for each cut, and has the number of cuts
// before each bucket. Where the cuts crowd into one bucket, a binary search takes over.

// This many cuts are compared with a value at once, without a branch.
const glance = 2
const buckets_per_cut = 8

pub type Ruler {
  // The cuts in ascending order, and then `glance` NaNs, which are below no value.
  marks: List<F64>,

  // This has an entry for each bucket, and a last one that counts all the cuts.
  cuts_before: List<u32>,
  origin: F64,
  buckets_per_unit: F64,
}

// Returns a ruler whose buckets suit these cuts, which are in ascending order.
pub fn Ruler.new(cuts: [F64]) -> Ruler {
  buckets = cuts.size * buckets_per_cut + 1
  (origin, end) = if cuts.is_empty() { (0.0, 1.0) } else { (cuts[0], cuts[cuts.size - 1]) }
  var ruler = Ruler {
    marks: cuts + [F64.nan(); glance],
    cuts_before: List.filled(buckets + 1, u32(0)),
    origin,
    buckets_per_unit: F64(buckets) / (end - origin),
  }

  for cut in cuts { ruler.cuts_before[ruler.bucket_of(cut) + 1] += 1 }
  for bucket in 0..buckets { ruler.cuts_before[bucket + 1] += ruler.cuts_before[bucket] }
  ruler
}

pub fn Ruler.cuts(self) -> [F64] { @marks[..@marks.size - glance] }

// Returns how many cuts are at or below a value.
pub inline fn Ruler.interval_at(self, value: F64) -> Int {
  bucket = @bucket_of(value)
  (first, end) = (Int(@cuts_before[bucket]), Int(@cuts_before[bucket + 1]))
  if end - first > glance { return @search(value, first, end) }

  var interval = first
  for k in 0..glance { interval += Int(@marks[first + k] <= value) }
  interval
}

fn Ruler.search(self, value: F64, first: Int, end: Int) -> Int {
  first + @marks[first..end].partition_point(cut => cut <= value)
}

// The buckets stay as they are, so make a new ruler when many cuts have changed.
pub fn Ruler.add(edit self, cut: F64) {
  @marks.insert(@interval_at(cut), cut)
  for edit count in @cuts_before[@bucket_of(cut) + 1..] { count += 1 }
}

pub fn Ruler.remove(edit self, index: Int) {
  cut = @marks.remove(index)
  for edit count in @cuts_before[@bucket_of(cut) + 1..] { count -= 1 }
}

// The first and last buckets are open at their outer ends. A greater value is never in an earlier
// bucket, even if `buckets_per_unit` is zero or infinite, since a NaN goes in the first.
inline fn Ruler.bucket_of(self, value: F64) -> Int {
  ((value - @origin) * @buckets_per_unit).to_int_clamped(0, @cuts_before.size - 2)
}
