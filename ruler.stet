// The cuts of one scale, with a table that usually says where a value falls among them in one step.
//
// The table divides the scale into equal buckets, several for each cut, and has the number of cuts
// before each bucket. Where the cuts crowd into one bucket, a binary search takes over.

part proofs/ruler

// This many cuts are compared with a value at once, without a branch.
const glance = 2
const buckets_per_cut = 8

pub type Ruler {
  // The cuts in ascending order, and then `glance` NaNs, which are below no value.
  marks: List<F64>,

  // This has an entry for each bucket, and a last one that counts all the cuts.
  cuts_before: List<u32>,
  buckets: Buckets,
}
  claim @marks.size >= glance and are_cuts(@marks[..@marks.size - glance])
  claim every i in @marks.size - glance..@marks.size { @marks[i].is_nan() }
  // The table counts just the cuts that are in earlier buckets.
  claim @cuts_before.size == @buckets.last + 2
  claim every bucket, count in @cuts_before {
    count <= @marks.size - glance
      and every i in 0..@marks.size - glance { (i < count) == (@buckets.at(@marks[i]) < bucket) }
  }

type Buckets { origin: F64, per_unit: F64, last: Size }
  claim @origin.is_finite() and @per_unit >= 0.0

// Returns a ruler whose buckets suit these cuts.
pub fn Ruler.new(cuts: [F64]) -> Ruler {
  proved require are_cuts(cuts)
  claim identical(result.cuts(), cuts)

  count = cuts.size * buckets_per_cut + 1
  (origin, end) = if cuts.is_empty() { (0.0, 1.0) } else { (cuts[0], cuts[cuts.size - 1]) }
  buckets = Buckets { origin, per_unit: F64(count) / (end - origin).abs(), last: count - 1 }
  var cuts_before = List.filled(count + 1, u32(0)), passed: Size = 0
  for bucket in 0..count + 1 {
    invariant passed <= cuts.size and cuts_before.size == count + 1
    invariant every i in 0..passed { buckets.at(cuts[i]) < bucket }
    invariant every done in 0..bucket {
      cuts_before[done] <= cuts.size
        and every i, cut in cuts { (i < cuts_before[done]) == (buckets.at(cut) < done) }
    }

    while passed < cuts.size and buckets.at(cuts[passed]) < bucket {
      invariant passed <= cuts.size
      invariant every i in 0..passed { buckets.at(cuts[i]) < bucket }

      passed += 1
    }

    proof buckets_ascend(buckets)
    cuts_before[bucket] = u32(passed)
  }

  Ruler { marks: cuts + [F64.nan(); glance], cuts_before, buckets }
}

pub fn Ruler.cuts(self) -> [F64] {
  claim are_cuts(result)

  @marks[..@marks.size - glance]
}

// Returns how many cuts are at or below a value.
pub inline fn Ruler.interval_at(self, value: F64) -> Int {
  claim is_interval(@cuts(), value, result)

  bucket = @buckets.at(value)
  (first, end) = (Int(@cuts_before[bucket]), Int(@cuts_before[bucket + 1]))
  proof buckets_ascend(@buckets)

  // Only the cuts in the value's own bucket can be on either side of it.
  prove (every i in 0..first { @marks[i] <= value })
    and every i in end..@marks.size { not (@marks[i] <= value) }
  if end - first > glance { return @search(value, first, end) }

  var interval = first
  for k in 0..glance { interval += Int(@marks[first + k] <= value) }
  interval
}

fn Ruler.search(self, value: F64, first: Int, end: Int) -> Int {
  proved require 0 <= first <= end <= @cuts().size
  claim first <= result <= end
  claim every i in first..end { (@marks[i] <= value) == (i < result) }

  first + @marks[first..end].partition_point(cut => cut <= value)
}

// The buckets stay as they are, so make a new ruler when many cuts have changed.
pub fn Ruler.add(edit self, cut: F64) {
  proved require cut.is_finite(), not @cuts().has(cut)
  spec before = (old self).cuts()
  spec index = interval_of(before, cut)
  claim identical(@cuts(), before[..index] + [cut] + before[index..])

  proof buckets_ascend(@buckets)
  @marks.insert(@interval_at(cut), cut)
  bucket = @buckets.at(cut)
  for edit count in @cuts_before[bucket + 1..] { count += 1 }
  prove every b, count in old @cuts_before {
    if b > bucket { count >= index } else { count <= index }
  }
}

pub fn Ruler.remove(edit self, index: Int) {
  require 0 <= index < @cuts().size
  claim identical(@cuts(), (old self).cuts().without(index))

  cut = @marks.remove(index)
  for edit count in @cuts_before[@buckets.at(cut) + 1..] { count -= 1 }
}

// The first and last buckets are open at their outer ends, and a NaN goes in the first.
inline fn Buckets.at(self, value: F64) -> Int {
  claim 0 <= result <= @last
  claim if value.is_nan() { result == 0 }

  ((value - @origin) * @per_unit).to_int_clamped(0, @last)
}

// A scale's cuts are finite and ascend.
pub spec fn are_cuts(cuts: [F64]) -> Bool {
  every j, cut in cuts {
    cut.is_finite() and every i in 0..j { cuts[i] < cut }
  }
}

// Whether just the first `interval` cuts are at or below a value.
pub spec fn is_interval(cuts: [F64], value: F64, interval: Int) -> Bool {
  0 <= interval <= cuts.size and every i, cut in cuts { (cut <= value) == (i < interval) }
}

pub spec fn interval_of(cuts: [F64], value: F64) -> Int {
  claim 0 <= result <= cuts.size
  claim if are_cuts(cuts) { is_interval(cuts, value, result) }

  if cuts.size == 0 or cuts[cuts.size - 1] <= value { return cuts.size }
  interval_of(cuts[..cuts.size - 1], value)
}

pub proof fn interval_is_unique(cuts: [F64], value: F64, interval: Int) {
  require are_cuts(cuts), is_interval(cuts, value, interval)
  claim interval == interval_of(cuts, value)
}

pub proof fn intervals_ascend(cuts: [F64], a: F64, b: F64) {
  require are_cuts(cuts)
  claim if a <= b { interval_of(cuts, a) <= interval_of(cuts, b) }
}
