part of ruler

// A greater value is never in an earlier bucket, even if `per_unit` is zero or infinite.
proof fn buckets_ascend(buckets: Buckets) {
  claim every a: F64 {
    every b: F64 {
      if a <= b { buckets.at(a) <= buckets.at(b) }
    }
  } by {
    later_bucket(buckets, a, b)
  }
}

proof fn later_bucket(buckets: Buckets, a: F64, b: F64) {
  require a <= b
  claim buckets.at(a) <= buckets.at(b)

  (x, y, scale) = (a - buckets.origin, b - buckets.origin, buckets.per_unit)
  prove x <= y

  // Zero times infinity is NaN, but then the lesser value is in the first bucket.
  if scale == 0.0 {
    prove not (x * scale > 0.0)
  } else if scale.is_finite() or x > 0.0 {
    prove x * scale <= y * scale
  } else {
    prove not (x * scale > 0.0)
  }
}
