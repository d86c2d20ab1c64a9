part of split

// In a list that's in order, the values below a cut are a prefix.
proof fn below_is_prefix(values: [F64], at: F64) {
  require in_order(values)
  claim 0 <= count_below(values, at) <= values.size
  claim every i in 0..values.size { (values[i] < at) == (i < count_below(values, at)) }

  if values.size > 0 { below_is_prefix(values[..values.size - 1], at) }
}

proof fn order_keeps_count(a: [F64], b: [F64], at: F64) {
  require is_permutation(a, b)
  claim count_below(a, at) == count_below(b, at)
}

proof fn values_stand_for_stars(stars: [Star], values: [F64], cut: Cut) {
  require values.size == stars.size
  require every i, star in stars { identical(values[i], star.point().on(cut.axis)) }
  claim count_below(values, cut.at) == count_low(stars, cut)

  last = stars.size - 1
  if last >= 0 { values_stand_for_stars(stars[..last], values[..last], cut) }
}

// `above` is the first number after the median.
proof fn median_is_best(values: [F64], above: F64, at: F64) {
  require in_order(values), values.size > 0

  spec median = values[values.size / 2]

  require above > median, at >= above or not (at > median)

  claim smaller_half(values, at) <= max(smaller_half(values, median), smaller_half(values, above))

  below_is_prefix(values, median)
}

// If two stars differed on an axis, a cut at the greater value would separate them.
proof fn inseparable_are_together(stars: [Star], a: Star, b: Star) {
  require are_finite(stars), stars.has(a), stars.has(b)
  require every cut: Cut { evenness(stars, cut) <= 0 }
  claim a.point() == b.point()

  prove evenness(stars, Cut { axis: :color, at: a.color }) <= 0
  prove evenness(stars, Cut { axis: :color, at: b.color }) <= 0
  prove evenness(stars, Cut { axis: :brightness, at: a.brightness }) <= 0
  prove evenness(stars, Cut { axis: :brightness, at: b.brightness }) <= 0
}
