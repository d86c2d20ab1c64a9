fn expect_like_a_list(ruler: Ruler, cuts: [F64], others: [F64]) {
  expect ruler.cuts() == cuts
  beside = cuts.flat_map(cut => [cut.nextafter(-F64.infinity()), cut.nextafter(F64.infinity())])
  for value in beside + cuts + others + [F64.nan(), F64.infinity(), -F64.infinity(), -0.0] {
    expect ruler.interval_at(value) == cuts.count(cut => cut <= value)
  }
}

test "a ruler agrees with a plain list, as cuts come and go" (first: List<F64>, later: List<F64>) {
  var cuts = first.filter(cut => cut.is_finite())
  cuts.sort_by(cut => cut)
  cuts.dedup()
  var ruler = Ruler.new(cuts)
  expect_like_a_list(ruler, cuts, later)
  for cut in later.filter(cut => cut.is_finite()) {
    if cuts.find(cut) is some(index) {
      ruler.remove(index)
      cuts.remove(index)
    } else {
      ruler.add(cut)
      cuts.insert(cuts.count(other => other < cut), cut)
    }

    expect_like_a_list(ruler, cuts, later)
  }
}

test "the cuts can be as far apart or as close as floats get" {
  tiny = F64(0).nextafter(1.0)
  cuts = [-F64.max_value(), -1.0, 0.0, tiny, 2.0 * tiny, 1.0, F64.max_value()]
  first = each(0..7)
  some_cuts = cuts[first..each(first..=7)]
  expect_like_a_list(Ruler.new(some_cuts), some_cuts, cuts)
}
