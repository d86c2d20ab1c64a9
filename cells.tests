type Index = Int where 0 <= it < 6

test "a table agrees with a plain list, before and after its first large page" (
  changes: List<(Index, u16, Bool, u16)>,
) {
  var cells = Cells.new(6), plain = List.filled(6, PageId(0))
  for (at, lower, is_large, upper) in changes {
    page = PageId(lower) + if is_large { PageId(upper) << 16 } else { 0 }
    cells.set(at, page)
    plain[at] = page
    expect List.filled_by(cells.size(), i => cells.get(i)) == plain
  }
}
