import ./tests/helpers { bits, star }

// Returns how many bytes the stars took.
fn expect_round_trip(stars: [Star]) -> Int {
  var out = List<u8>()
  put(edit out, stars)
  var input = cursor.new(out)
  expect read(edit input).map(bits) == stars.map(bits) and input.is_at_end()
  out.size
}

test "decimals take 8 bytes each, to the limits of the form" {
  other = each(
    star(0, 0.001, 4.5),
    star((1 << 32) - 1, 0.001, 4.5),
    star(2, 65.535, 4.5),
    star(2, -65.535, 4.5),
    star(2, 0.000_000_001, 4.5),
  )

  expect expect_round_trip([star(1, 0.0, 4.83), other]) == 19 + 2 * 8
}

test "one star that doesn't suit the decimal form keeps them all whole" {
  other = each(
    star(-1, 0.001, 4.5),
    star(1 << 32, 0.001, 4.5),
    star(2, 65.536, 4.5),
    star(2, 0.001, 1000.0),
    star(2, -0.0, 4.5),
    star(2, 0.1 + 0.2, 4.5),
    star(2, 1e-10, 4.5),
    star(2, 0.001, 3e9),
  )

  expect expect_round_trip([star(1, 0.0, 4.83), other]) == 9 + 2 * 24
}

test "any stars come back bit for bit" (stars: List<Star>) { _ = expect_round_trip(stars) }

test "any decimals come back bit for bit" (lowest: i32, places: Places, steps: List<(u32, u16)>) {
  stars = steps.map(((id, step)) => star(id, value_of(Int(lowest) + step, places), F64(step)))
  _ = expect_round_trip(stars)
}
