import ./tests/helpers { star }

test "the fewest places suit every star on one axis, and any other values" {
  stars = [star(1, 2.0, 0.5), star(2, -3.0, 4.83)]
  expect fewest_places(stars, :color) == 0 and fewest_places(stars, :brightness) == 2
  expect fewest_places(stars, :brightness, [0.1, 0.001]) == 3
}

test "no number of places suits a value that its ticks wouldn't give back" {
  odd = each(-0.0, 0.1 + 0.2, 1e-10, 3e9, F64.nan())
  expect fewest_places([star(1, odd, 0.0)], :color) is none
  expect fewest_places([], :color, [odd]) is none
}
