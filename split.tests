fn stars_at(points: [(F64, F64)]) -> List<Star> {
  points.map(((color, brightness)) => Star { id: 0, color, brightness })
}

fn choose_among(points: [(F64, F64)], color: [F64], brightness: [F64]) -> Cut? {
  choose(stars_at(points), PerAxis { color, brightness })
}

const diagonal = [(1.0, 10.0), (2.0, 20.0), (3.0, 30.0), (4.0, 40.0)]

test "a new cut goes on the axis that divides the stars better" {
  expect choose_among([(1.0, 1.0), (1.0, 2.0), (1.0, 3.0), (2.0, 4.0)], [], [])
    == Cut { axis: :brightness, at: 3.0 }
  expect choose_among([(1.0, 1.0), (2.0, 1.0), (3.0, 1.0), (4.0, 2.0)], [], [])
    == Cut { axis: :color, at: 3.0 }
}

test "the most even of the existing cuts is used, on either axis" {
  expect choose_among(diagonal, [1.5, 3.5], [15.0, 25.0, 35.0])
    == Cut { axis: :brightness, at: 25.0 }
  expect choose_among(diagonal, [1.5, 2.5, 3.5], [15.0]) == Cut { axis: :color, at: 2.5 }
}

test "an existing cut is preferred to a new one, but only if it separates the stars" {
  expect choose_among(diagonal, [3.5], []) == Cut { axis: :color, at: 3.5 }
  expect choose_among(diagonal, [], [10.0, 41.0]) == Cut { axis: :color, at: 3.0 }
}

test "a tie goes to the scale with fewer cuts" {
  square = [(1.0, 1.0), (1.0, 2.0), (2.0, 1.0), (2.0, 2.0)]
  expect choose_among(square, [9.0], []) == Cut { axis: :brightness, at: 2.0 }
  expect choose_among(square, [], [9.0]) == Cut { axis: :color, at: 2.0 }
}

test "stars at one point can't be split, and minus zero is zero" {
  expect choose_among([(0.0, 1.0), (-0.0, 1.0), (0.0, 1.0)], [0.0], [1.0]) is none
}

test "a new cut touches the larger group" {
  above = F64(1).nextafter(2.0)
  expect choose_among([(1.0, 0.0), (1.0, 0.0), (5.0, 0.0)], [], [])
    == Cut { axis: :color, at: above }
  expect choose_among([(1.0, 0.0), (5.0, 0.0), (5.0, 0.0)], [], []) == Cut { axis: :color, at: 5.0 }
}

test "neighboring floats can be split" {
  next = F64(1).nextafter(2.0)
  expect choose_among([(1.0, 0.0), (next, 0.0)], [], []) == Cut { axis: :color, at: next }
}

// With so few values, ties are common.
type Level0To7 = Int where 0 <= it < 8

// The plain version of the rule counts the stars on each side of a cut.
fn smaller_half(stars: [Star], cut: Cut) -> Int {
  below =
    stars.count(star => (if cut.axis is :color { star.color } else { star.brightness }) < cut.at)
  min(below, stars.size - below)
}

fn cuts_at(color: [F64], brightness: [F64]) -> List<Cut> {
  color.map(at => Cut { axis: :color, at }) + brightness.map(at => Cut { axis: :brightness, at })
}

test "no available cut is more even than the chosen one" (
  first: (Level0To7, Level0To7),
  rest: List<(Level0To7, Level0To7)>,
  color_levels: Set<Level0To7>,
  brightness_levels: Set<Level0To7>,
) {
  stars = stars_at((rest + [first]).map(((x, y)) => (F64(x), F64(y))))
  color = color_levels.keys().sorted().map(level => F64(level) * 1.5)
  brightness = brightness_levels.keys().sorted().map(level => F64(level) * 1.5)
  anywhere = List.filled_by(17, i => F64(i) / 2.0).flat_map(at => [at, at.nextafter(9.0)])

  var available = cuts_at(color, brightness).filter(cut => smaller_half(stars, cut) > 0)
  if available.is_empty() {
    available = cuts_at(anywhere, anywhere).filter(cut => smaller_half(stars, cut) > 0)
  }

  if choose(stars, PerAxis { color: color[..], brightness: brightness[..] }) is some(chosen) {
    expect available.has(chosen)
    expect available.all(cut => smaller_half(stars, cut) <= smaller_half(stars, chosen))
  } else {
    expect available.is_empty()
  }
}
