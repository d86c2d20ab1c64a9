// Ways that stars can lie in the plane, for tests that need many of them.

import random
import stargrid { Star }

pub type Sky = scattered | band | crowds | sweep | one_color

pub fn Sky.star(self, id: Int, edit rng: random.Rng) -> Star {
  (color, brightness) = match self {
    :scattered => (rng.below(1000), rng.below(1000))
    :band => {
      along = rng.below(100)
      (along, along + rng.below(4))
    }
    :crowds => (rng.below(4), rng.below(3))
    :sweep => (id, -id)
    :one_color => (0, rng.below(100))
  }

  Star { id, color: F64(color), brightness: F64(brightness) }
}

// An order in which to add or remove stars.
pub type Order = as_found | by_color | by_brightness | shuffled

pub fn Order.of(self, stars: [Star], edit rng: random.Rng) -> List<Star> {
  match self {
    :as_found => stars.list()
    :by_color => stars.sorted_by(star => star.color)
    :by_brightness => stars.sorted_by(star => star.brightness)
    :shuffled => rng.sample(stars, stars.size)
  }
}
