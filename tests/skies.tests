// Ways that stars can lie in the plane, for tests that need many of them.

import random
import stargrid { Star }

pub type Sky = scattered | band | piles | sweep | one_color

pub fn Sky.star(self, id: Int, edit rng: random.Rng) -> Star {
  (color, brightness) = match self {
    :scattered => (rng.below(1000), rng.below(1000))
    :band => {
      along = rng.below(100)
      (along, along + rng.below(4))
    }
    :piles => (rng.below(4), rng.below(3))
    :sweep => (id, -id)
    :one_color => (0, rng.below(100))
  }

  Star { id, color: F64(color), brightness: F64(brightness) }
}
