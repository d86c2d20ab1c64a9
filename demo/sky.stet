// Made-up stars that lie roughly as real ones do. Color is the B-V index, and brightness is the
// absolute magnitude, so a lower number is brighter.

import random
import stargrid { Range, Star }

// Nine in ten are in the narrow band of the main sequence, and most of the rest are red giants.
pub fn observe(id: Int, edit rng: random.Rng) -> Star {
  match rng.below(100) {
    0..=89 => {
      color = 0.8 + 0.4 * rng.normal()
      Star { id, color, brightness: 1.5 + 4.5 * color + 0.25 * rng.normal() }
    }
    90..=97 => Star { id, color: 1.1 + 0.15 * rng.normal(), brightness: 0.6 + 0.7 * rng.normal() }
    else => Star { id, color: -0.4 + 2.6 * rng.float(), brightness: -5.0 + 21.0 * rng.float() }
  }
}

// The same, measured to three decimal places as a real catalog might be.
pub fn observe_in_thousandths(id: Int, edit rng: random.Rng) -> Star {
  Star { color, brightness, .. } = observe(id, edit rng)
  Star { id, color: color.round_to(3), brightness: brightness.round_to(3) }
}

// One side of a box that's centered on a star.
pub fn around(center: F64, size: F64) -> Range {
  Range { low: center - size / 2.0, high: center + size / 2.0 }
}
