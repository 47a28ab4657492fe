// Masks for the other tests to use.

import random
import ./mask { Mask }

pub fn rectangle(width: Size, height: Size) -> Mask { Mask.new(width, height, (_, _) => true) }

pub fn is_in_disc(x: Int, y: Int, center_x: Int, center_y: Int, radius: Int) -> Bool {
  (F64(x - center_x) + 0.5).hypot(F64(y - center_y) + 0.5) < F64(radius)
}

// Pixels that are filled at random, which gives many small holes and narrow necks.
pub fn noise(seed: Int, largest_side: Int) -> Mask {
  var rng = random.new(seed)
  width = rng.between(1, largest_side)
  height = rng.between(1, largest_side)
  density = 1.0 - 0.6 * rng.float().powi(3)
  Mask.new(width, height, (_, _) => rng.chance(density))
}
