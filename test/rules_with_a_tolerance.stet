// Thins large masks that have long strokes, many levels or many holes, and checks every rule on
// each.

import onespiral { Mask }
import random
import ../tests/large_fills
import ../tests/thinning_checks

fn main() {
  thinning_checks.all_rules(large_fills.page_of_slanting_strokes(), 12.0, 0.5)

  var rng = random.new(1)
  pinholes = Mask.new(300, 300, (_, _) => rng.chance(0.98))
  waves = large_fills.waves(600, 600, across: 70.0, down: 60.0)
  for tolerance in [0.5, 1e9] {
    thinning_checks.all_rules(pinholes, 2.0, tolerance)
    for spacing in [4.0, 50.0] { thinning_checks.all_rules(waves, spacing, tolerance) }
  }

  // In whole units, the square of this ribbon's length doesn't fit in an Int.
  ribbon = Mask.new(1_600_000, 7, (x, y) => y > 0 or x % 1000 < 500)
  points = onespiral.fill(ribbon, 4.5, tolerance: 1.5).paths[0].points
  if points.size > 100 { panic("the ribbon wasn't thinned") }
}
