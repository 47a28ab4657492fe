// Fills large masks that have wide spacings, many holes or long lines, and checks every rule on
// each.

import onespiral { Mask }
import random
import ../tests/large_fills { fill_and_check }

fn main() {
  waves = large_fills.page_of_waves()
  for spacing in [12.0, 150.0] { fill_and_check("waves", waves, spacing) }

  var rng = random.new(1)
  fill_and_check("pinholes", Mask.new(1000, 1000, (_, _) => rng.chance(0.98)), 2.0)
  fill_and_check("static", Mask.new(500, 500, (_, _) => rng.chance(0.7)), 0.9)
  fill_and_check("ribbon", Mask.new(200_000, 9, (_, _) => true), 2.0)
}
