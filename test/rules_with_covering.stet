// Covers large masks that have a wide spacing, many holes or many dots, and checks every rule on
// each.

import onespiral { Mask }
import random
import ../tests/large_fills { fill_and_check }

fn main() {
  waves = large_fills.waves(900, 900, across: 110.0, down: 90.0)
  for spacing in [12.0, 70.0] { fill_and_check("waves", waves, spacing, covering: true) }

  var rng = random.new(1)
  fill_and_check("pinholes", Mask.new(600, 600, (_, _) => rng.chance(0.98)), 2.0, covering: true)
  fill_and_check("static", Mask.new(300, 300, (_, _) => rng.chance(0.4)), 0.9, covering: true)
}
