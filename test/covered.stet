// Covers large masks that have a wide spacing, many holes or many dots, and checks every rule on
// each.

import onespiral { Mask }
import random
import ../tests/covering_checks

fn cover_and_check(name: Str, mask: Mask, spacing: F64) {
  filled = onespiral.fill(mask, spacing, covering: true)
  added = filled.rings.count(ring => ring.is_added)
  Console.print("{name} at {spacing}: {added} of {filled.rings.size} rings were added")
  if added == 0 { panic("nothing was covered") }
  covering_checks.all_rules(filled, mask, spacing)
}

fn main() {
  waves = Mask.new(900, 900, (x, y) => (F64(x) / 110.0).sin() + (F64(y) / 90.0).sin() > -0.9)
  for spacing in [12.0, 70.0] { cover_and_check("waves", waves, spacing) }

  var rng = random.new(1)
  cover_and_check("pinholes", Mask.new(600, 600, (_, _) => rng.chance(0.98)), 2.0)
  cover_and_check("static", Mask.new(300, 300, (_, _) => rng.chance(0.4)), 0.9)
}
