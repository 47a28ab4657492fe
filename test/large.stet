// Fills large and awkward masks, prints how long each took, and checks every rule on each.

import onespiral { Mask }
import random
import ../tests/checks

fn fill_and_check(name: Str, mask: Mask, spacing: F64) {
  start = Clock.monotonic()
  filled = onespiral.fill(mask, spacing)
  elapsed = Clock.monotonic() - start
  Console.print(
    "{name} at {spacing}: {filled.rings.size} rings and {filled.paths.size} paths in {elapsed}"
  )

  if filled.paths.is_empty() { panic("there's no path") }
  checks.all_rules(filled, mask, spacing)
}

fn main() {
  // About an A4 page at 300 pixels to the inch.
  waves = Mask.new(2500, 3500, (x, y) => (F64(x) / 210.0).sin() + (F64(y) / 170.0).sin() > -0.9)
  for spacing in [2.0, 12.0, 150.0] { fill_and_check("waves", waves, spacing) }

  var rng = random.new(1)
  fill_and_check("pinholes", Mask.new(1000, 1000, (_, _) => rng.chance(0.98)), 2.0)
  fill_and_check("static", Mask.new(500, 500, (_, _) => rng.chance(0.7)), 0.9)
  fill_and_check("ribbon", Mask.new(200_000, 9, (_, _) => true), 2.0)
}
