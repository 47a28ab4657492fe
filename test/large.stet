// Fills large and awkward masks, prints how long each took, and fails if a part came out in pieces.

import onespiral { Mask }
import random

fn fill_whole(name: Str, mask: Mask, spacing: F64) {
  start = Clock.monotonic()
  filled = onespiral.fill(mask, spacing)
  elapsed = Clock.monotonic() - start
  Console.print(
    "{name} at {spacing}: {filled.rings.size} rings and {filled.paths.size} paths in {elapsed}"
  )

  if filled.paths.is_empty() { panic("there's no path") }
  for id, path in filled.paths {
    if path.part != id { panic("part {path.part} has more than one path") }
  }
}

fn main() {
  // About an A4 page at 300 pixels to the inch.
  waves = Mask.new(2500, 3500, (x, y) => (F64(x) / 210.0).sin() + (F64(y) / 170.0).sin() > -0.9)
  for spacing in [2.0, 12.0, 150.0] { fill_whole("waves", waves, spacing) }

  var rng = random.new(1)
  fill_whole("pinholes", Mask.new(1000, 1000, (_, _) => rng.chance(0.98)), 2.0)
  fill_whole("static", Mask.new(500, 500, (_, _) => rng.chance(0.7)), 0.9)
  fill_whole("ribbon", Mask.new(200_000, 9, (_, _) => true), 2.0)
}
