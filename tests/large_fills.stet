// What the scripts in test/ share.

import onespiral { Mask }
import ./checks

// Prints how long the fill took, and fails if it breaks any rule.
pub fn fill_and_check(name: Str, mask: Mask, spacing: F64) {
  start = Clock.monotonic()
  filled = onespiral.fill(mask, spacing)
  elapsed = Clock.monotonic() - start
  Console.print(
    "{name} at {spacing}: {filled.rings.size} rings and {filled.paths.size} paths in {elapsed}"
  )

  if filled.paths.is_empty() { panic("there's no path") }
  checks.all_rules(filled, mask, spacing)
}

// About an A4 page at 300 pixels to the inch.
pub fn waves() -> Mask {
  Mask.new(2500, 3500, (x, y) => (F64(x) / 210.0).sin() + (F64(y) / 170.0).sin() > -0.9)
}

// A page that's full of strokes 34 pixels wide.
pub fn slanting_strokes() -> Mask {
  Mask.new(2500, 3500, (x, y) => (F64(x) * (0.5).cos() + F64(y) * (0.5).sin()) % 42.0 < 34.0)
}
