// What the scripts in test/ share.

import onespiral { Fill, Mask }
import ./checks

// Prints how long the fill took, and fails if it breaks any rule.
pub fn fill_and_check(name: Str, mask: Mask, spacing: F64) {
  start = Clock.monotonic()
  filled = onespiral.fill(mask, spacing)
  elapsed = Clock.monotonic() - start
  Console.print(
    "{name} at {spacing}: {filled.rings.size} rings and {filled.paths.size} paths in {elapsed}"
  )

  if filled.paths.is_empty() { panic("there's no path") }
  checks.all_rules(filled, mask, spacing)
}

// Returns the fill with a tolerance. If that takes over a second, it may take seven times as long
// as with none, or three times if it's at most half a spacing. Other scripts are running too, so
// the best of three tries counts.
pub fn thin_in_time(name: Str, mask: Mask, spacing: F64, covering: Bool, tolerance: F64) -> Fill {
  most_slowdown = if tolerance <= spacing / 2.0 { 3 } else { 7 }
  var full: Duration = forever, thinned: Duration = forever
  for _ in 0..3 {
    start = Clock.monotonic()
    if onespiral.fill(mask, spacing, covering: covering).paths.is_empty() {
      panic("there's no path")
    }

    middle = Clock.monotonic()
    filled = onespiral.fill(mask, spacing, covering: covering, tolerance: tolerance)
    (full, thinned) = (min(full, middle - start), min(thinned, Clock.monotonic() - middle))
    Console.print("{name} at {spacing}: a tolerance of {tolerance} takes {thinned}, against {full}")
    if thinned <= max(full * most_slowdown, 1s) { return filled }
  }

  panic("a tolerance makes the fill too slow")
}

// About an A4 page at 300 pixels to the inch.
pub fn waves() -> Mask {
  Mask.new(2500, 3500, (x, y) => (F64(x) / 210.0).sin() + (F64(y) / 170.0).sin() > -0.9)
}

// A page that's full of strokes 34 pixels wide.
pub fn slanting_strokes() -> Mask {
  Mask.new(2500, 3500, (x, y) => (F64(x) * (0.5).cos() + F64(y) * (0.5).sin()) % 42.0 < 34.0)
}
