// Covers a page that's full of strokes 34 pixels wide, at a spacing of 12. That may take at most
// four times as long as a fill without covering, and takes about twice as long.

import onespiral { Mask }
import ../tests/covering_checks
import ../tests/timing

const spacing = 12.0

// Waves at the top, letters O below them, and a grid at the bottom.
fn is_in_stroke(x: F64, y: F64) -> Bool {
  if y < 1195.0 { return (x + 30.0 * (y / 200.0).sin() + 100.0) % 42.0 < 34.0 }
  if y < 2405.0 {
    return 14.0 < (x % 100.0 - 50.0).hypot(y % 100.0 - 50.0) < 48.0
  }

  x % 100.0 < 34.0 or y % 100.0 < 34.0
}

fn main() {
  page = Mask.new(2500, 3500, (x, y) => is_in_stroke(F64(x) + 0.5, F64(y) + 0.5))
  timing.compare(
    "covering",
    most_slowdown: 4,
    tries: 3,
    hard: () => onespiral.fill(page, spacing, covering: true).paths.size,
    easy: () => onespiral.fill(page, spacing).paths.size,
  )

  covering_checks.all_rules(onespiral.fill(page, spacing, covering: true), page, spacing)
}
