// Thins a page that's full of slanting strokes 34 pixels wide, at a spacing of 12. That may take at
// most twice as long as a fill with no tolerance, and takes about as long.

import onespiral
import ../tests/large_fills
import ../tests/timing

fn main() {
  page = large_fills.page_of_slanting_strokes()
  for covering in [false, true] {
    timing.compare(
      "a tolerance of 0.5",
      most_slowdown: 2,
      tries: 2,
      hard: () => onespiral.fill(page, 12.0, covering: covering, tolerance: 0.5).paths.size,
      easy: () => onespiral.fill(page, 12.0, covering: covering).paths.size,
    )
  }
}
