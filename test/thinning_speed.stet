// Thins a page that's full of slanting strokes 34 pixels wide, at a spacing of 12. That may take at
// most twice as long as a fill with no tolerance, and takes about as long.

import onespiral { Mask }
import ../tests/large_fills

fn time_of(mask: Mask, covering: Bool, tolerance: F64) -> Duration {
  start = Clock.monotonic()
  filled = onespiral.fill(mask, 12.0, covering: covering, tolerance: tolerance)
  if filled.paths.is_empty() { panic("there's no path") }
  Clock.monotonic() - start
}

fn main() {
  page = large_fills.slanting_strokes()
  for covering in [false, true] {
    // The best of two runs, since other scripts are running too.
    var full: Duration = forever, thinned: Duration = forever
    for _ in 0..2 {
      full = min(full, time_of(page, covering, 0.0))
      thinned = min(thinned, time_of(page, covering, 0.5))
    }

    Console.print("a tolerance takes {thinned}, against {full}")
    if thinned > full * 2 { panic("thinning is too slow") }
  }
}
