// Thins full masks with covering on, at tolerances of more than a spacing. That has to be quick,
// and to miss no pixel.

import onespiral { Mask }
import ../tests/covering_checks
import ../tests/survey { Survey }
import ../tests/timing

fn main() {
  for (width, height, spacing, tolerance) in [(1000, 1000, 1.0, 2.0), (2500, 3500, 2.0, 3.0)] {
    mask = Mask.new(width, height, (_, _) => true)
    filled = timing.thin_in_time("{width} by {height}", mask, spacing, true, tolerance)
    missed = covering_checks.missed_pixels(filled, mask, Survey.new(mask, spacing))
    if not missed.is_empty() { panic("a pixel is missed") }
  }
}
