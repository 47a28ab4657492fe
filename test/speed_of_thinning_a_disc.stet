// Thins a large disc with covering on. That has to be quick, and still to drop most of its points.

import onespiral { Mask }
import ../tests/timing

fn main() {
  disc = Mask.new(2500, 2500, (x, y) => (F64(x) - 1249.5).hypot(F64(y) - 1249.5) < 1240.0)
  for (spacing, tolerance) in [(1.0, 0.5), (2.0, 1e9)] {
    filled = timing.thin_in_time("a disc", disc, spacing, true, tolerance)
    if filled.paths.sum(path => path.points.size) > 250_000 { panic("too many points are kept") }
  }
}
