// Picks shapes, spacings and tolerances, and checks that no tolerance makes a fill slow. The shapes
// have many lines side by side, where a point that one gets back can make the next need one too.

import math { pi }
import onespiral { Mask }
import random
import ../tests/timing

type Shape = rectangle | rhombus | ellipse | hoops | pinholes

fn mask_of(shape: Shape, side: Size, angle: F64, ratio: F64, spacing: F64) -> Mask {
  var rng = random.new(1)
  radius = F64(side / 2)
  Mask.new(side, side, (column, row) => {
    (x, y) = (F64(column) + 0.5 - radius, F64(row) + 0.5 - radius)
    along = x * angle.cos() + y * angle.sin()
    across = (y * angle.cos() - x * angle.sin()) / ratio
    match shape {
      :rectangle => y.abs() < radius * ratio
      :rhombus => along.abs() + across.abs() < radius - 2.0
      :ellipse => along.hypot(across) < radius
      :hoops => x.hypot(y) % (spacing + 4.0) < spacing + 1.0
      :pinholes => rng.chance(0.9995)
    }
  })
}

fn check(shape: Shape, side: Size, angle: F64, ratio: F64, spacing: F64, tolerance: F64) {
  mask = mask_of(shape, side, angle, ratio, spacing)
  for covering in [false, true] {
    _ = timing.thin_in_time(shape.name, mask, spacing, covering, tolerance)
  }
}

fn main() {
  var rng = random.new(1)
  for shape in Shape.all {
    // The tolerances are small, up to half a spacing, and beyond that.
    for (least, most) in [(0.001, 0.3), (0.3, 0.5), (0.5, 8.0)] {
      (angle, ratio, spacing) = (pi * rng.float(), 0.5 + 0.5 * rng.float(), F64(rng.between(2, 3)))
      check(shape, 1400, angle, ratio, spacing, spacing * (least + (most - least) * rng.float()))
    }
  }

  // A corner that's put back on one of these rings leaves a pixel missed at the next ring's corner.
  check(:rhombus, 3000, pi / 4.0, 0.692445, 12.0, 3.48)
}
