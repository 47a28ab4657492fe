// How much wider than the spacing a slanting stroke has to be, to be drawn as one path.

import math { pi }
import onespiral { Mask }
import random

fn slanting_stroke(width: F64, angle: F64, shift: F64) -> Mask {
  Mask.new(80, 80, (x, y) => {
    (F64(y - 40) * angle.cos() - F64(x - 40) * angle.sin() + shift).abs() < width / 2.0
  })
}

test "a stroke that's 2 pixels wider than the spacing is one path, at any angle" (seed: Int) {
  var rng = random.new(seed)
  spacing = each(8.0, 1.0 + 15.0 * rng.float())
  stroke = slanting_stroke(spacing + 2.0, pi * rng.float(), rng.float())
  expect onespiral.fill(stroke, spacing).paths.size == 1
}

test "a slanting stroke that's barely wider than the spacing comes out in pieces" {
  (spacing, width, angle) = each((8.0, 9.0, 0.45), (14.0, 15.5, 1.07))
  stroke = slanting_stroke(width, angle, 0.0)
  expect onespiral.fill(stroke, spacing, covering: each(false, true)).paths.size > 1
}
