// Spots and rings that the other tests make by hand.

import ./geometry { Spot, units_per_cell }
import ./rings { Ring }
import ./scale { Scale }

// A fill has two cells to a pixel unless its spacing is under 2, and so do the tests that work in
// pixels.
pub const units_per_pixel = 2 * units_per_cell

pub fn scale_at(spacing: F64) -> Scale { Scale { spacing, cells_per_pixel: 2 } }

pub fn spot_in_cells(x: Int, y: Int) -> Spot {
  Spot { x: x * units_per_cell, y: y * units_per_cell }
}

pub fn spot_in_pixels(x: Int, y: Int) -> Spot {
  Spot { x: x * units_per_pixel, y: y * units_per_pixel }
}

// The points are multiples of `step`, which is in units.
pub fn spots(points: [(Int, Int)], step: Int = 1) -> List<Spot> {
  points.map(((x, y)) => Spot { x: x * step, y: y * step })
}

pub fn ring_through(level: Size, take points: List<Spot>) -> Ring {
  var ring = Ring { level, points, length: 0.0 }
  for at in 0..ring.points.size { ring.length += ring.segment(at).length() }
  ring
}
