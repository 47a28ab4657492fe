// Converts between the three measures of length that a fill uses.
//
// Callers use pixels. Each pixel is divided into square cells, at whose corners the distance from
// the edge is sampled. Each cell is divided into units, in which a Spot's coordinates are whole.
//
// Throughout the package, a plain `spacing` is in pixels. In the other measures it's called
// `cells_per_spacing` or `units_per_spacing`.

import ./geometry { Spot, units_per_cell }
import ./mask { Mask }
import ./point { Point }
import ./rings

pub data Scale { spacing: F64, cells_per_pixel: Size }

// Returns none if the grid would have too many samples. There are at least 2 cells to a pixel, so
// that there are samples along the middle of a strip of any width, and it's a power of 2, so that
// points convert exactly.
pub fn Scale.choose(mask: Mask, spacing: F64, max_samples: Int) -> Scale? {
  var cells = 2.0
  while cells * spacing < rings.least_cells_per_spacing and cells <= F64(max_samples) {
    cells *= 2.0
  }

  samples = (F64(mask.width) * cells + 1.0) * (F64(mask.height) * cells + 1.0)
  if max(samples, cells) > F64(max_samples) { return none }
  Scale { spacing, cells_per_pixel: Size(try cells.to_int()) }
}

pub fn Scale.units_per_pixel(self) -> Int { @cells_per_pixel * units_per_cell }

pub fn Scale.pixels_per_unit(self) -> F64 { 1.0 / F64(@units_per_pixel()) }

pub fn Scale.cells_per_spacing(self) -> F64 { @spacing * F64(@cells_per_pixel) }

// Only call it once there's a ring, since a spacing that leaves room for none may be huge.
pub fn Scale.units_per_spacing(self) -> Int {
  (@spacing * F64(@units_per_pixel())).round().to_int()
    else panic("a mask with a ring is wider than the spacing")
}

// It's rounded down. A length that's too large for an Int is already longer than any mask.
pub fn Scale.units_within(self, pixels: F64) -> Int {
  (pixels / @pixels_per_unit()).to_int_clamped()
}

pub fn Scale.point_at(self, spot: Spot) -> Point {
  Point { x: F64(spot.x) * @pixels_per_unit(), y: F64(spot.y) * @pixels_per_unit() }
}

pub fn Scale.points_at(self, spots: [Spot]) -> List<Point> { spots.map(spot => @point_at(spot)) }
