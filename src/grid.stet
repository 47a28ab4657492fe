// Lays a grid of squares over lines that are in units, to find the squares whose centers they
// reach. A Coverage takes each square for a pixel, whatever its size.

import ./coverage { Coverage }
import ./field { Field }
import ./geometry { Bounds, Segment, Spot, units_per_cell }
import ./mask { Mask }
import ./point { Point }
import ./scale { Scale }

// `corner` is the top left one, and `side` is a square's, in units.
pub data Grid { corner: Spot, side: Int, columns: Size, rows: Size }

// A square for each pixel of a mask.
pub fn Grid.of_pixels(mask: Mask, scale: Scale) -> Grid {
  Grid {
    corner: Spot { x: 0, y: 0 },
    side: scale.units_per_pixel(),
    columns: mask.width,
    rows: mask.height,
  }
}

// A square for each pixel that the bounds reach, even beyond the mask.
pub fn Grid.of_pixels_in(bounds: Bounds, scale: Scale) -> Grid {
  side = scale.units_per_pixel()
  (left, top) = (bounds.left.floor_div(side), bounds.top.floor_div(side))
  Grid {
    corner: Spot { x: left * side, y: top * side },
    side,
    columns: bounds.right / side - left + 1,
    rows: bounds.bottom / side - top + 1,
  }
}

// A square for each sample of a field. Samples are at the corners of cells, but only the centers of
// squares are measured, so the squares are half a cell up and to the left of the cells.
pub fn Grid.of_samples(field: Field) -> Grid {
  Grid {
    corner: Spot { x: -units_per_cell / 2, y: -units_per_cell / 2 },
    side: units_per_cell,
    columns: field.columns,
    rows: field.rows,
  }
}

// Where a spot is, in squares from the corner.
pub fn Grid.point(self, spot: Spot) -> Point {
  Point { x: F64(spot.x - @corner.x) / F64(@side), y: F64(spot.y - @corner.y) / F64(@side) }
}

// The reach is in squares.
pub fn Grid.coverage_of(self, lines: [Segment], reach: F64) -> Coverage {
  var coverage = Coverage.new(@columns, @rows, reach)
  for line in lines { coverage.add(@point(line.from), @point(line.to)) }

  coverage
}
