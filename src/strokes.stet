// Finds the straight strokes of paths by where they are, and tells whether one is safe to draw.

import ./buckets { Buckets }
import ./geometry { Bounds, Segment, Spot, units_per_cell }
import ./mask { Mask }

// Even at the finest spacing, only a few lines pass through a square of this side.
const square_side = 16 * units_per_cell

pub data PathPoint { path: Size, position: Size }

// The stroke that starts at this point.
pub fn PathPoint.stroke(self, paths: [List<Spot>]) -> Segment {
  Segment { from: paths[@path][@position], to: paths[@path][@position + 1] }
}

pub fn all_of(paths: [List<Spot>]) -> List<Segment> {
  paths.flat_map(path => List.filled_by(path.size - 1, at => Segment {
    from: path[at],
    to: path[at + 1],
  }))
}

// Lists each stroke by its start.
pub fn index(paths: [List<Spot>]) -> Buckets<PathPoint> {
  var starts = Buckets<PathPoint>.new(square_side)
  for path, points in paths {
    for position in 0..points.size - 1 {
      start = PathPoint { path, position }
      for piece in start.stroke(paths).pieces(square_side) { starts.add(piece, start) }
    }
  }

  starts
}

// Whether a stroke goes somewhere, stays in the shape and runs into no other.
pub fn is_safe(
  start: PathPoint,
  paths: [List<Spot>],
  starts: Buckets<PathPoint>,
  mask: Mask,
  cells_per_pixel: Size,
) -> Bool {
  stroke = start.stroke(paths)
  stroke.from != stroke.to
    and not meets_another(start, paths, starts)
    and stroke.pieces(units_per_cell).all(piece => is_filled(piece, mask, cells_per_pixel))
}

fn meets_another(start: PathPoint, paths: [List<Spot>], starts: Buckets<PathPoint>) -> Bool {
  stroke = start.stroke(paths)
  stroke.pieces(square_side).any(
    piece => starts.near(piece)
      .any(other => other != start and collide(stroke, other.stroke(paths)))
  )
}

// One line may start where the other ends, as long as it doesn't double back.
fn collide(a: Segment, b: Segment) -> Bool {
  if a.to == b.from { return is_on(a.from, b) or is_on(b.to, a) }
  if b.to == a.from { return is_on(b.from, a) or is_on(a.to, b) }
  a.touches(b)
}

fn is_on(spot: Spot, line: Segment) -> Bool { line.touches(Segment { from: spot, to: spot }) }

fn is_filled(bounds: Bounds, mask: Mask, cells_per_pixel: Size) -> Bool {
  side = cells_per_pixel * units_per_cell
  for y in bounds.top.floor_div(side)..=bounds.bottom.floor_div(side) {
    for x in bounds.left.floor_div(side)..=bounds.right.floor_div(side) {
      if not mask.is_filled(x, y) { return false }
    }
  }

  true
}
