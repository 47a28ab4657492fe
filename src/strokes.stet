// Finds the straight strokes of paths by where they are, and tells whether one is safe to draw.

part proofs/safety

import ./buckets { Buckets }
import ./geometry { Bounds, Segment, Spot, Square, hold_all_of, share_a_point, units_per_cell }
import ./mask { Mask }

// Even at the finest spacing, only a few lines pass through a square of this side.
pub const square_side = 16 * units_per_cell

pub data PathPoint { path: Size, position: Size }

// The stroke that starts at this point.
pub fn PathPoint.stroke(self, paths: [List<Spot>]) -> Segment {
  Segment { from: paths[@path][@position], to: paths[@path][@position + 1] }
}

pub fn all_of(paths: [List<Spot>]) -> List<Segment> {
  paths.flat_map(path => List.filled_by(path.size - 1, at => Segment {
    from: path[at],
    to: path[at + 1],
  }))
}

// Lists each stroke by its start.
pub fn index(paths: [List<Spot>]) -> Buckets<PathPoint> {
  claim is_index_of(result, paths)

  var starts = Buckets<PathPoint>.new(square_side)
  for path, points in paths {
    for position in 0..points.size - 1 {
      invariant is_index_of(starts, paths[..path]) and lists_up_to(starts, points, path, position)

      start = PathPoint { path, position }
      add(edit starts, start, start.stroke(paths))
    }
  }

  starts
}

fn add(edit starts: Buckets<PathPoint>, start: PathPoint, stroke: Segment) {
  claim lists(starts, start, stroke)
  claim every other: PathPoint {
    every line: Segment {
      if lists(old starts, other, line) { lists(starts, other, line) }
    }
  }

  pieces = stroke.pieces(square_side)
  for at, piece in pieces {
    invariant every done in pieces[..at] { starts.holds(done, start) }

    starts.add(piece, start)
  }
}

// Whether a stroke goes somewhere, stays in the shape and runs into no other.
pub fn is_safe(
  start: PathPoint,
  paths: [List<Spot>],
  starts: Buckets<PathPoint>,
  mask: Mask,
  cells_per_pixel: Size,
) -> Bool {
  proved require is_index_of(starts, paths)

  claim if result {
    keeps_the_rules(start.path, start.position, paths, mask, cells_per_pixel)
  }

  stroke = start.stroke(paths)
  stroke.from != stroke.to
    and not meets_another(start, paths, starts)
    and is_inside(stroke, mask, cells_per_pixel * units_per_cell)
}

fn meets_another(start: PathPoint, paths: [List<Spot>], starts: Buckets<PathPoint>) -> Bool {
  proved require is_index_of(starts, paths)

  claim result or meets_no_other(start.path, start.position, paths)

  stroke = start.stroke(paths)
  pieces = stroke.pieces(square_side)
  for at, piece in pieces {
    // This is all that the search shows. `nearby_is_enough` extends it to every other stroke.
    invariant every done in pieces[..at] { is_clear_in(done, start, paths, starts) }

    if starts.near(piece).any(other => other != start and collide(stroke, other.stroke(paths))) {
      return true
    }
  }

  proof nearby_is_enough(start, paths, starts, pieces)
  false
}

// One line may start where the other ends, as long as it doesn't double back.
pub fn collide(a: Segment, b: Segment) -> Bool {
  claim result == not keep_apart(a, b)

  if a.to == b.from { return is_on(a.from, b) or is_on(b.to, a) }
  if b.to == a.from { return is_on(b.from, a) or is_on(a.to, b) }
  a.touches(b)
}

fn is_on(spot: Spot, line: Segment) -> Bool { line.touches(Segment { from: spot, to: spot }) }

// The side is a pixel's, in units.
fn is_inside(stroke: Segment, mask: Mask, side: Int) -> Bool {
  require side > 0

  claim if result { meets_no_empty_pixel(stroke, mask, side) }

  pieces = stroke.pieces(units_per_cell)
  if not pieces.all(piece => is_filled(piece, mask, side)) { return false }
  prove every square: Square {
    if square.side == side and square.is_met_by(stroke) { mask.has(square.column, square.row) }
  } by {
    geometry.pieces_find_square(stroke, pieces, square)
  }

  true
}

fn is_filled(bounds: Bounds, mask: Mask, side: Int) -> Bool {
  require side > 0

  claim if result {
    every square: Square {
      if square.side == side and square.is_reached_by(bounds) {
        mask.has(square.column, square.row)
      }
    }
  }

  (left, right) = (bounds.left.floor_div(side), bounds.right.floor_div(side))
  (top, bottom) = (bounds.top.floor_div(side), bounds.bottom.floor_div(side))
  for y in top..bottom + 1 {
    invariant every row in top..y {
      every column in left..=right { mask.has(column, row) }
    }

    for x in left..right + 1 {
      if not mask.is_filled(x, y) { return false }
    }
  }

  true
}
