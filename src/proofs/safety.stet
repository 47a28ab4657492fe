// What it means for a stroke to be safe, and why it's enough to look at the strokes nearby.

part of strokes

// The stroke at a position of a path has some length, and meets no empty pixel and no other stroke.
pub spec fn keeps_the_rules(
  path: Int,
  position: Int,
  paths: [List<Spot>],
  mask: Mask,
  cells_per_pixel: Int,
) -> Bool {
  opaque
  stroke_at(paths, path, position) is some(stroke)
    and stroke.from != stroke.to
    and meets_no_empty_pixel(stroke, mask, cells_per_pixel * units_per_cell)
    and meets_no_other(path, position, paths)
}

spec fn stroke_at(paths: [List<Spot>], path: Int, position: Int) -> Segment? {
  points = try paths.get(path)
  Segment { from: try points.get(position), to: try points.get(position + 1) }
}

spec fn meets_no_empty_pixel(stroke: Segment, mask: Mask, side: Int) -> Bool {
  every square: Square {
    if square.side == side and square.is_met_by(stroke) { mask.has(square.column, square.row) }
  }
}

spec fn meets_no_other(path: Int, position: Int, paths: [List<Spot>]) -> Bool {
  stroke_at(paths, path, position) is some(stroke) and every id, points in paths {
    every at in 0..points.size - 1 {
      (id == path and at == position)
        or keep_apart(stroke, Segment { from: points[at], to: points[at + 1] })
    }
  }
}

// They have no point in common, or else one starts where the other ends and doesn't double back.
spec fn keep_apart(a: Segment, b: Segment) -> Bool {
  opaque
  if a.to == b.from { return not lies_on(a.from, b) and not lies_on(b.to, a) }
  if b.to == a.from { return not lies_on(b.from, a) and not lies_on(a.to, b) }
  not share_a_point(a, b)
}

spec fn lies_on(spot: Spot, line: Segment) -> Bool {
  share_a_point(line, Segment { from: spot, to: spot })
}

spec data Pieces { all: List<Bounds> }

// Every stroke is listed wherever it goes.
pub spec fn is_index_of(starts: Buckets<PathPoint>, paths: [List<Spot>]) -> Bool {
  every path, points in paths { lists_up_to(starts, points, path, points.size - 1) }
}

spec fn lists_up_to(starts: Buckets<PathPoint>, points: [Spot], path: Size, end: Int) -> Bool {
  every position in 0..min(end, points.size - 1) {
    lists(
      starts,
      PathPoint { path, position },
      Segment { from: points[position], to: points[position + 1] },
    )
  }
}

spec fn lists(starts: Buckets<PathPoint>, start: PathPoint, stroke: Segment) -> Bool {
  opaque
  any pieces: Pieces { lists_by(starts, start, stroke, pieces.all) }
}

spec fn lists_by(
  starts: Buckets<PathPoint>,
  start: PathPoint,
  stroke: Segment,
  pieces: [Bounds],
) -> Bool {
  hold_all_of(pieces, stroke) and every piece in pieces { starts.holds(piece, start) }
}

// A stroke keeps apart from all the others that are listed as overlapping some bounds.
spec fn is_clear_in(
  bounds: Bounds,
  start: PathPoint,
  paths: [List<Spot>],
  starts: Buckets<PathPoint>,
) -> Bool {
  every other: PathPoint {
    every held: Bounds {
      if other != start and starts.holds(held, other) and held.shares_a_point_with(bounds) {
        stroke_at(paths, start.path, start.position) is some(a)
          and stroke_at(paths, other.path, other.position) is some(b)
          and keep_apart(a, b)
      }
    }
  }
}

proof fn nearby_is_enough(
  start: PathPoint,
  paths: [List<Spot>],
  starts: Buckets<PathPoint>,
  pieces: [Bounds],
) {
  require is_index_of(starts, paths),
    start.path < paths.size,
    start.position + 1 < paths[start.path].size

  spec stroke = Segment {
    from: paths[start.path][start.position],
    to: paths[start.path][start.position + 1],
  }

  require hold_all_of(pieces, stroke),
    every piece in pieces { is_clear_in(piece, start, paths, starts) }

  claim meets_no_other(start.path, start.position, paths)

  prove every id, points in paths {
    every at in 0..points.size - 1 {
      (id == start.path and at == start.position)
        or keep_apart(stroke, Segment { from: points[at], to: points[at + 1] })
    }
  } by {
    collision_is_nearby(
      stroke,
      pieces,
      Segment { from: points[at], to: points[at + 1] },
      PathPoint { path: id, position: at },
      starts,
    )
  }
}

proof fn collision_is_nearby(
  a: Segment,
  pieces: [Bounds],
  b: Segment,
  other: PathPoint,
  starts: Buckets<PathPoint>,
) {
  require hold_all_of(pieces, a), lists(starts, other, b)

  claim keep_apart(a, b) or any piece in pieces {
    any held: Bounds {
      starts.holds(held, other) and held.shares_a_point_with(piece)
    }
  }

  geometry.joined_ends_meet(a, b)
  prove every listed: Pieces {
    if lists_by(starts, other, b, listed.all) and share_a_point(a, b) {
      any piece in pieces {
        any held: Bounds {
          starts.holds(held, other) and held.shares_a_point_with(piece)
        }
      }
    }
  } by {
    geometry.pieces_find_contact(a, b, pieces, listed.all)
  }
}
