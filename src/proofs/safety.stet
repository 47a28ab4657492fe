// What it means for a stroke to be safe, and why it's enough to look at the strokes nearby.

part of strokes

// A line's stroke has some length, and meets no empty pixel and no other stroke.
pub spec fn keeps_the_rules(
  line: Int,
  number: Int,
  lines: [List<Spot>],
  mask: Mask,
  cells_per_pixel: Int,
) -> Bool {
  opaque
  stroke_at(lines, line, number) is some(stroke)
    and stroke.from != stroke.to
    and meets_no_empty_pixel(stroke, mask, cells_per_pixel * units_per_cell)
    and meets_no_other(line, number, lines)
}

spec fn stroke_at(lines: [List<Spot>], line: Int, number: Int) -> Segment? {
  points = try lines.get(line)
  Segment { from: try points.get(number), to: try points.get(number + 1) }
}

spec fn meets_no_empty_pixel(stroke: Segment, mask: Mask, side: Int) -> Bool {
  every square: Square {
    if square.side == side and square.is_met_by(stroke) { mask.has(square.column, square.row) }
  }
}

spec fn meets_no_other(line: Int, number: Int, lines: [List<Spot>]) -> Bool {
  stroke_at(lines, line, number) is some(stroke) and every other_line, points in lines {
    every at in 0..points.size - 1 {
      (other_line == line and at == number)
        or keep_apart(stroke, Segment { from: points[at], to: points[at + 1] })
    }
  }
}

// They have no point in common, or else one starts where the other ends and doesn't double back.
spec fn keep_apart(a: Segment, b: Segment) -> Bool {
  opaque
  if a.to == b.from { return not lies_on(a.from, b) and not lies_on(b.to, a) }
  if b.to == a.from { return not lies_on(b.from, a) and not lies_on(a.to, b) }
  not share_a_point(a, b)
}

spec fn lies_on(spot: Spot, segment: Segment) -> Bool {
  share_a_point(segment, Segment { from: spot, to: spot })
}

spec data Pieces { all: List<Bounds> }

// Every stroke is listed wherever it goes.
pub spec fn is_index_of(listed: Buckets<StrokeId>, lines: [List<Spot>]) -> Bool {
  every line, points in lines { lists_up_to(listed, points, line, points.size - 1) }
}

spec fn lists_up_to(listed: Buckets<StrokeId>, points: [Spot], line: Size, end: Int) -> Bool {
  every number in 0..min(end, points.size - 1) {
    lists(
      listed,
      StrokeId { line, number },
      Segment { from: points[number], to: points[number + 1] },
    )
  }
}

spec fn lists(listed: Buckets<StrokeId>, id: StrokeId, stroke: Segment) -> Bool {
  opaque
  any pieces: Pieces { lists_by(listed, id, stroke, pieces.all) }
}

spec fn lists_by(
  listed: Buckets<StrokeId>,
  id: StrokeId,
  stroke: Segment,
  pieces: [Bounds],
) -> Bool {
  hold_all_of(pieces, stroke) and every piece in pieces { listed.holds(piece, id) }
}

// A stroke keeps apart from all the others that are listed as overlapping some bounds.
spec fn is_clear_in(
  bounds: Bounds,
  id: StrokeId,
  lines: [List<Spot>],
  listed: Buckets<StrokeId>,
) -> Bool {
  every other: StrokeId {
    every held: Bounds {
      if other != id and listed.holds(held, other) and held.shares_a_point_with(bounds) {
        stroke_at(lines, id.line, id.number) is some(a)
          and stroke_at(lines, other.line, other.number) is some(b)
          and keep_apart(a, b)
      }
    }
  }
}

proof fn nearby_is_enough(
  id: StrokeId,
  lines: [List<Spot>],
  listed: Buckets<StrokeId>,
  pieces: [Bounds],
) {
  require is_index_of(listed, lines), id.line < lines.size, id.number + 1 < lines[id.line].size

  spec stroke = Segment { from: lines[id.line][id.number], to: lines[id.line][id.number + 1] }

  require hold_all_of(pieces, stroke),
    every piece in pieces { is_clear_in(piece, id, lines, listed) }

  claim meets_no_other(id.line, id.number, lines)

  prove every other_line, points in lines {
    every at in 0..points.size - 1 {
      (other_line == id.line and at == id.number)
        or keep_apart(stroke, Segment { from: points[at], to: points[at + 1] })
    }
  } by {
    collision_is_nearby(
      stroke,
      pieces,
      Segment { from: points[at], to: points[at + 1] },
      StrokeId { line: other_line, number: at },
      listed,
    )
  }
}

proof fn collision_is_nearby(
  a: Segment,
  pieces: [Bounds],
  b: Segment,
  other: StrokeId,
  listed: Buckets<StrokeId>,
) {
  require hold_all_of(pieces, a), lists(listed, other, b)

  claim keep_apart(a, b) or any piece in pieces {
    any held: Bounds {
      listed.holds(held, other) and held.shares_a_point_with(piece)
    }
  }

  geometry.joined_ends_meet(a, b)
  prove every cut: Pieces {
    if lists_by(listed, other, b, cut.all) and share_a_point(a, b) {
      any piece in pieces {
        any held: Bounds {
          listed.holds(held, other) and held.shares_a_point_with(piece)
        }
      }
    }
  } by {
    geometry.pieces_find_contact(a, b, pieces, cut.all)
  }
}
