// Finds the straight strokes of lines by where they are, and tells whether one is safe to draw.

part proofs/safety

import ./buckets { Buckets }
import ./geometry { Bounds, Segment, Spot, Square, hold_all_of, share_a_point, units_per_cell }
import ./mask { Mask }

// Even at the finest spacing, only a few lines pass through a square of this side.
pub const square_side = 16 * units_per_cell

// Names a stroke by which of some lines it's in, and how many strokes come before it there.
pub data StrokeId { line: Size, number: Size }

pub fn StrokeId.stroke(self, lines: [List<Spot>]) -> Segment {
  Segment { from: lines[@line][@number], to: lines[@line][@number + 1] }
}

pub fn all_of(lines: [List<Spot>]) -> List<Segment> {
  lines.flat_map(line => List.filled_by(line.size - 1, at => Segment {
    from: line[at],
    to: line[at + 1],
  }))
}

// Lists each stroke wherever it goes.
pub fn index(lines: [List<Spot>]) -> Buckets<StrokeId> {
  claim is_index_of(result, lines)

  var listed = Buckets<StrokeId>.new(square_side)
  for line, points in lines {
    for number in 0..points.size - 1 {
      invariant is_index_of(listed, lines[..line]) and lists_up_to(listed, points, line, number)

      id = StrokeId { line, number }
      add(edit listed, id, id.stroke(lines))
    }
  }

  listed
}

fn add(edit listed: Buckets<StrokeId>, id: StrokeId, stroke: Segment) {
  claim lists(listed, id, stroke)
  claim every other: StrokeId {
    every segment: Segment {
      if lists(old listed, other, segment) { lists(listed, other, segment) }
    }
  }

  pieces = stroke.pieces(square_side)
  for at, piece in pieces {
    invariant every done in pieces[..at] { listed.holds(done, id) }

    listed.add(piece, id)
  }
}

// Whether a stroke goes somewhere, stays in the shape and runs into no other.
pub fn is_safe(
  id: StrokeId,
  lines: [List<Spot>],
  listed: Buckets<StrokeId>,
  mask: Mask,
  cells_per_pixel: Size,
) -> Bool {
  proved require is_index_of(listed, lines)

  claim if result {
    keeps_the_rules(id.line, id.number, lines, mask, cells_per_pixel)
  }

  stroke = id.stroke(lines)
  stroke.from != stroke.to
    and not meets_another(id, lines, listed)
    and is_inside(stroke, mask, cells_per_pixel * units_per_cell)
}

fn meets_another(id: StrokeId, lines: [List<Spot>], listed: Buckets<StrokeId>) -> Bool {
  proved require is_index_of(listed, lines)

  claim result or meets_no_other(id.line, id.number, lines)

  stroke = id.stroke(lines)
  pieces = stroke.pieces(square_side)
  for at, piece in pieces {
    // This is all that the search shows. `nearby_is_enough` extends it to every other stroke.
    invariant every done in pieces[..at] { is_clear_in(done, id, lines, listed) }

    if listed.near(piece).any(other => other != id and collide(stroke, other.stroke(lines))) {
      return true
    }
  }

  proof nearby_is_enough(id, lines, listed, pieces)
  false
}

// One line may start where the other ends, as long as it doesn't double back.
pub fn collide(a: Segment, b: Segment) -> Bool {
  claim result == not keep_apart(a, b)

  if a.to == b.from { return is_on(a.from, b) or is_on(b.to, a) }
  if b.to == a.from { return is_on(b.from, a) or is_on(a.to, b) }
  a.touches(b)
}

fn is_on(spot: Spot, segment: Segment) -> Bool { segment.touches(Segment { from: spot, to: spot }) }

// The side is a pixel's, in units.
fn is_inside(stroke: Segment, mask: Mask, side: Int) -> Bool {
  require side > 0

  claim if result { meets_no_empty_pixel(stroke, mask, side) }

  pieces = stroke.pieces(units_per_cell)
  if not pieces.all(piece => is_filled(piece, mask, side)) { return false }
  prove every square: Square {
    if square.side == side and square.is_met_by(stroke) { mask.has(square.column, square.row) }
  } by {
    geometry.pieces_find_square(stroke, pieces, square)
  }

  true
}

fn is_filled(bounds: Bounds, mask: Mask, side: Int) -> Bool {
  require side > 0

  claim if result {
    every square: Square {
      if square.side == side and square.is_reached_by(bounds) {
        mask.has(square.column, square.row)
      }
    }
  }

  (left, right) = (bounds.left.floor_div(side), bounds.right.floor_div(side))
  (top, bottom) = (bounds.top.floor_div(side), bounds.bottom.floor_div(side))
  for y in top..bottom + 1 {
    invariant every row in top..y {
      every column in left..=right { mask.has(column, row) }
    }

    for x in left..right + 1 {
      if not mask.is_filled(x, y) { return false }
    }
  }

  true
}
