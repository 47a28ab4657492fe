// A segment's pieces hold every point of it, so it's enough to look at what they overlap.

part of geometry

// The point s/n of the way from one coordinate to another, times n.
spec fn blend(from: Int, to: Int, s: Int, n: Int) -> Int { from * (n - s) + to * s }

spec fn surround(low: Int, high: Int, from: Int, to: Int, s: Int, n: Int) -> Bool {
  low * n < blend(from, to, s, n) < high * n
}

spec fn surround_step(low: Int, high: Int, from: Int, to: Int, step: Int, count: Int) -> Bool {
  surround(low, high, from, to, step, count) and surround(low, high, from, to, step + 1, count)
}

spec fn is_piece(piece: Bounds, a: Segment, step: Int, count: Int) -> Bool {
  surround_step(piece.left, piece.right, a.from.x, a.to.x, step, count)
    and surround_step(piece.top, piece.bottom, a.from.y, a.to.y, step, count)
}

spec fn holds(piece: Bounds, a: Segment, at: Fraction) -> Bool {
  opaque
  surround(piece.left, piece.right, a.from.x, a.to.x, at.s, at.n)
    and surround(piece.top, piece.bottom, a.from.y, a.to.y, at.s, at.n)
}

pub spec fn hold_all_of(pieces: [Bounds], a: Segment) -> Bool {
  opaque
  every at: Fraction {
    if at.n > 0 and 0 <= at.s <= at.n {
      any piece in pieces { holds(piece, a, at) }
    }
  }
}

proof fn pieces_leave_no_gap(pieces: [Bounds], a: Segment) {
  require pieces.size > 0, every step, piece in pieces { is_piece(piece, a, step, pieces.size) }

  claim hold_all_of(pieces, a)

  prove every at: Fraction {
    if at.n > 0 and 0 <= at.s <= at.n {
      any piece in pieces { holds(piece, a, at) }
    }
  } by {
    spec step = step_at(at, pieces.size)
    piece_holds(pieces[step], a, step, pieces.size, at)
  }
}

spec fn step_at(at: Fraction, count: Int) -> Int {
  require at.n > 0, 0 <= at.s <= at.n, count > 0

  claim 0 <= result < count and result * at.n <= at.s * count <= (result + 1) * at.n

  if at.s == at.n { count - 1 } else { at.s * count / at.n }
}

proof fn piece_holds(piece: Bounds, a: Segment, step: Int, count: Int, at: Fraction) {
  require is_piece(piece, a, step, count), count > 0, at.n > 0
  require step * at.n <= at.s * count <= (step + 1) * at.n

  claim holds(piece, a, at)

  step_surrounds(piece.left, piece.right, a.from.x, a.to.x, step, count, at)
  step_surrounds(piece.top, piece.bottom, a.from.y, a.to.y, step, count, at)
}

// The point is a blend of the step's two ends.
proof fn step_surrounds(
  low: Int,
  high: Int,
  from: Int,
  to: Int,
  step: Int,
  count: Int,
  at: Fraction,
) {
  require surround_step(low, high, from, to, step, count), count > 0, at.n > 0
  require step * at.n <= at.s * count <= (step + 1) * at.n

  claim surround(low, high, from, to, at.s, at.n)

  spec (start, end) = (blend(from, to, step, count), blend(from, to, step + 1, count))
  spec beyond = at.s * count - step * at.n
  prove blend(from, to, at.s, at.n) * count == blend(start, end, beyond, at.n)
  prove (low * at.n) * count < blend(from, to, at.s, at.n) * count < (high * at.n) * count
}

pub proof fn pieces_find_contact(a: Segment, b: Segment, of_a: [Bounds], of_b: [Bounds]) {
  require hold_all_of(of_a, a), hold_all_of(of_b, b)

  claim if share_a_point(a, b) {
    any piece in of_a {
      any other in of_b { other.shares_a_point_with(piece) }
    }
  }

  prove every contact: Contact {
    if meet_at(a, b, contact.s, contact.t, contact.n) {
      any piece in of_a {
        any other in of_b { other.shares_a_point_with(piece) }
      }
    }
  } by {
    spec piece = piece_at(of_a, a, Fraction { s: contact.s, n: contact.n })
    spec other = piece_at(of_b, b, Fraction { s: contact.t, n: contact.n })
    contact_is_in_both(a, b, contact, of_a[piece], of_b[other])
  }
}

spec fn piece_at(pieces: [Bounds], a: Segment, at: Fraction) -> Int {
  require hold_all_of(pieces, a), at.n > 0, 0 <= at.s <= at.n

  claim 0 <= result < pieces.size and holds(pieces[result], a, at)

  pieces.find_where(piece => holds(piece, a, at)) else 0
}

proof fn contact_is_in_both(
  a: Segment,
  b: Segment,
  contact: Contact,
  piece: Bounds,
  other: Bounds,
) {
  require meet_at(a, b, contact.s, contact.t, contact.n)
  require holds(piece, a, Fraction { s: contact.s, n: contact.n })
  require holds(other, b, Fraction { s: contact.t, n: contact.n })

  claim other.shares_a_point_with(piece)
}

// A square of a grid, which has its top left corner at its column and row times its side.
pub spec data Square { column: Int, row: Int, side: Int }

// Whether some point of the segment is in the square, or on its edge.
pub spec fn Square.is_met_by(self, a: Segment) -> Bool {
  opaque
  any at: Fraction { at.n > 0 and 0 <= at.s <= at.n and @has(a, at) }
}

spec fn Square.has(self, a: Segment, at: Fraction) -> Bool {
  @column * @side * at.n <= blend(a.from.x, a.to.x, at.s, at.n) <= (@column + 1) * @side * at.n
    and @row * @side * at.n <= blend(a.from.y, a.to.y, at.s, at.n) <= (@row + 1) * @side * at.n
}

pub spec fn Square.is_reached_by(self, bounds: Bounds) -> Bool {
  @side > 0
    and bounds.left.floor_div(@side) <= @column <= bounds.right.floor_div(@side)
    and bounds.top.floor_div(@side) <= @row <= bounds.bottom.floor_div(@side)
}

pub proof fn pieces_find_square(a: Segment, pieces: [Bounds], square: Square) {
  require hold_all_of(pieces, a), square.side > 0

  claim if square.is_met_by(a) {
    any piece in pieces { square.is_reached_by(piece) }
  }

  prove every at: Fraction {
    if at.n > 0 and 0 <= at.s <= at.n and square.has(a, at) {
      any piece in pieces { square.is_reached_by(piece) }
    }
  } by {
    piece_reaches_square(a, at, pieces[piece_at(pieces, a, at)], square)
  }
}

proof fn piece_reaches_square(a: Segment, at: Fraction, piece: Bounds, square: Square) {
  require at.n > 0, square.side > 0, square.has(a, at), holds(piece, a, at)

  claim square.is_reached_by(piece)

  prove piece.left < (square.column + 1) * square.side and square.column * square.side < piece.right
  prove piece.top < (square.row + 1) * square.side and square.row * square.side < piece.bottom
}
