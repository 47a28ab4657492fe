// What it means for a segment to come within a distance of a spot.

part of geometry

// Some point of the segment is at most that far from the spot.
pub spec fn comes_within(a: Segment, distance: Int, spot: Spot) -> Bool {
  opaque
  any at: Fraction { is_within_at(a, distance, spot, at) }
}

spec fn is_within_at(a: Segment, distance: Int, spot: Spot, at: Fraction) -> Bool {
  at.n > 0
    and 0 <= at.s <= at.n
    and squared(
      a.from.x * (at.n - at.s) + a.to.x * at.s - spot.x * at.n,
      a.from.y * (at.n - at.s) + a.to.y * at.s - spot.y * at.n,
    ) <= distance * distance * (at.n * at.n)
}

// The point to try is an end, or else the one that's straight across from the spot.
proof fn nearest_point_is_within(a: Segment, distance: Int, spot: Spot) {
  spec (dx, dy) = (a.to.x - a.from.x, a.to.y - a.from.y)
  spec (x, y) = (spot.x - a.from.x, spot.y - a.from.y)
  spec (along, across, length) = (x * dx + y * dy, dx * y - dy * x, squared(dx, dy))
  spec limit = distance * distance

  claim if squared(x, y) <= limit { comes_within(a, distance, spot) }
  claim if squared(x - dx, y - dy) <= limit { comes_within(a, distance, spot) }
  claim if 0 < along < length and across * across <= limit * length {
    comes_within(a, distance, spot)
  }

  is_near_point(a, distance, spot, Fraction { s: 0, n: 1 })
  is_near_point(a, distance, spot, Fraction { s: 1, n: 1 })
  if 0 < along < length and across * across <= limit * length {
    straight_across(x, y, dx, dy)
    prove across * across * length <= limit * (length * length)
    is_near_point(a, distance, spot, Fraction { s: along, n: length })
  }
}

// By Pythagoras, the distance to that point is all across the segment.
proof fn straight_across(x: Int, y: Int, dx: Int, dy: Int) {
  spec (along, across, length) = (x * dx + y * dy, dx * y - dy * x, squared(dx, dy))

  claim squared(dx * along - x * length, dy * along - y * length) == across * across * length

  // The way from the spot to that point is at a right angle to the segment.
  prove dx * along - x * length == dy * across
  prove dy * along - y * length == -dx * across
}

proof fn is_near_point(a: Segment, distance: Int, spot: Spot, at: Fraction) {
  claim if is_within_at(a, distance, spot, at) { comes_within(a, distance, spot) }
}
