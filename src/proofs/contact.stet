// Two segments touch exactly when they have a point in common.

part of geometry

// Whether the point s/n of the way along one segment is also t/n of the way along another.
spec fn meet_at(a: Segment, b: Segment, s: Int, t: Int, n: Int) -> Bool {
  n > 0
    and 0 <= s <= n
    and 0 <= t <= n
    and a.from.x * (n - s) + a.to.x * s == b.from.x * (n - t) + b.to.x * t
    and a.from.y * (n - s) + a.to.y * s == b.from.y * (n - t) + b.to.y * t
}

spec data Contact { s: Int, t: Int, n: Int }

pub spec fn share_a_point(a: Segment, b: Segment) -> Bool {
  any contact: Contact { meet_at(a, b, contact.s, contact.t, contact.n) }
}

spec fn offset(line: Segment, spot: Spot) -> Int {
  (line.to.x - line.from.x) * (spot.y - line.from.y)
    - (line.to.y - line.from.y) * (spot.x - line.from.x)
}

spec fn straddles(a: Segment, b: Segment) -> Bool {
  is_between(0, offset(b, a.from), offset(b, a.to))
}

spec fn straddle_each_other(a: Segment, b: Segment) -> Bool {
  a.bounds().overlaps(b.bounds()) and straddles(a, b) and straddles(b, a)
}

pub proof fn contact_is_within_bounds(a: Segment, b: Segment) {
  claim if share_a_point(a, b) { a.bounds().overlaps(b.bounds()) }

  straddling_is_contact(a, b)
}

proof fn straddling_is_contact(a: Segment, b: Segment) {
  claim straddle_each_other(a, b) == share_a_point(a, b)

  every_contact_is_real(a, b)
  prove every contact: Contact {
    if meet_at(a, b, contact.s, contact.t, contact.n) { straddle_each_other(a, b) }
  } by {
    no_contact_is_missed(a, b, contact.s, contact.t, contact.n)
  }
}

proof fn no_contact_is_missed(a: Segment, b: Segment, s: Int, t: Int, n: Int) {
  require meet_at(a, b, s, t, n)

  claim straddle_each_other(a, b)

  // The shared point is within the bounds of both.
  blend_is_between(a.from.x, a.to.x, s, n)
  blend_is_between(a.from.y, a.to.y, s, n)
  blend_is_between(b.from.x, b.to.x, t, n)
  blend_is_between(b.from.y, b.to.y, t, n)

  contact_reaches_line(a, b, s, t, n)
  contact_reaches_line(b, a, t, s, n)
}

// The shared point's offset from b is 0, and is a blend of the offsets of a's ends.
proof fn contact_reaches_line(a: Segment, b: Segment, s: Int, t: Int, n: Int) {
  require n > 0, 0 <= s <= n
  require a.from.x * (n - s) + a.to.x * s == b.from.x * (n - t) + b.to.x * t
  require a.from.y * (n - s) + a.to.y * s == b.from.y * (n - t) + b.to.y * t

  claim straddles(a, b)

  spec dx = b.to.x - b.from.x
  spec dy = b.to.y - b.from.y
  spec first = dx * (a.from.y - b.from.y) - dy * (a.from.x - b.from.x)
  spec second = dx * (a.to.y - b.from.y) - dy * (a.to.x - b.from.x)
  spec x = (a.from.x - b.from.x) * (n - s) + (a.to.x - b.from.x) * s
  spec y = (a.from.y - b.from.y) * (n - s) + (a.to.y - b.from.y) * s

  // (x, y) is the shared point, from b's start and scaled by n.
  prove x == dx * t and y == dy * t

  // The blend of the ends' offsets is that point's own offset.
  prove first * (n - s) + second * s == dx * y - dy * x
  prove dx * y - dy * x == 0
  blend_is_between(first, second, s, n)
}

proof fn blend_is_between(p: Int, q: Int, s: Int, n: Int) {
  require 0 <= s <= n

  claim min(p, q) * n <= p * (n - s) + q * s <= max(p, q) * n
}

proof fn every_contact_is_real(a: Segment, b: Segment) {
  claim if straddle_each_other(a, b) { share_a_point(a, b) }

  if not straddle_each_other(a, b) { return }
  if offset(b, a.from) != offset(b, a.to) {
    slanting_lines_meet(a, b)
  } else {
    // They're in one line, so an end of one is on the other.
    prove offset(a, b.from) == offset(a, b.to)
    end_is_contact(a, b, b.from)
    end_is_contact(a, b, b.to)
    end_is_contact(b, a, a.from)
    end_is_contact(b, a, a.to)
  }
}

// Each is divided in the ratio of its ends' offsets from the other.
proof fn slanting_lines_meet(a: Segment, b: Segment) {
  require offset(b, a.from) != offset(b, a.to)
  require straddles(a, b), straddles(b, a)

  claim share_a_point(a, b)

  spec n = offset(b, a.from) - offset(b, a.to)
  spec s = offset(b, a.from)
  spec t = -offset(a, b.from)
  prove n == offset(a, b.to) - offset(a, b.from)
  prove a.from.x * (n - s) + a.to.x * s == b.from.x * (n - t) + b.to.x * t
  prove a.from.y * (n - s) + a.to.y * s == b.from.y * (n - t) + b.to.y * t
  if n > 0 {
    is_contact(a, b, Contact { s, t, n })
  } else {
    is_contact(a, b, Contact { s: -s, t: -t, n: -n })
  }
}

spec fn is_between(value: Int, p: Int, q: Int) -> Bool { min(p, q) <= value <= max(p, q) }

// An end of b that's in line with a, and level with some point of a, is on a.
proof fn end_is_contact(a: Segment, b: Segment, end: Spot) {
  require end == b.from or end == b.to, offset(a, end) == 0

  spec by_x = a.from.x != a.to.x and is_between(end.x, a.from.x, a.to.x)
  spec by_y = a.from.y != a.to.y and is_between(end.y, a.from.y, a.to.y)

  claim if by_x or by_y or end == a.from { share_a_point(a, b) and share_a_point(b, a) }

  if by_x {
    spec n = (a.to.x - a.from.x).abs()
    is_contact(a, b, Contact {
      s: (end.x - a.from.x).abs(),
      t: if end == b.from { 0 } else { n },
      n,
    })
  } else if by_y {
    spec n = (a.to.y - a.from.y).abs()
    is_contact(a, b, Contact {
      s: (end.y - a.from.y).abs(),
      t: if end == b.from { 0 } else { n },
      n,
    })
  } else if end == a.from {
    is_contact(a, b, Contact { s: 0, t: if end == b.from { 0 } else { 1 }, n: 1 })
  }
}

proof fn is_contact(a: Segment, b: Segment, contact: Contact) {
  require meet_at(a, b, contact.s, contact.t, contact.n)

  claim share_a_point(a, b) and share_a_point(b, a)

  spec swapped = Contact { s: contact.t, t: contact.s, n: contact.n }
  prove meet_at(b, a, swapped.s, swapped.t, swapped.n)
}

pub proof fn joined_ends_meet(a: Segment, b: Segment) {
  claim if a.to == b.from or b.to == a.from { share_a_point(a, b) }

  if a.to == b.from { is_contact(a, b, Contact { s: 1, t: 0, n: 1 }) }
  if b.to == a.from { is_contact(a, b, Contact { s: 0, t: 1, n: 1 }) }
}
