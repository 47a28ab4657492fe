// What it means for two segments to stay apart, and why it's enough to look at their ends.

part of geometry

// The point s/n of the way along one segment, and the point t/n of the way along another.
spec data Pair { s: Int, t: Int, n: Int }

spec fn Pair.is_within(self) -> Bool { @n > 0 and 0 <= @s <= @n and 0 <= @t <= @n }

// How far the first point is from the second in each direction, times n.
spec fn Pair.dx(self, a: Segment, b: Segment) -> Int {
  a.from.x * (@n - @s) + a.to.x * @s - b.from.x * (@n - @t) - b.to.x * @t
}

spec fn Pair.dy(self, a: Segment, b: Segment) -> Int {
  a.from.y * (@n - @s) + a.to.y * @s - b.from.y * (@n - @t) - b.to.y * @t
}

spec fn squared(x: Int, y: Int) -> Int { x * x + y * y }

// Whether (dx, dy) divided by n is at least half a width long.
spec fn is_far(dx: Int, dy: Int, n: Int, squared_width: Int) -> Bool {
  opaque
  4 * squared(dx, dy) >= squared_width * n * n
}

// The segments don't meet, and every point of one is at least half a width from all of the other.
pub spec fn stay_apart(a: Segment, b: Segment, squared_width: Int) -> Bool {
  not share_a_point(a, b) and every pair: Pair {
    if pair.is_within() { is_far(pair.dx(a, b), pair.dy(a, b), pair.n, squared_width) }
  }
}

pub spec fn Segment.exact_squared_length(self) -> Int { squared(@to.x - @from.x, @to.y - @from.y) }

// Segments stay apart if their bounds do, by a margin of half the width.
pub proof fn bounds_keep_apart(a: Segment, b: Segment, margin: Int, squared_width: Int) {
  spec (p, q) = (a.bounds(), b.bounds())

  require margin >= 0, 4 * margin * margin >= squared_width
  require p.right + margin < q.left
    or q.right + margin < p.left
    or p.bottom + margin < q.top
    or q.bottom + margin < p.top

  claim stay_apart(a, b, squared_width)

  prove every pair: Pair {
    if pair.is_within() { is_far(pair.dx(a, b), pair.dy(a, b), pair.n, squared_width) }
  } by {
    gap_exceeds(a, b, pair, margin)
    far_in_one_direction(pair.dx(a, b), pair.dy(a, b), pair.n, margin, squared_width)
  }

  prove every contact: Contact { not meet_at(a, b, contact.s, contact.t, contact.n) } by {
    gap_exceeds(a, b, Pair { s: contact.s, t: contact.t, n: contact.n }, 0)
  }
}

proof fn gap_exceeds(a: Segment, b: Segment, pair: Pair, margin: Int) {
  spec (p, q) = (a.bounds(), b.bounds())

  require pair.is_within()
  require p.right + margin < q.left
    or q.right + margin < p.left
    or p.bottom + margin < q.top
    or q.bottom + margin < p.top

  claim max(pair.dx(a, b).abs(), pair.dy(a, b).abs()) > margin * pair.n

  blend_is_between(a.from.x, a.to.x, pair.s, pair.n)
  blend_is_between(a.from.y, a.to.y, pair.s, pair.n)
  blend_is_between(b.from.x, b.to.x, pair.t, pair.n)
  blend_is_between(b.from.y, b.to.y, pair.t, pair.n)
}

proof fn far_in_one_direction(dx: Int, dy: Int, n: Int, margin: Int, squared_width: Int) {
  require n > 0,
    margin >= 0,
    4 * margin * margin >= squared_width,
    max(dx.abs(), dy.abs()) > margin * n

  claim is_far(dx, dy, n, squared_width)

  square_grows(margin * n, max(dx.abs(), dy.abs()))
}

spec data Fraction { s: Int, n: Int }

spec fn is_far_at(a: Segment, spot: Spot, s: Int, n: Int, squared_width: Int) -> Bool {
  is_far(
    a.from.x * (n - s) + a.to.x * s - spot.x * n,
    a.from.y * (n - s) + a.to.y * s - spot.y * n,
    n,
    squared_width,
  )
}

// Every point of a segment is at least half a width from a spot.
spec fn stays_off(a: Segment, spot: Spot, squared_width: Int) -> Bool {
  every at: Fraction {
    if at.n > 0 and 0 <= at.s <= at.n { is_far_at(a, spot, at.s, at.n, squared_width) }
  }
}

// The nearest point to a spot is an end, or else straight across from it.
proof fn nearest_point_decides(a: Segment, spot: Spot, squared_width: Int) {
  spec (dx, dy) = (a.to.x - a.from.x, a.to.y - a.from.y)
  spec (x, y) = (spot.x - a.from.x, spot.y - a.from.y)
  spec along = x * dx + y * dy
  spec is_clear = if along <= 0 {
    4 * squared(x, y) >= squared_width
  } else if along >= squared(dx, dy) {
    4 * squared(x - dx, y - dy) >= squared_width
  } else {
    4 * (dx * y - dy * x) * (dx * y - dy * x) >= squared_width * squared(dx, dy)
  }

  claim stays_off(a, spot, squared_width) == is_clear

  if is_clear {
    prove every at: Fraction {
      if at.n > 0 and 0 <= at.s <= at.n { is_far_at(a, spot, at.s, at.n, squared_width) }
    } by {
      if along <= 0 {
        far_behind_start(x, y, dx, dy, at.s, at.n, squared_width)
      } else if along >= squared(dx, dy) {
        far_behind_start(dx - x, dy - y, dx, dy, at.n - at.s, at.n, squared_width)
      } else {
        far_across(x, y, dx, dy, at.s, at.n, squared_width)
      }
    }
  } else {
    spec nearest = if along <= 0 {
      Fraction { s: 0, n: 1 }
    } else if along >= squared(dx, dy) {
      Fraction { s: 1, n: 1 }
    } else {
      Fraction { s: along, n: squared(dx, dy) }
    }

    if 0 < along < squared(dx, dy) {
      far_across(x, y, dx, dy, along, squared(dx, dy), squared_width)
    }
  }
}

proof fn far_behind_start(x: Int, y: Int, dx: Int, dy: Int, s: Int, n: Int, squared_width: Int) {
  require s >= 0, n > 0, x * dx + y * dy <= 0, 4 * squared(x, y) >= squared_width

  claim is_far(dx * s - x * n, dy * s - y * n, n, squared_width)
}

// By Pythagoras, a distance has a part across the segment and a part along it.
proof fn far_across(x: Int, y: Int, dx: Int, dy: Int, s: Int, n: Int, squared_width: Int) {
  require n > 0, squared(dx, dy) > 0

  spec across = dx * y - dy * x
  spec along = squared(dx, dy) * s - (x * dx + y * dy) * n
  spec is_clear = 4 * across * across >= squared_width * squared(dx, dy)

  claim if is_clear { is_far(dx * s - x * n, dy * s - y * n, n, squared_width) }
  claim if along == 0 and not is_clear {
    not is_far(dx * s - x * n, dy * s - y * n, n, squared_width)
  }

  // Both sides are the squared distance, scaled up by n and the segment's length.
  prove squared(dx * s - x * n, dy * s - y * n) * squared(dx, dy)
    == across * across * (n * n) + along * along
  parts_decide(
    squared(dx * s - x * n, dy * s - y * n),
    squared(dx, dy),
    across * across,
    n * n,
    along * along,
    squared_width,
  )
}

proof fn parts_decide(whole: Int, length: Int, across: Int, scale: Int, along: Int, width: Int) {
  require length > 0, scale > 0, along >= 0, whole * length == across * scale + along

  claim if 4 * across >= width * length { 4 * whole >= width * scale }
  claim if along == 0 and 4 * across < width * length { 4 * whole < width * scale }
}

spec fn ends_stay_off(a: Segment, b: Segment, squared_width: Int) -> Bool {
  stays_off(a, b.from, squared_width)
    and stays_off(a, b.to, squared_width)
    and stays_off(b, a.from, squared_width)
    and stays_off(b, a.to, squared_width)
}

// If two segments don't meet, they're nearest at an end of one.
proof fn ends_are_nearest(a: Segment, b: Segment, squared_width: Int) {
  require not share_a_point(a, b)

  claim stay_apart(a, b, squared_width) == ends_stay_off(a, b, squared_width)

  if stay_apart(a, b, squared_width) {
    prove every at: Fraction {
      if at.n > 0 and 0 <= at.s <= at.n {
        is_far_at(a, b.from, at.s, at.n, squared_width)
          and is_far_at(a, b.to, at.s, at.n, squared_width)
          and is_far_at(b, a.from, at.s, at.n, squared_width)
          and is_far_at(b, a.to, at.s, at.n, squared_width)
      }
    } by {
      pair_at_end(a, b, Pair { s: at.s, t: 0, n: at.n }, squared_width)
      pair_at_end(a, b, Pair { s: at.s, t: at.n, n: at.n }, squared_width)
      pair_at_end(a, b, Pair { s: 0, t: at.s, n: at.n }, squared_width)
      pair_at_end(a, b, Pair { s: at.n, t: at.s, n: at.n }, squared_width)
    }
  } else if ends_stay_off(a, b, squared_width) {
    prove every pair: Pair {
      if pair.is_within() { is_far(pair.dx(a, b), pair.dy(a, b), pair.n, squared_width) }
    } by {
      if pair.has_an_end() {
        end_is_far(a, b, pair, squared_width)
      } else {
        slide_to_end(a, b, pair, meeting(a, b), 0, squared_width)
      }
    }
  }
}

proof fn pair_at_end(a: Segment, b: Segment, pair: Pair, squared_width: Int) {
  spec far = is_far(pair.dx(a, b), pair.dy(a, b), pair.n, squared_width)

  claim if pair.t == 0 { far == is_far_at(a, b.from, pair.s, pair.n, squared_width) }
  claim if pair.t == pair.n { far == is_far_at(a, b.to, pair.s, pair.n, squared_width) }
  claim if pair.s == 0 { far == is_far_at(b, a.from, pair.t, pair.n, squared_width) }
  claim if pair.s == pair.n { far == is_far_at(b, a.to, pair.t, pair.n, squared_width) }
}

proof fn end_is_far(a: Segment, b: Segment, pair: Pair, squared_width: Int) {
  require ends_stay_off(a, b, squared_width), pair.is_within(), pair.has_an_end()

  claim is_far(pair.dx(a, b), pair.dy(a, b), pair.n, squared_width)

  pair_at_end(a, b, pair, squared_width)
}

spec fn Pair.has_an_end(self) -> Bool { @s == 0 or @s == @n or @t == 0 or @t == @n }

// How many of the four ends the points have gone past.
spec fn Pair.ends_passed(self) -> Int { Int(@s < 0) + Int(@s > @n) + Int(@t < 0) + Int(@t > @n) }

// Where the segments' lines meet. For parallel lines n is 0, and it's a direction along both.
spec fn meeting(a: Segment, b: Segment) -> Pair {
  claim result.dx(a, b) == 0 and result.dy(a, b) == 0
  claim result.n > 0 or (result.n == 0 and result.ends_passed() > 0)

  n = offset(b, a.from) - offset(b, a.to)
  if n > 0 {
    return Pair { s: offset(b, a.from), t: -offset(a, b.from), n }
  }

  if n < 0 {
    return Pair { s: -offset(b, a.from), t: offset(a, b.from), n: -n }
  }

  if a.from.x != a.to.x {
    return Pair { s: b.to.x - b.from.x, t: a.to.x - a.from.x, n }
  }

  if a.from.y != a.to.y {
    return Pair { s: b.to.y - b.from.y, t: a.to.y - a.from.y, n }
  }

  Pair { s: 1, t: 0, n }
}

// Sliding both points toward where the lines meet brings them no further apart, and one reaches an
// end before they get there. `slid` starts at that meeting, and is drawn back past one end at a
// time.
proof fn slide_to_end(
  a: Segment,
  b: Segment,
  pair: Pair,
  slid: Pair,
  scale: Int,
  squared_width: Int,
) {
  require not share_a_point(a, b), ends_stay_off(a, b, squared_width)
  require pair.is_within(), not pair.has_an_end(), scale >= 0, slid.n >= scale * pair.n
  require slid.dx(a, b) == scale * pair.dx(a, b), slid.dy(a, b) == scale * pair.dy(a, b)
  require slid.ends_passed() > 0 or (slid.n > 0 and (scale == 0 or slid.has_an_end()))
  decreases slid.ends_passed()

  claim is_far(pair.dx(a, b), pair.dy(a, b), pair.n, squared_width)

  if slid.ends_passed() > 0 {
    spec (room, excess) = if slid.s < 0 {
      (pair.s, -slid.s)
    } else if slid.s > slid.n {
      (pair.n - pair.s, slid.s - slid.n)
    } else if slid.t < 0 {
      (pair.t, -slid.t)
    } else {
      (pair.n - pair.t, slid.t - slid.n)
    }

    spec next = Pair {
      s: room * slid.s + excess * pair.s,
      t: room * slid.t + excess * pair.t,
      n: room * slid.n + excess * pair.n,
    }

    prove next.dx(a, b) == room * slid.dx(a, b) + excess * pair.dx(a, b)
    prove next.dy(a, b) == room * slid.dy(a, b) + excess * pair.dy(a, b)
    prove next.has_an_end() and next.n > 0
    prove next.ends_passed() < slid.ends_passed()
    slide_to_end(a, b, pair, next, room * scale + excess, squared_width)
  } else if scale == 0 {
    is_contact(a, b, Contact { s: slid.s, t: slid.t, n: slid.n })
  } else {
    end_is_far(a, b, slid, squared_width)
    far_when_scaled(pair.dx(a, b), pair.dy(a, b), pair.n, scale, slid.n, squared_width)
  }
}

proof fn far_when_scaled(dx: Int, dy: Int, n: Int, scale: Int, m: Int, squared_width: Int) {
  require n > 0, scale > 0, m >= scale * n, is_far(scale * dx, scale * dy, m, squared_width)

  claim is_far(dx, dy, n, squared_width)

  if squared_width > 0 {
    prove (scale * scale) * (4 * squared(dx, dy)) >= (scale * scale) * (squared_width * n * n)
  }
}

proof fn square_grows(low: Int, high: Int) {
  require 0 <= low <= high

  claim low * low <= high * high
}
