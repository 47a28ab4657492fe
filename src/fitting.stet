// Shapes one gate at a given place, and tests it against the rings around it.

import ./arrangement { Arrangement, Place }
import ./gates { Gap, Gate }
import ./geometry { Bounds, Segment, Spot, share_a_point, stay_apart }
import ./rings { Ring }

pub type Side = shallower | deeper

// How wide a gate should be, and how long its bridges may be, in units.
pub data GateSize { width: F64, reach: F64 }

// The four sides of a gate in order: across the near gap, a bridge, across the far gap, and the
// other bridge.
pub type Frame { pub readonly sides: [Segment; 4] }
  claim @sides[0].to == @sides[1].from and @sides[1].to == @sides[2].from
  claim @sides[2].to == @sides[3].from and @sides[3].to == @sides[0].from

pub fn Frame.bounds(self) -> Bounds { @sides[0].bounds().joined_with(@sides[2].bounds()) }

pub fn Frame.bridges(self) -> [Segment; 2] { [@sides[1], @sides[3]] }

// Gates keep half of the narrower one's width between them, so that the line between them isn't
// pinched. A gate's width is that of its narrower gap.
pub spec fn Frame.stays_apart_from(self, other: Frame) -> Bool {
  opaque
  every side in @sides {
    every other_side in other.sides {
      stay_apart(side, other_side, min(@exact_squared_width(), other.exact_squared_width()))
    }
  }
}

spec fn Frame.exact_squared_width(self) -> Int {
  min(@sides[0].exact_squared_length(), @sides[2].exact_squared_length())
}

pub fn Frame.clears(self, other: Frame) -> Bool {
  claim result == @stays_apart_from(other)

  squared_width = min(@squared_width(), other.squared_width())
  @sides.all(side => other.sides.all(other_side => side.clears(other_side, squared_width)))
}

pub fn Frame.surroundings(self) -> Bounds {
  // Any frame that this one doesn't clear overlaps these bounds.
  claim every other: Frame {
    other.bounds().shares_a_point_with(result) or @stays_apart_from(other)
  }

  margin = @squared_width().isqrt() / 2 + 1
  surroundings = @bounds().grown_by(margin)
  prove every other: Frame {
    other.bounds().shares_a_point_with(surroundings) or @stays_apart_from(other)
  } by {
    far_frames_stay_apart(self, other, margin)
  }

  surroundings
}

proof fn far_frames_stay_apart(frame: Frame, other: Frame, margin: Int) {
  spec (p, q) = (frame.bounds(), other.bounds())

  require margin >= 0, 4 * margin * margin >= frame.exact_squared_width()
  require p.right + margin < q.left
    or q.right + margin < p.left
    or p.bottom + margin < q.top
    or q.bottom + margin < p.top

  claim frame.stays_apart_from(other)

  spec squared_width = min(frame.exact_squared_width(), other.exact_squared_width())
  prove every side in frame.sides {
    every other_side in other.sides { stay_apart(side, other_side, squared_width) }
  } by {
    geometry.bounds_keep_apart(side, other_side, margin, squared_width)
  }
}

fn Frame.squared_width(self) -> Int {
  claim result == @exact_squared_width()

  min(@sides[0].squared_length(), @sides[2].squared_length())
}

// It's only meaningful for a convex frame.
fn Frame.surrounds(self, spot: Spot) -> Bool {
  @sides.all(side => side.offset_of(spot) > 0) or @sides.all(side => side.offset_of(spot) < 0)
}

// The two bridges never meet, and are at least half the gate's width apart.
pub spec fn Frame.bridges_stay_apart(self) -> Bool {
  opaque
  stay_apart(@sides[1], @sides[3], @exact_squared_width())
}

// Whether the frame is convex, with short bridges that keep apart.
fn Frame.is_well_shaped(self, reach: F64) -> Bool {
  claim if result { @bridges_stay_apart() }

  turns = [0, 1, 2, 3].map(at => @sides[at].offset_of(@sides[(at + 1) % 4].to).sign())
  turns.sum().abs() == 4
    and max(@sides[1].length(), @sides[3].length()) <= reach
    and @sides[1].clears(@sides[3], @squared_width())
}

pub fn frame_of(gate: Gate, rings: [Ring]) -> Frame {
  // Each bridge goes from the last point of one gap to the first of the other, as a path's does.
  claim if gate.is_on(rings) {
    result.sides[1] == bridge_between(gate.near, gate.far, rings)
      and result.sides[3] == bridge_between(gate.far, gate.near, rings)
  }

  near = rings[gate.near.ring]
  far = rings[gate.far.ring]
  (a, b) = (near.point(gate.near.first), near.point(gate.near.last()))
  (c, d) = (far.point(gate.far.first), far.point(gate.far.last()))
  Frame {
    sides: [
      Segment { from: a, to: b },
      Segment { from: b, to: c },
      Segment { from: c, to: d },
      Segment { from: d, to: a },
    ],
  }
}

spec fn bridge_between(gap: Gap, other: Gap, rings: [Ring]) -> Segment {
  require gap.is_on(rings), other.is_on(rings)

  Segment { from: rings[gap.ring].points[gap.last()], to: rings[other.ring].points[other.first] }
}

// A small ring gets small gates, to leave room for more of them.
pub fn width_on(ring: Ring, width: F64) -> F64 { min(width, ring.length / 4.0) }

// Returns the place that's straight across from this one, on the next ring to one side.
pub fn place_across(arrangement: Arrangement, place: Place, side: Side, size: GateSize) -> Place? {
  ring = arrangement.rings[place.ring]

  // The chord of a whole gap gives a steadier direction than one segment does.
  gap = gap_around(arrangement, place, width_on(ring, size.width), :forward)
  chord = Segment { from: ring.point(gap.first), to: ring.point(gap.last()) }
  is_to_right = ring.is_deeper_on_right() == (side is :deeper)
  scale = (if is_to_right { size.reach } else { -size.reach }) / chord.length()

  segment = arrangement.segment(place)
  from = segment.from.halfway_to(segment.to)
  to = Spot {
    x: from.x - scaled(chord.to.y - chord.from.y, scale),
    y: from.y + scaled(chord.to.x - chord.from.x, scale),
  }

  arrangement.neighbor_along(place.ring, Segment { from, to })
}

fn scaled(units: Int, scale: F64) -> Int {
  (F64(units) * scale).round().to_int() else panic("a gap's ends are apart")
}

// The bridges touch no segment of any ring, apart from those that they start and end on.
pub spec fn Frame.bridges_cross_no_ring(self, rings: [Ring]) -> Bool {
  opaque
  every ring in rings {
    every position in 0..ring.points.size {
      keeps_off(@sides[1], ring.segment(position)) and keeps_off(@sides[3], ring.segment(position))
    }
  }
}

spec fn keeps_off(bridge: Segment, segment: Segment) -> Bool {
  opaque
  not share_a_point(bridge, segment)
    or segment.from == bridge.from
    or segment.from == bridge.to
    or segment.to == bridge.from
    or segment.to == bridge.to
}

// Returns a gate between two places, if it's well shaped and no ring is in its way.
pub fn fit_gate(arrangement: Arrangement, near: Place, far: Place, size: GateSize) -> Gate? {
  claim if result is some(gate) { gate.near.ring == near.ring and gate.far.ring == far.ring }
  claim if result is some(gate) { gate.is_on(arrangement.rings) }
  claim if result is some(gate) {
    frame_of(gate, arrangement.rings).bridges_cross_no_ring(arrangement.rings)
  }

  claim if result is some(gate) { frame_of(gate, arrangement.rings).bridges_stay_apart() }

  rings = arrangement.rings
  width = min(width_on(rings[near.ring], size.width), width_on(rings[far.ring], size.width))
  gate = Gate {
    near: gap_around(arrangement, near, width, :forward),
    far: gap_around(arrangement, far, width, :backward),
  }

  frame = frame_of(gate, rings)
  if not frame.is_well_shaped(size.reach) { return none }
  if is_blocked(frame, arrangement, near.ring, far.ring) { none } else { gate }
}

// Whether a gate that was placed among fewer rings also fits among these.
pub fn still_fits(gate: Gate, arrangement: Arrangement) -> Bool {
  claim if result {
    gate.is_on(arrangement.rings)
      and frame_of(gate, arrangement.rings).bridges_cross_no_ring(arrangement.rings)
      and frame_of(gate, arrangement.rings).bridges_stay_apart()
  }

  if not gate.is_on(arrangement.rings) { return false }
  frame = frame_of(gate, arrangement.rings)
  frame.is_well_shaped(F64.infinity())
    and not is_blocked(frame, arrangement, gate.near.ring, gate.far.ring)
}

// Whether any ring is in the way of a frame between these two.
fn is_blocked(frame: Frame, arrangement: Arrangement, near: Size, far: Size) -> Bool {
  claim result or frame.bridges_cross_no_ring(arrangement.rings)

  bounds = frame.bounds()
  prove every segment: Segment {
    segment.bounds().shares_a_point_with(bounds)
      or (keeps_off(frame.sides[1], segment) and keeps_off(frame.sides[3], segment))
  } by {
    geometry.contact_is_within_bounds(frame.sides[1], segment)
    geometry.contact_is_within_bounds(frame.sides[3], segment)
  }

  arrangement.places_near(bounds).any(place => {
    segment = arrangement.segment(place)
    if not segment.bounds().overlaps(bounds) { return false }

    // A ring between the bridges would be walled in, and could never get a gate of its own.
    is_walled_in = place.ring != near and place.ring != far and frame.surrounds(segment.from)
    is_walled_in or runs_into(frame.sides[1], segment) or runs_into(frame.sides[3], segment)
  })
}

// The segments that a bridge starts and ends on don't count. If it runs along one of those, it also
// touches the next.
fn runs_into(bridge: Segment, segment: Segment) -> Bool {
  claim result == not keeps_off(bridge, segment)

  ends = [bridge.from, bridge.to]
  not ends.has(segment.from) and not ends.has(segment.to) and bridge.touches(segment)
}

// Which way a gap grows when both are as good. Facing rings run opposite ways, so their gaps have
// to lean opposite ways to line up.
type Lean = forward | backward

// Grows a gap from one segment, evenly in both directions, until it's as near the width as it gets.
fn gap_around(arrangement: Arrangement, place: Place, width: F64, lean: Lean) -> Gap {
  claim result.ring == place.ring and result.is_on(arrangement.rings)

  ring = arrangement.rings[place.ring]
  var first: Int = place.position, last: Int = place.position + 1
  var behind = ring.segment(first).length() / 2.0, ahead = behind
  loop {
    is_forward = if ahead == behind { lean is :forward } else { ahead < behind }
    step = ring.segment(if is_forward { last } else { first - 1 }).length()
    if behind + ahead + step / 2.0 >= width { break }
    if is_forward {
      (last, ahead) = (last + 1, ahead + step)
    } else {
      (first, behind) = (first - 1, behind + step)
    }
  }

  ring_size = ring.points.size
  Gap { ring: place.ring, ring_size, first: first.floor_mod(ring_size), steps: last - first }
}
