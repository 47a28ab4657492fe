// Chooses where the gates go. A gate only ever joins two loops that are still separate, so each one
// leaves a part with one loop fewer.

import ./arrangement { Arrangement, Place }
import ./buckets { Buckets }
import ./fitting { Frame, GateSize, Side, frame_of }
import ./gates { Gate, GateList, join_as_much }
import ./openings { Openings }
import ./rings { Ring }
import ./target { Target }

// Where to look for a gate's other end. Straight across makes the neatest gate, but a ring of only
// a few segments faces only a few ways. The last aim is anywhere but on a favored ring.
type Aim = across(Side) | anywhere | anywhere_unfavored

// The width and the reach are in spacings. A width of 0 takes out a single segment.
data Attempt { aim: Aim, width: F64, reach: F64 }

// The lists go from the best looking gate to the easiest to fit. Rings of successive levels are
// one spacing apart.
const outward_attempts = [
  Attempt { aim: :across(:shallower), width: 1.0, reach: 1.25 },
  Attempt { aim: :across(:shallower), width: 0.5, reach: 1.5 },
  Attempt { aim: :anywhere, width: 0.25, reach: 1.5 },
]

// Two rings of one level may be up to two spacings apart.
const joining_attempts = [
  Attempt { aim: :across(:shallower), width: 1.0, reach: 1.25 },
  Attempt { aim: :across(:deeper), width: 1.0, reach: 2.25 },
  Attempt { aim: :across(:shallower), width: 0.5, reach: 2.25 },
  Attempt { aim: :across(:deeper), width: 0.5, reach: 2.25 },
  Attempt { aim: :across(:deeper), width: 0.25, reach: 2.25 },
  Attempt { aim: :anywhere, width: 0.0, reach: 3.0 },
]

// A favored ring takes as little room as it can. It doesn't open onto another, since the two could
// be left with no room for a way out.
const favored_attempts = [
  Attempt { aim: :anywhere_unfavored, width: 0.0, reach: 1.25 },
  Attempt { aim: :anywhere_unfavored, width: 0.0, reach: 3.0 },
]

// An added ring is about half a spacing from the ring around it, so the first few nearly always do.
const covering_attempts = [
  Attempt { aim: :across(:shallower), width: 1.0, reach: 1.25 },
  Attempt { aim: :across(:shallower), width: 0.5, reach: 1.5 },
  Attempt { aim: :across(:shallower), width: 0.25, reach: 1.5 },
  Attempt { aim: :across(:deeper), width: 0.5, reach: 2.25 },
  Attempt { aim: :across(:deeper), width: 0.25, reach: 2.25 },
  Attempt { aim: :anywhere, width: 0.0, reach: 3.0 },
]

// Each gate is on its rings, crosses no ring or itself, and clears all the other gates.
pub spec fn are_clear(gates: [Gate], rings: [Ring]) -> Bool {
  (every gate in gates {
    gate.is_on(rings)
      and frame_of(gate, rings).bridges_cross_no_ring(rings)
      and frame_of(gate, rings).bridges_stay_apart()
  })
    and every j in 0..gates.size {
      every i in 0..j {
        frame_of(gates[j], rings).stays_apart_from(frame_of(gates[i], rings))
      }
    }
}

pub spec fn keep_within_parts(gates: [Gate], part_of_ring: [Size]) -> Bool {
  every gate in gates {
    part_of_ring.get(gate.near.ring) is some(part) and part_of_ring.get(gate.far.ring) == part
  }
}

// Rings, and the gates that join them.
pub data Joined { layout: Arrangement, gates: GateList }

pub spec fn Joined.is_sound(self) -> Bool {
  are_clear(@gates.gates, @layout.rings) and keep_within_parts(@gates.gates, @layout.part_of_ring)
}

pub fn join(take rings: List<Ring>, units_per_spacing: Int) -> Joined {
  claim identical(result.layout.rings, old rings) and result.is_sound()
  claim any arrangement.arrange(_, _) returned layout { identical(layout, result.layout) }
  claim every arrangement.arrange(_, _) returned layout { identical(layout, result.layout) }

  layout = arrangement.arrange(rings, units_per_spacing)
  Joined { gates: place_gates(layout, units_per_spacing), layout }
}

pub fn place_gates(arrangement: Arrangement, units_per_spacing: Int) -> GateList {
  claim are_clear(result.gates, arrangement.rings)
  claim keep_within_parts(result.gates, arrangement.part_of_ring)

  var favored = Set<Size>()
  place_favoring(edit favored, arrangement, units_per_spacing, none)
}

// Places gates after rings have been added, which have to be clear of the earlier gates. One of
// those stays where it was, unless it has to make room, or leaves a pixel of the target missed.
pub fn place_more_gates(
  arrangement: Arrangement,
  units_per_spacing: Int,
  earlier: [Gate],
  target: Target,
) -> GateList {
  claim are_clear(result.gates, arrangement.rings)
  claim keep_within_parts(result.gates, arrangement.part_of_ring)
  claim join_as_much(result.gates, earlier)

  // If an earlier gate gives way, and even favoring its rings finds no other, it's fixed where it
  // was. Each round fixes more gates, so they end.
  var favored = Set<Size>(), placed = Placed { gates: earlier, fixed: [], target }
  loop {
    var gates = place_favoring(edit favored, arrangement, units_per_spacing, placed)
    lost = gates.not_joined(earlier)
    if lost.is_empty() { return gates }
    placed.fixed.extend(lost)
  }
}

// The gates from before rings were added. The fixed ones stay, even if they leave a pixel of the
// target missed.
data Placed { gates: [Gate], fixed: List<Gate>, target: read Target }

// Gates that are placed early can shut a ring in. If they do, the work starts again, and that ring
// is favored with the first choice of room. Each round favors more rings, so they end.
fn place_favoring(
  edit favored: Set<Size>,
  arrangement: Arrangement,
  units_per_spacing: Int,
  placed: read Placed?,
) -> GateList {
  claim are_clear(result.gates, arrangement.rings)
  claim keep_within_parts(result.gates, arrangement.part_of_ring)

  loop {
    openings = placed.map(earlier => Openings.new(earlier.target, units_per_spacing, earlier.fixed))
    var joiner = Joiner.new(arrangement, units_per_spacing, favored, openings)
    if placed is some(earlier) { joiner.open_more_gates(earlier) } else { joiner.open_all_gates() }

    favored_before = favored.size
    favored.extend(joiner.stranded_rings())
    if favored.size == favored_before { return joiner.gates }
  }
}

type Joiner {
  arrangement: read Arrangement,
  units_per_spacing: F64,
  favored: Set<Size>,
  gates: GateList,
  frames: Buckets<Frame>,

  // For each part, its outermost ring, which is its first.
  outlines: Map<Size, Size>,

  // How many separate loops each part still has.
  loops_in_part: List<Int>,

  // For each ring, where its first gate is.
  seams: List<Size?>,

  // These are only kept when gates mustn't leave a pixel missed.
  openings: Openings?,
}
  claim are_clear(@gates.gates, @arrangement.rings)
  claim keep_within_parts(@gates.gates, @arrangement.part_of_ring)
  claim every gate in @gates.gates {
    @frames.holds(frame_of(gate, @arrangement.rings).bounds(), frame_of(gate, @arrangement.rings))
  }
  claim every method { identical(@arrangement, old @arrangement) }

fn Joiner.new(
  arrangement: Arrangement,
  units_per_spacing: Int,
  take favored: Set<Size>,
  take openings: Openings?,
) -> Joiner {
  var outlines = Map<Size, Size>(), loops_in_part = List.filled(arrangement.part_count, 0)
  for ring, part in arrangement.part_of_ring {
    if not outlines.has(part) { outlines[part] = ring }
    loops_in_part[part] += 1
  }

  Joiner {
    arrangement,
    units_per_spacing: F64(units_per_spacing),
    favored,
    gates: GateList.new(),
    frames: Buckets.new(2 * units_per_spacing),
    outlines,
    loops_in_part,
    seams: List.filled(arrangement.rings.size, none),
    openings,
  }
}

fn Joiner.open_all_gates(edit self) {
  @open_favored_gates()

  // The deepest rings are the smallest, so they choose before the others.
  order = List
    .filled_by(@arrangement.rings.size, ring => Size(ring))
    .sorted_by(ring => -@arrangement.rings[ring].level)

  for ring in order {
    if @arrangement.rings[ring].level > 0 { @open_one_gate(ring, outward_attempts) }
  }

  // That leaves a loop for the outline and one for each hole, and any ring that found no room.
  for attempt in joining_attempts {
    for ring in order {
      // Looking anywhere is slow, and finds the same gates from either end. Each gate that's still
      // needed has an end on a stranded ring, and few are left.
      if attempt.aim is :anywhere and not @is_stranded(ring) { continue }
      _ = @open_gates(ring, attempt, :all)
    }
  }
}

// The gates that were placed before are put back where they still fit, after the favored rings have
// chosen. Only a fixed gate comes before those.
fn Joiner.open_more_gates(edit self, placed: Placed) {
  for gate in placed.fixed {
    if not @reopen(gate) { panic("the earlier gates all fit together") }
  }

  @open_favored_gates()
  for gate in placed.gates { _ = @reopen(gate) }

  @join_stranded_rings()
}

fn Joiner.open_favored_gates(edit self) {
  for ring in @favored.keys() { @open_one_gate(ring, favored_attempts) }
}

// The shallowest rings go first, since joining one of those often joins all that are inside it.
fn Joiner.join_stranded_rings(edit self) {
  order = @stranded_rings().sorted_by(ring => @arrangement.rings[ring].level)
  for attempt in covering_attempts {
    for ring in order {
      while @is_stranded(ring) and @open_gates(ring, attempt, :one) {}
    }
  }
}

fn Joiner.open_one_gate(edit self, ring: Size, attempts: [Attempt]) {
  for attempt in attempts {
    if @open_gates(ring, attempt, :one) { return }
  }
}

// Whether a ring has yet to be joined to the outline of its part.
fn Joiner.is_stranded(edit self, ring: Size) -> Bool {
  not @gates.joins(ring, @outlines[@arrangement.part_of_ring[ring]])
}

fn Joiner.stranded_rings(edit self) -> List<Size> {
  var stranded = List<Size>()
  for ring in 0..@arrangement.rings.size {
    if @is_stranded(ring) { stranded.push(ring) }
  }

  stranded
}

type HowMany = one | all

// Goes once around a ring, opening gates to the other loops. Returns whether it opened any.
//
// It starts from the ring's first gate, and goes the same way on every level. So each gate lands
// just past the last one. That makes the path wind in one way and out the other, where it would
// otherwise swing back and forth.
fn Joiner.open_gates(edit self, id: Size, attempt: Attempt, how_many: HowMany) -> Bool {
  size = GateSize {
    width: attempt.width * @units_per_spacing,
    reach: attempt.reach * @units_per_spacing,
  }

  ring = @arrangement.rings[id]
  start = @seams[id] else 0
  direction = if ring.is_deeper_on_right() { 1 } else { -1 }
  stride = fitting.width_on(ring, size.width) / 4.0
  var has_opened = false, since_last_try = stride
  for step in 0..ring.points.size {
    if @loops_in_part[@arrangement.part_of_ring[id]] == 1 { break }
    position = (start + direction * step).floor_mod(ring.points.size)
    since_last_try += ring.segment(position).length()
    if since_last_try < stride { continue }
    since_last_try = 0.0
    if @try_place(Place { ring: id, position }, attempt.aim, size) {
      has_opened = true
      if how_many is :one { break }
    }
  }

  has_opened
}

fn Joiner.try_place(edit self, near: Place, aim: Aim, size: GateSize) -> Bool {
  match aim {
    :across(side) => {
      far = fitting.place_across(@arrangement, near, side, size) else return false
      @try_gate(near, far, size)
    }
    :anywhere | :anywhere_unfavored => {
      for far in @arrangement.neighbors_within(near, size.reach) {
        if aim is :anywhere_unfavored and @favored.has(far.ring) { continue }
        if @try_gate(near, far, size) { return true }
      }

      false
    }
  }
}

fn Joiner.try_gate(edit self, near: Place, far: Place, size: GateSize) -> Bool {
  part = @arrangement.part_of_ring[near.ring]
  if @arrangement.part_of_ring[far.ring] != part { return false }
  if @gates.joins(near.ring, far.ring) { return false }

  gate = fitting.fit_gate(@arrangement, near, far, size) else return false
  if not @open(gate) { return false }
  if @seams[far.ring] is none { @seams[far.ring] = far.position }
  true
}

fn Joiner.reopen(edit self, gate: Gate) -> Bool {
  fitting.still_fits(gate, @arrangement)
    and @arrangement.part_of_ring[gate.near.ring] == @arrangement.part_of_ring[gate.far.ring]
    and @open(gate)
}

// Opens a gate that fits among the rings, if it clears the other gates and joins two loops.
fn Joiner.open(edit self, gate: Gate) -> Bool {
  proved require gate.is_on(@arrangement.rings),
    frame_of(gate, @arrangement.rings).bridges_cross_no_ring(@arrangement.rings),
    frame_of(gate, @arrangement.rings).bridges_stay_apart(),
    @arrangement.part_of_ring[gate.near.ring] == @arrangement.part_of_ring[gate.far.ring]

  frame = frame_of(gate, @arrangement.rings)
  if not clears_all(frame, @frames) { return false }
  if @openings is some(openings) and not openings.allow(gate, @arrangement) { return false }

  spec before = @gates.gates
  prove every other in before { frame.stays_apart_from(frame_of(other, @arrangement.rings)) }
  if not @gates.add(gate) { return false }
  proof one_more_is_clear(before, gate, @arrangement.rings)

  @frames.add(frame.bounds(), frame)
  if edit @openings is some(openings) { openings.add(gate, @arrangement) }
  @loops_in_part[@arrangement.part_of_ring[gate.near.ring]] -= 1
  true
}

fn clears_all(frame: Frame, frames: Buckets<Frame>) -> Bool {
  claim every other: Frame {
    if result and frames.holds(other.bounds(), other) { frame.stays_apart_from(other) }
  }

  frames.near(frame.surroundings()).all(other => frame.clears(other))
}

proof fn one_more_is_clear(gates: [Gate], gate: Gate, rings: [Ring]) {
  require are_clear(gates, rings),
    gate.is_on(rings),
    frame_of(gate, rings).bridges_cross_no_ring(rings),
    frame_of(gate, rings).bridges_stay_apart()
  require every other in gates {
    frame_of(gate, rings).stays_apart_from(frame_of(other, rings))
  }

  claim are_clear(gates + [gate], rings)
}
