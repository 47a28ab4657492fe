// Adds rings where the paths would miss pixels, and joins them to the rings that are there.

part proofs/additions

import ./arrangement
import ./field { Field }
import ./fitting { frame_of }
import ./gates as gating { Gate, GateList, loop_of }
import ./geometry { Segment }
import ./joining { Joined }
import ./losses { loses_a_pixel }
import ./misses { missed_by }
import ./patches
import ./rings { Ring }
import ./splicing
import ./strokes
import ./target { Target }

// The traced rings are joined first, just as without covering, and added rings keep clear of those
// gates. So they can't come between two rings that need to be joined.
pub fn cover(take traced: List<Ring>, target: Target, field: Field) -> Joined {
  claim result.is_sound() and result.layout.rings.size >= (old traced).size
  claim only_adds(result.layout.rings, old traced, field)
  claim any joining.join(_, _) returned plain { builds_on(result, plain) }
  claim any arrangement.arrange(_, _) returned layout { identical(layout, result.layout) }

  var joined = joining.join(traced, target.scale.units_per_spacing())
  spec plain = joined
  added = rings_to_add(joined, target, field)
  if added.is_empty() and missed_by(path_lines(joined), target).is_empty() { return joined }

  // The first gates were placed with no regard for the target. So this is worth doing even if it
  // adds no ring, since it moves each gate whose opening leaves a pixel missed.
  var earlier = copy joined.gates.gates
  joined = with_rings(joined, added, target)
  proof appending_only_adds(joined.layout.rings, plain.layout.rings, field)

  // Later rounds only make up for gates that moved, so one that adds no ring is of no use. A ring
  // reaches whatever it was added for, so each round has fewer pixels left to reach.
  while with_cover_restored(joined, earlier, target, field) is some(next) {
    // Each round builds on the first joining, and only adds rings to it.
    invariant joined.is_sound() and builds_on(joined, plain)
    invariant only_adds(joined.layout.rings, old traced, field)

    earlier = joined.gates.gates
    joined = next
  }

  joined
}

// One of the earlier gates may have moved, and been all that reached some pixels. This adds rings
// for those, and returns none if no ring is needed or can be joined.
fn with_cover_restored(joined: Joined, earlier: [Gate], target: Target, field: Field) -> Joined? {
  claim if result is some(next) {
    next.is_sound()
      and builds_on(next, joined)
      and only_adds(next.layout.rings, joined.layout.rings, field)
      and any arrangement.arrange(_, _) returned layout { identical(layout, next.layout) }
  }

  if not has_lost_cover(joined, earlier, target) { return none }
  added = rings_to_add(joined, target, field)
  if added.is_empty() { return none }

  next = with_rings(joined, added, target)
  proof appending_only_adds(next.layout.rings, joined.layout.rings, field)
  if next.layout.rings.size > joined.layout.rings.size { next } else { none }
}

fn path_lines(joined: Joined) -> List<Segment> {
  strokes.all_of(splicing.splice(joined.layout.rings, joined.gates).paths)
}

fn rings_to_add(joined: Joined, target: Target, field: Field) -> List<Ring> {
  bridges = joined.gates.gates.flat_map(gate => frame_of(gate, joined.layout.rings).bridges())
  patches.around_misses(joined.layout.rings, bridges, target, field)
}

// Whether one of the earlier gates is gone, and its bridges reached a pixel that no ring does.
fn has_lost_cover(joined: Joined, earlier: [Gate], target: Target) -> Bool {
  layout = joined.layout
  kept = Set.of(joined.gates.gates)
  earlier.any(
    gate => not kept.has(gate)
      and loses_a_pixel(
        target,
        frame_of(gate, layout.rings).bridges(),
        bounds => layout.places_near(bounds).map(place => layout.segment(place)),
      )
  )
}

// Places the gates again, with these rings added. It leaves out any added ring that can't be joined
// to an earlier one, since it would cost a path.
fn with_rings(joined: Joined, take added: List<Ring>, target: Target) -> Joined {
  claim result.is_sound() and builds_on(result, joined)
  claim every ring in result.layout.rings[joined.layout.rings.size..] {
    rings.is_among(ring, old added)
  }

  claim any arrangement.arrange(_, _) returned layout { identical(layout, result.layout) }

  (earlier, units_per_spacing) = (joined.layout.rings, target.scale.units_per_spacing())
  loop {
    layout = arrangement.arrange(copy earlier + added, units_per_spacing)
    var gates = joining.place_more_gates(layout, units_per_spacing, joined.gates.gates, target)
    kept = joined_to_earlier(added, earlier.size, edit gates)
    if kept.size == added.size {
      next = Joined { layout, gates }
      proof no_loop_is_new(next, joined)
      return next
    }

    added = kept
  }
}

// The added rings are numbered after the earlier ones.
fn joined_to_earlier(added: [Ring], earlier_count: Size, edit gates: GateList) -> List<Ring> {
  claim gates.gates == (old gates).gates
  claim every ring in result { rings.is_among(ring, added) }
  claim if result.size == added.size {
    every id in earlier_count..earlier_count + added.size {
      loop_of(gates.gates, id) < earlier_count
    }
  }

  var kept = List<Ring>()
  for at, ring in added {
    invariant if kept.size == at {
      every id in earlier_count..earlier_count + at { loop_of(gates.gates, id) < earlier_count }
    }

    if gates.first_of_loop(earlier_count + at) < earlier_count { kept.push(ring) }
  }

  kept
}
