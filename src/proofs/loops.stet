// What follows from each gate joining two separate loops.

part of gates

// A gate's two rings are in one loop.
pub proof fn gate_joins_its_rings(gates: [Gate], id: Int) {
  require 0 <= id < gates.size

  claim loop_of(gates, gates[id].near.ring) == loop_of(gates, gates[id].far.ring)
  claim if join_separate_loops(gates) { gates[id].near.ring != gates[id].far.ring }

  if id < gates.size - 1 { gate_joins_its_rings(gates[..gates.size - 1], id) }
}

// Whatever is the same on both sides of every gate is the same all through a loop.
pub proof fn loop_shares_label(gates: [Gate], labels: [Size], ring: Int) {
  require 0 <= ring < labels.size
  require every gate in gates {
    gate.near.ring < labels.size
      and gate.far.ring < labels.size
      and labels[gate.near.ring] == labels[gate.far.ring]
  }

  claim 0 <= loop_of(gates, ring) < labels.size and labels[loop_of(gates, ring)] == labels[ring]

  if gates.last() is some(last) {
    spec earlier = gates[..gates.size - 1]
    loop_shares_label(earlier, labels, ring)
    loop_shares_label(earlier, labels, last.near.ring)
    loop_shares_label(earlier, labels, last.far.ring)
  }
}

// Puts the rings on two sides of one gate. At first its far loop is beyond it. Each later gate
// turns its own far loop over if it has to, so that both of its rings are on the same side.
pub spec fn is_beyond(gates: [Gate], id: Int, ring: Int) -> Bool {
  last = gates.last() else return false
  earlier = gates[..gates.size - 1]
  is_in_far_loop = loop_of(earlier, ring) == loop_of(earlier, last.far.ring)
  if id >= earlier.size { return is_in_far_loop }
  is_turned = is_beyond(earlier, id, last.near.ring) != is_beyond(earlier, id, last.far.ring)
  is_beyond(earlier, id, ring) != (is_in_far_loop and is_turned)
}

// A gate is the only way between its two sides.
pub proof fn no_other_gate_leads_beyond(gates: [Gate], id: Int, other: Int) {
  require join_separate_loops(gates), 0 <= id < gates.size, 0 <= other < gates.size

  spec (near, far) = (gates[other].near.ring, gates[other].far.ring)

  claim (is_beyond(gates, id, near) != is_beyond(gates, id, far)) == (other == id)

  spec earlier = gates[..gates.size - 1]
  if other < earlier.size {
    gate_joins_its_rings(earlier, other)
    if id < earlier.size { no_other_gate_leads_beyond(earlier, id, other) }
  }
}

// A loop's name is one of its own rings.
pub proof fn loop_has_its_name(gates: [Gate], ring: Int) {
  require ring >= 0

  claim 0 <= loop_of(gates, ring) <= ring
  claim loop_of(gates, loop_of(gates, ring)) == loop_of(gates, ring)

  if gates.last() is some(last) {
    spec earlier = gates[..gates.size - 1]
    loop_has_its_name(earlier, ring)
    loop_has_its_name(earlier, last.near.ring)
    loop_has_its_name(earlier, last.far.ring)
  }
}

// If each earlier gate's two rings are still joined, so is all of each earlier loop.
pub proof fn loop_stays_whole(gates: [Gate], earlier: [Gate], ring: Int) {
  require join_as_much(gates, earlier)

  claim loop_of(gates, loop_of(earlier, ring)) == loop_of(gates, ring)

  if earlier.last() is some(last) {
    spec rest = earlier[..earlier.size - 1]
    loop_stays_whole(gates, rest, ring)
    loop_stays_whole(gates, rest, last.near.ring)
    loop_stays_whole(gates, rest, last.far.ring)
  }
}
