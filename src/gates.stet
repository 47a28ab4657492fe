// Gates, and the list that only takes those that can all be spliced.

part proofs/loops

import graph { UnionFind }
import ./arrangement { Place }
import ./rings { Ring }

// The stretch of a ring that a gate takes out. It runs forward from the point at `first`, and may
// go on past the ring's last point to its first.
pub data Gap { ring: Size, ring_size: Size, first: Size, steps: Size }
  where first < ring_size and 1 <= steps < ring_size

// A gap in each of two rings. Two bridges replace them, from the first point of each gap to the
// last point of the other.
pub data Gate { near: Gap, far: Gap }

pub fn Gap.last(self) -> Size { @position_after(@steps) }

fn Gap.position_after(self, steps: Size) -> Size {
  if @first + steps < @ring_size { @first + steps } else { @first + steps - @ring_size }
}

pub fn Gap.is_on(self, rings: [Ring]) -> Bool {
  @ring < rings.size and rings[@ring].points.size == @ring_size
}

pub fn Gate.is_on(self, rings: [Ring]) -> Bool { @near.is_on(rings) and @far.is_on(rings) }

// Whether the point at a place is in the gap, or is one of its ends.
pub spec fn Gap.has(self, place: Place) -> Bool {
  place.ring == @ring
    and place.position < @ring_size
    and (@first <= place.position <= @first + @steps
      or place.position + @ring_size <= @first + @steps)
}

// A gap's two ends are still drawn.
pub spec fn Gap.takes_out(self, place: Place) -> Bool {
  @has(place) and place.position != @first and place.position != @last()
}

spec fn Gate.has(self, place: Place) -> Bool { @near.has(place) or @far.has(place) }

fn Gap.places(self) -> List<Place> {
  claim every place: Place { result.has(place) == @has(place) }

  List.filled_by(@steps + 1, step => Place { ring: @ring, position: @position_after(step) })
}

// The lowest ring that the gates join this one to, which names their loop.
pub spec fn loop_of(gates: [Gate], ring: Int) -> Int {
  last = gates.last() else return ring
  earlier = gates[..gates.size - 1]
  (near, far) = (loop_of(earlier, last.near.ring), loop_of(earlier, last.far.ring))
  own = loop_of(earlier, ring)
  if own == near or own == far { min(near, far) } else { own }
}

// Whatever the earlier gates joined is still joined.
pub spec fn join_as_much(gates: [Gate], earlier: [Gate]) -> Bool {
  every gate in earlier {
    loop_of(gates, gate.near.ring) == loop_of(gates, gate.far.ring)
  }
}

// Each gate joins two loops that were separate until then.
pub spec fn join_separate_loops(gates: [Gate]) -> Bool {
  last = gates.last() else return true
  earlier = gates[..gates.size - 1]
  join_separate_loops(earlier)
    and loop_of(earlier, last.near.ring) != loop_of(earlier, last.far.ring)
}

pub type GateList { pub readonly gates: List<Gate>, taken: Set<Place>, loops: UnionFind }
  // No two gates share any point of a ring.
  claim every j in 0..@gates.size {
    every i in 0..j {
      every place: Place { not (@gates[i].has(place) and @gates[j].has(place)) }
    }
  }
  // No two rings are joined by more than one route.
  claim join_separate_loops(@gates)
  claim every place: Place {
    @taken.has(place) == any gate in @gates { gate.has(place) }
  }
  claim every ring: Size { @loops.smallest_in_set(ring) == loop_of(@gates, ring) }

pub fn GateList.new() -> GateList {
  claim result.gates.is_empty()

  GateList { gates: [], taken: Set(), loops: UnionFind.new() }
}

// Whether two rings are already in one loop. It edits only to make the next lookup shorter.
pub fn GateList.joins(edit self, ring: Size, other: Size) -> Bool {
  claim result == (loop_of(@gates, ring) == loop_of(@gates, other))
  claim @gates == old @gates

  @loops.find(ring) == @loops.find(other)
}

// The other gates whose two rings aren't in one loop here.
pub fn GateList.not_joined(edit self, others: [Gate]) -> List<Gate> {
  claim if result.is_empty() { join_as_much(@gates, others) }
  claim @gates == old @gates

  var found = List<Gate>()
  for gate in others {
    if not @joins(gate.near.ring, gate.far.ring) { found.push(gate) }
  }

  found
}

// The lowest ring in this one's loop.
pub fn GateList.first_of_loop(edit self, ring: Size) -> Size {
  claim result == loop_of(@gates, ring)
  claim @gates == old @gates

  @loops.find(ring)
}

// Adds a gate and returns true, unless its rings are already in one loop, or it shares a point of a
// ring with a gate that's already there.
pub fn GateList.add(edit self, gate: Gate) -> Bool {
  spec is_new = loop_of(old @gates, gate.near.ring) != loop_of(old @gates, gate.far.ring)

  claim result
    == (is_new and every place: Place {
      not (gate.has(place) and any other in old @gates { other.has(place) })
    })

  claim @gates == if result { old @gates + [gate] } else { old @gates }

  places = gate.near.places() + gate.far.places()
  if places.any(place => @taken.has(place)) { return false }
  if not @loops.union(gate.near.ring, gate.far.ring) { return false }
  @taken.extend(places)
  @gates.push(gate)
  true
}
