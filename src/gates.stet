// Gates, and the list that keeps them clear of each other.

import ./arrangement { Place }
import ./rings { Ring }

// The stretch of a ring that a gate takes out. It runs forward from the point at `first`, and may
// go on past the ring's last point to its first.
pub data Gap { ring: Size, ring_size: Size, first: Size, steps: Size }
  where first < ring_size and 1 <= steps < ring_size

// A gap in each of two rings. Two bridges replace them, from the first point of each gap to the
// last point of the other.
pub data Gate { near: Gap, far: Gap }

pub fn Gap.last(self) -> Size { @position_after(@steps) }

fn Gap.position_after(self, steps: Size) -> Size {
  if @first + steps < @ring_size { @first + steps } else { @first + steps - @ring_size }
}

pub spec fn Gap.is_on(self, rings: [Ring]) -> Bool {
  @ring < rings.size and rings[@ring].points.size == @ring_size
}

pub spec fn Gate.is_on(self, rings: [Ring]) -> Bool { @near.is_on(rings) and @far.is_on(rings) }

// Whether the point at a place is in the gap, or is one of its ends.
spec fn Gap.has(self, place: Place) -> Bool {
  place.ring == @ring
    and place.position < @ring_size
    and (@first <= place.position <= @first + @steps
      or place.position + @ring_size <= @first + @steps)
}

spec fn Gate.has(self, place: Place) -> Bool { @near.has(place) or @far.has(place) }

fn Gap.places(self) -> List<Place> {
  claim every place: Place { result.has(place) == @has(place) }

  List.filled_by(@steps + 1, step => Place { ring: @ring, position: @position_after(step) })
}

pub type GateList { pub readonly gates: List<Gate>, taken: Set<Place> }
  // No two gates share any point of a ring.
  claim every j in 0..@gates.size {
    every i in 0..j {
      every place: Place { not (@gates[i].has(place) and @gates[j].has(place)) }
    }
  }
  claim every place: Place {
    @taken.has(place) == any gate in @gates { gate.has(place) }
  }

pub fn GateList.new() -> GateList { GateList { gates: [], taken: Set() } }

// Adds a gate and returns true, unless it shares a point of a ring with one that's already there.
pub fn GateList.add(edit self, gate: Gate) -> Bool {
  claim result == every place: Place {
    not (gate.has(place) and any other in old @gates { other.has(place) })
  }

  claim @gates == if result { old @gates + [gate] } else { old @gates }

  places = gate.near.places() + gate.far.places()
  if places.any(place => @taken.has(place)) { return false }
  @taken.extend(places)
  @gates.push(gate)
  true
}
