// Cuts the rings at their gates into arcs, and finds which arc each one leads on to.

part proofs/arcs

import ./arrangement { Place }
import ./gates { Gap, Gate, GateList, gate_joins_its_rings }
import ./rings { Ring }

// The numbers of the gaps that an arc comes after and before.
pub data Ends { after: Size, before: Size }

// The points of a ring from one gap to the next. A ring with no gap is one arc, which has no ends.
pub data Arc { ring: Size, first: Size, size: Size, ends: Ends? }

// `arc_after` has the arc that starts at each gap.
pub data Cut { gaps: List<Gap>, arcs: List<Arc>, arc_after: List<Size> }

internal fn cut(rings: [Ring], gates: GateList) -> Cut {
  proved require every gate in gates.gates { gate.is_on(rings) }

  claim are_gaps_of(result.gaps, gates.gates) and result.is_of(rings)
  claim result.covers(rings)

  gaps = gaps_of(gates, rings)
  by_ring = gaps_by_ring(gaps, rings.size)
  var cut = Cut { gaps, arcs: [], arc_after: List.filled(gaps.size, Size(0)) }
  for id in 0..rings.size { cut.add_ring(id, rings, by_ring[id]) }

  proof arcs_cover_rings(cut, rings)
  cut
}

// For each arc, the one that a bridge leads to from its end. A whole ring leads back to itself.
pub fn Cut.next_arcs(self) -> List<Size> {
  claim result.size == @arcs.size and every id, next in result { next == @next_arc(id) }

  List.filled_by(@arcs.size, id => {
    if @arcs[id].ends is some(ends) { @arc_after[other_gap(ends.before)] } else { id }
  })
}

pub spec fn Cut.next_arc(self, id: Int) -> Int {
  if @arcs.get(id)?.ends is some(ends) { @arc_after.get(other_gap(ends.before)) else 0 } else { id }
}

// The gap on the other side of the same gate.
pub fn other_gap(number: Size) -> Int {
  if number % 2 == 0 { number + 1 } else { number - 1 }
}

// Each point of a ring is in exactly one arc, unless it's between the ends of a gap.
pub spec fn Cut.covers(self, rings: [Ring]) -> Bool {
  every id, ring in rings {
    every position in 0..ring.points.size {
      @covers_once(Place { ring: id, position }, ring.points.size)
    }
  }
}

spec fn Cut.covers_once(self, place: Place, ring_size: Int) -> Bool {
  (any arc in @arcs { arc.has(place, ring_size) }) != (any gap in @gaps { gap.takes_out(place) })
    and every j, arc in @arcs {
      every i in 0..j {
        not (@arcs[i].has(place, ring_size) and arc.has(place, ring_size))
      }
    }
}

spec fn Arc.has(self, place: Place, ring_size: Int) -> Bool {
  place.ring == @ring and steps_between(@first, place.position, ring_size) < @size
}

pub spec fn Cut.is_of(self, rings: [Ring]) -> Bool {
  are_apart(@gaps, rings) and @is_done_before(rings.size, rings)
}

// Gate g's gaps are numbered 2g and 2g + 1.
pub spec fn are_gaps_of(gaps: [Gap], gates: [Gate]) -> Bool {
  gaps.size == 2 * gates.size and every number, gap in gaps {
    gap == if number % 2 == 0 { gates[number / 2].near } else { gates[number / 2].far }
  }
}

// The gaps are on the rings, and none starts within another.
spec fn are_apart(gaps: [Gap], rings: [Ring]) -> Bool {
  (every gap in gaps { gap.is_on(rings) }) and every i, gap in gaps {
    every j, other in gaps {
      i == j or not gap.has(Place { ring: other.ring, position: other.first })
    }
  }
}

fn gaps_of(gates: GateList, rings: [Ring]) -> List<Gap> {
  proved require every gate in gates.gates { gate.is_on(rings) }

  claim are_gaps_of(result, gates.gates) and are_apart(result, rings)

  prove every id, gate in gates.gates { gate.near.ring != gate.far.ring } by {
    gate_joins_its_rings(gates.gates, id)
  }

  List.filled_by(2 * gates.gates.size, number => if number % 2 == 0 {
    gates.gates[number / 2].near
  } else {
    gates.gates[number / 2].far
  })
}

// The numbers are those of all the gaps in one ring, each once, in the order of their first points.
spec fn lists_ring(numbers: [Size], ring: Int, gaps: [Gap]) -> Bool {
  (every number in numbers { number < gaps.size and gaps[number].ring == ring })
    and (every number, gap in gaps {
      if gap.ring == ring { numbers.has(number) }
    })
    and every j in 0..numbers.size {
      every i in 0..j {
        numbers[i] != numbers[j] and gaps[numbers[i]].first <= gaps[numbers[j]].first
      }
    }
}

fn gaps_by_ring(gaps: [Gap], ring_count: Size) -> List<List<Size>> {
  claim result.size == ring_count
    and every ring, numbers in result { lists_ring(numbers, ring, gaps) }

  var by_ring = List.filled(ring_count, List<Size>())
  for number, gap in gaps {
    invariant every ring, numbers in by_ring { lists_in_turn(numbers, ring, gaps, number) }

    by_ring[gap.ring].push(number)
  }

  List.filled_by(ring_count, ring => in_order(by_ring[ring], ring, gaps))
}

spec fn lists_in_turn(numbers: [Size], ring: Int, gaps: [Gap], end: Int) -> Bool {
  (every number in numbers {
    number < end and number < gaps.size and gaps[number].ring == ring
  })
    and (every number, gap in gaps {
      if number < end and gap.ring == ring { numbers.has(number) }
    })
    and every j in 0..numbers.size {
      every i in 0..j { numbers[i] != numbers[j] }
    }
}

fn in_order(numbers: [Size], ring: Int, gaps: [Gap]) -> List<Size> {
  claim if lists_in_turn(numbers, ring, gaps, gaps.size) { lists_ring(result, ring, gaps) }

  numbers.sorted_by(number => gaps[number].first)
}

// How far it is forward around a ring of this size.
pub spec fn steps_between(from: Int, to: Int, size: Int) -> Int {
  if from <= to { to - from } else { to - from + size }
}

// Going forward from one gap, no gap starts before the other one does.
spec fn is_followed_by(gap: Gap, following: Gap, gaps: [Gap]) -> Bool {
  gap.ring == following.ring and every other in gaps {
    if other.ring == gap.ring {
      if gap.first < following.first {
        other.first <= gap.first or following.first <= other.first
      } else {
        following.first <= other.first <= gap.first
      }
    }
  }
}

pub spec fn Arc.is_cut_from(self, rings: [Ring], gaps: [Gap]) -> Bool {
  if @ring >= rings.size { return false }
  ring_size = rings[@ring].points.size
  Ends { after, before } = @ends
    else return @first == 0 and @size == ring_size and every gap in gaps { gap.ring != @ring }
  after < gaps.size
    and before < gaps.size
    and gaps[after].ring == @ring
    and is_followed_by(gaps[after], gaps[before], gaps)
    and @first == gaps[after].last()
    and @size == steps_between(@first, gaps[before].first, ring_size) + 1
}

// The rings before `end` have all their arcs, each once, and there are no others.
spec fn Cut.is_done_before(self, end: Int, rings: [Ring]) -> Bool {
  @arc_after.size == @gaps.size
    and (every arc in @arcs { arc.ring < end and arc.is_cut_from(rings, @gaps) })
    and (every ring in 0..end {
      any arc in @arcs { arc.ring == ring }
    })
    and (every id, arc in @arcs {
      if arc.ends is some(ends) { @arc_after.get(ends.after) == id }
    })
    and (every number, gap in @gaps {
      if gap.ring < end { @arcs.get(@arc_after[number])?.ends?.after == number }
    })
    and every j, arc in @arcs {
      every i in 0..j { @arcs[i].ring != arc.ring or arc.ends is not none }
    }
}

fn Cut.add_ring(edit self, id: Size, rings: [Ring], numbers: [Size]) {
  proved require id < rings.size,
    are_apart(@gaps, rings),
    lists_ring(numbers, id, @gaps),
    @is_done_before(id, rings)

  claim @gaps == old @gaps and @is_done_before(id + 1, rings)

  ring_size = rings[id].points.size
  if numbers.is_empty() {
    @arcs.push(Arc { ring: id, first: 0, size: ring_size, ends: none })
    return
  }

  start = @arcs.size
  for at, number in numbers {
    invariant every i in 0..at { @arc_after[numbers[i]] == start + i }
    invariant every other, gap in @gaps {
      gap.ring == id or @arc_after[other] == (old @arc_after)[other]
    }

    @arc_after[number] = start + at
  }

  @arcs.append(arcs_between(numbers, id, @gaps, rings))
  prove @arcs[start].ring == id
}

// The arcs from each of a ring's gaps to the next.
fn arcs_between(numbers: [Size], ring: Size, gaps: [Gap], rings: [Ring]) -> List<Arc> {
  proved require are_apart(gaps, rings), lists_ring(numbers, ring, gaps)

  claim result.size == numbers.size
  claim every at, arc in result {
    arc.ring == ring and arc.ends?.after == numbers[at] and arc.is_cut_from(rings, gaps)
  }

  var arcs = List<Arc>()
  for at, after in numbers {
    before = numbers[if at + 1 < numbers.size { at + 1 } else { 0 }]
    first = gaps[after].last()
    steps = gaps[before].first - first
    size = if steps >= 0 { steps + 1 } else { steps + 1 + rings[ring].points.size }
    arcs.push(Arc { ring, first, size, ends: Ends { after, before } })
  }

  arcs
}
