// Why the arcs cover each ring exactly once, and lead on to each other one to one.

part of cutting

proof fn arcs_cover_rings(cut: Cut, rings: [Ring]) {
  require cut.is_of(rings)

  claim cut.covers(rings)

  prove every id, ring in rings {
    every position in 0..ring.points.size {
      cut.covers_once(Place { ring: id, position }, ring.points.size)
    }
  } by {
    arcs_cover_place(cut, rings, Place { ring: id, position })
  }
}

proof fn arcs_cover_place(cut: Cut, rings: [Ring], place: Place) {
  require cut.is_of(rings), place.ring < rings.size, place.position < rings[place.ring].points.size

  spec size = rings[place.ring].points.size

  claim cut.covers_once(place, size)

  prove every arc in cut.arcs {
    if arc.ring == place.ring { cut.reaches(place, size) }
  } by {
    if arc.ends is some(ends) { place_is_reached(cut, rings, place, ends.after) }
  }

  prove every arc in cut.arcs {
    every number, gap in cut.gaps { not (arc.has(place, size) and gap.takes_out(place)) }
  } by {
    arc_avoids_gap(arc, number, cut.gaps, rings, place)
  }

  prove every j, arc in cut.arcs {
    every i in 0..j { not (cut.arcs[i].has(place, size) and arc.has(place, size)) }
  } by {
    arcs_are_apart(cut.arcs[i], arc, cut.gaps, rings, place)
  }
}

spec fn Cut.reaches(self, place: Place, ring_size: Int) -> Bool {
  (any arc in @arcs { arc.has(place, ring_size) }) or any gap in @gaps { gap.takes_out(place) }
}

// Going forward from any gap of a ring, by arcs and gaps in turn, comes to each of its points.
proof fn place_is_reached(cut: Cut, rings: [Ring], place: Place, number: Size) {
  require cut.is_of(rings), number < cut.gaps.size, cut.gaps[number].ring == place.ring
  require place.position < cut.gaps[number].ring_size
  decreases steps_between(cut.gaps[number].last(), place.position, cut.gaps[number].ring_size)

  claim cut.reaches(place, cut.gaps[number].ring_size)

  spec arc = cut.arcs[cut.arc_after[number]]
  prove arc.is_cut_from(rings, cut.gaps)
  if arc.ends is some(ends) {
    if not arc.has(place, cut.gaps[number].ring_size)
        and not cut.gaps[ends.before].takes_out(place) {
      place_is_reached(cut, rings, place, ends.before)
    }
  }
}

proof fn arc_avoids_gap(arc: Arc, number: Size, gaps: [Gap], rings: [Ring], place: Place) {
  require are_apart(gaps, rings), arc.is_cut_from(rings, gaps), number < gaps.size

  claim not (arc.has(place, rings[arc.ring].points.size) and gaps[number].takes_out(place))
}

proof fn arcs_are_apart(arc: Arc, other: Arc, gaps: [Gap], rings: [Ring], place: Place) {
  require are_apart(gaps, rings), arc.is_cut_from(rings, gaps), other.is_cut_from(rings, gaps)
  require place.ring < rings.size, place.position < rings[place.ring].points.size

  spec size = rings[place.ring].points.size

  claim if arc.has(place, size) and other.has(place, size) { arc.ends?.after == other.ends?.after }
}

pub proof fn arcs_lead_on_one_to_one(cut: Cut, rings: [Ring], id: Int, other: Int) {
  require cut.is_of(rings),
    cut.gaps.size % 2 == 0,
    0 <= id < cut.arcs.size,
    0 <= other < cut.arcs.size

  claim 0 <= cut.next_arc(id) < cut.arcs.size
  claim id == other or cut.next_arc(id) != cut.next_arc(other)

  prove cut.arcs[id].is_cut_from(rings, cut.gaps) and cut.arcs[other].is_cut_from(rings, cut.gaps)

  if cut.arcs[id].ends is some(ends) and cut.arcs[other].ends is some(other_ends) {
    prove if ends.before == other_ends.before { ends.after == other_ends.after }
  }
}
