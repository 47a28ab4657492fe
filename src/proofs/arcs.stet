// Why the arcs cover each ring exactly once, and lead on to each other one to one.

part of cutting

proof fn arcs_cover_rings(cut: Cut, rings: [Ring]) {
  require cut.is_of(rings)

  claim cut.covers(rings)

  prove every id, ring in rings {
    every position in 0..ring.points.size {
      cut.covers_once(Place { ring: id, position }, ring.points.size)
    }
  } by {
    arcs_cover_place(cut, rings, Place { ring: id, position })
  }
}

proof fn arcs_cover_place(cut: Cut, rings: [Ring], place: Place) {
  require cut.is_of(rings), place.ring < rings.size, place.position < rings[place.ring].points.size

  spec size = rings[place.ring].points.size

  claim cut.covers_once(place, size)

  prove every arc in cut.arcs {
    if arc.ring == place.ring { cut.reaches(place, size) }
  } by {
    if arc.ends is some(ends) { place_is_reached(cut, rings, place, ends.after) }
  }
}

spec fn Cut.reaches(self, place: Place, ring_size: Int) -> Bool {
  (any arc in @arcs { arc.has(place, ring_size) }) or any gap in @gaps { gap.takes_out(place) }
}

// Going forward from any gap of a ring, by arcs and gaps in turn, comes to each of its points.
proof fn place_is_reached(cut: Cut, rings: [Ring], place: Place, number: Size) {
  require cut.is_of(rings), number < cut.gaps.size, cut.gaps[number].ring == place.ring
  require place.position < cut.gaps[number].ring_size
  decreases steps_between(cut.gaps[number].last(), place.position, cut.gaps[number].ring_size)

  claim cut.reaches(place, cut.gaps[number].ring_size)

  spec arc = cut.arcs[cut.arc_after[number]]
  if arc.ends is some(ends) {
    if not arc.has(place, cut.gaps[number].ring_size)
        and not cut.gaps[ends.before].takes_out(place) {
      place_is_reached(cut, rings, place, ends.before)
    }
  }
}

pub proof fn arcs_lead_on_one_to_one(cut: Cut, rings: [Ring], id: Int, other: Int) {
  require cut.is_of(rings),
    cut.gaps.size % 2 == 0,
    0 <= id < cut.arcs.size,
    0 <= other < cut.arcs.size

  claim 0 <= cut.next_arc(id) < cut.arcs.size
  claim id == other or cut.next_arc(id) != cut.next_arc(other)
}
