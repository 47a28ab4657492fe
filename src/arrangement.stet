// Knows which part each ring belongs to, and which ring lies next to it at any place.

import ./buckets { Buckets }
import ./geometry { Bounds, Segment, units_per_cell }
import ./rings { Ring }

// One segment of one ring.
pub data Place { ring: Size, position: Size }

// A part is a connected area that's more than half a spacing from the edge. The parts are numbered
// in the order of their first rings.
pub type Arrangement {
  pub readonly rings: List<Ring>,
  pub readonly part_of_ring: List<Size>,
  pub readonly part_count: Size,
  places: Buckets<Place>,
}
  claim @part_of_ring.size == @rings.size
  // Every segment can be found by where it is.
  claim every id in 0..@rings.size { holds_up_to(@places, @rings[id], id, @rings[id].points.size) }

spec fn holds_up_to(places: Buckets<Place>, ring: Ring, id: Size, end: Size) -> Bool {
  every position in 0..end {
    places.holds(ring.segment(position).bounds(), Place { ring: id, position })
  }
}

pub fn arrange(take rings: List<Ring>, units_per_spacing: Int) -> Arrangement {
  claim identical(result.rings, old rings)

  var places = Buckets<Place>.new(units_per_spacing)
  for id, ring in rings {
    for position in 0..ring.points.size {
      invariant every done in 0..id {
        holds_up_to(places, rings[done], done, rings[done].points.size)
      }

      invariant holds_up_to(places, ring, id, position)

      places.add(ring.segment(position).bounds(), Place { ring: id, position })
    }
  }

  (part_of_ring, part_count) = number_parts(rings)
  Arrangement { rings, part_of_ring, part_count, places }
}

pub fn Arrangement.segment(self, place: Place) -> Segment {
  @rings[place.ring].segment(place.position)
}

// Returns every place whose segment overlaps the bounds, and some others nearby.
pub fn Arrangement.places_near(self, bounds: Bounds) -> List<Place> {
  claim every id, ring in @rings {
    every position in 0..ring.points.size {
      if ring.segment(position).bounds().shares_a_point_with(bounds) {
        result.has(Place { ring: id, position })
      }
    }
  }

  @places.near(bounds)
}

// Looks along a line of sight that starts on a ring, and returns where it first meets another.
pub fn Arrangement.neighbor_along(self, ring: Size, sight: Segment) -> Place? {
  var nearest: Place? = none, least_distance = F64.infinity()
  for place in @places_near(sight.bounds()) {
    if place.ring == ring { continue }
    segment = @segment(place)
    if not sight.touches(segment) { continue }
    distance = sight.from.distance_to(segment.from.halfway_to(segment.to))
    if distance < least_distance { (nearest, least_distance) = (place, distance) }
  }

  nearest
}

// The places on other rings that are within a distance of this one, nearest first.
pub fn Arrangement.neighbors_within(self, place: Place, distance: F64) -> List<Place> {
  segment = @segment(place)
  var found = Map<Place, F64>()
  margin = distance.ceil().to_int() else panic("a distance within the mask fits")
  for other in @places_near(segment.bounds().grown_by(margin)) {
    if other.ring == place.ring { continue }
    apart = segment.distance_to(@segment(other))
    if apart <= distance { found[other] = apart }
  }

  found.entry_list().sorted_by(entry => entry.value).map(entry => entry.key)
}

// Where a ring crosses a row of samples.
data RowCrossing { x: Int, y: Int, ring: Size }

// Reads each row from the left. A ring of level 0 leads into a part or out of it, and every ring
// that's met in between belongs to that part. A ring around a hole is first met on the way out, so
// a new one that leads in is the outline of a new part.
fn number_parts(rings: [Ring]) -> (List<Size>, Size) {
  claim result.0.size == rings.size

  var parts: List<Size?> = List.filled(rings.size, none), count: Size = 0, inside: Size? = none
  for crossing in row_crossings(rings) {
    if inside is some(part) {
      parts[crossing.ring] = part
      if rings[crossing.ring].level == 0 { inside = none }
    } else {
      if parts[crossing.ring] is none {
        parts[crossing.ring] = count
        count += 1
      }

      inside = parts[crossing.ring]
    }
  }

  (parts.map(part => part else panic("every ring crosses a row")), count)
}

// In reading order.
fn row_crossings(rings: [Ring]) -> List<RowCrossing> {
  var crossings = List<RowCrossing>()
  for id, ring in rings {
    for point in ring.points {
      if point.y % units_per_cell == 0 {
        crossings.push(RowCrossing { x: point.x, y: point.y, ring: id })
      }
    }
  }

  crossings.sort_by_int(crossing => crossing.x)
  crossings.sort_by_int(crossing => crossing.y)
  crossings
}
