// Keeps track of what gates take out of the rings, to tell whether one more would leave a pixel
// missed.

import ./arrangement { Arrangement, Place }
import ./buckets { Buckets }
import ./fitting { frame_of }
import ./gates { Gate }
import ./geometry { Segment }
import ./losses { loses_a_pixel }
import ./target { Target }

pub type Openings {
  target: read Target,
  fixed: Set<Gate>,
  taken_out: Set<Place>,
  bridges: Buckets<Segment>,
}

// The fixed gates are allowed whatever they leave missed.
pub fn Openings.new(target: Target, units_per_spacing: Int, fixed: [Gate]) -> Openings {
  Openings {
    target,
    fixed: Set.of(fixed),
    taken_out: Set(),
    bridges: Buckets.new(2 * units_per_spacing),
  }
}

pub fn Openings.add(edit self, gate: Gate, arrangement: Arrangement) {
  @taken_out.extend(places_in(gate))
  for bridge in frame_of(gate, arrangement.rings).bridges() {
    @bridges.add(bridge.bounds(), bridge)
  }
}

// Whether every pixel that the gate's gaps now reach would still be reached by some other line.
pub fn Openings.allow(self, gate: Gate, arrangement: Arrangement) -> Bool {
  if @fixed.has(gate) { return true }
  gaps = Set.of(places_in(gate))
  not loses_a_pixel(@target, gaps.map(place => arrangement.segment(place)), bounds => {
    var lines = @bridges.near(bounds)
    lines.extend(frame_of(gate, arrangement.rings).bridges())
    for place in arrangement.places_near(bounds) {
      line = arrangement.segment(place)
      if line.bounds().overlaps(bounds) and not gaps.has(place) and not @taken_out.has(place) {
        lines.push(line)
      }
    }

    lines
  })
}

// The segments that a gate takes out.
fn places_in(gate: Gate) -> List<Place> {
  [gate.near, gate.far].flat_map(gap => List.filled_by(gap.steps, step => Place {
    ring: gap.ring,
    position: (gap.first + step) % gap.ring_size,
  }))
}
