// Traces the rings that covering adds, around the bare places where pixels are missed.

import ./field { Field }
import ./geometry { Segment }
import ./grid { Grid }
import ./misses { missed_by }
import ./rings { Ring }
import ./target { Target }

// A ring is added only around samples that are this far from every line. It passes half a cell from
// them, which is at most an eighth of a spacing, and so still keeps a third of one away.
const clearance_in_spacings = 0.5

// Returns a ring around each bare place where these rings and bridges miss a pixel.
pub fn around_misses(all: [Ring], bridges: [Segment], target: Target, field: Field) -> List<Ring> {
  claim every ring in result { ring.is_added and rings.keeps_by_depth(ring.points, field) }

  missed = missed_by(all.flat_map(ring => ring.lines()) + bridges, target)
  if missed.is_empty() { return [] }

  // An added ring's depth is enough to keep it away from level 0.
  lines = all.flat_map(ring => if ring.level > 0 { ring.lines() } else { [] }) + bridges

  // Rings are traced between samples, so it's those that have to be clear, and not pixels.
  cells_per_spacing = target.scale.cells_per_spacing()
  coverage = Grid.of_samples(field).coverage_of(lines, clearance_in_spacings * cells_per_spacing)
  is_clear = coverage.bare_pixels((_, _) => true)
  rings.trace_around(missed, field, cells_per_spacing, (x, y) => is_clear[y * field.columns + x])
}
