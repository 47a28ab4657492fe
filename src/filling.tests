// No mask is known that leaves a ring without a gate, so these tests start from rings.

import ../tests/checks
import ./figures { ring_through, scale_at, spots }
import ./geometry { units_per_cell }
import ./mask { Mask }
import ./shapes

// The later stages of a fill, at a spacing of 4.
fn fill_from(traced: [Ring], mask: Mask) -> Fill {
  job = Job { mask, scale: scale_at(4.0) }
  joined = joining.join(traced, job.scale.units_per_spacing())
  spliced = splicing.splice(joined.layout.rings, joined.gates)
  report.drawn(joined, spliced, spliced.paths, job)
}

test "as a last resort, a narrow gate reaches across three spacings" {
  mask = shapes.rectangle(40, 40)
  var traced = rings.trace_all(field.measure(mask, 2), 8.0)
  traced.retain(ring => ring.level is 0 | 3)
  expect fill_from(traced, mask).paths.size == 1
}

test "rings that no gate can reach get a path of their own, after the parts that are met sooner" {
  mask = Mask.new(70, 50, (x, y) => x < 50 or (x >= 60 and y < 10))
  var traced = rings.trace_all(field.measure(mask, 2), 8.0)
  traced.retain(ring => ring.level is not 1..=3)

  filled = fill_from(traced, mask)
  expect filled.rings.map(ring => (ring.depth, ring.path))
    == [(2.0, 0), (2.0, 1), (18.0, 2), (22.0, 2)]
  expect filled.paths.map(path => path.part) == [0, 1, 0]
  expect checks.drawing_rules(filled, mask, 4.0) succeeds
}

test "a ring gets a path of its own if every gate to it would crowd another" {
  mask = shapes.rectangle(20, 20)

  // Only the corners with an even y are on a row of samples.
  half_cell = units_per_cell / 2

  // A gate takes two points of a ring, so the diamond has room for two, and a triangle for one.
  diamond = ring_through(0, spots([(4, 20), (30, 1), (56, 20), (30, 39)], half_cell))
  triangles =
    [14, 26, 38].map(x => ring_through(1, spots([(x, 20), (x + 8, 20), (x + 4, 17)], half_cell)))
  for triangle in triangles { expect fill_from([diamond, triangle], mask).paths.size == 1 }

  filled = fill_from([diamond] + triangles, mask)
  expect filled.paths.map(path => path.part) == [0, 0]
  expect checks.drawing_rules(filled, mask, 4.0) succeeds
}
