import random
import ./arrangement
import ./field
import ./figures { ring_through, scale_at, spots }
import ./geometry { Spot, units_per_cell }
import ./mask { Mask }
import ./rings
import ./shapes

const units_per_spacing = 4 * units_per_cell

fn joined_rings(mask: Mask) -> List<(Size, Size)> {
  gates = place_gates(arrangement.arranged(mask), units_per_spacing).gates
  gates.map(gate => (gate.near.ring, gate.far.ring))
}

test "each ring opens onto the one around it" {
  expect joined_rings(shapes.rectangle(32, 32)) == [(3, 2), (2, 1), (1, 0)]
}

test "each lobe opens onto the ring that they share" {
  expect joined_rings(shapes.dumbbell(8)) == [(1, 0), (2, 0)]
}

test "a hole's ring is joined to the outline once, and an island isn't joined to either" {
  expect joined_rings(shapes.moat()) == [(3, 2), (0, 1)]
}

test "no gate crosses a neck that's too narrow, however short it is" {
  mask = Mask.new(17, 8, (x, y) => x != 8 or y == 4)
  expect arrangement.arranged(mask).part_count == 2 and joined_rings(mask) == []
}

// A rectangle with its size in cells. Like a traced ring, it passes just inside the samples.
fn outline(width: Int, height: Int) -> Ring {
  (right, bottom) = (width * units_per_cell - 1, height * units_per_cell - 1)
  var points = List<Spot>()
  for x in 1..width { points.push(Spot { x: x * units_per_cell, y: 1 }) }
  for y in 1..height { points.push(Spot { x: right, y: y * units_per_cell }) }
  for x in reverse 1..width { points.push(Spot { x: x * units_per_cell, y: bottom }) }
  for y in reverse 1..height { points.push(Spot { x: 1, y: y * units_per_cell }) }
  ring_through(0, points)
}

// A strip whose middle breaks up into as many small rings as there's room for. Each goes around one
// sample, and so has only four points for its gates. Masks give a few of these at a time.
fn crowded_ridge(seed: Int) -> List<Ring> {
  var rng = random.new(seed), rings: List<Ring> = [outline(40, 8)], columns = List<Int>()
  for _ in 0..300 {
    column = rng.between(4, 36)
    (x, y) = (column * units_per_cell, 4 * units_per_cell)
    (across, down) = (rng.between(1, units_per_cell - 1), rng.between(1, units_per_cell - 1))
    corners = [(x, y + down), (x + across, y), (x, y - down), (x - across, y)]
    ring = ring_through(1, spots(corners))
    if ring.length >= F64(units_per_spacing) and columns.all(other => (other - column).abs() >= 2) {
      columns.push(column)
      rings.push(ring)
    }
  }

  rings
}

test "small rings that compete for room are all joined, in whatever order they come" (seed: Int) {
  set_time_limit(120s)
  rings = crowded_ridge(seed)
  layout = arrangement.arrange(rings, units_per_spacing)
  expect place_gates(layout, units_per_spacing).gates.size == rings.size - 1
}

test "a gate that leaves a pixel missed stays if no other can join its rings" {
  mask = shapes.rectangle(20, 20)
  target = Target.new(rings.trace_all(field.measure(mask, 2), 4.0), mask, scale_at(2.0))

  // The triangles' sides are so long that taking out any of them leaves pixels missed.
  outer = ring_through(0, spots([(4, 36), (20, 4), (36, 36)], units_per_cell))
  inner = ring_through(1, spots([(10, 32), (30, 32), (20, 12)], units_per_cell))
  layout = arrangement.arrange([outer, inner], units_per_spacing)
  earlier = place_gates(layout, units_per_spacing).gates
  expect earlier.size == 1
    and not Openings.new(target, units_per_spacing, []).allow(earlier[0], layout)
  expect place_more_gates(layout, units_per_spacing, earlier, target).gates == earlier
}

fn expect_room_is_made(seed: Int) {
  ridge = crowded_ridge(seed)
  all = arrangement.arrange(ridge, units_per_spacing)

  // The last ring is added after the others are joined, unless a gate is in its way.
  others = arrangement.arrange(ridge[..ridge.size - 1], units_per_spacing)
  earlier = place_gates(others, units_per_spacing).gates
  if not earlier.all(gate => fitting.still_fits(gate, all)) { return }
  nothing = Target.new([], shapes.rectangle(0, 0), scale_at(2.0))
  expect place_more_gates(all, units_per_spacing, earlier, nothing).gates.size == ridge.size - 1
}

test "earlier gates make room for added rings that they would shut in" (seed: Int) {
  set_time_limit(120s)
  expect_room_is_made(seed)
}

test "a ring whose gate has made room is favored before that gate is put back" {
  expect_room_is_made(21_474_836_479)
}
