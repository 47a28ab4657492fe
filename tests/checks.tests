// The rules in NOTES.md, as tests of a finished fill. They see only what a caller sees, and share
// no code with the package.

import onespiral { Fill, Mask, Point }

pub fn expect_all_rules(mask: Mask, spacing: F64) {
  filled = onespiral.fill(mask, spacing)
  expect_each_ring_drawn_once(filled)
  expect_no_crossing(filled)
  expect_inside(filled, mask, spacing)
  expect_gates_clear(filled, spacing)
  expect_one_path_for_each_part(filled, spacing)
  expect_slivers_uncovered(filled, mask, spacing)
}

// A point's coordinates are small multiples of a power of 2, so this arithmetic is exact.
fn turn(a: Point, b: Point, c: Point) -> F64 {
  (b.x - a.x) * (c.y - a.y) - (b.y - a.y) * (c.x - a.x)
}

data Line { a: Point, b: Point }

fn Line.has(self, p: Point) -> Bool {
  turn(@a, @b, p) == 0.0 and (p.x - @a.x) * (p.x - @b.x) + (p.y - @a.y) * (p.y - @b.y) <= 0.0
}

fn Line.meets(self, other: Line) -> Bool {
  is_crossing = turn(@a, @b, other.a) * turn(@a, @b, other.b) < 0.0
    and turn(other.a, other.b, @a) * turn(other.a, other.b, @b) < 0.0
  is_crossing or @has(other.a) or @has(other.b) or other.has(@a) or other.has(@b)
}

fn Line.at(self, t: F64) -> Point {
  Point { x: @a.x + (@b.x - @a.x) * t, y: @a.y + (@b.y - @a.y) * t }
}

fn distance(a: Point, b: Point) -> F64 { (a.x - b.x).hypot(a.y - b.y) }

fn Line.distance_to(self, p: Point) -> F64 {
  along = (p.x - @a.x) * (@b.x - @a.x) + (p.y - @a.y) * (@b.y - @a.y)
  distance(p, @at((along / distance(@a, @b).powi(2)).clamp(0.0, 1.0)))
}

fn lines_of(points: [Point]) -> List<Line> {
  List.filled_by(points.size - 1, at => Line { a: points[at], b: points[at + 1] })
}

fn sides_of(corners: [Point]) -> List<Line> { lines_of(corners + [corners[0]]) }

fn key(point: Point) -> (u64, u64) { (point.x.bits(), point.y.bits()) }

// Rebuilds the drawing from the rings and gates, and has the paths use up every piece of it.
fn expect_each_ring_drawn_once(filled: Fill) {
  var onward = Map<(u64, u64), (Point, Size)>()
  for ring in filled.rings {
    for side in sides_of(ring.points) { onward[key(side.a)] = (side.b, ring.path) }
  }

  for gate in filled.gates {
    [a, b, c, d] = gate.corners
    path = filled.rings[gate.rings.0].path
    expect filled.rings[gate.rings.0].points.has(a) and filled.rings[gate.rings.1].points.has(c)
    for (from, to) in [(a, b), (c, d)] {
      var at = from
      while at != to {
        at = (onward.swap_remove(key(at)) else panic("two gaps overlap")).0
      }
    }

    onward[key(a)] = (d, path)
    onward[key(c)] = (b, path)
  }

  for id, path in filled.paths {
    expect path.points.first() == path.points.last()
    for line in lines_of(path.points) {
      var at = line.a
      while at != line.b {
        (next, owner) = onward.swap_remove(key(at)) else panic("a path leaves the rings")
        expect owner == id and line.has(next)
        at = next
      }
    }
  }

  expect onward.is_empty()
}

fn expect_no_crossing(filled: Fill) {
  var lines = filled.paths.flat_map(path => lines_of(path.points))
  expect Set.of(lines.map(line => key(line.a))).size == lines.size
  lines.sort_by(line => min(line.a.x, line.b.x))
  for at, line in lines {
    for other in lines[at + 1..] {
      if min(other.a.x, other.b.x) > max(line.a.x, line.b.x) { break }
      if line.b == other.a {
        expect not line.has(other.b) and not other.has(line.a)
      } else if line.a == other.b {
        expect not line.has(other.a) and not other.has(line.b)
      } else if line.meets(other) {
        panic("{line} meets {other}")
      }
    }
  }
}

// The distance to the nearest empty pixel, or `limit` if that's less.
fn depth_at(mask: Mask, point: Point, limit: F64) -> F64 {
  var depth = limit
  for y in pixel_of(point.y - limit)..=pixel_of(point.y + limit) {
    for x in pixel_of(point.x - limit)..=pixel_of(point.x + limit) {
      if mask.is_filled(x, y) { continue }
      nearest = Point { x: point.x.clamp(F64(x), F64(x + 1)), y: point.y.clamp(F64(y), F64(y + 1)) }
      depth = min(depth, distance(point, nearest))
    }
  }

  depth
}

fn pixel_of(coordinate: F64) -> Int { coordinate.floor().to_int() else panic("it's finite") }

// The points that are tried are closer together than their depth, so all between are inside too.
fn expect_inside(filled: Fill, mask: Mask, spacing: F64) {
  for line in filled.paths.flat_map(path => lines_of(path.points)) {
    steps = pixel_of(4.0 * distance(line.a, line.b) / spacing) + 1
    for step in 0..steps {
      expect depth_at(mask, line.at(F64(step) / F64(steps)), spacing / 2.0) > 0.42 * spacing
    }
  }

  // A ring is at its depth to within a quarter of a pixel, and less for a fine spacing.
  for ring in filled.rings {
    depth = depth_at(mask, ring.points[ring.points.size / 2], ring.depth + 1.0)
    expect depth.is_near(ring.depth, min(0.25, spacing / 8.0))
  }
}

fn width_of(corners: [Point; 4]) -> F64 {
  min(distance(corners[0], corners[1]), distance(corners[2], corners[3]))
}

fn expect_gates_clear(filled: Fill, spacing: F64) {
  for at, gate in filled.gates {
    sides = sides_of(gate.corners)
    expect sides.all(side => distance(side.a, side.b) < 3.01 * spacing)
    expect (filled.rings[gate.rings.0].depth - filled.rings[gate.rings.1].depth).abs()
      < 1.01 * spacing
    for other in filled.gates[..at] {
      if distance(gate.corners[0], other.corners[0]) > 12.0 * spacing { continue }
      clearance = 0.4999 * min(width_of(gate.corners), width_of(other.corners))
      for side in sides {
        for other_side in sides_of(other.corners) {
          expect not side.meets(other_side)
          expect min(side.distance_to(other_side.a), other_side.distance_to(side.a)) > clearance
        }
      }
    }
  }
}

// Each part has one outline. That's an outermost ring that runs clockwise, as a hole's doesn't.
fn expect_one_path_for_each_part(filled: Fill, spacing: F64) {
  outlines = filled.rings.filter(ring => {
    var area = 0.0
    for side in sides_of(ring.points) { area += turn(ring.points[0], side.a, side.b) }
    ring.depth < spacing and area > 0.0
  })

  in_order = List.filled_by(outlines.size, part => part)
  expect outlines.map(ring => Int(ring.path)) == in_order
  expect filled.paths.map(path => Int(path.part)) == in_order
  expect filled.gates.size == filled.rings.size - filled.paths.size
}

fn expect_slivers_uncovered(filled: Fill, mask: Mask, spacing: F64) {
  var sliver_at = Map<(Int, Int), Int>()
  for id, sliver in filled.slivers {
    for pixel in sliver.pixels {
      expect mask.is_filled(pixel.x, pixel.y) and not sliver_at.has((pixel.x, pixel.y))
      sliver_at[(pixel.x, pixel.y)] = id
    }
  }

  for (x, y), id in sliver_at {
    for neighbor in [(x + 1, y), (x - 1, y + 1), (x, y + 1), (x + 1, y + 1)] {
      if sliver_at.get(neighbor) is some(other) { expect other == id }
    }
  }

  lines = filled.paths.flat_map(path => lines_of(path.points))
  for y in 0..mask.height {
    nearby = lines.filter(
      line => min(line.a.y, line.b.y) - spacing <= F64(y) + 0.5 <= max(line.a.y, line.b.y) + spacing
    )
    for x in 0..mask.width {
      if not mask.is_filled(x, y) { continue }
      center = Point { x: F64(x) + 0.5, y: F64(y) + 0.5 }
      nearest = nearby.map(line => line.distance_to(center)).min() else F64.infinity()

      // A center that's exactly at the limit may be rounded either way.
      if sliver_at.has((x, y)) {
        expect nearest > 0.55 * spacing - 1e-9
      } else {
        expect nearest < 0.55 * spacing + 1e-9
      }
    }
  }
}
