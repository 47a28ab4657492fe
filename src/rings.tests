import ./field
import ./figures
import ./mask { Mask }
import ./shapes

// With a cell to a pixel, and a spacing of 4.
fn rings_of(mask: Mask) -> List<Ring> { trace_all(field.measure(mask, 1), 4.0) }

fn levels_of(mask: Mask) -> List<Size> { rings_of(mask).map(ring => ring.level) }

test "a square's rings are squares, a spacing apart" {
  rings = rings_of(shapes.rectangle(24, 24))
  expect rings.map(ring => ring.level) == [0, 1, 2]
  for ring in rings {
    for point in ring.points {
      depth = min(min(point.x, point.y), 24 * units_per_cell - max(point.x, point.y))
      expect depth == (2 + 4 * ring.level) * units_per_cell + 1
    }
  }
}

test "a hole has rings of its own, and so does each lobe" {
  expect levels_of(shapes.frame(30, 8)) == [0, 0]
  expect levels_of(shapes.dumbbell(8)) == [0, 1, 1]
  expect levels_of(shapes.dumbbell(4)) == [0, 0, 1, 1]
}

test "a shape that's no wider than the spacing has no ring" {
  expect levels_of(shapes.rectangle(30, 4)) == []
}

test "a speck isn't traced" {
  square = field.measure(shapes.rectangle(6, 6), 1)
  expect trace_all(square, 5.0).is_empty()
  expect trace_all(square, 4.0).size == 1
}

test "the direction alternates with the level" {
  center = figures.spot_in_cells(12, 12)
  rings = rings_of(shapes.rectangle(24, 24))
  expect rings.map(ring => ring.segment(0).offset_of(center) > 0) == [true, false, true]
}

test "rings move a cell at a time, and never share a point" (seed: Int) {
  var seen = Set<Spot>()
  for ring in trace_all(field.measure(shapes.noise(seed, 12), 4), 4.0) {
    for position, point in ring.points {
      expect not seen.has(point) and ring.segment(position).length() < 1.42 * F64(units_per_cell)
      seen.add(point)
    }
  }
}

test "a ring's lines go around it in straight runs" {
  lines = rings_of(shapes.rectangle(24, 24))[0].lines()
  expect lines.size == 8 and lines[7].to == lines[0].from
  expect List.filled_by(7, at => lines[at].to == lines[at + 1].from).all(is_joined => is_joined)
}
