// A check that passed everything would hide any bug, so each is shown a fill that breaks its rule.

import onespiral { ToolPath }
import ../src/shapes

fn square() -> Mask { shapes.rectangle(40, 40) }

fn good_fill() -> Fill { onespiral.fill(square(), 4.0) }

fn closed_path(corners: [(Int, Int)]) -> ToolPath {
  ToolPath { part: 0, points: (corners + [corners[0]]).map(((x, y)) => center_of(x, y)) }
}

fn with_paths(take paths: List<ToolPath>) -> Fill { Fill { ..good_fill(), paths } }

fn drawing(take paths: List<ToolPath>) -> LineGrid { drawing_of(with_paths(paths), square(), 4.0) }

test "a grid finds the nearest of its lines" (corners: [(u8, u8); 3], x: u8, y: u8) {
  points = corners.map(((column, row)) => center_of(column % 50 - 5, row % 50 - 5))
  lines = sides_of(points).filter(line => line.a != line.b)
  point = center_of(x % 40, y % 40)
  expect LineGrid.new(lines, 40, 40, 3.0).distance_to(point, 9.0)
    == min(lines.map(line => line.distance_to(point)).min() else 9.0, 9.0)
}

test "the survey agrees with a look at every pixel" (seed: Int) {
  mask = shapes.noise(seed, 10)
  survey = Survey.new(mask, each(1.0, 2.0))
  for y in 0..survey.rows {
    for x in 0..survey.columns {
      sample = Sample { x, y }
      expect survey.depth(sample).is_near(depth_at(mask, survey.point(sample), 6.0), 1e-12)
    }
  }
}

test "a ring that's missing is noticed, whichever it is" {
  var filled = good_fill()
  _ = filled.rings.remove(each(0..5))
  expect every_due_ring_traced(filled, Survey.new(square(), 4.0)) fails Fault {
    problem: "a ring is missing",
    ..,
  }
}

test "a ring that's missing from a thin ridge is noticed" {
  strip = shapes.rectangle(20, 5)
  expect every_due_ring_traced(onespiral.fill(strip, 5.0), Survey.new(strip, 4.99)) fails Fault {
    problem: "a ring is missing",
    ..,
  }
}

test "a ring that isn't due is noticed" {
  notched = Mask.new(40, 40, (x, y) => (x, y) != (20, 0))
  expect every_due_ring_traced(good_fill(), Survey.new(notched, 4.0)) fails Fault {
    problem: "a ring isn't due",
    ..,
  }
}

test "a ring that no path draws is noticed" {
  expect each_ring_drawn_once(with_paths([]), 4.0) fails Fault { problem: "a ring isn't drawn", .. }
}

test "a path that cuts a corner is noticed" {
  var filled = good_fill()
  _ = filled.paths[0].points.remove(3)
  expect each_ring_drawn_once(filled, 4.0) fails Fault { problem: "a path leaves the rings", .. }
}

test "a gate that's open the long way round is noticed" {
  var filled = good_fill()
  filled.gates[0].corners.swap(0, 1)
  expect each_ring_drawn_once(filled, 4.0) fails Fault { problem: "a gate takes out too much", .. }
}

test "paths that cross, touch or double back are noticed" {
  outline = closed_path([(3, 3), (36, 3), (36, 36), (3, 36)])
  expect no_crossing(drawing([outline, closed_path([(20, 4), (22, 9), (18, 9)])])) succeeds

  other = each(
    closed_path([(20, 2), (22, 9), (18, 9)]),
    closed_path([(20, 3), (22, 9), (18, 9)]),
    closed_path([(36, 36), (30, 33), (33, 30)]),
    closed_path([(9, 9), (30, 30), (30, 9), (9, 30)]),
    closed_path([(9, 9), (30, 9), (20, 9), (20, 20)]),
  )
  expect no_crossing(drawing([outline, other])) fails Fault { problem: "two lines touch", .. }
}

test "a path that passes over a hole, or near one, is noticed" {
  y = each(2, 3)
  holed = Mask.new(40, 40, (column, row) => (column, row) != (20, y))
  expect inside(good_fill(), holed, Survey.new(holed, 4.0)) fails Fault {
    problem: "a path is too near the edge",
    ..,
  }
}

test "gates that crowd each other are noticed" {
  var filled = good_fill(), crowding = filled.gates[0]
  for edit corner in crowding.corners { corner.x += 0.5 }
  filled.gates.push(crowding)
  expect gates_clear(filled, 4.0) fails Fault { problem: "two gates are too near", .. }
}

test "a second path in a part is noticed" {
  filled = with_paths(good_fill().paths + [closed_path([(9, 9), (10, 9), (9, 10)])])
  expect one_path_for_each_part(filled, Survey.new(square(), 4.0)) fails Fault {
    problem: "a part has a second path",
    ..,
  }
}

test "a neck that's wrongly passed, or wrongly not, is noticed" {
  (drawn, real) = each((4, 5), (5, 4))
  filled = onespiral.fill(shapes.dumbbell(drawn), 4.0)
  expect one_path_for_each_part(filled, Survey.new(shapes.dumbbell(real), 4.0)) fails Fault {
    problem: "a ring isn't in its part's path",
    ..,
  }
}

test "a sliver that's missing or covered is noticed" {
  var filled = good_fill()
  filled.slivers.push(onespiral.Sliver { pixels: [Pixel { x: 20, y: 2 }] })
  expect slivers_uncovered(filled, drawing(filled.paths), square(), 4.0) fails Fault {
    problem: "a sliver is covered",
    ..,
  }

  _ = filled.slivers.remove(0)
  expect slivers_uncovered(filled, drawing(filled.paths), square(), 4.0) fails Fault {
    problem: "a bare pixel isn't reported",
    ..,
  }
}

test "slivers that are lumped together are noticed" {
  var filled = good_fill()
  second = filled.slivers.remove(1)
  filled.slivers[0].pixels.extend(second.pixels)
  expect slivers_uncovered(filled, drawing(filled.paths), square(), 4.0) fails Fault {
    problem: "a sliver is in pieces",
    ..,
  }
}
