// A tolerance doesn't change which necks are passed. These all have a spacing of 8.

import onespiral { Fill, Mask, Point }
import ../src/shapes { with_holes }
import ./lines { Line, lines_of }

// How many strokes of a fill's only path meet an upright line.
fn meetings(filled: Fill, x: F64, top: F64, bottom: F64) -> Int {
  [path] = filled.paths else panic("there's one path")
  across = Line { a: Point { x, y: top }, b: Point { x, y: bottom } }
  lines_of(path.points).count(stroke => stroke.meets(across))
}

fn at_each_tolerance(mask: Mask) -> Fill {
  onespiral.fill(mask, 8.0, covering: each(false, true), tolerance: each(0.0, 0.5, 6.0, 10.0, 1e9))
}

test "no tolerance takes a path between the edge and a hole near it" {
  filled = at_each_tolerance(with_holes(100, 60, [(50, 5, 10, 4)]))
  expect meetings(filled, 55.0, 0.0, 5.0) == 0
}

test "no tolerance takes a path between the edge and a slit near it" {
  filled = at_each_tolerance(with_holes(40, 23, [(20, 5, 10, 1)]))
  expect meetings(filled, 25.0, 0.0, 5.0) == 0
}

test "no tolerance takes a path through a neck that's just as wide as the spacing" {
  filled = at_each_tolerance(with_holes(100, 60, [(50, 8, 1, 1)]))
  expect meetings(filled, 50.5, 0.0, 8.0) == 0
}

test "no tolerance takes a path between two holes" {
  filled = at_each_tolerance(Mask.new(60, 40, (x, y) => x != 20 or y is not 7 | 11))
  expect meetings(filled, 20.5, 8.0, 11.0) == 0 and meetings(filled, 20.5, 0.0, 7.0) == 0
}

test "a neck that's wide enough is still passed with a tolerance" {
  mask = with_holes(100, 60, [(50, 9, 10, 4)])
  (full, thinned) = (onespiral.fill(mask, 8.0), onespiral.fill(mask, 8.0, tolerance: 0.5))
  expect meetings(full, 55.0, 0.0, 9.0) == 2 and meetings(thinned, 55.0, 0.0, 9.0) == 2
  expect thinned.paths[0].points.size <= 60
}
