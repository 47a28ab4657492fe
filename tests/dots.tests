// Which dots get a ring when covering is on.

import onespiral { Mask }
import ../src/shapes { Block }
import ./fills { covered }

fn boxes(blocks: [Block]) -> Mask { shapes.made_of(80, 80, blocks) }

fn letter_i() -> Mask { Mask.new(12, 80, (_, y) => y is not 12..=19) }

test "the dot of an i is the first part, and its stem is as before" {
  (plain, filled) = (onespiral.fill(letter_i(), 10.0), covered(letter_i(), 10.0))
  expect plain.paths.size == 1 and plain.paths[0].points.all(point => point.y > 20.0)
  expect filled.paths.map(path => path.part) == [0, 1] and filled.gates.is_empty()
  expect filled.rings.map(ring => (ring.is_added, ring.depth, ring.path))
    == [(true, 5.0, 0), (false, 5.0, 1)]
  expect filled.paths[0].points.all(point => point.y < 12.0)
  expect filled.rings[1].points == plain.rings[0].points
  expect filled.paths[1].points == plain.paths[0].points
}

test "a dot outlasts any tolerance" {
  filled = onespiral.fill(letter_i(), 10.0, covering: true, tolerance: 1e9)
  expect filled.paths.map(path => (path.part, path.points.size)) == [(0, 5), (1, 4)]
  expect filled.paths[0].points.all(point => point.y < 12.0)
  expect filled.rings == covered(letter_i(), 10.0).rings
}

test "dots are numbered from the top, and then from the left, among the other parts" {
  mask =
    boxes([(40, 0, 12, 12), (0, 14, 12, 12), (20, 14, 30, 13), (60, 14, 12, 12), (0, 60, 12, 12)])
  filled = covered(mask, 10.0)
  expect filled.paths.map(path => path.part) == [0, 1, 2, 3, 4]
  expect filled.paths.map(path => (path.points[0].x.round(), path.points[0].y.round()))
    == [(45.0, 6.0), (5.0, 20.0), (25.0, 20.0), (65.0, 20.0), (5.0, 66.0)]
}

test "a dot in a hole is a part of its own" {
  outer = shapes.frame(60, 14)
  mask = Mask.new(60, 60, (x, y) => outer.is_filled(x, y) or (x is 24..=35 and y is 24..=35))
  expect covered(mask, 10.0).rings.map(ring => (ring.is_added, ring.path))
    == [(false, 0), (false, 0), (true, 1)]
}

test "a dot needs a pixel whose center is more than half a spacing deep" {
  expect covered(shapes.rectangle(10, 10), each(9.0, 10.0)).paths.is_empty()
  expect covered(shapes.rectangle(10, 10), 8.999).paths.size == 1
  expect covered(shapes.rectangle(1, 1), 0.999999).paths.size == 1
}

test "a dot fits in a square two spacings wide" {
  (tail, is_upright) = (each(8, 9), each(false, true))
  mask = boxes([(0, 0, 12, 12), if is_upright { (5, 12, 1, tail) } else { (12, 5, tail, 1) }])
  expect covered(mask, 10.0).paths.size == if tail == 8 { 1 } else { 0 }
}

test "a speck that touches more of the shape, even at a corner, isn't a dot" {
  expect covered(boxes([(0, 0, 12, 12), (12, 12, 30, 13)]), 10.0).paths.size == 1
  expect covered(boxes([(0, 0, 12, 12), (13, 12, 30, 13)]), 10.0).paths.size == 2
}

test "a dot that has a path gets no other, even if its ring misses every pixel's center" {
  mask = each(shapes.rectangle(14, 14), shapes.rectangle(10, 19))
  expect covered(mask, 9.5) == onespiral.fill(mask, 9.5)
}

test "a dot that's deep in two places gets one ring, which doesn't pass the neck between them" {
  filled = covered(boxes([(0, 0, 11, 11), (9, 9, 11, 11)]), 10.0)
  expect filled.rings.size == 1 and filled.paths[0].points.all(point => point.x < 6.5)
}

test "there's no dot where there's no room" {
  expect covered(shapes.rectangle(each(0, 4), each(0, 9)), 4.0).paths.is_empty()
  expect onespiral.fill(shapes.rectangle(9, 9), F64.max_value(), covering: true).paths.is_empty()
}
