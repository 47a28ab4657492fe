import ./figures { spots }

fn line_through(points: [(Int, Int)]) -> List<(Int, Int)> {
  ring = Ring { level: 0, points: spots(points), length: 1.0 }
  whole = Arc { ring: 0, first: 0, size: points.size, ends: none }
  draw([0], [whole], [ring]).map(point => (point.x, point.y))
}

test "a point in the middle of a straight run is dropped" {
  expect line_through([(0, 0), (1, 1), (2, 2), (4, 4), (0, 4), (0, 1)])
    == [(0, 0), (4, 4), (0, 4), (0, 0)]
}

test "a point where the line turns back is kept" {
  expect line_through([(0, 0), (4, 0), (2, 0), (2, 2)]) == [(0, 0), (4, 0), (2, 0), (2, 2), (0, 0)]
}
