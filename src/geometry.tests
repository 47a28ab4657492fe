fn segment(x1: Int, y1: Int, x2: Int, y2: Int) -> Segment {
  Segment { from: Spot { x: x1, y: y1 }, to: Spot { x: x2, y: y2 } }
}

// Between the corners of a grid of 3 by 3, segments can only meet a multiple of 1/120 along.
fn points_along(line: Segment) -> Set<(Int, Int)> {
  Set.of(
    List.filled_by(
      121,
      s => (line.from.x * (120 - s) + line.to.x * s, line.from.y * (120 - s) + line.to.y * s),
    )
  )
}

test "segments on a small grid touch exactly when they share a point" {
  lines = List.filled_by(81, n => segment(n % 3, n / 3 % 3, n / 9 % 3, n / 27))
  points = lines.map(line => points_along(line))
  for i, a in lines {
    for j, b in lines { expect a.touches(b) == points[i].has_any(points[j]) }
  }
}

test "the distance between segments is between their closest points" {
  floor = segment(0, 0, 10, 0)
  expect floor.distance_to(segment(5, -1, 5, 1)) == 0.0
  expect floor.distance_to(segment(5, 2, 6, 9)) == 2.0
  expect floor.distance_to(segment(6, 9, 5, 2)) == 2.0
  expect floor.distance_to(segment(13, 4, 20, 4)) == 5.0
  expect floor.distance_to(segment(-3, -9, -3, 9)) == 3.0
  expect floor.distance_to(segment(17, -9, 17, 9)) == 7.0
}

test "segments clear each other at exactly half a width" {
  floor = segment(0, 0, 10, 0)
  slope = segment(0, 0, 8, 6)
  for (a, b) in [(floor, segment(13, 4, 20, 4)), (slope, segment(1, 7, 1, 20))] {
    expect a.clears(b, 100) and b.clears(a, 100) and not a.clears(b, 101) and not b.clears(a, 101)
  }

  expect not floor.clears(segment(5, -90, 5, 90), 0)
}

test "a segment passes within exactly the distance of its nearest point" {
  (line, spot) = each(
    (segment(0, 0, 8, 6), Spot { x: 1, y: 7 }),
    (segment(0, 0, 10, 0), Spot { x: 13, y: 4 }),
    (segment(0, 0, 10, 0), Spot { x: -5, y: 0 }),
    (segment(2, 2, 2, 2), Spot { x: 5, y: 6 }),
    (segment(0, 0, 1 << 40, 0), Spot { x: 1 << 39, y: 5 }),
  )
  expect line.passes_within(5, spot) and not line.passes_within(4, spot)
  expect line.passes_within(Int.max_value(), spot)
}

test "a segment's pieces are small, and hold all of it" (ends: [i8; 4]) {
  line = segment(ends[0], ends[1], ends[2], ends[3])
  pieces = line.pieces(10)
  expect pieces.all(piece => max(piece.right - piece.left, piece.bottom - piece.top) <= 12)
  for (x, y) in points_along(line) {
    expect pieces.any(
      piece => 120 * piece.left < x < 120 * piece.right and 120 * piece.top < y < 120 * piece.bottom
    )
  }
}
