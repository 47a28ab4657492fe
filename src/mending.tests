import ./figures { spots, units_per_pixel }

// Level lines a pixel apart, each with a peak that reaches through the place of the next. They're
// thinned to their ends, so none meets another until one gets its peak back.
fn peaks(count: Size) -> List<List<Spot>> {
  List.filled_by(count, row => spots([(0, row), (20, row + 1), (40, row)], units_per_pixel))
}

fn untangled(paths: [List<Spot>], first: Size) -> List<List<Size>> {
  untangle(
    List.filled(paths.size, [0, 2]),
    [PathPoint { path: first, position: 1 }],
    paths,
    2 * units_per_pixel,
  )
}

test "a point that's put back is followed by all that it makes necessary, and by no other" {
  first = each(0, 70, 99)
  for row, kept in untangled(peaks(100), first) { expect kept.has(1) == (row >= first) }
}

test "the strokes on each side of a point that's put back stay within the tolerance" {
  path = spots([(0, 0), (10, -3), (20, 3), (30, 0)])
  expect untangle([[0, 3]], [PathPoint { path: 0, position: 2 }], [path], 3) == [[0, 1, 2, 3]]
}
