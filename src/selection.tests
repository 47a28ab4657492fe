import ./figures { spots }

test "a bump goes if it's no higher than the tolerance" {
  path = spots([(0, 0), (10, 3), (20, 0)])
  expect select(path, [], 3) == [0, 2] and select(path, [], 2) == [0, 1, 2]
}

test "a corner stays, and the zigzags on each side of it go" {
  path = spots([(0, 0), (10, 1), (20, -1), (30, 0), (31, 10), (29, 20), (30, 30)])
  expect select(path, [], 1) == [0, 3, 6]
}

test "a hairpin's tip stays, though it's in line with the stroke that would skip it" {
  expect select(spots([(0, 0), (30, 1), (10, 0)]), [], 2) == [0, 1, 2]
}

test "required points stay" {
  path = List.filled_by(9, at => Spot { x: 10 * at, y: at % 2 })
  expect select(path, [], 1) == [0, 8] and select(path, [0, 3, 3, 4, 8], 1) == [0, 3, 4, 8]
}
