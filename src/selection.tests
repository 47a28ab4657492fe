import ./figures { spots }

fn select(path: List<Spot>, tolerance: Int) -> List<Size> {
  Selection.new([path], tolerance).kept(0)
}

test "a bump goes if it's no higher than the tolerance" {
  path = spots([(0, 0), (10, 3), (20, 0)])
  expect select(path, 3) == [0, 2] and select(path, 2) == [0, 1, 2]
}

test "a corner stays, and the zigzags on each side of it go" {
  path = spots([(0, 0), (10, 1), (20, -1), (30, 0), (31, 10), (29, 20), (30, 30)])
  expect select(path, 1) == [0, 3, 6]
}

test "a hairpin's tip stays, though it's in line with the stroke that would skip it" {
  expect select(spots([(0, 0), (30, 1), (10, 0)]), 2) == [0, 1, 2]
}

test "points that are put back stay" {
  paths = [List.filled_by(9, at => Spot { x: 10 * at, y: at % 2 })]
  var selection = Selection.new(paths, 1)
  expect selection.kept(0) == [0, 8]

  whole = selection.stroke_at(0, 3)
  [_, rest] = selection.split(whole, 3) else panic("it's split in two")
  _ = selection.split(rest, 4)
  expect selection.kept(0) == [0, 3, 4, 8] and not selection.has(whole)
  expect selection.strokes() == [0, 3, 7].map(position => selection.stroke_at(0, position))
}

test "the strokes on each side of a point that's put back stay within the tolerance" {
  paths = [spots([(0, 0), (10, -3), (20, 3), (30, 0)])]
  var selection = Selection.new(paths, 3)
  expect selection.kept(0) == [0, 3]
  expect selection.split(selection.stroke_at(0, 2), 2).size == 3
  expect selection.kept(0) == [0, 1, 2, 3]
}
