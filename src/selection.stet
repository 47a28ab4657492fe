// Chooses which points of one path to keep, going by the tolerance alone.

import ./geometry { Segment, Spot, comes_within }

// The positions rise from the path's first to its last. Each point that they leave out is within
// the tolerance of the stroke between the kept points before and after it.
pub spec fn is_selection(kept: [Size], path: [Spot], tolerance: Int) -> Bool {
  is_begun(kept, path, tolerance) and kept.last() == path.size - 1
}

spec fn is_begun(kept: [Size], path: [Spot], tolerance: Int) -> Bool {
  kept.first() == 0
    and (every position in kept { position < path.size })
    and every at in 1..kept.size { is_stroke(path, kept[at - 1], kept[at], tolerance) }
}

spec fn is_stroke(path: [Spot], from: Int, to: Int, tolerance: Int) -> Bool {
  0 <= from < to < path.size and every position in from + 1..to {
    comes_within(Segment { from: path[from], to: path[to] }, tolerance, path[position])
  }
}

// Returns the positions of the points to keep, in order. They're the first and the last, the
// `required` ones, which are in order too, and enough others to stay within the tolerance.
pub fn select(path: [Spot], required: [Size], tolerance: Int) -> List<Size> {
  require not path.is_empty()

  claim is_selection(result, path, tolerance)

  var kept: List<Size> = [0]
  for position in required { extend_to(edit kept, path, position, tolerance) }

  extend_to(edit kept, path, path.size - 1, tolerance)
  kept
}

fn extend_to(edit kept: List<Size>, path: [Spot], end: Size, tolerance: Int) {
  require end < path.size
  proved require is_begun(kept, path, tolerance)

  claim is_begun(kept, path, tolerance) and kept[kept.size - 1] >= end

  while kept[kept.size - 1] < end {
    kept.push(end_of_stroke(path, kept[kept.size - 1], end, tolerance))
  }
}

// Finds a long stroke by halving, since trying every length would take quadratic time. Long ones
// are tried first, as they may fit a zigzag where short ones don't.
fn end_of_stroke(path: [Spot], from: Size, end: Size, tolerance: Int) -> Size {
  require from < end < path.size

  claim is_stroke(path, from, result, tolerance)

  if can_skip(path, from, end, tolerance) { return end }
  var good: Size = from + 1, bad = end
  while bad - good > 1 {
    to = (good + bad) / 2
    if can_skip(path, from, to, tolerance) { good = to } else { bad = to }
  }

  good
}

fn can_skip(path: [Spot], from: Size, to: Size, tolerance: Int) -> Bool {
  claim if result { is_stroke(path, from, to, tolerance) }

  stroke = Segment { from: path[from], to: path[to] }
  path[from + 1..to].all(spot => stroke.passes_within(tolerance, spot))
}
