// Chooses which points of one path to keep, going by the tolerance alone.

import ./geometry { Segment, Spot }

// Returns the positions of the points to keep, in order. They're the first and the last, the
// `required` ones, which are in order too, and enough others to stay within the tolerance.
pub fn select(path: [Spot], required: [Size], tolerance: Int) -> List<Size> {
  var kept: List<Size> = [0]
  for position in required { extend_to(edit kept, path, position, tolerance) }

  extend_to(edit kept, path, path.size - 1, tolerance)
  kept
}

fn extend_to(edit kept: List<Size>, path: [Spot], end: Size, tolerance: Int) {
  while kept[kept.size - 1] < end {
    kept.push(end_of_stroke(path, kept[kept.size - 1], end, tolerance))
  }
}

// Finds a long stroke by halving, since trying every length would take quadratic time. Long ones
// are tried first, as they may fit a zigzag where short ones don't.
fn end_of_stroke(path: [Spot], from: Size, end: Size, tolerance: Int) -> Size {
  if can_skip(path, from, end, tolerance) { return end }
  var good: Size = from + 1, bad = end
  while bad - good > 1 {
    to = (good + bad) / 2
    if can_skip(path, from, to, tolerance) { good = to } else { bad = to }
  }

  good
}

fn can_skip(path: [Spot], from: Size, to: Size, tolerance: Int) -> Bool {
  stroke = Segment { from: path[from], to: path[to] }
  path[from + 1..to].all(spot => stroke.passes_within(tolerance, spot))
}
