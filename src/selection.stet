// Keeps track of which points of the paths are kept. Whatever is put back, those that are left out
// stay within the tolerance. The fill's other rules are up to src/thinning.stet.
//
// A position always counts along a full path, and never along a thinned line.

import sorted { SortedMap }
import ./geometry { Segment, Spot, comes_within }

// The positions rise from the path's first to its last. Each point that they leave out is within
// the tolerance of the stroke between the kept points before and after it.
pub spec fn is_selection(kept: [Size], path: [Spot], tolerance: Int) -> Bool {
  is_begun(kept, path, tolerance) and kept.last() == path.size - 1
}

spec fn is_begun(kept: [Size], path: [Spot], tolerance: Int) -> Bool {
  kept.first() == 0
    and (every position in kept { position < path.size })
    and every at in 1..kept.size { is_stroke(path, kept[at - 1], kept[at], tolerance) }
}

spec fn is_stroke(path: [Spot], from: Int, to: Int, tolerance: Int) -> Bool {
  0 <= from < to < path.size and every position in from + 1..to {
    comes_within(Segment { from: path[from], to: path[to] }, tolerance, path[position])
  }
}

// A stroke of a thinned path, from one kept position to the next.
pub data Stroke { path: Size, from: Size, to: Size }

pub fn Stroke.skips(self, position: Int) -> Bool { @from < position < @to }

// The tolerance is in units. For each path, `ends` has the end of each stroke, by its start.
pub type Selection {
  pub readonly paths: [List<Spot>],
  pub readonly tolerance: Int,
  ends: List<SortedMap<Size, Size>>,
}
  claim @ends.size == @paths.size
  claim every id, ends in @ends { are_strokes(ends, @paths[id], @tolerance) }
  claim every method {
    identical(@paths, old @paths) and @tolerance == old @tolerance
  }

spec fn are_strokes(ends: SortedMap<Size, Size>, path: [Spot], tolerance: Int) -> Bool {
  ends.is_valid() and every from: Size {
    if ends.get(from) is some(to) { is_stroke(path, from, to, tolerance) }
  }
}

// Keeps the ends of each path, and enough other points to stay within the tolerance.
pub fn Selection.new(paths: [List<Spot>], tolerance: Int) -> Selection {
  claim identical(result.paths, paths) and result.tolerance == tolerance

  var selection = Selection { paths, tolerance, ends: List.filled(paths.size, SortedMap.new()) }
  for path, points in paths { _ = selection.span(path, 0, points.size - 1) }

  selection
}

// Keeps a point that a stroke skips, and returns the strokes that replace that one. There may be
// more than two, to stay within the tolerance.
pub fn Selection.split(edit self, stroke: Stroke, position: Size) -> List<Stroke> {
  require stroke.skips(position)

  before = @span(stroke.path, stroke.from, position)
  before + @span(stroke.path, position, stroke.to)
}

// Adds strokes from one position to another, and returns them. The first replaces any stroke that
// has the same start.
fn Selection.span(edit self, path: Size, start: Size, end: Size) -> List<Stroke> {
  require path < @paths.size, end < @paths[path].size

  var strokes = List<Stroke>(), from = start
  while from < end {
    to = end_of_stroke(@paths[path], from, end, @tolerance)
    _ = @ends[path].put(from, to)
    strokes.push(Stroke { path, from, to })
    from = to
  }

  strokes
}

// The positions that one path keeps, in order.
pub fn Selection.kept(self, path: Size) -> List<Size> {
  require path < @paths.size, not @paths[path].is_empty()

  claim is_selection(result, @paths[path], @tolerance)

  var kept: List<Size> = [0]
  while kept[kept.size - 1] < @paths[path].size - 1 {
    invariant is_begun(kept, @paths[path], @tolerance)

    end = @ends[path].get(kept[kept.size - 1]) else panic("a stroke starts where the last ended")
    kept.push(end)
  }

  kept
}

pub fn Selection.strokes(self) -> List<Stroke> {
  var strokes = List<Stroke>()
  for path, ends in @ends {
    for entry in ends.iter() {
      strokes.push(Stroke { path, from: entry.key, to: entry.value })
    }
  }

  strokes
}

// It's false of a stroke that has since been split.
pub fn Selection.has(self, stroke: Stroke) -> Bool {
  @ends[stroke.path].get(stroke.from) == stroke.to
}

// The stroke that starts at a position or skips it.
pub fn Selection.stroke_at(self, path: Size, position: Size) -> Stroke {
  entry = @ends[path].iter().at_most(position).descending().first()
    else panic("a path's first point is kept")
  Stroke { path, from: entry.key, to: entry.value }
}

pub fn Selection.line_of(self, stroke: Stroke) -> Segment {
  Segment { from: @paths[stroke.path][stroke.from], to: @paths[stroke.path][stroke.to] }
}

// Finds a long stroke by halving, since trying every length would take quadratic time. Long ones
// are tried first, as they may fit a zigzag where short ones don't.
fn end_of_stroke(path: [Spot], from: Size, end: Size, tolerance: Int) -> Size {
  require from < end < path.size

  claim is_stroke(path, from, result, tolerance)

  if can_skip(path, from, end, tolerance) { return end }
  var good: Size = from + 1, bad = end
  while bad - good > 1 {
    to = (good + bad) / 2
    if can_skip(path, from, to, tolerance) { good = to } else { bad = to }
  }

  good
}

fn can_skip(path: [Spot], from: Size, to: Size, tolerance: Int) -> Bool {
  claim if result { is_stroke(path, from, to, tolerance) }

  stroke = Segment { from: path[from], to: path[to] }
  path[from + 1..to].all(spot => stroke.passes_within(tolerance, spot))
}
