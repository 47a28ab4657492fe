// Puts points back in thinned paths, along with any others that those make necessary.
//
// A point that's put back moves a line, which can make the next line need one too, and so on across
// the whole fill. That may take hundreds of rounds, so each looks only at what the last one moved.

import sorted { SortedMap }
import ./buckets { Buckets }
import ./geometry { Segment, Spot }
import ./missing { Misses }
import ./selection { select }
import ./strokes { PathPoint, collide, square_side }

// Returns the positions to keep, once these points are back and no new stroke meets another. Each
// point has to be one that a different stroke skips.
pub fn untangle(
  kept: [List<Size>],
  needed: [PathPoint],
  paths: [List<Spot>],
  tolerance: Int,
) -> List<List<Size>> {
  var draft = Draft.new(kept, paths, tolerance)
  _ = draft.put_back(needed)
  draft.kept()
}

// Returns the positions to keep, so as to miss no pixel that the full paths reach, or none if no
// point has to be put back. No new stroke meets another.
pub fn cover(
  kept: [List<Size>],
  take misses: Misses,
  paths: [List<Spot>],
  tolerance: Int,
) -> List<List<Size>>? {
  if misses.pixels.is_empty() { return none }

  segments = strokes.index(paths)
  var draft = Draft.new(kept, paths, tolerance), needed = draft.splits_toward(misses, segments)
  if needed.is_empty() { return none }
  while not needed.is_empty() {
    change = draft.put_back(needed)
    misses.replace(change.removed, change.added)
    needed = draft.splits_toward(misses, segments)
  }

  draft.kept()
}

// A stroke of a thinned path, by the positions that its ends have in the full one.
data Stroke { path: Size, from: Size, to: Size }

// The point to split a stroke at, if it skips any.
fn Stroke.middle(self) -> PathPoint? {
  if @to == @from + 1 { none } else { PathPoint { path: @path, position: (@from + @to) / 2 } }
}

// `ends` has the end of each stroke, by its path and its start. `drawn` also lists strokes that
// have since been split.
type Draft {
  paths: [List<Spot>],
  tolerance: Int,
  ends: SortedMap<(Size, Size), Size>,
  drawn: Buckets<Stroke>,
}

fn Draft.new(kept: [List<Size>], paths: [List<Spot>], tolerance: Int) -> Draft {
  var draft = Draft { paths, tolerance, ends: SortedMap.new(), drawn: Buckets.new(square_side) }
  for path, positions in kept {
    for stroke in strokes_through(path, positions) { draft.add(stroke) }
  }

  draft
}

fn strokes_through(path: Size, positions: [Size]) -> List<Stroke> {
  List.filled_by(positions.size - 1, at => Stroke {
    path,
    from: positions[at],
    to: positions[at + 1],
  })
}

fn Draft.kept(self) -> List<List<Size>> {
  var kept = List<List<Size>>.filled(@paths.size, [0])
  for entry in @ends.iter() { kept[entry.key.0].push(entry.value) }

  kept
}

fn Draft.line(self, stroke: Stroke) -> Segment {
  Segment { from: @paths[stroke.path][stroke.from], to: @paths[stroke.path][stroke.to] }
}

// The stroke that starts at a point or skips it.
fn Draft.stroke_at(self, point: PathPoint) -> Stroke {
  entry = @ends.iter().at_most((point.path, point.position)).descending().first()
    else panic("a path's first point is kept")
  Stroke { path: point.path, from: entry.key.1, to: entry.value }
}

// It replaces any stroke that has the same start.
fn Draft.add(edit self, stroke: Stroke) {
  _ = @ends.put((stroke.path, stroke.from), stroke.to)
  for piece in @line(stroke).pieces(square_side) { @drawn.add(piece, stroke) }
}

data Change { removed: List<Segment> = [], added: List<Segment> = [] }

// It goes on to split each stroke that meets another, until none does.
fn Draft.put_back(edit self, take needed: List<PathPoint>) -> Change {
  var change = Change {}
  while not needed.is_empty() {
    var added = List<Stroke>()
    for point in needed {
      stroke = @stroke_at(point)
      change.removed.push(@line(stroke))
      added.append(@split(stroke, point.position))
    }

    change.added.append(added.map(stroke => @line(stroke)))
    needed = added.flat_map(stroke => @collisions_of(stroke)).filter_map(stroke => stroke.middle())
    needed.sort_by(point => (point.path, point.position))
    needed.dedup()
  }

  change
}

// Returns the strokes that replace it. There may be more than two, to stay within the tolerance.
fn Draft.split(edit self, stroke: Stroke, position: Size) -> List<Stroke> {
  points = @paths[stroke.path][stroke.from..=stroke.to]
  kept = select(points, [position - stroke.from], @tolerance).map(at => Size(stroke.from + at))
  parts = strokes_through(stroke.path, kept)
  for part in parts { @add(part) }

  parts
}

// The strokes that one runs into, and that one too if there are any.
fn Draft.collisions_of(self, stroke: Stroke) -> List<Stroke> {
  line = @line(stroke)
  others = line.pieces(square_side).flat_map(piece => @drawn.near(piece)).filter(other => {
    other != stroke
      and collide(line, @line(other))
      and @ends.get((other.path, other.from)) == other.to
  })

  if others.is_empty() { [] } else { others + [stroke] }
}

// The dropped ends of the segment that was nearest to a missed pixel. A stroke only gets the
// middle one of those that it skips, since that's often enough for all its pixels.
fn Draft.splits_toward(self, misses: Misses, segments: Buckets<PathPoint>) -> List<PathPoint> {
  reach = misses.target.reach_in_units()
  var ends = List<PathPoint>(), mended = Set<(Int, Int)>()
  for pixel in misses.pixels {
    // A bare place may be large, so one pixel stands for those around it until the next round.
    center = misses.target.center_of(pixel)
    square = (center.x / reach, center.y / reach)
    if mended.has(square) { continue }

    nearby = segments.near(Segment { from: center, to: center }.bounds().grown_by(reach))
    nearest = nearby.min_by(start => start.stroke(@paths).distance_to_spot(center)) else continue
    stroke = @stroke_at(nearest)
    for position in nearest.position..=nearest.position + 1 {
      if not (stroke.from < position < stroke.to) { continue }
      ends.push(PathPoint { ..nearest, position })
      mended.add(square)
    }
  }

  ends.sort_by(end => (end.path, end.position))
  ends.chunks_by(end => @stroke_at(end)).map(skipped => skipped[skipped.size / 2])
}
