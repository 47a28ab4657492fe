// Drops points from the paths, within a tolerance, but puts back those that the fill's rules need.

import ./buckets { Buckets }
import ./geometry { Bounds, Segment, Spot, units_per_cell }
import ./mask { Mask, Pixel }
import ./missing { Target }
import ./selection { is_selection, select }

// Even at the finest spacing, only a few lines pass through a square of this side.
const square_side = 16 * units_per_cell

// The line between two kept points of a path, which are at these positions in it.
data Stroke { path: Size, from: Size, to: Size, line: Segment }

// A point of a path as it was, or the segment that starts there.
data PathPoint { path: Size, position: Size }

spec data Choice { kept: List<Size> }

// The line has some of the path's points and no others, as `is_selection` says.
pub spec fn is_thinned(line: [Spot], path: [Spot], tolerance: Int) -> Bool {
  any choice: Choice {
    is_selection(choice.kept, path, tolerance) and has_points(line, path, choice.kept)
  }
}

spec fn has_points(line: [Spot], path: [Spot], kept: [Size]) -> Bool {
  line.size == kept.size and every at, position in kept { path.get(position) == line[at] }
}

// The tolerance is in units. With a target, the strokes reach every pixel of it that the paths did.
//
// A stroke that breaks a rule is split, until none does. Each round keeps more points than the
// last, so at worst that ends with the paths as they were.
pub fn thin(
  paths: [List<Spot>],
  tolerance: Int,
  mask: Mask,
  cells_per_pixel: Size,
  target: read Target?,
) -> List<List<Spot>> {
  claim result.size == paths.size
  claim every id, line in result { is_thinned(line, paths[id], tolerance) }

  var kept = paths.map(path => select(path, [], tolerance)), segments: Buckets<PathPoint>? = none
  loop {
    invariant are_selections(kept, paths, tolerance)

    strokes = strokes_of(paths, kept)
    var needed = splits_of_strays(strokes, mask, cells_per_pixel)

    // This comes last, so that covering changes nothing if no pixel would be missed without it.
    if needed.is_empty() and target is some(pixels) {
      missed = pixels.missed_by(strokes.map(stroke => stroke.line))
      if segments is none and not missed.is_empty() { segments = segments_of(paths) }
      if segments is some(all) { needed = splits_toward(missed, pixels, paths, all, kept) }
    }

    if needed.is_empty() { break }
    for points in needed.chunks_by(point => point.path) {
      invariant are_selections(kept, paths, tolerance)

      id = points[0].path
      kept[id].append(points.map(point => point.position))
      kept[id].sort()
      kept[id] = select(paths[id], kept[id], tolerance)
    }
  }

  List.filled_by(paths.size, id => points_at(kept[id], paths[id], tolerance))
}

spec fn are_selections(kept: [List<Size>], paths: [List<Spot>], tolerance: Int) -> Bool {
  kept.size == paths.size
    and every id, positions in kept { is_selection(positions, paths[id], tolerance) }
}

fn points_at(kept: List<Size>, path: [Spot], tolerance: Int) -> List<Spot> {
  claim if is_selection(kept, path, tolerance) { is_thinned(result, path, tolerance) }

  line = kept.map(position => path[position])
  spec choice = Choice { kept }
  prove has_points(line, path, choice.kept)
  line
}

fn strokes_of(paths: [List<Spot>], kept: [List<Size>]) -> List<Stroke> {
  var strokes = List<Stroke>()
  for path, positions in kept {
    for at in 1..positions.size {
      (from, to) = (positions[at - 1], positions[at])
      line = Segment { from: paths[path][from], to: paths[path][to] }
      strokes.push(Stroke { path, from, to, line })
    }
  }

  strokes
}

// The middle point of each new stroke that goes nowhere, leaves the shape or runs into another.
fn splits_of_strays(strokes: [Stroke], mask: Mask, cells_per_pixel: Size) -> List<PathPoint> {
  var nearby = Buckets<Size>.new(square_side)
  for id, stroke in strokes {
    for piece in stroke.line.pieces(square_side) { nearby.add(piece, id) }
  }

  var needed = List<PathPoint>()
  for id, stroke in strokes {
    if stroke.to == stroke.from + 1 { continue }
    line = stroke.line
    is_stray = line.from == line.to
      or line.pieces(square_side).any(
        piece => nearby.near(piece).any(other => other != id and collide(line, strokes[other].line))
      )
      or not line.pieces(units_per_cell).all(piece => is_filled(piece, mask, cells_per_pixel))
    if is_stray {
      needed.push(PathPoint { path: stroke.path, position: (stroke.from + stroke.to) / 2 })
    }
  }

  needed
}

// One line may start where the other ends, as long as it doesn't double back.
fn collide(a: Segment, b: Segment) -> Bool {
  if a.to == b.from { return is_on(a.from, b) or is_on(b.to, a) }
  if b.to == a.from { return is_on(b.from, a) or is_on(a.to, b) }
  a.touches(b)
}

fn is_on(spot: Spot, line: Segment) -> Bool { line.touches(Segment { from: spot, to: spot }) }

fn is_filled(bounds: Bounds, mask: Mask, cells_per_pixel: Size) -> Bool {
  side = cells_per_pixel * units_per_cell
  for y in bounds.top.floor_div(side)..=bounds.bottom.floor_div(side) {
    for x in bounds.left.floor_div(side)..=bounds.right.floor_div(side) {
      if not mask.is_filled(x, y) { return false }
    }
  }

  true
}

fn segments_of(paths: [List<Spot>]) -> Buckets<PathPoint> {
  var segments = Buckets<PathPoint>.new(square_side)
  for path, points in paths {
    for position in 0..points.size - 1 {
      start = PathPoint { path, position }
      for piece in segment_at(start, paths).pieces(square_side) { segments.add(piece, start) }
    }
  }

  segments
}

fn segment_at(start: PathPoint, paths: [List<Spot>]) -> Segment {
  Segment { from: paths[start.path][start.position], to: paths[start.path][start.position + 1] }
}

// The dropped ends of the segment that was nearest to each missed pixel. A stroke only gets the
// middle one of those that it skips, since that's often enough for all its pixels.
fn splits_toward(
  missed: [Pixel],
  target: Target,
  paths: [List<Spot>],
  segments: Buckets<PathPoint>,
  kept: [List<Size>],
) -> List<PathPoint> {
  var ends = List<PathPoint>()
  for pixel in missed {
    center = target.center_of(pixel)
    reach = Segment { from: center, to: center }.bounds().grown_by(target.reach_in_units())
    nearest =
      segments.near(reach).min_by(start => segment_at(start, paths).distance_to_spot(center))
    if nearest is some(start) {
      ends.extend([start, PathPoint { ..start, position: start.position + 1 }])
    }
  }

  ends.retain(end => kept[end.path][next_kept(end, kept)] != end.position)
  ends.sort_by(end => (end.path, end.position))
  ends.chunks_by(end => (end.path, next_kept(end, kept))).map(skipped => skipped[skipped.size / 2])
}

// Where a point is among its path's kept ones, or else where the next one that's kept is.
fn next_kept(point: PathPoint, kept: [List<Size>]) -> Size {
  kept[point.path].partition_point(position => position < point.position)
}
