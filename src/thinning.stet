// Drops points from the paths, within a tolerance, but puts back those that the fill's rules need.

import ./buckets { Buckets }
import ./geometry { Segment, Spot }
import ./mask { Mask, Pixel }
import ./missing { Target }
import ./selection { is_selection, select }
import ./strokes { PathPoint }

spec data Choice { kept: List<Size> }

// The line has some of the path's points and no others, as `is_selection` says.
pub spec fn is_thinned(line: [Spot], path: [Spot], tolerance: Int) -> Bool {
  any choice: Choice {
    is_selection(choice.kept, path, tolerance) and has_points(line, path, choice.kept)
  }
}

spec fn has_points(line: [Spot], path: [Spot], kept: [Size]) -> Bool {
  line.size == kept.size and every at, position in kept { path.get(position) == line[at] }
}

// The tolerance is in units. With a target, the strokes reach every pixel of it that the paths did.
//
// A stroke that breaks a rule is split, until none does. Each round keeps more points than the
// last, so at worst that ends with the paths as they were.
pub fn thin(
  paths: [List<Spot>],
  tolerance: Int,
  mask: Mask,
  cells_per_pixel: Size,
  target: read Target?,
) -> List<List<Spot>> {
  claim result.size == paths.size
  claim every id, line in result { is_thinned(line, paths[id], tolerance) }

  var kept = paths.map(path => select(path, [], tolerance)), segments: Buckets<PathPoint>? = none
  loop {
    invariant are_selections(kept, paths, tolerance)

    lines = List.filled_by(paths.size, id => points_at(kept[id], paths[id], tolerance))
    var needed = splits_of_strays(lines, kept, mask, cells_per_pixel)

    // This comes last, so that covering changes nothing if no pixel would be missed without it.
    if needed.is_empty() and target is some(pixels) {
      missed = pixels.missed_by(strokes.all_of(lines))
      if segments is none and not missed.is_empty() { segments = strokes.index(paths) }
      if segments is some(all) { needed = splits_toward(missed, pixels, paths, all, kept) }
    }

    if needed.is_empty() { return lines }
    for points in needed.chunks_by(point => point.path) {
      invariant are_selections(kept, paths, tolerance)

      id = points[0].path
      kept[id].append(points.map(point => point.position))
      kept[id].sort()
      kept[id] = select(paths[id], kept[id], tolerance)
    }
  }
}

spec fn are_selections(kept: [List<Size>], paths: [List<Spot>], tolerance: Int) -> Bool {
  kept.size == paths.size
    and every id, positions in kept { is_selection(positions, paths[id], tolerance) }
}

fn points_at(kept: List<Size>, path: [Spot], tolerance: Int) -> List<Spot> {
  claim if is_selection(kept, path, tolerance) { is_thinned(result, path, tolerance) }

  line = kept.map(position => path[position])
  spec choice = Choice { kept }
  prove has_points(line, path, choice.kept)
  line
}

// The middle point of each new stroke that isn't safe to draw.
fn splits_of_strays(
  lines: [List<Spot>],
  kept: [List<Size>],
  mask: Mask,
  cells_per_pixel: Size,
) -> List<PathPoint> {
  drawn = strokes.index(lines)
  var needed = List<PathPoint>()
  for path, positions in kept {
    for at in 0..positions.size - 1 {
      (from, to) = (positions[at], positions[at + 1])
      if to == from + 1 { continue }
      if not strokes.is_safe(
        PathPoint { path, position: at },
        lines,
        drawn,
        mask,
        cells_per_pixel,
      ) {
        needed.push(PathPoint { path, position: (from + to) / 2 })
      }
    }
  }

  needed
}

// The dropped ends of the segment that was nearest to each missed pixel. A stroke only gets the
// middle one of those that it skips, since that's often enough for all its pixels.
fn splits_toward(
  missed: [Pixel],
  target: Target,
  paths: [List<Spot>],
  segments: Buckets<PathPoint>,
  kept: [List<Size>],
) -> List<PathPoint> {
  var ends = List<PathPoint>()
  for pixel in missed {
    center = target.center_of(pixel)
    reach = Segment { from: center, to: center }.bounds().grown_by(target.reach_in_units())
    nearest = segments.near(reach).min_by(start => start.stroke(paths).distance_to_spot(center))
    if nearest is some(start) {
      ends.extend([start, PathPoint { ..start, position: start.position + 1 }])
    }
  }

  ends.retain(end => kept[end.path][next_kept(end, kept)] != end.position)
  ends.sort_by(end => (end.path, end.position))
  ends.chunks_by(end => (end.path, next_kept(end, kept))).map(skipped => skipped[skipped.size / 2])
}

// Where a point is among its path's kept ones, or else where the next one that's kept is.
fn next_kept(point: PathPoint, kept: [List<Size>]) -> Size {
  kept[point.path].partition_point(position => position < point.position)
}
