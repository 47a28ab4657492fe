// Drops points from the paths, within a tolerance, but puts back those that the fill's rules need.

import ./geometry { Spot }
import ./mask { Mask }
import ./mending
import ./misses { Misses }
import ./selection { Selection, Stroke, is_selection }
import ./strokes { StrokeId }
import ./target { Target }

spec data Choice { kept: List<Size> }

// The line has some of the path's points and no others, as `is_selection` says.
pub spec fn is_thinned(line: [Spot], path: [Spot], tolerance: Int) -> Bool {
  any choice: Choice {
    is_selection(choice.kept, path, tolerance) and has_points(line, path, choice.kept)
  }
}

spec fn has_points(line: [Spot], path: [Spot], kept: [Size]) -> Bool {
  line.size == kept.size and every at, position in kept { path.get(position) == line[at] }
}

// Each stroke of the lines was one of its path's already, or else it's safe to draw.
pub spec fn break_no_rule(
  lines: [List<Spot>],
  paths: [List<Spot>],
  mask: Mask,
  cells_per_pixel: Int,
) -> Bool {
  lines.size == paths.size and every id, line in lines {
    every at in 0..line.size - 1 {
      has_stroke(paths[id], line[at], line[at + 1])
        or strokes.keeps_the_rules(id, at, lines, mask, cells_per_pixel)
    }
  }
}

spec fn has_stroke(path: [Spot], from: Spot, to: Spot) -> Bool {
  any at in 0..path.size - 1 { path[at] == from and path[at + 1] == to }
}

// The tolerance is in units. With a target, the strokes reach every pixel of it that the paths did.
//
// Each round checks the whole fill, and then mends it. That leaves nothing of the same kind to
// find, so there's a round for strays, one for missed pixels and one that finds neither. Mending
// needs no proof, since a Selection can't leave the tolerance, and the lines are only returned once
// they pass. It always keeps more points, so at worst this ends with the paths as they were.
pub fn thin(
  paths: [List<Spot>],
  tolerance: Int,
  mask: Mask,
  cells_per_pixel: Size,
  target: read Target?,
) -> List<List<Spot>> {
  claim break_no_rule(result, paths, mask, cells_per_pixel)
  claim every id, line in result { is_thinned(line, paths[id], tolerance) }

  var selection = Selection.new(paths, tolerance)
  loop {
    kept = List.filled_by(paths.size, id => selection.kept(id))
    lines = List.filled_by(paths.size, id => points_at(kept[id], paths[id], tolerance))
    strays = strays_among(lines, kept, mask, cells_per_pixel)
    if not strays.is_empty() {
      mending.untangle(edit selection, strays)
      continue
    }

    // Covering comes last, so that it changes nothing if no pixel would be missed without it.
    has_changed = target is some(pixels)
      and mending.cover(edit selection, Misses.new(pixels, strokes.all_of(lines)))
    if not has_changed { return lines }
  }
}

fn points_at(kept: List<Size>, path: [Spot], tolerance: Int) -> List<Spot> {
  claim has_points(result, path, kept)
  claim if is_selection(kept, path, tolerance) { is_thinned(result, path, tolerance) }

  kept.map(position => path[position])
}

// The new strokes that aren't safe to draw. Each line has the points at its path's kept positions.
fn strays_among(
  lines: [List<Spot>],
  kept: [List<Size>],
  mask: Mask,
  cells_per_pixel: Size,
) -> List<Stroke> {
  claim if result.is_empty() {
    every path, positions in kept {
      is_safe_up_to(positions.size - 1, path, positions, lines, mask, cells_per_pixel)
    }
  }

  drawn = strokes.index(lines)
  var strays = List<Stroke>()
  for path, positions in kept {
    // Until a stray is found, every stroke of the earlier paths is safe.
    invariant if strays.is_empty() {
      every done, earlier in kept[..path] {
        is_safe_up_to(earlier.size - 1, done, earlier, lines, mask, cells_per_pixel)
      }
    }

    spec was_empty = strays.is_empty()
    for at in 0..positions.size - 1 {
      invariant if strays.is_empty() {
        was_empty and is_safe_up_to(at, path, positions, lines, mask, cells_per_pixel)
      }

      stroke = Stroke { path, from: positions[at], to: positions[at + 1] }
      if stroke.to == stroke.from + 1 { continue }
      id = StrokeId { line: path, number: at }
      if not strokes.is_safe(id, lines, drawn, mask, cells_per_pixel) { strays.push(stroke) }
    }
  }

  strays
}

spec fn is_safe_up_to(
  end: Int,
  path: Int,
  kept: [Size],
  lines: [List<Spot>],
  mask: Mask,
  cells_per_pixel: Int,
) -> Bool {
  every at in 0..min(end, kept.size - 1) {
    kept[at + 1] == kept[at] + 1 or strokes.keeps_the_rules(path, at, lines, mask, cells_per_pixel)
  }
}
