// Drops points from the paths, within a tolerance, but puts back those that the fill's rules need.

import ./buckets { Buckets }
import ./geometry { Bounds, Segment, Spot, units_per_cell }
import ./mask { Mask }
import ./selection { select }

// Even at the finest spacing, only a few lines pass through a square of this side.
const square_side = 16 * units_per_cell

// The line between two kept points of a path, which are at these positions in it.
data Stroke { path: Size, from: Size, to: Size, line: Segment }

// A point that was dropped, and has to be kept after all.
data Needed { path: Size, position: Size }

// The tolerance is in units. A stroke that breaks a rule is split, until none does. Each round
// keeps more points than the last, so at worst that ends with the paths as they were.
pub fn thin(
  paths: [List<Spot>],
  tolerance: Int,
  mask: Mask,
  cells_per_pixel: Size,
) -> List<List<Spot>> {
  var kept = paths.map(path => select(path, [], tolerance))
  loop {
    strokes = strokes_of(paths, kept)
    needed = splits_of_strays(strokes, mask, cells_per_pixel)
    if needed.is_empty() { break }
    for points in needed.chunks_by(point => point.path) {
      id = points[0].path
      required = (kept[id] + points.map(point => point.position)).sorted()
      kept[id] = select(paths[id], required, tolerance)
    }
  }

  List.filled_by(paths.size, id => kept[id].map(position => paths[id][position]))
}

fn strokes_of(paths: [List<Spot>], kept: [List<Size>]) -> List<Stroke> {
  var strokes = List<Stroke>()
  for path, positions in kept {
    for at in 1..positions.size {
      (from, to) = (positions[at - 1], positions[at])
      line = Segment { from: paths[path][from], to: paths[path][to] }
      strokes.push(Stroke { path, from, to, line })
    }
  }

  strokes
}

// The middle point of each new stroke that goes nowhere, leaves the shape or runs into another.
fn splits_of_strays(strokes: [Stroke], mask: Mask, cells_per_pixel: Size) -> List<Needed> {
  var nearby = Buckets<Size>.new(square_side)
  for id, stroke in strokes {
    for piece in stroke.line.pieces(square_side) { nearby.add(piece, id) }
  }

  var needed = List<Needed>()
  for id, stroke in strokes {
    if stroke.to == stroke.from + 1 { continue }
    line = stroke.line
    is_stray = line.from == line.to
      or line.pieces(square_side).any(
        piece => nearby.near(piece).any(other => other != id and collide(line, strokes[other].line))
      )
      or not line.pieces(units_per_cell).all(piece => is_filled(piece, mask, cells_per_pixel))
    if is_stray {
      needed.push(Needed { path: stroke.path, position: (stroke.from + stroke.to) / 2 })
    }
  }

  needed
}

// One line may start where the other ends, as long as it doesn't double back.
fn collide(a: Segment, b: Segment) -> Bool {
  if a.to == b.from { return is_on(a.from, b) or is_on(b.to, a) }
  if b.to == a.from { return is_on(b.from, a) or is_on(a.to, b) }
  a.touches(b)
}

fn is_on(spot: Spot, line: Segment) -> Bool { line.touches(Segment { from: spot, to: spot }) }

fn is_filled(bounds: Bounds, mask: Mask, cells_per_pixel: Size) -> Bool {
  side = cells_per_pixel * units_per_cell
  for y in bounds.top.floor_div(side)..=bounds.bottom.floor_div(side) {
    for x in bounds.left.floor_div(side)..=bounds.right.floor_div(side) {
      if not mask.is_filled(x, y) { return false }
    }
  }

  true
}
