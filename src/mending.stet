// Puts points back in thinned paths, along with any others that those make necessary.
//
// A point that's put back moves a line, which can make the next line need one too, and so on across
// the whole fill. That may take hundreds of rounds, so each looks only at what the last one moved.

import ./buckets { Buckets }
import ./geometry { Segment }
import ./misses { Misses }
import ./selection { Selection, Stroke }
import ./strokes { StrokeId, collide, square_side }

// Splits these strokes, and then others until no new stroke meets another.
pub fn untangle(edit selection: Selection, strays: [Stroke]) {
  var drawn = index_of(selection)
  _ = put_back(edit selection, edit drawn, middles_of(strays))
}

// Puts points back until the strokes miss no pixel that the full paths reach, and no new stroke
// meets another. Returns whether it put any back.
pub fn cover(edit selection: Selection, take misses: Misses) -> Bool {
  if misses.pixels.is_empty() { return false }

  segments = strokes.index(selection.paths)
  var splits = splits_toward(misses, segments, selection)
  if splits.is_empty() { return false }

  var drawn = index_of(selection)
  while not splits.is_empty() {
    change = put_back(edit selection, edit drawn, splits)
    misses.replace(change.removed, change.added)
    splits = splits_toward(misses, segments, selection)
  }

  true
}

// A stroke, and a position that it skips and that's to be put back.
data Split { stroke: Stroke, position: Size }

// A stroke that's in the wrong place is split in the middle, if it skips any points.
fn middles_of(strays: [Stroke]) -> List<Split> {
  strays
    .map(stroke => Split { stroke, position: (stroke.from + stroke.to) / 2 })
    .filter(split => split.stroke.skips(split.position))
}

// Finds strokes by where they are. It goes on listing those that have since been split.
fn index_of(selection: Selection) -> Buckets<Stroke> {
  var drawn = Buckets<Stroke>.new(square_side)
  for stroke in selection.strokes() { list(edit drawn, stroke, selection) }

  drawn
}

fn list(edit drawn: Buckets<Stroke>, stroke: Stroke, selection: Selection) {
  for piece in selection.line_of(stroke).pieces(square_side) { drawn.add(piece, stroke) }
}

data Change { removed: List<Segment> = [], added: List<Segment> = [] }

// Each split has to be of a different stroke. It goes on to split each stroke that meets another,
// until none does.
fn put_back(
  edit selection: Selection,
  edit drawn: Buckets<Stroke>,
  take splits: List<Split>,
) -> Change {
  var change = Change {}
  while not splits.is_empty() {
    var added = List<Stroke>()
    for split in splits {
      change.removed.push(selection.line_of(split.stroke))
      added.append(selection.split(split.stroke, split.position))
    }

    for stroke in added {
      change.added.push(selection.line_of(stroke))
      list(edit drawn, stroke, selection)
    }

    var tangled = added.flat_map(stroke => collisions_of(stroke, drawn, selection))
    tangled.sort_by(stroke => (stroke.path, stroke.from))
    tangled.dedup()
    splits = middles_of(tangled)
  }

  change
}

// The strokes that one runs into, and that one too if there are any.
fn collisions_of(stroke: Stroke, drawn: Buckets<Stroke>, selection: Selection) -> List<Stroke> {
  line = selection.line_of(stroke)
  others = line.pieces(square_side).flat_map(piece => drawn.near(piece)).filter(other => {
    other != stroke and collide(line, selection.line_of(other)) and selection.has(other)
  })

  if others.is_empty() { [] } else { others + [stroke] }
}

// Splits at the dropped ends of the full paths' segment that's nearest to a missed pixel. A stroke
// only gets the middle one of those that it skips, since that's often enough for all its pixels.
fn splits_toward(misses: Misses, segments: Buckets<StrokeId>, selection: Selection) -> List<Split> {
  reach = misses.target.reach_in_units()
  var splits = List<Split>(), mended = Set<(Int, Int)>()
  for pixel in misses.pixels {
    // A bare place may be large, so one pixel stands for those around it until the next round.
    center = misses.target.center_of(pixel)
    square = (center.x / reach, center.y / reach)
    if mended.has(square) { continue }

    nearby = segments.near(Segment { from: center, to: center }.bounds().grown_by(reach))
    nearest = nearby.min_by(id => id.stroke(selection.paths).distance_to_spot(center)) else continue
    stroke = selection.stroke_at(nearest.line, nearest.number)
    for position in nearest.number..=nearest.number + 1 {
      if not stroke.skips(position) { continue }
      splits.push(Split { stroke, position })
      mended.add(square)
    }
  }

  splits.sort_by(split => (split.stroke.path, split.position))
  splits.chunks_by(split => split.stroke).map(choices => choices[choices.size / 2])
}
