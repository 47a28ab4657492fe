// The rules in NOTES.md, as checks of a finished fill. They see only what a caller sees, and share
// no code with the package. They aren't in a .tests file, so that scripts can use them too.

import onespiral { Fill, Mask, Pixel, Point, Ring }
import ./lines { Line, LineGrid, distance, lines_of, round_down, sides_of, turn }
import ./survey { Sample, Survey }

pub data Fault { problem: Text, near: Point }

pub fn insist(holds: Bool, problem: Str, near: Point) {
  if not holds { fail Fault { problem, near } }
}

pub fn all_rules(filled: Fill, mask: Mask, spacing: F64) {
  survey = Survey.new(mask, spacing)
  every_due_ring_traced(filled, survey)
  drawing_rules(filled, mask, spacing)
  inside(filled, mask, survey)
  one_path_for_each_part(filled, survey)
}

// The rules that hold whichever rings were traced, and even if a part couldn't be joined up.
pub fn drawing_rules(filled: Fill, mask: Mask, spacing: F64) {
  drawn = drawing_of(filled, mask, spacing)
  each_ring_drawn_once(filled, spacing)
  no_crossing(drawn)
  gates_clear(filled, spacing)
  slivers_uncovered(filled, drawn, mask, spacing)
}

pub fn drawing_of(filled: Fill, mask: Mask, spacing: F64) -> LineGrid {
  lines = filled.paths.flat_map(path => lines_of(path.points))
  LineGrid.new(lines, mask.width, mask.height, max(spacing / 4.0, min(spacing, 2.0)))
}

fn key(point: Point) -> (u64, u64) { (point.x.bits(), point.y.bits()) }

pub fn center_of(x: Int, y: Int) -> Point { Point { x: F64(x) + 0.5, y: F64(y) + 0.5 } }

fn length_of(ring: Ring) -> F64 {
  sides_of(ring.points).map(side => distance(side.a, side.b)).sum()
}

// Where a ring crosses a row of samples.
pub data Crossing { x: F64, ring: Size }

// For each row, from the left.
pub fn crossings_of(filled: Fill, survey: Survey) -> List<List<Crossing>> {
  var rows = List.filled(survey.rows, List<Crossing>())
  scale = F64(survey.per_pixel)
  for id, ring in filled.rings {
    for side in sides_of(ring.points) {
      (from, to) = (side.a.y * scale, side.b.y * scale)
      for row in round_down(min(from, to)) + 1..=round_down(max(from, to)) {
        rows[row].push(Crossing { x: side.at((F64(row) - from) / (to - from)).x, ring: id })
      }
    }
  }

  for edit row in rows { row.sort_by(crossing => crossing.x) }
  rows
}

// Reads each row of samples from the left, and counts the levels that the rings lead into. A sample
// has to be inside just the levels that it's deeper than, unless it's in a speck.
fn every_due_ring_traced(filled: Fill, survey: Survey) {
  levels = filled.rings.map(ring => round_down(ring.depth / survey.spacing))
  for id, ring in filled.rings {
    is_regular = ring.depth.is_near((F64(levels[id]) + 0.5) * survey.spacing, 1e-9)
    insist(is_regular and not ring.is_added, "a ring is between levels", ring.points[0])
    insist(length_of(ring) > survey.spacing - 1e-9, "a speck is traced", ring.points[0])
  }

  var specks = Set<Sample>()
  for y, crossings in crossings_of(filled, survey) {
    var entered = 0, passed = 0
    for x in 0..survey.columns {
      sample = Sample { x, y }
      point = survey.point(sample)
      while crossings.get(passed) is some(crossing) and crossing.x < point.x {
        level = levels[crossing.ring]
        insist(entered - 1 <= level <= entered, "a ring is missing", point)
        entered = if level == entered { level + 1 } else { level }
        passed += 1
      }

      insist(entered == 0 or survey.is_within(entered - 1, sample), "a ring isn't due", point)
      if survey.is_within(entered, sample) and not specks.has(sample) {
        speck = survey.speck_at(entered, sample)
          else fail Fault { problem: "a ring is missing", near: point }
        specks.add_all(speck)
      }
    }
  }
}

// Rebuilds the drawing from the rings and gates, and has the paths use up every piece of it.
fn each_ring_drawn_once(filled: Fill, spacing: F64) {
  var onward = Map<(u64, u64), (Point, Size)>()
  for ring in filled.rings {
    for side in sides_of(ring.points) { onward[key(side.a)] = (side.b, ring.path) }
  }

  // A ring would hardly be drawn if a gate could take out any amount of it. One segment is the
  // least that it can take, so that's always allowed.
  longest_gaps = filled.rings.map(ring => min(1.25 * spacing, length_of(ring) / 2.0))
  for gate in filled.gates {
    [a, b, c, d] = gate.corners
    (near, far) = (filled.rings[gate.rings.0], filled.rings[gate.rings.1])
    insist(near.points.has(a) and far.points.has(c), "a gate isn't on its rings", a)
    for (ring, from, to) in [(gate.rings.0, a, b), (gate.rings.1, c, d)] {
      var at = from, length = 0.0
      while at != to {
        (next, _) = onward.swap_remove(key(at))
          else fail Fault { problem: "two gaps overlap", near: at }
        length += distance(at, next)
        insist(at == from or length < longest_gaps[ring], "a gate takes out too much", from)
        at = next
      }
    }

    onward[key(a)] = (d, near.path)
    onward[key(c)] = (b, near.path)
  }

  for id, path in filled.paths {
    insist(path.points.first() == path.points.last(), "a path is open", path.points[0])
    for line in lines_of(path.points) {
      var at = line.a
      while at != line.b {
        (next, owner) = onward.swap_remove(key(at))
          else fail Fault { problem: "a path leaves the rings", near: at }
        insist(line.has(next), "a path leaves the rings", at)
        insist(owner == id, "a ring is in the wrong path", at)
        at = next
      }
    }
  }

  for _, (point, _) in onward { fail Fault { problem: "a ring isn't drawn", near: point } }
}

pub fn no_crossing(drawn: LineGrid) {
  for square in drawn.squares {
    for at, id in square {
      line = drawn.lines[id]
      for other in square[..at] {
        insist(keep_apart(line, drawn.lines[other]), "two lines touch", line.a)
      }
    }
  }
}

// One line may start where the other ends, as long as it doesn't double back.
fn keep_apart(line: Line, other: Line) -> Bool {
  if line.b == other.a { return not line.has(other.b) and not other.has(line.a) }
  if line.a == other.b { return not line.has(other.a) and not other.has(line.b) }
  not line.meets(other)
}

// The distance to the nearest empty pixel, or `limit` if that's less.
pub fn depth_at(mask: Mask, point: Point, limit: F64) -> F64 {
  var depth = limit
  for y in round_down(point.y - limit)..=round_down(point.y + limit) {
    for x in round_down(point.x - limit)..=round_down(point.x + limit) {
      if mask.is_filled(x, y) { continue }
      nearest = Point { x: point.x.clamp(F64(x), F64(x + 1)), y: point.y.clamp(F64(y), F64(y + 1)) }
      depth = min(depth, distance(point, nearest))
    }
  }

  depth
}

// The points that are tried are closer together than their depth, so all between are inside too.
pub fn inside(filled: Fill, mask: Mask, survey: Survey) {
  spacing = survey.spacing
  for line in filled.paths.flat_map(path => lines_of(path.points)) {
    steps = round_down(4.0 * distance(line.a, line.b) / spacing) + 1
    for step in 0..steps {
      point = line.at(F64(step) / F64(steps))
      is_inside = survey.least_depth(point) > 0.42 * spacing
        or depth_at(mask, point, spacing / 2.0) > 0.42 * spacing
      insist(is_inside, "a path is too near the edge", point)
    }
  }

  // A ring is at its depth to within a quarter of a pixel, and less for a fine spacing. An added
  // one may be deeper.
  for ring in filled.rings {
    point = ring.points[ring.points.size / 2]
    depth = depth_at(mask, point, ring.depth + 1.0)
    tolerance = min(0.25, spacing / 8.0)
    is_at_depth = depth.is_near(ring.depth, tolerance) or (ring.is_added and depth > ring.depth)
    insist(is_at_depth, "a ring isn't at its depth", point)
  }
}

fn width_of(corners: [Point; 4]) -> F64 {
  min(distance(corners[0], corners[1]), distance(corners[2], corners[3]))
}

fn gates_clear(filled: Fill, spacing: F64) {
  for at, gate in filled.gates {
    corner = gate.corners[0]
    sides = sides_of(gate.corners)
    insist(sides.all(side => distance(side.a, side.b) < 3.01 * spacing), "a gate is huge", corner)
    rise = filled.rings[gate.rings.0].depth - filled.rings[gate.rings.1].depth
    insist(rise.abs() < 1.01 * spacing, "a gate skips a level", corner)
    for other in filled.gates[..at] {
      if distance(corner, other.corners[0]) > 12.0 * spacing { continue }
      clearance = 0.4999 * min(width_of(gate.corners), width_of(other.corners))
      for side in sides {
        for other_side in sides_of(other.corners) {
          apart = min(side.distance_to(other_side.a), other_side.distance_to(side.a))
          insist(not side.meets(other_side) and apart > clearance, "two gates are too near", corner)
        }
      }
    }
  }
}

// A part is a connected area that's more than half a spacing deep. Each ring passes right by a
// sample of its part, and the parts are numbered as a scan from the top meets them.
pub fn one_path_for_each_part(filled: Fill, survey: Survey) {
  areas = survey.areas()
  var parts = Map<u32, Int>()
  for y, crossings in crossings_of(filled, survey) {
    for crossing in crossings {
      left = Sample { x: round_down(crossing.x * F64(survey.per_pixel)), y }
      at = y * survey.columns + left.x
      part = parts.get_or_insert(max(areas[at], areas[at + 1]), parts.size)
      path = filled.rings[crossing.ring].path
      insist(path == part, "a ring isn't in its part's path", survey.point(left))
    }
  }

  for id, path in filled.paths {
    insist(path.part == id and id < parts.size, "a part has a second path", path.points[0])

    // The outline comes first of a part's rings, and runs clockwise, as a hole's doesn't.
    outline = filled.rings.first_where(ring => ring.path == id) else panic("its part has a ring")
    area = sides_of(outline.points).map(side => turn(outline.points[0], side.a, side.b)).sum()
    is_outline = outline.depth < survey.spacing and area > 0.0
    insist(
      is_outline and outline.points.has(path.points[0]),
      "a path starts inside",
      path.points[0],
    )
  }

  is_tree = filled.gates.size == filled.rings.size - filled.paths.size
  insist(is_tree, "the gates don't add up", Point { x: 0.0, y: 0.0 })
}

pub fn slivers_uncovered(filled: Fill, drawn: LineGrid, mask: Mask, spacing: F64) {
  var sliver_at = Map<(Int, Int), Int>()
  for id, sliver in filled.slivers {
    first = sliver.pixels[0]
    insist(is_connected(sliver.pixels), "a sliver is in pieces", center_of(first.x, first.y))
    for pixel in sliver.pixels {
      is_new = mask.is_filled(pixel.x, pixel.y) and not sliver_at.has((pixel.x, pixel.y))
      insist(is_new, "a sliver's pixel is empty or repeated", center_of(pixel.x, pixel.y))
      sliver_at[(pixel.x, pixel.y)] = id
    }
  }

  for (x, y), id in sliver_at {
    for neighbor in [(x + 1, y), (x - 1, y + 1), (x, y + 1), (x + 1, y + 1)] {
      if sliver_at.get(neighbor) is some(other) {
        insist(other == id, "two slivers touch", center_of(x, y))
      }
    }
  }

  reach = 0.55 * spacing
  for y in 0..mask.height {
    // A step of one pixel changes the distance by one at most, so it needn't be measured again
    // until it could have passed the reach.
    var nearest = 0.0, measured_until = -1.0
    for x in 0..mask.width {
      if not mask.is_filled(x, y) { continue }
      center = center_of(x, y)
      if center.x >= measured_until {
        nearest = drawn.distance_to(center, 0.65 * spacing)
        measured_until = center.x + (nearest - reach).abs() - 1e-6
      }

      // A center that's exactly at the limit may be rounded either way.
      if sliver_at.has((x, y)) {
        insist(nearest > reach - 1e-9, "a sliver is covered", center)
      } else {
        insist(nearest < reach + 1e-9, "a bare pixel isn't reported", center)
      }
    }
  }
}

fn is_connected(pixels: [Pixel]) -> Bool {
  var unreached = Set.of(pixels[1..]), waiting: List<Pixel> = [pixels[0]]
  while waiting.pop() is some(pixel) {
    for y in pixel.y - 1..=pixel.y + 1 {
      for x in pixel.x - 1..=pixel.x + 1 {
        if unreached.swap_remove(Pixel { x, y }) { waiting.push(Pixel { x, y }) }
      }
    }
  }

  unreached.is_empty()
}
