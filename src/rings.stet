// Traces closed rings at regular depths in a distance field, by marching squares.

part proofs/tracing

import ./field { Field, is_interior }
import ./geometry { Segment, Spot, units_per_cell }
import ./mask { Mask, Pixel }

// A spacing of this many cells keeps two levels out of any one cell, so that rings can't cross, and
// gives a gate several points of each ring to choose from.
pub const least_cells_per_spacing = 4.0

// A closed line at one depth. Level 0 is half a spacing from the edge, and each later level is a
// spacing further in. The last point leads back to the first. Covering adds rings to the regular
// ones.
pub data Ring { level: Size, points: List<Spot>, length: F64, is_added: Bool = false }

// A position counts on around the ring, in either direction.
pub fn Ring.point(self, position: Int) -> Spot {
  // Dividing is slow, and few positions need it.
  @points[if 0 <= position < @points.size { position } else { position.floor_mod(@points.size) }]
}

pub fn Ring.segment(self, position: Int) -> Segment {
  Segment { from: @point(position), to: @point(position + 1) }
}

// The ring's segments, with each straight run of them as one.
pub fn Ring.lines(self) -> List<Segment> {
  var lines = List<Segment>(), from = @points[0]
  for position in 1..=@points.size {
    line = Segment { from, to: @point(position) }
    if position == @points.size or line.offset_of(@point(position + 1)) != 0 {
      lines.push(line)
      from = line.to
    }
  }

  lines
}

// The direction alternates with the level. That makes any two neighbors run opposite ways where
// they face each other, which is what lets a gate join them without a twist.
pub fn Ring.is_deeper_on_right(self) -> Bool { @level % 2 == 0 }

// How many spacings from the edge a regular ring is.
pub fn spacings_to_level(level: Int) -> F64 { F64(level) + 0.5 }

// An added ring stands in for one of its level, where the shape is too thin for that. It's a little
// more than halfway in from the last level, so it doesn't fit between two regular rings. At level 0
// it's a dot's speck.
fn spacings_to_added_level(level: Int) -> F64 {
  if level == 0 { spacings_to_level(0) } else { F64(level) + 0.05 }
}

pub fn Ring.depth_in_spacings(self) -> F64 {
  if @is_added { spacings_to_added_level(@level) } else { spacings_to_level(@level) }
}

pub spec fn is_among(ring: Ring, rings: [Ring]) -> Bool {
  any other in rings { identical(ring, other) }
}

pub spec fn regular_among(rings: [Ring]) -> [Ring] { rings.filter(ring => not ring.is_added) }

spec data Sample { x: Int, y: Int }

// Whether a spot is in one of the four cells that meet at a sample.
spec fn is_by(spot: Spot, x: Int, y: Int) -> Bool {
  (spot.x - x * units_per_cell).abs() <= units_per_cell
    and (spot.y - y * units_per_cell).abs() <= units_per_cell
}

// Each segment is within a square of four cells, and all of those are in filled pixels.
pub spec fn Ring.stays_inside(self, mask: Mask, cells_per_pixel: Int) -> Bool {
  every at, from in @points {
    any sample: Sample {
      is_interior(mask, cells_per_pixel, sample.x, sample.y)
        and is_by(from, sample.x, sample.y)
        and is_by(@points[if at + 1 < @points.size { at + 1 } else { 0 }], sample.x, sample.y)
    }
  }
}

// Each segment is by a sample that has some depth.
pub spec fn keeps_by_depth(points: [Spot], field: Field) -> Bool {
  every at, from in points {
    is_step_by_depth(from, points[if at + 1 < points.size { at + 1 } else { 0 }], field)
  }
}

pub spec fn all_keep_by_depth(rings: [Ring], field: Field) -> Bool {
  every ring in rings { keeps_by_depth(ring.points, field) }
}

// Returns the rings in the order that a scan from the top meets them, so a ring comes before all
// those that it surrounds. Specks that are shorter than one spacing are left out.
pub fn trace_all(field: Field, cells_per_spacing: F64) -> List<Ring> {
  require cells_per_spacing >= least_cells_per_spacing

  claim every ring in result { not ring.is_added and keeps_by_depth(ring.points, field) }

  contours = contours_of(field, level => spacings_to_level(level) * cells_per_spacing)
  var rings = List<Ring>()

  // For each sample, whether a ring has been traced between it and the sample on its left.
  var is_traced = List.filled(field.columns * field.rows, false)
  for y in 0..field.rows {
    var layer = 0  // How many contours the scan is inside.
    for x in 1..field.columns {
      var start = Crossing { x, y, dx: -1, dy: 0 }, level = layer
      if layer < contours.size and contours[layer].surrounds(field, x, y) {
        layer += 1
      } else if layer > 0 and not contours[layer - 1].surrounds(field, x, y) {
        layer -= 1
        level = layer
        start = Crossing { x: x - 1, y, dx: 1, dy: 0 }
      } else {
        continue
      }

      if is_traced[y * field.columns + x] { continue }
      ring = contours[level].follow(field, start, (_, _) => true, edit is_traced)
      if ring.length >= cells_per_spacing * F64(units_per_cell) { rings.push(ring) }
    }
  }

  rings
}

// Returns an added ring around each pixel's center, however short it is. It follows the deepest
// contour that the center is inside, but turns aside from any sample that isn't clear. Pixels that
// one ring goes around share it, and are found fastest in reading order.
pub fn trace_around(
  pixels: [Pixel],
  field: Field,
  cells_per_spacing: F64,
  is_clear: pure fn(Int, Int) -> Bool,
) -> List<Ring> {
  require cells_per_spacing >= least_cells_per_spacing

  claim every ring in result { ring.is_added and keeps_by_depth(ring.points, field) }

  contours = contours_of(field, level => spacings_to_added_level(level) * cells_per_spacing)
  var rings = List<Ring>(), is_traced = List.filled(field.columns * field.rows, false)
  var last_center = (0, 0)
  for pixel in pixels {
    (center, y) = field.center_of(pixel)
    contour = contours[contours.partition_point(outer => outer.surrounds(field, center, y)) - 1]
    var x = center
    while (x, y) != last_center and contour.surrounds(field, x - 1, y) and is_clear(x - 1, y) {
      x -= 1
    }

    is_new = (x, y) != last_center and not is_traced[y * field.columns + x]
    last_center = (center, y)
    if not is_new { continue }
    ring = contour.follow(field, Crossing { x, y, dx: -1, dy: 0 }, is_clear, edit is_traced)
    rings.push(Ring { ..ring, is_added: true })
  }

  rings
}

// All the places at one level's depth, which is in cells.
data Contour { level: Size, depth: F64, squared_depth: Size }

fn contours_of(field: Field, depth_of: pure fn(Int) -> F64) -> List<Contour> {
  deepest = field.greatest_squared_depth()
  var contours = List<Contour>()
  loop {
    depth = depth_of(contours.size)

    // Squares are compared, as in `surrounds`, since a root could round to the level's own depth.
    if depth * depth >= F64(deepest) { return contours }
    squared_depth = (depth * depth).floor().to_int() else panic("it's less than a sample's")
    contours.push(Contour { level: contours.size, depth, squared_depth })
  }
}

fn Contour.surrounds(self, field: Field, x: Int, y: Int) -> Bool {
  field.squared_depth(x, y) > @squared_depth
}

// A contour passes between the sample (x, y), which is inside it, and the one (dx, dy) away.
data Crossing { x: Int, y: Int, dx: Int, dy: Int }

fn Contour.follow(
  self,
  field: Field,
  start: Crossing,
  is_clear: pure fn(Int, Int) -> Bool,
  edit is_traced: [Bool],
) -> Ring {
  require 0 <= start.x < field.columns,
    0 <= start.y < field.rows,
    @surrounds(field, start.x, start.y)
  proved require start.dx.abs() + start.dy.abs() == 1

  claim not result.is_added and keeps_by_depth(result.points, field)

  var ring = Ring { level: @level, points: [], length: 0.0 }, crossing = start
  loop {
    invariant crossing.is_in(field)
      and if ring.points.is_empty() { crossing == start } else { start.has(ring.points[0]) }
    invariant every at in 1..ring.points.size {
      is_step_by_depth(ring.points[at - 1], ring.points[at], field)
    }

    invariant if ring.points.last() is some(last) {
      every spot: Spot {
        if crossing.has(spot) { is_step_by_depth(last, spot, field) }
      }
    }

    if crossing.dy == 0 {
      is_traced[crossing.y * field.columns + max(crossing.x, crossing.x + crossing.dx)] = true
    }

    point = @locate(field, crossing)
    ring.points.push(point)
    crossing = @next_crossing(field, crossing, is_clear)
    prove every spot: Spot {
      if crossing.has(spot) { is_step_by_depth(point, spot, field) }
    }

    if crossing == start { break }
  }

  proof either_way_keeps_by_depth(ring.points, field)
  if not ring.is_deeper_on_right() { ring.points.reverse() }
  for position in 0..ring.points.size { ring.length += ring.segment(position).length() }
  ring
}

// Goes through one cell, with the inside on the right. Two inside samples that only meet at a
// diagonal count as joined, since that makes fewer rings.
fn Contour.next_crossing(
  self,
  field: Field,
  crossing: Crossing,
  is_clear: pure fn(Int, Int) -> Bool,
) -> Crossing {
  proved require crossing.is_in(field)

  claim result.is_in(field)
  claim every spot: Spot {
    if result.has(spot) { is_by(spot, crossing.x, crossing.y) }
  }

  Crossing { x, y, dx, dy } = crossing
  (ahead_x, ahead_y) = (-dy, dx)
  (across_x, across_y) = (x + dx + ahead_x, y + dy + ahead_y)
  if @surrounds(field, across_x, across_y) and is_clear(across_x, across_y) {
    Crossing { x: across_x, y: across_y, dx: -ahead_x, dy: -ahead_y }
  } else if @surrounds(field, x + ahead_x, y + ahead_y) and is_clear(x + ahead_x, y + ahead_y) {
    Crossing { x: x + ahead_x, y: y + ahead_y, dx, dy }
  } else {
    Crossing { x, y, dx: ahead_x, dy: ahead_y }
  }
}

fn Contour.locate(self, field: Field, crossing: Crossing) -> Spot {
  proved require crossing.is_in(field)

  claim crossing.has(result)

  Crossing { x, y, dx, dy } = crossing
  inside = field.depth(x, y)

  // If the other sample is deep enough too, the ring is turning aside from it.
  fraction = if @surrounds(field, x + dx, y + dy) {
    0.5
  } else {
    (inside - @depth) / (inside - field.depth(x + dx, y + dy))
  }

  // The point stays off both samples. Otherwise rings would touch at one that has their very depth.
  units = (fraction * F64(units_per_cell)).round().to_int_clamped(1, units_per_cell - 1)
  Spot { x: x * units_per_cell + dx * units, y: y * units_per_cell + dy * units }
}
