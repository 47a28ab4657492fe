// Finds the pixels that lines would miss, and traces rings to cover them.

import ./coverage { Coverage, Tally }
import ./field { Field }
import ./geometry { Bounds, Segment, Spot, units_per_cell }
import ./mask { Mask, Pixel }
import ./point { Point }
import ./rings { Ring }
import ./scale { Scale }

// A pixel is missed if its center is further than this from every line.
const reach_in_spacings = 2.0 / 3.0

// A ring is added only around samples that are this far from every line. It passes half a cell from
// them, which is at most an eighth of a spacing, and so still keeps a third of one away.
const clearance_in_spacings = 0.5

// The pixels that mustn't be missed. They're those whose centers are inside a part that has a ring,
// and so more than half a spacing from the edge.
pub type Target { pixels: Mask, pub readonly scale: Scale }

pub fn Target.new(rings: [Ring], mask: Mask, scale: Scale) -> Target {
  // A ring of level 0 leads into a part or out of it, wherever it crosses a row of centers.
  side = scale.units_per_pixel()
  var is_crossed_before = List.filled(mask.width * mask.height + 1, false)
  for ring in rings {
    if ring.level > 0 { continue }
    for point in ring.points {
      if point.y % side != side / 2 { continue }
      at = point.y / side * mask.width + (point.x + side / 2) / side
      is_crossed_before[at] = not is_crossed_before[at]
    }
  }

  var is_inside = false
  pixels = Mask.new(mask.width, mask.height, (x, y) => {
    is_inside = is_inside != is_crossed_before[y * mask.width + x]
    is_inside
  })

  Target { pixels, scale }
}

pub fn Target.center_of(self, pixel: Pixel) -> Spot {
  side = @grid().side
  Spot { x: pixel.x * side + side / 2, y: pixel.y * side + side / 2 }
}

// How far a line reaches, rounded up.
pub fn Target.reach_in_units(self) -> Int {
  (reach_in_spacings * @scale.spacing * F64(@grid().side)).ceil().to_int()
    else panic("a spacing within the mask fits")
}

// In reading order.
pub fn Target.missed_by(self, lines: [Segment]) -> List<Pixel> { Misses.new(self, lines).pixels }

// The pixels of a target that some lines miss, in reading order. They're kept up to date as lines
// are replaced, without looking at the others.
pub type Misses { pub readonly pixels: List<Pixel>, pub readonly target: read Target, tally: Tally }

pub fn Misses.new(target: Target, lines: [Segment]) -> Misses {
  from target

  tally = coverage_of(lines, target.grid(), reach_in_spacings * target.scale.spacing).into_tally()
  var pixels = List<Pixel>()
  for y in 0..target.pixels.height {
    for x in 0..target.pixels.width {
      pixel = Pixel { x, y }
      if tally.is_bare(pixel) and target.pixels.is_filled(x, y) { pixels.push(pixel) }
    }
  }

  Misses { pixels, target, tally }
}

// A line that's removed may be one of those that are added.
pub fn Misses.replace(edit self, removed: [Segment], added: [Segment]) {
  grid = @target.grid()
  for line in added { @tally.add(grid.point(line.from), grid.point(line.to)) }

  @pixels.retain(pixel => @tally.is_bare(pixel))
  for line in removed {
    bared = @tally.remove(grid.point(line.from), grid.point(line.to))
    @pixels.append(bared.filter(pixel => @target.pixels.is_filled(pixel.x, pixel.y)))
  }

  @pixels.sort_by(pixel => (pixel.y, pixel.x))
}

// Returns a ring around each bare place where these rings and bridges miss a pixel.
pub fn Target.rings_to_add(self, all: [Ring], bridges: [Segment], field: Field) -> List<Ring> {
  claim every ring in result { ring.is_added and rings.keeps_by_depth(ring.points, field) }

  missed = @missed_by(all.flat_map(ring => ring.lines()) + bridges)
  if missed.is_empty() { return [] }

  cells_per_spacing = @scale.cells_per_spacing()
  samples = Grid {
    corner: Spot { x: -units_per_cell / 2, y: -units_per_cell / 2 },
    side: units_per_cell,
    columns: field.columns,
    rows: field.rows,
  }

  // An added ring's depth is enough to keep it away from level 0.
  lines = all.flat_map(ring => if ring.level > 0 { ring.lines() } else { [] }) + bridges
  is_clear = coverage_of(lines, samples, clearance_in_spacings * cells_per_spacing)
    .bare_pixels((_, _) => true)
  rings.trace_around(missed, field, cells_per_spacing, (x, y) => is_clear[y * field.columns + x])
}

// Whether some lines reach a pixel that the remaining ones don't. `remaining_in` has to return all
// of those that overlap its bounds.
pub fn Target.loses_a_pixel(
  self,
  lines: [Segment],
  remaining_in: fn(Bounds) -> List<Segment>,
) -> Bool {
  var bounds = lines[0].bounds()
  for line in lines { bounds = bounds.joined_with(line.bounds()) }

  (side, reach) = (@grid().side, reach_in_spacings * @scale.spacing)
  margin = @reach_in_units()
  reached = bounds.grown_by(margin)
  (left, top) = (reached.left.floor_div(side), reached.top.floor_div(side))
  window = Grid {
    corner: Spot { x: left * side, y: top * side },
    side,
    columns: reached.right / side - left + 1,
    rows: reached.bottom / side - top + 1,
  }

  is_out_of_reach = coverage_of(lines, window, reach).bare_pixels((_, _) => true)
  var centers = List<Spot>()
  for row in 0..window.rows {
    for column in 0..window.columns {
      (x, y) = (left + column, top + row)
      if is_out_of_reach[row * window.columns + column] or not @pixels.is_filled(x, y) { continue }
      centers.push(@center_of(Pixel { x, y }))
    }
  }

  not reach_all(remaining_in(reached.grown_by(margin)), centers, reach * F64(side))
}

// The line that starts nearest to one spot usually reaches it and many others, so few are tried.
fn reach_all(lines: [Segment], take spots: List<Spot>, reach: F64) -> Bool {
  while spots.pop() is some(spot) {
    nearest = lines.min_by(line => spot.squared_distance_to(line.from)) else return false
    if nearest.distance_to_spot(spot) <= reach {
      spots.retain(other => nearest.distance_to_spot(other) > reach)
    } else if not lines.any(line => line.distance_to_spot(spot) <= reach) {
      return false
    }
  }

  true
}

// Squares with a side in units, from a top left corner.
data Grid { corner: Spot, side: Int, columns: Size, rows: Size }

fn Target.grid(self) -> Grid {
  Grid {
    corner: Spot { x: 0, y: 0 },
    side: @scale.units_per_pixel(),
    columns: @pixels.width,
    rows: @pixels.height,
  }
}

fn Grid.point(self, spot: Spot) -> Point {
  Point { x: F64(spot.x - @corner.x) / F64(@side), y: F64(spot.y - @corner.y) / F64(@side) }
}

// The reach is in the grid's squares.
fn coverage_of(lines: [Segment], grid: Grid, reach: F64) -> Coverage {
  var coverage = Coverage.new(grid.columns, grid.rows, reach)
  for line in lines { coverage.add(grid.point(line.from), grid.point(line.to)) }

  coverage
}
