// Works out from a mask alone where rings are due, and what its parts are. It shares no code with
// the package, and finds the distances by another method.

import onespiral { Mask, Point }
import ./lines { distance, round_down }

pub data Sample { x: Int, y: Int }

pub fn Sample.neighbors(self) -> [Sample; 8] {
  [
    Sample { x: @x - 1, y: @y - 1 },
    Sample { x: @x, y: @y - 1 },
    Sample { x: @x + 1, y: @y - 1 },
    Sample { x: @x - 1, y: @y },
    Sample { x: @x + 1, y: @y },
    Sample { x: @x - 1, y: @y + 1 },
    Sample { x: @x, y: @y + 1 },
    Sample { x: @x + 1, y: @y + 1 },
  ]
}

// The samples are half a pixel apart. That's halved until there are 4 to a spacing.
pub type Survey {
  pub readonly spacing: F64,
  pub readonly per_pixel: Int,
  pub readonly columns: Int,
  pub readonly rows: Int,
  squared_depths: List<u32>,
}

pub fn Survey.new(mask: Mask, spacing: F64) -> Survey {
  var per_pixel = 2
  while F64(per_pixel) * spacing < 4.0 { per_pixel *= 2 }
  (columns, rows) = (mask.width * per_pixel + 1, mask.height * per_pixel + 1)

  // Each sample's distance from the nearest one in its column that's on an empty pixel.
  var depths = List.filled(columns * rows, u32(0))
  for y in 1..rows - 1 {
    (above, below) = ((y - 1) / per_pixel, y / per_pixel)
    for x in 1..columns - 1 {
      is_inside = [(x - 1) / per_pixel, x / per_pixel].all(
        column => mask.is_filled(column, above) and mask.is_filled(column, below)
      )
      if is_inside { depths[y * columns + x] = depths[(y - 1) * columns + x] + 1 }
    }
  }

  for at in reverse columns..depths.size {
    depths[at - columns] = min(depths[at - columns], depths[at] + 1)
  }

  for y in 0..rows {
    heights = copy depths[y * columns..(y + 1) * columns]
    measure_row(heights, edit depths[y * columns..(y + 1) * columns], (0, columns), (0, columns))
  }

  Survey { spacing, per_pixel, columns, rows, squared_depths: depths }
}

// Measures a range of samples, whose nearest empty points are in a range of columns. The nearest
// point never moves left as the sample moves right, so the middle sample divides both ranges.
fn measure_row(
  heights: [u32],
  edit squared_depths: [u32],
  samples: (Int, Int),
  columns: (Int, Int),
) {
  if samples.0 >= samples.1 { return }
  x = (samples.0 + samples.1) / 2
  var least = Int.max_value(), nearest = columns.0
  for column in columns.0..columns.1 {
    squared = (column - x) * (column - x) + Int(heights[column]) * Int(heights[column])
    if squared < least { (least, nearest) = (squared, column) }
  }

  squared_depths[x] = u32(least)

  // allow(may-not-terminate): Each call has at most half of the samples.
  measure_row(heights, edit squared_depths, (samples.0, x), (columns.0, nearest + 1))
  measure_row(heights, edit squared_depths, (x + 1, samples.1), (nearest, columns.1))
}

pub fn Survey.point(self, sample: Sample) -> Point {
  Point { x: F64(sample.x) / F64(@per_pixel), y: F64(sample.y) / F64(@per_pixel) }
}

// In pixels.
pub fn Survey.depth(self, sample: Sample) -> F64 { @squared_depth(sample).sqrt() }

// A point is at least this deep, going by the nearest sample.
pub fn Survey.least_depth(self, point: Point) -> F64 {
  nearest = Sample {
    x: round_down(point.x * F64(@per_pixel) + 0.5).clamp(0, @columns - 1),
    y: round_down(point.y * F64(@per_pixel) + 0.5).clamp(0, @rows - 1),
  }

  @depth(nearest) - distance(point, @point(nearest))
}

fn Survey.squared_depth(self, sample: Sample) -> F64 {
  F64(@squared_depths[sample.y * @columns + sample.x]) / F64(@per_pixel * @per_pixel)
}

// Whether a sample is deeper than the rings of a level.
pub fn Survey.is_within(self, level: Int, sample: Sample) -> Bool {
  depth = (F64(level) + 0.5) * @spacing
  @squared_depth(sample) > depth * depth
}

// The samples within a level that are connected to this one, or none if a line around them has to
// be at least a spacing long. Such a line is no shorter than twice the diagonal of their bounds.
pub fn Survey.speck_at(self, level: Int, start: Sample) -> Set<Sample>? {
  var found = Set.of([start]), waiting: List<Sample> = [start], low = start, high = start
  while waiting.pop() is some(sample) {
    low = Sample { x: min(low.x, sample.x), y: min(low.y, sample.y) }
    high = Sample { x: max(high.x, sample.x), y: max(high.y, sample.y) }
    diagonal = F64(high.x - low.x).hypot(F64(high.y - low.y)) / F64(@per_pixel)
    if 2.0 * diagonal >= @spacing { return none }
    for next in sample.neighbors() {
      if @is_within(level, next) and not found.has(next) {
        found.add(next)
        waiting.push(next)
      }
    }
  }

  found
}

// Numbers the connected areas that are within level 0, from 1. Returns each sample's number, row
// after row, or 0 if it's in none.
pub fn Survey.areas(self) -> List<u32> {
  var areas = List.filled(@columns * @rows, u32(0)), count: u32 = 0, waiting = List<Sample>()
  for at in 0..areas.size {
    start = Sample { x: at % @columns, y: at / @columns }
    if areas[at] != 0 or not @is_within(0, start) { continue }
    count += 1
    areas[at] = count
    waiting.push(start)
    while waiting.pop() is some(sample) {
      for next in sample.neighbors() {
        if areas[next.y * @columns + next.x] == 0 and @is_within(0, next) {
          areas[next.y * @columns + next.x] = count
          waiting.push(next)
        }
      }
    }
  }

  areas
}
