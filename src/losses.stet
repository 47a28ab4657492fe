// Tells whether taking out a few lines would leave a pixel missed, as opening or moving a gate may.
// It only looks near those lines, so it's quick enough to ask of every gate.

import ./geometry { Bounds, Segment, Spot }
import ./grid { Grid }
import ./mask { Pixel }
import ./target { Target }

// Whether some lines reach a pixel of the target that the remaining ones don't. `remaining_in` has
// to return all of those that overlap its bounds.
pub fn loses_a_pixel(
  target: Target,
  lines: [Segment],
  remaining_in: fn(Bounds) -> List<Segment>,
) -> Bool {
  var bounds = lines[0].bounds()
  for line in lines { bounds = bounds.joined_with(line.bounds()) }

  reached = bounds.grown_by(target.reach_in_units())
  centers = centers_reached(target, lines, Grid.of_pixels_in(reached, target.scale))
  remaining = remaining_in(reached.grown_by(target.reach_in_units()))
  not reach_all(remaining, centers, target.reach_in_pixels() * F64(target.scale.units_per_pixel()))
}

// The centers of the target's pixels that are in a window and that the lines reach.
fn centers_reached(target: Target, lines: [Segment], window: Grid) -> List<Spot> {
  is_out_of_reach = window.coverage_of(lines, target.reach_in_pixels()).bare_pixels((_, _) => true)
  (left, top) = (window.corner.x / window.side, window.corner.y / window.side)
  var centers = List<Spot>()
  for row in 0..window.rows {
    for column in 0..window.columns {
      if is_out_of_reach[row * window.columns + column] { continue }
      (x, y) = (left + column, top + row)
      if target.pixels.is_filled(x, y) { centers.push(target.center_of(Pixel { x, y })) }
    }
  }

  centers
}

// The line that starts nearest to one spot usually reaches it and many others, so few are tried.
fn reach_all(lines: [Segment], take spots: List<Spot>, reach: F64) -> Bool {
  while spots.pop() is some(spot) {
    nearest = lines.min_by(line => spot.squared_distance_to(line.from)) else return false
    if nearest.distance_to_spot(spot) <= reach {
      spots.retain(other => nearest.distance_to_spot(other) > reach)
    } else if not lines.any(line => line.distance_to_spot(spot) <= reach) {
      return false
    }
  }

  true
}
