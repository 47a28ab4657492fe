// Gives a ring to each dot that's too small for a regular one. A dot is a group of filled pixels
// that touches no other, and fits in an upright square two spacings wide.

import ./field { Field }
import ./geometry { Bounds, units_per_cell }
import ./groups { Groups }
import ./mask { Mask, Pixel }
import ./rings { Ring }
import ./scale { Scale }

// Puts the dots' rings among the traced ones, each where a scan from the top meets it.
pub fn with_dots(traced: [Ring], mask: Mask, field: Field, scale: Scale) -> List<Ring> {
  claim if (every ring in traced { not ring.is_added }) {
    identical(rings.regular_among(result), traced)
  }

  claim if rings.all_keep_by_depth(traced, field) { rings.all_keep_by_depth(result, field) }

  (cells_per_spacing, units_per_pixel) = (scale.cells_per_spacing(), scale.units_per_pixel())
  on_rings = Set.of(traced.map(ring => Pixel {
    x: ring.points[0].x / units_per_pixel,
    y: ring.points[0].y / units_per_pixel,
  }))

  middles = find(mask, 2.0 * scale.spacing)
    .filter(dot => not dot.any(pixel => on_rings.has(pixel)))
    .filter_map(dot => middle_of(dot, field, cells_per_spacing))
  dots = rings.trace_around(middles, field, cells_per_spacing, (_, _) => true)
  merged(traced, dots.sorted_by(first_met))
}

// Returns the pixels of each group that fits in a square with this side.
fn find(mask: Mask, side: F64) -> List<List<Pixel>> {
  var filled = Groups.new(mask.width, mask.height, mask.to_pixels()), dots = List<List<Pixel>>()
  while filled.first_pixel() is some(start) {
    // The pixels are only kept while they fit, since a group may be the whole mask.
    var pixels = List<Pixel>(), bounds = bounds_of(start), fits = true
    filled.remove(start, pixel => {
      bounds = bounds.joined_with(bounds_of(pixel))
      fits = F64(max(bounds.right - bounds.left, bounds.bottom - bounds.top)) <= side
      if fits { pixels.push(pixel) }
    })

    if fits { dots.push(pixels) }
  }

  dots
}

fn bounds_of(pixel: Pixel) -> Bounds {
  Bounds { left: pixel.x, top: pixel.y, right: pixel.x + 1, bottom: pixel.y + 1 }
}

// Of the pixels that are more than half a spacing deep, the one that's nearest their middle. They
// may be in separate specks, and a ring around more than one would pass a narrow neck.
fn middle_of(dot: [Pixel], field: Field, cells_per_spacing: F64) -> Pixel? {
  depth = rings.spacings_to_level(0) * cells_per_spacing
  deep = dot.filter(pixel => {
    (x, y) = field.center_of(pixel)
    F64(field.squared_depth(x, y)) > depth * depth
  })

  (sum_x, sum_y) = (deep.sum(pixel => pixel.x), deep.sum(pixel => pixel.y))
  deep.min_by(pixel => F64(pixel.x * deep.size - sum_x).hypot(F64(pixel.y * deep.size - sum_y)))
}

// Both lists are in the order that a scan meets them.
fn merged(traced: [Ring], dots: [Ring]) -> List<Ring> {
  proved require every dot in dots { dot.is_added }

  claim identical(rings.regular_among(result), rings.regular_among(traced))
  claim every ring in result { rings.is_among(ring, traced) or rings.is_among(ring, dots) }

  var all = List<Ring>(), next: Size = 0
  for at, ring in traced {
    invariant identical(rings.regular_among(all), rings.regular_among(traced[..at]))
    invariant every done in all { rings.is_among(done, traced) or rings.is_among(done, dots) }

    met = first_met(ring)
    while next < dots.size and first_met(dots[next]) < met {
      all.push(dots[next])
      next += 1
    }

    all.push(ring)
  }

  all + dots[next..]
}

// The row and then the column where a scan of the samples first crosses a ring.
fn first_met(ring: Ring) -> (Int, Int) {
  ring.points
      .filter_map(point => if point.y % units_per_cell == 0 { (point.y, point.x) } else { none })
      .min()
    else panic("every ring crosses a row")
}
