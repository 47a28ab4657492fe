// Says which pixels covering has to reach, and how far a line reaches.

import ./geometry { Spot }
import ./grid { Grid }
import ./mask { Mask, Pixel }
import ./rings { Ring }
import ./scale { Scale }

// A pixel is missed if its center is further than this from every line.
const reach_in_spacings = 2.0 / 3.0

// The pixels that mustn't be missed. They're those whose centers are inside a part that has a ring,
// and so more than half a spacing from the edge.
pub type Target { pub readonly pixels: Mask, pub readonly scale: Scale }

pub fn Target.new(rings: [Ring], mask: Mask, scale: Scale) -> Target {
  // A ring of level 0 leads into a part or out of it, wherever it crosses a row of centers.
  side = scale.units_per_pixel()
  var is_crossed_before = List.filled(mask.width * mask.height + 1, false)
  for ring in rings {
    if ring.level > 0 { continue }
    for point in ring.points {
      if point.y % side != side / 2 { continue }
      at = point.y / side * mask.width + (point.x + side / 2) / side
      is_crossed_before[at] = not is_crossed_before[at]
    }
  }

  var is_inside = false
  pixels = Mask.new(mask.width, mask.height, (x, y) => {
    is_inside = is_inside != is_crossed_before[y * mask.width + x]
    is_inside
  })

  Target { pixels, scale }
}

pub fn Target.grid(self) -> Grid { Grid.of_pixels(@pixels, @scale) }

pub fn Target.center_of(self, pixel: Pixel) -> Spot {
  side = @scale.units_per_pixel()
  Spot { x: pixel.x * side + side / 2, y: pixel.y * side + side / 2 }
}

pub fn Target.reach_in_pixels(self) -> F64 { reach_in_spacings * @scale.spacing }

// It's rounded up.
pub fn Target.reach_in_units(self) -> Int {
  (@reach_in_pixels() * F64(@scale.units_per_pixel())).ceil().to_int()
    else panic("a spacing within the mask fits")
}
