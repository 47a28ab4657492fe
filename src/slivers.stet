// Finds the filled pixels that no path covers.

import ./coverage { Coverage }
import ./groups { Groups }
import ./mask { Mask, Pixel }
import ./point { Point }

// A path covers half a spacing on each side. The little extra keeps a pixel that's right between
// two rings from being reported because of how they were sampled.
const reach_in_spacings = 0.55

// Uncovered pixels that touch at their sides or corners, in reading order.
pub data Sliver { pixels: List<Pixel> }

// A pixel is covered if its center is within reach of a path.
pub fn find(mask: Mask, paths: [List<Point>], spacing: F64) -> List<Sliver> {
  is_bare = uncovered_pixels(mask, paths, reach_in_spacings * spacing)
  var bare = Groups.new(mask.width, mask.height, is_bare), slivers = List<Sliver>()
  while bare.first_pixel() is some(start) {
    var pixels = List<Pixel>()
    bare.remove(start, pixel => pixels.push(pixel))
    pixels.sort_by_int(pixel => pixel.y * mask.width + pixel.x)
    slivers.push(Sliver { pixels })
  }

  slivers
}

fn uncovered_pixels(mask: Mask, paths: [List<Point>], reach: F64) -> List<Bool> {
  var coverage = Coverage.new(mask.width, mask.height, reach)
  for path in paths {
    for at in 1..path.size { coverage.add(path[at - 1], path[at]) }
  }

  coverage.bare_pixels((x, y) => mask.is_filled(x, y))
}
