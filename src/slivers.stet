// Finds the filled pixels that no path covers.

import ./coverage { Coverage }
import ./mask { Mask, Pixel }
import ./point { Point }

// A path covers half a spacing on each side. The little extra keeps a pixel that's right between
// two rings from being reported because of how they were sampled.
const reach_in_spacings = 0.55

// Uncovered pixels that touch at their sides or corners, in reading order.
pub data Sliver { pixels: List<Pixel> }

// A pixel is covered if its center is within reach of a path.
pub fn find(mask: Mask, paths: [List<Point>], spacing: F64) -> List<Sliver> {
  var is_bare = uncovered_pixels(mask, paths, reach_in_spacings * spacing)
  var slivers = List<Sliver>()
  for at in 0..is_bare.size {
    if is_bare[at] {
      slivers.push(take_sliver(mask, edit is_bare, Pixel {
        x: at % mask.width,
        y: at / mask.width,
      }))
    }
  }

  slivers
}

fn uncovered_pixels(mask: Mask, paths: [List<Point>], reach: F64) -> List<Bool> {
  var coverage = Coverage.new(mask.width, mask.height, reach)
  for path in paths {
    for at in 1..path.size { coverage.add(path[at - 1], path[at]) }
  }

  coverage.bare_pixels((x, y) => mask.is_filled(x, y))
}

// Collects the bare pixels that are connected to one, and clears them.
fn take_sliver(mask: Mask, edit is_bare: [Bool], start: Pixel) -> Sliver {
  is_bare[start.y * mask.width + start.x] = false
  var pixels: List<Pixel> = [start], done = 0
  while pixels.get(done) is some(Pixel { x: center_x, y: center_y }) {
    done += 1
    for y in center_y - 1..=center_y + 1 {
      for x in center_x - 1..=center_x + 1 {
        if mask.is_filled(x, y) and is_bare[y * mask.width + x] {
          is_bare[y * mask.width + x] = false
          pixels.push(Pixel { x, y })
        }
      }
    }
  }

  pixels.sort_by_int(pixel => pixel.y * mask.width + pixel.x)
  Sliver { pixels }
}
