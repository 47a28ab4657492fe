// Finds the pixels of a target that some lines miss.

import ./coverage { Tally }
import ./geometry { Segment }
import ./mask { Pixel }
import ./target { Target }

// In reading order.
pub fn missed_by(lines: [Segment], target: Target) -> List<Pixel> {
  Misses.new(target, lines).pixels
}

// The missed pixels, in reading order. They're kept up to date as lines are replaced, without
// looking at the others.
pub type Misses { pub readonly pixels: List<Pixel>, pub readonly target: read Target, tally: Tally }

pub fn Misses.new(target: Target, lines: [Segment]) -> Misses {
  from target

  tally = target.grid().coverage_of(lines, target.reach_in_pixels()).into_tally()
  var pixels = List<Pixel>()
  for y in 0..target.pixels.height {
    for x in 0..target.pixels.width {
      pixel = Pixel { x, y }
      if tally.is_bare(pixel) and target.pixels.is_filled(x, y) { pixels.push(pixel) }
    }
  }

  Misses { pixels, target, tally }
}

// A line that's removed may be one of those that are added.
pub fn Misses.replace(edit self, removed: [Segment], added: [Segment]) {
  grid = @target.grid()
  for line in added { @tally.add(grid.point(line.from), grid.point(line.to)) }

  @pixels.retain(pixel => @tally.is_bare(pixel))
  for line in removed {
    bared = @tally.remove(grid.point(line.from), grid.point(line.to))
    @pixels.append(bared.filter(pixel => @target.pixels.is_filled(pixel.x, pixel.y)))
  }

  @pixels.sort_by(pixel => (pixel.y, pixel.x))
}
