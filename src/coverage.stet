// Finds which pixels of a grid have their centers within reach of some line.

import ./capsule { Capsule }
import ./mask { Pixel }
import ./point { Point }

// Each line only marks where its cover begins and ends in each row, so a long reach costs no more
// than a short one.
pub type Coverage { width: Size, height: Size, reach: F64, changes: List<i32> }

pub fn Coverage.new(width: Size, height: Size, reach: F64) -> Coverage {
  Coverage { width, height, reach, changes: List.filled((width + 1) * height, i32(0)) }
}

// The line may go beyond the grid.
pub fn Coverage.add(edit self, from: Point, to: Point) {
  stride = @width + 1
  Capsule.new(from, to, @reach).each_run(@width, @height, (y, left, right) => {
    @changes[y * stride + left] += 1
    @changes[y * stride + right] -= 1
  })
}

// For each pixel, row after row, whether it's wanted and no line reaches it.
pub fn Coverage.bare_pixels(self, is_wanted: fn(Int, Int) -> Bool) -> List<Bool> {
  var is_bare = List<Bool>()
  for y in 0..@height {
    var lines = 0
    for x in 0..@width {
      lines += @changes[y * (@width + 1) + x]
      is_bare.push(lines == 0 and is_wanted(x, y))
    }
  }

  is_bare
}

// Counts the lines that reach each pixel, so that they can be taken out again. Unlike a Coverage,
// it visits every pixel that a line reaches.
pub type Tally { width: Size, height: Size, reach: F64, counts: List<i32> }

pub fn Coverage.into_tally(take self) -> Tally {
  // Each row's changes add up to 0, so one sum can run through them all.
  Coverage { width, height, reach, changes } = take self
  var counts = changes
  for at in 1..counts.size { counts[at] += counts[at - 1] }

  Tally { width, height, reach, counts }
}

pub fn Tally.is_bare(self, pixel: Pixel) -> Bool { @counts[pixel.y * (@width + 1) + pixel.x] == 0 }

pub fn Tally.add(edit self, from: Point, to: Point) { _ = @change(from, to, 1) }

// The line has to be one that was added. Returns the pixels that only it reached.
pub fn Tally.remove(edit self, from: Point, to: Point) -> List<Pixel> { @change(from, to, -1) }

fn Tally.change(edit self, from: Point, to: Point, step: i32) -> List<Pixel> {
  var bared = List<Pixel>()
  Capsule.new(from, to, @reach).each_run(@width, @height, (y, left, right) => {
    for x in left..right {
      @counts[y * (@width + 1) + x] += step
      if @is_bare(Pixel { x, y }) { bared.push(Pixel { x, y }) }
    }
  })

  bared
}
