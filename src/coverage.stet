// Finds which pixels of a grid have their centers within reach of some line.

import ./mask { Pixel }
import ./point { Point }

// Each line only marks where its cover begins and ends in each row, so a long reach costs no more
// than a short one.
pub type Coverage { width: Size, height: Size, reach: F64, changes: List<i32> }

pub fn Coverage.new(width: Size, height: Size, reach: F64) -> Coverage {
  Coverage { width, height, reach, changes: List.filled((width + 1) * height, i32(0)) }
}

// The line may go beyond the grid.
pub fn Coverage.add(edit self, from: Point, to: Point) {
  stride = @width + 1
  stroke = Stroke.new(from, to, @reach)
  (top, bottom) = pixels_centered_in(stroke.extent(), @height)
  for y in top..bottom {
    (left, right) = pixels_centered_in(stroke.span_at(F64(y) + 0.5), @width)
    if left < right {
      @changes[y * stride + left] += 1
      @changes[y * stride + right] -= 1
    }
  }
}

// For each pixel, row after row, whether it's wanted and no line reaches it.
pub fn Coverage.bare_pixels(self, is_wanted: fn(Int, Int) -> Bool) -> List<Bool> {
  var is_bare = List<Bool>()
  for y in 0..@height {
    var strokes = 0
    for x in 0..@width {
      strokes += @changes[y * (@width + 1) + x]
      is_bare.push(strokes == 0 and is_wanted(x, y))
    }
  }

  is_bare
}

// Counts the lines that reach each pixel, so that they can be taken out again. Unlike a Coverage,
// it visits every pixel that a line reaches.
pub type Tally { width: Size, height: Size, reach: F64, counts: List<i32> }

pub fn Coverage.into_tally(take self) -> Tally {
  // Each row's changes add up to 0, so one sum can run through them all.
  Coverage { width, height, reach, changes } = take self
  var counts = changes
  for at in 1..counts.size { counts[at] += counts[at - 1] }

  Tally { width, height, reach, counts }
}

pub fn Tally.is_bare(self, pixel: Pixel) -> Bool { @counts[pixel.y * (@width + 1) + pixel.x] == 0 }

pub fn Tally.add(edit self, from: Point, to: Point) { _ = @change(from, to, 1) }

// The line has to be one that was added. Returns the pixels that only it reached.
pub fn Tally.remove(edit self, from: Point, to: Point) -> List<Pixel> { @change(from, to, -1) }

fn Tally.change(edit self, from: Point, to: Point, step: i32) -> List<Pixel> {
  var bared = List<Pixel>()
  stroke = Stroke.new(from, to, @reach)
  (top, bottom) = pixels_centered_in(stroke.extent(), @height)
  for y in top..bottom {
    (left, right) = pixels_centered_in(stroke.span_at(F64(y) + 0.5), @width)
    for x in left..right {
      @counts[y * (@width + 1) + x] += step
      if @is_bare(Pixel { x, y }) { bared.push(Pixel { x, y }) }
    }
  }

  bared
}

// It's empty if low is above high.
data Span { low: F64 = F64.infinity(), high: F64 = -F64.infinity() }

fn Span.include(edit self, value: F64) { (@low, @high) = (min(@low, value), max(@high, value)) }

// The range of pixels whose centers are in a span, cut off at the grid's border.
fn pixels_centered_in(span: Span, count: Size) -> (Int, Int) {
  (
    (span.low - 0.5).ceil().to_int_clamped(0, count),
    (span.high + 0.5).floor().to_int_clamped(0, count),
  )
}

// All the points within reach of one line: a disc at each end, and two straight sides that are
// `offset` away from it.
data Stroke { from: Point, to: Point, reach: F64, offset: Point }

fn Stroke.new(from: Point, to: Point, reach: F64) -> Stroke {
  scale = reach / (to.x - from.x).hypot(to.y - from.y)
  Stroke {
    from,
    to,
    reach,
    offset: Point { x: (from.y - to.y) * scale, y: (to.x - from.x) * scale },
  }
}

fn Stroke.extent(self) -> Span {
  Span { low: min(@from.y, @to.y) - @reach, high: max(@from.y, @to.y) + @reach }
}

// A stroke is convex, so it covers a row from the first place where its outline crosses to the
// last.
fn Stroke.span_at(self, y: F64) -> Span {
  var span = Span {}
  for end in [@from, @to] {
    squared_half_chord = @reach * @reach - (y - end.y) * (y - end.y)
    if squared_half_chord >= 0.0 {
      span.include(end.x - squared_half_chord.sqrt())
      span.include(end.x + squared_half_chord.sqrt())
    }
  }

  if @from.y == @to.y { return span }
  for side in [-1.0, 1.0] {
    along = (y - @from.y - side * @offset.y) / (@to.y - @from.y)
    if 0.0 <= along <= 1.0 {
      span.include(@from.x + side * @offset.x + along * (@to.x - @from.x))
    }
  }

  span
}
