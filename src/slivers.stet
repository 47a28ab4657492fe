// Finds the filled pixels that no path covers.

import ./mask { Mask }
import ./point { Point }

// A path covers half a spacing on each side. The little extra keeps a pixel that's right between
// two rings from being reported because of how they were sampled.
const reach_in_spacings = 0.55

pub data Pixel { x: Int, y: Int }

// Uncovered pixels that touch at their sides or corners, in reading order.
pub data Sliver { pixels: List<Pixel> }

// A pixel is covered if its center is within reach of a path.
pub fn find(mask: Mask, paths: [List<Point>], spacing: F64) -> List<Sliver> {
  var is_bare = uncovered_pixels(mask, paths, reach_in_spacings * spacing)
  var slivers = List<Sliver>()
  for at in 0..is_bare.size {
    if is_bare[at] {
      slivers.push(take_sliver(mask, edit is_bare, Pixel {
        x: at % mask.width,
        y: at / mask.width,
      }))
    }
  }

  slivers
}

// Each line only marks where its cover begins and ends in each row, so a wide spacing costs no more
// than a narrow one.
fn uncovered_pixels(mask: Mask, paths: [List<Point>], reach: F64) -> List<Bool> {
  stride = mask.width + 1
  var changes = List.filled(stride * mask.height, i32(0))
  for path in paths {
    for at in 1..path.size {
      stroke = Stroke.new(path[at - 1], path[at], reach)
      (top, bottom) = pixels_centered_in(stroke.extent(), mask.height)
      for y in top..bottom {
        (left, right) = pixels_centered_in(stroke.span_at(F64(y) + 0.5), mask.width)
        if left < right {
          changes[y * stride + left] += 1
          changes[y * stride + right] -= 1
        }
      }
    }
  }

  var is_bare = List<Bool>()
  for y in 0..mask.height {
    var strokes = 0
    for x in 0..mask.width {
      strokes += changes[y * stride + x]
      is_bare.push(strokes == 0 and mask.is_filled(x, y))
    }
  }

  is_bare
}

// It's empty if low is above high.
data Span { low: F64 = F64.infinity(), high: F64 = -F64.infinity() }

fn Span.include(edit self, value: F64) { (@low, @high) = (min(@low, value), max(@high, value)) }

// The range of pixels whose centers are in a span, cut off at the mask's border.
fn pixels_centered_in(span: Span, count: Size) -> (Int, Int) {
  (
    (span.low - 0.5).ceil().to_int_clamped(0, count),
    (span.high + 0.5).floor().to_int_clamped(0, count),
  )
}

// All the points within reach of one line: a disc at each end, and two straight sides that are
// `offset` away from it.
data Stroke { from: Point, to: Point, reach: F64, offset: Point }

fn Stroke.new(from: Point, to: Point, reach: F64) -> Stroke {
  scale = reach / (to.x - from.x).hypot(to.y - from.y)
  Stroke {
    from,
    to,
    reach,
    offset: Point { x: (from.y - to.y) * scale, y: (to.x - from.x) * scale },
  }
}

fn Stroke.extent(self) -> Span {
  Span { low: min(@from.y, @to.y) - @reach, high: max(@from.y, @to.y) + @reach }
}

// A stroke is convex, so it covers a row from the first place where its outline crosses to the
// last.
fn Stroke.span_at(self, y: F64) -> Span {
  var span = Span {}
  for end in [@from, @to] {
    squared_half_chord = @reach * @reach - (y - end.y) * (y - end.y)
    if squared_half_chord >= 0.0 {
      span.include(end.x - squared_half_chord.sqrt())
      span.include(end.x + squared_half_chord.sqrt())
    }
  }

  if @from.y == @to.y { return span }
  for side in [-1.0, 1.0] {
    along = (y - @from.y - side * @offset.y) / (@to.y - @from.y)
    if 0.0 <= along <= 1.0 {
      span.include(@from.x + side * @offset.x + along * (@to.x - @from.x))
    }
  }

  span
}

// Collects the bare pixels that are connected to one, and clears them.
fn take_sliver(mask: Mask, edit is_bare: [Bool], start: Pixel) -> Sliver {
  is_bare[start.y * mask.width + start.x] = false
  var pixels: List<Pixel> = [start], done = 0
  while pixels.get(done) is some(Pixel { x: center_x, y: center_y }) {
    done += 1
    for y in center_y - 1..=center_y + 1 {
      for x in center_x - 1..=center_x + 1 {
        if mask.is_filled(x, y) and is_bare[y * mask.width + x] {
          is_bare[y * mask.width + x] = false
          pixels.push(Pixel { x, y })
        }
      }
    }
  }

  pixels.sort_by_int(pixel => pixel.y * mask.width + pixel.x)
  Sliver { pixels }
}
