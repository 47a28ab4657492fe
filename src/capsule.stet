// Finds the pixels whose centers are within reach of one line, a row at a time.

import ./point { Point }

// All the points within reach of one line: a disc at each end, and two straight sides that are
// `offset` away from it.
pub type Capsule { from: Point, to: Point, reach: F64, offset: Point }

pub fn Capsule.new(from: Point, to: Point, reach: F64) -> Capsule {
  scale = reach / (to.x - from.x).hypot(to.y - from.y)
  Capsule {
    from,
    to,
    reach,
    offset: Point { x: (from.y - to.y) * scale, y: (to.x - from.x) * scale },
  }
}

// Visits each row of a grid in which it holds the centers of some pixels. Those are from `left` up
// to but not including `right`, and `visit` is given (y, left, right).
pub fn Capsule.each_run(self, width: Size, height: Size, visit: fn(Int, Int, Int)) {
  (top, bottom) = pixels_centered_in(@extent(), height)
  for y in top..bottom {
    (left, right) = pixels_centered_in(@span_at(F64(y) + 0.5), width)
    if left < right { visit(y, left, right) }
  }
}

fn Capsule.extent(self) -> Span {
  Span { low: min(@from.y, @to.y) - @reach, high: max(@from.y, @to.y) + @reach }
}

// A capsule is convex, so it covers a row from the first place where its outline crosses to the
// last.
fn Capsule.span_at(self, y: F64) -> Span {
  var span = Span {}
  for end in [@from, @to] {
    squared_half_chord = @reach * @reach - (y - end.y) * (y - end.y)
    if squared_half_chord >= 0.0 {
      span.include(end.x - squared_half_chord.sqrt())
      span.include(end.x + squared_half_chord.sqrt())
    }
  }

  if @from.y == @to.y { return span }
  for side in [-1.0, 1.0] {
    along = (y - @from.y - side * @offset.y) / (@to.y - @from.y)
    if 0.0 <= along <= 1.0 {
      span.include(@from.x + side * @offset.x + along * (@to.x - @from.x))
    }
  }

  span
}

// It's empty if low is above high.
data Span { low: F64 = F64.infinity(), high: F64 = -F64.infinity() }

fn Span.include(edit self, value: F64) { (@low, @high) = (min(@low, value), max(@high, value)) }

// The range of pixels whose centers are in a span, cut off at the grid's border.
fn pixels_centered_in(span: Span, count: Size) -> (Int, Int) {
  (
    (span.low - 0.5).ceil().to_int_clamped(0, count),
    (span.high + 0.5).floor().to_int_clamped(0, count),
  )
}
