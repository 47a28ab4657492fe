// Points and segments with whole coordinates, so that whether two lines touch or keep clear is
// never a matter of rounding. Only distances are floats.

part proofs/contact, proofs/clearance, proofs/nearness, proofs/pieces

// How many units of a Spot's coordinates make one cell of the distance field.
pub const units_per_cell = 1024

pub data Spot { x: Int, y: Int }
pub data Segment { from: Spot, to: Spot }

// An upright rectangle, including its edges.
pub data Bounds { left: Int, top: Int, right: Int, bottom: Int }

pub fn Spot.distance_to(self, other: Spot) -> F64 {
  dx = F64(other.x - @x)
  dy = F64(other.y - @y)
  (dx * dx + dy * dy).sqrt()
}

pub fn Spot.halfway_to(self, other: Spot) -> Spot {
  Spot { x: (@x + other.x) / 2, y: (@y + other.y) / 2 }
}

pub fn Segment.length(self) -> F64 { @from.distance_to(@to) }

// Positive if the spot is on the segment's right, where y points down, negative if it's on the
// left, and 0 if it's in line. Its size is proportional to the spot's distance from that line.
pub fn Segment.offset_of(self, spot: Spot) -> Int {
  (@to.x - @from.x) * (spot.y - @from.y) - (@to.y - @from.y) * (spot.x - @from.x)
}

// Whether two segments have any point in common, even an end.
pub fn Segment.touches(self, other: Segment) -> Bool {
  claim result == share_a_point(self, other)

  proof straddling_is_contact(self, other)
  @bounds().overlaps(other.bounds()) and @reaches_line_of(other) and other.reaches_line_of(self)
}

fn Segment.reaches_line_of(self, other: Segment) -> Bool {
  claim result == straddles(self, other)

  first = other.offset_of(@from)
  second = other.offset_of(@to)
  min(first, second) <= 0 <= max(first, second)
}

// Whether no point of one segment is on the other, or nearer to it than half a width. The width is
// given by its square.
pub fn Segment.clears(self, other: Segment, squared_width: Int) -> Bool {
  claim result == stay_apart(self, other, squared_width)

  if @touches(other) { return false }
  proof ends_are_nearest(self, other, squared_width)
  @clears_spot(other.from, squared_width)
    and @clears_spot(other.to, squared_width)
    and other.clears_spot(@from, squared_width)
    and other.clears_spot(@to, squared_width)
}

fn Segment.clears_spot(self, spot: Spot, squared_width: Int) -> Bool {
  claim result == stays_off(self, spot, squared_width)

  proof nearest_point_decides(self, spot, squared_width)
  along = (spot.x - @from.x) * (@to.x - @from.x) + (spot.y - @from.y) * (@to.y - @from.y)
  if along <= 0 { return 4 * spot.squared_distance_to(@from) >= squared_width }
  if along >= @squared_length() { return 4 * spot.squared_distance_to(@to) >= squared_width }
  offset = i128(@offset_of(spot))
  4 * offset * offset >= i128(squared_width) * @squared_length()
}

// Whether some point of the segment is at most a distance from a spot. The segment may be as long
// as the mask, so its squares may not fit in an Int.
pub fn Segment.passes_within(self, distance: Int, spot: Spot) -> Bool {
  claim if result { comes_within(self, distance, spot) }

  proof nearest_point_is_within(self, distance, spot)
  (dx, dy) = (i128(@to.x - @from.x), i128(@to.y - @from.y))
  (x, y) = (i128(spot.x - @from.x), i128(spot.y - @from.y))
  (along, squared_length, limit) = (x * dx + y * dy, dx * dx + dy * dy, i128(distance) * distance)
  if along <= 0 { return x * x + y * y <= limit }
  if along >= squared_length { return (x - dx) * (x - dx) + (y - dy) * (y - dy) <= limit }
  offset = i128(@offset_of(spot))
  most = limit.checked_mul(squared_length) else i128.max_value()
  prove most <= limit * squared_length
  offset * offset <= most
}

pub fn Spot.squared_distance_to(self, other: Spot) -> Int {
  (other.x - @x) * (other.x - @x) + (other.y - @y) * (other.y - @y)
}

pub fn Segment.squared_length(self) -> Int { @from.squared_distance_to(@to) }

// The distance between the closest points of two segments.
pub fn Segment.distance_to(self, other: Segment) -> F64 {
  if @touches(other) { return 0.0 }
  min(
    min(@distance_to_spot(other.from), @distance_to_spot(other.to)),
    min(other.distance_to_spot(@from), other.distance_to_spot(@to)),
  )
}

pub fn Segment.distance_to_spot(self, spot: Spot) -> F64 {
  dx = F64(@to.x - @from.x)
  dy = F64(@to.y - @from.y)
  along = F64(spot.x - @from.x) * dx + F64(spot.y - @from.y) * dy
  if along <= 0.0 { return spot.distance_to(@from) }
  if along >= dx * dx + dy * dy { return spot.distance_to(@to) }
  F64(@offset_of(spot).abs()) / @length()
}

pub fn Segment.bounds(self) -> Bounds {
  Bounds {
    left: min(@from.x, @to.x),
    top: min(@from.y, @to.y),
    right: max(@from.x, @to.x),
    bottom: max(@from.y, @to.y),
  }
}

// Bounds of about this side or less, which together hold the whole segment, with none of it on
// their edges. They take up far less room than the bounds of a long slanting segment do.
pub fn Segment.pieces(self, side: Int) -> List<Bounds> {
  require side > 0

  claim hold_all_of(result, self)

  count = max((@to.x - @from.x).abs(), (@to.y - @from.y).abs()) / side + 1
  pieces = List.filled_by(count, step => @piece(step, count))
  proof pieces_leave_no_gap(pieces, self)
  pieces
}

fn Segment.piece(self, step: Int, count: Int) -> Bounds {
  claim is_piece(result, self, step, count)

  (left, right) = range_around(@from.x, @to.x, step, count)
  (top, bottom) = range_around(@from.y, @to.y, step, count)
  Bounds { left, top, right, bottom }
}

// Numbers just below and just above one of `count` equal steps from one coordinate to another.
fn range_around(from: Int, to: Int, step: Int, count: Int) -> (Int, Int) {
  require count > 0

  claim surround_step(result.0, result.1, from, to, step, count)

  start = (to - from).mul_div(step, count, :floor) else panic("it's between the ends")
  end = (to - from).mul_div(step + 1, count, :floor) else panic("it's between the ends")
  (from + min(start, end) - 1, from + max(start, end) + 1)
}

pub fn Bounds.overlaps(self, other: Bounds) -> Bool {
  @left <= other.right and other.left <= @right and @top <= other.bottom and other.top <= @bottom
}

// Unlike `overlaps`, it's false of bounds that are inside out.
pub spec fn Bounds.shares_a_point_with(self, other: Bounds) -> Bool {
  max(@left, other.left) <= min(@right, other.right)
    and max(@top, other.top) <= min(@bottom, other.bottom)
}

pub fn Bounds.joined_with(self, other: Bounds) -> Bounds {
  Bounds {
    left: min(@left, other.left),
    top: min(@top, other.top),
    right: max(@right, other.right),
    bottom: max(@bottom, other.bottom),
  }
}

pub fn Bounds.grown_by(self, margin: Int) -> Bounds {
  Bounds {
    left: @left - margin,
    top: @top - margin,
    right: @right + margin,
    bottom: @bottom + margin,
  }
}
