// Which necks are passed. Their widths are measured between the mask's empty pixels, so unlike a
// survey, these tests don't depend on where the package takes its samples.

import onespiral { Mask }
import random

const room = 12
const height = 44

// Two rooms side by side. For each column of the wall between them, `openings` has the first row
// that's filled, and the first below it that's empty again.
data Rooms { openings: List<(Int, Int)> }

fn Rooms.width(self) -> Size { 2 * room + @openings.size }

fn Rooms.is_filled(self, x: Int, y: Int) -> Bool {
  if @openings.get(x - room) is some((top, bottom)) { top <= y < bottom } else { true }
}

// The least distance between the wall's upper half and its lower half.
fn Rooms.neck_width(self) -> F64 {
  var least = F64.infinity()
  for upper_x, (top, _) in @openings {
    for lower_x, (_, bottom) in @openings {
      across = max((upper_x - lower_x).abs() - 1, 0)
      least = min(least, F64(across).hypot(F64(max(bottom - top, 0))))
    }
  }

  least
}

// Whether one path reaches the far walls of both rooms. If `is_upright`, the mask is turned over
// so that one room is above the other.
fn Rooms.share_a_path(self, spacing: F64, is_upright: Bool) -> Bool {
  mask = if is_upright {
    Mask.new(height, @width(), (x, y) => @is_filled(y, x))
  } else {
    Mask.new(@width(), height, (x, y) => @is_filled(x, y))
  }

  onespiral.fill(mask, spacing).paths.any(path => {
    along = path.points.map(point => if is_upright { point.y } else { point.x })
    along.any(at => at < spacing) and along.any(at => at > F64(@width()) - spacing)
  })
}

// A neck at any angle up to 63 degrees, which may also bend and be ragged.
fn winding_neck(seed: Int) -> Rooms {
  var rng = random.new(seed)
  length = rng.between(1, 10)
  slope = 4.0 * rng.float() - 2.0
  bend = if rng.chance(0.5) { 0.0 } else { 0.2 * rng.float() - 0.1 }
  half_opening = (1.0 + 3.0 * rng.float()) * slope.hypot(1.0)
  raggedness = each(0.0, 1.5)
  Rooms {
    openings: List.filled_by(length, column => {
      x = F64(column - length / 2)
      middle = F64(height / 2) + slope * x + bend * x * x + raggedness * rng.float()
      (row_at(middle - half_opening), row_at(middle + half_opening))
    }),
  }
}

fn row_at(y: F64) -> Int { y.round().to_int() else panic("it's finite") }

fn expect_neck_rule(rooms: Rooms) {
  (width, is_upright) = (rooms.neck_width(), each(false, true))

  // The width is rounded, so the spacing is a hair more to be sure that it's no less.
  expect not rooms.share_a_path(max(width + 1e-9, 0.5), is_upright)
  if width >= 1.5 { expect rooms.share_a_path(width - 1.0, is_upright) }
}

test "a neck is never passed at a spacing of its width, and always at a pixel less" (seed: Int) {
  set_time_limit(120s)
  expect_neck_rule(winding_neck(seed))
}

test "that holds between two corners, whichever way they face each other" {
  set_time_limit(120s)
  (across, down) = (each(0..=7), each(0..=7))
  expect_neck_rule(Rooms { openings: [(20, 40)] + List.filled(across, (4, 40)) + [(4, 20 + down)] })
}

test "a level or upright neck is passed as soon as it's wider than the spacing" {
  (width, is_upright) = (each(1..=9), each(false, true))
  rooms = Rooms { openings: List.filled(each(1, 6), (20, 20 + width)) }
  expect not rooms.share_a_path(F64(width), is_upright)
  expect rooms.share_a_path(F64(width) - 1e-6, is_upright)
}
