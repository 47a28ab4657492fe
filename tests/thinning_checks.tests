// A check that passed everything would hide any bug, so each is shown a fill that breaks its rule.

import ../src/shapes
import ./checks { Fault }

fn disc_fill(tolerance: F64) -> Fill { onespiral.fill(shapes.disc(20), 8.0, tolerance: tolerance) }

test "a dropped point that's too far is noticed" {
  expect only_points_dropped(disc_fill(0.5), disc_fill(0.0), 0.5) succeeds
  expect only_points_dropped(disc_fill(0.5), disc_fill(0.0), 0.4) fails Fault { .. }
}

test "a point that has moved is noticed, and so is a lost end" {
  var filled = disc_fill(0.5)
  edit points = filled.paths[0].points
  match each(0..3) {
    0 => points[3].x += 0.001
    1 => { _ = points.remove(0) }
    else => { _ = points.pop() }
  }

  expect only_points_dropped(filled, disc_fill(0.0), 100.0) fails Fault { .. }
}

test "a line that only touches the corner of an empty pixel is noticed" {
  var filled = disc_fill(0.0)
  filled.paths[0].points = [center_of(2, 2), center_of(9, 9)]
  expect within_filled_pixels(filled, shapes.pinholes(40, [(7, 5)])) succeeds
  expect within_filled_pixels(filled, shapes.pinholes(40, [(6, 5)])) fails Fault { .. }
}

test "a line through a neck is noticed, unless that's wider than the spacing" {
  mask = shapes.pinholes(40, [(20, 17), (24, 22)])
  line = Line { a: center_of(18, 23), b: center_of(26, 17) }
  drawn = LineGrid.new([line], 40, 40, 2.0)
  expect no_narrow_neck_passed(drawn, mask, 4.99) succeeds
  expect no_narrow_neck_passed(drawn, mask, 5.0) fails Fault { .. }
}
