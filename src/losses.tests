import ./figures { spot_in_pixels }
import ./shapes
import ./target { target_of }

fn dash(y: Int) -> Segment {
  Segment { from: spot_in_pixels(20, y), to: spot_in_pixels(28, y) }
}

test "a pixel is only lost if the lines that are taken out reach it, and no others do" {
  target = target_of(shapes.rectangle(60, 60))
  expect loses_a_pixel(target, [dash(30)], _ => [])
  expect not loses_a_pixel(target, [dash(30)], _ => [dash(30)])
  expect loses_a_pixel(target, [dash(30)], _ => [dash(31)])

  // These pixels aren't in the target, since they're too near the edge.
  expect not loses_a_pixel(target, [dash(-1)], _ => [])
}
