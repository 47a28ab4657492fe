import ./field
import ./figures { spot_in_pixels, units_per_pixel }
import ./mask { Mask }
import ./shapes
import ./target { lines_of, regular_rings, target_of }

fn added(mask: Mask, bridges: [Segment] = []) -> List<Ring> {
  around_misses(regular_rings(mask), bridges, target_of(mask), field.measure(mask, 2))
}

test "a stripe gets one ring, at one depth, which runs the other way from the ring around it" {
  bar = shapes.rectangle(40, 24)
  [ring] = added(bar) else panic("there's one ring")
  expect ring.is_added and (ring.depth_in_spacings() * 8.0).is_near(8.4, 1e-9)
  expect ring.segment(0).offset_of(spot_in_pixels(20, 12)) < 0
  expect ring.points.all(point => {
    depth = min(
      min(point.x, 40 * units_per_pixel - point.x),
      min(point.y, 24 * units_per_pixel - point.y),
    )
    (F64(depth) / F64(units_per_pixel)).is_near(8.4, 0.001)
  })

  expect missed_by(lines_of(regular_rings(bar) + [ring]), target_of(bar)).is_empty()
}

test "a line across a stripe cuts it in two, and the rings keep away from that line" {
  across = Segment { from: spot_in_pixels(30, 4), to: spot_in_pixels(30, 20) }
  halves = added(shapes.rectangle(60, 24), [across])
  expect halves.size == 2
  expect lines_of(halves).all(line => line.distance_to(across) >= 3.75 * F64(units_per_pixel))
}

test "slivers that miss no pixel get no ring" {
  expect added(each(shapes.rectangle(48, 48), shapes.rectangle(60, 18))).is_empty()
}
