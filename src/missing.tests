import random
import ./field
import ./figures { scale_at, spot_in_pixels, units_per_pixel }
import ./shapes

// These all have two cells to a pixel, and a spacing of 8.

fn regular(mask: Mask) -> List<Ring> { rings.trace_all(field.measure(mask, 2), 16.0) }

fn target_of(mask: Mask) -> Target { Target.new(regular(mask), mask, scale_at(8.0)) }

fn lines_of(all: [Ring]) -> List<Segment> { all.flat_map(ring => ring.lines()) }

fn added(mask: Mask, bridges: [Segment] = []) -> List<Ring> {
  target_of(mask).rings_to_add(regular(mask), bridges, field.measure(mask, 2))
}

test "the target is what's deeper than half a spacing, apart from specks" {
  outer = shapes.frame(50, 12)
  mask = Mask.new(50, 50, (x, y) => outer.is_filled(x, y) or (x is 20..=28 and y is 20..=28))
  depths = field.measure(outer, 2)
  expect target_of(mask).pixels
    == Mask.new(50, 50, (x, y) => depths.depth(2 * x + 1, 2 * y + 1) > 8.0)
  expect field.measure(mask, 2).depth(49, 49) > 8.0
}

test "a bar's ring misses the rows that are more than two thirds of a spacing from it" {
  bar = shapes.rectangle(40, 24)
  missed = target_of(bar).missed_by(lines_of(regular(bar)))
  expect missed.size == 22 * 6
  expect missed.first() == Pixel { x: 9, y: 9 } and missed.last() == Pixel { x: 30, y: 14 }
}

test "a stripe gets one ring, at one depth, which runs the other way from the ring around it" {
  bar = shapes.rectangle(40, 24)
  [ring] = added(bar) else panic("there's one ring")
  expect ring.is_added and (ring.depth_in_spacings() * 8.0).is_near(8.4, 1e-9)
  expect ring.segment(0).offset_of(spot_in_pixels(20, 12)) < 0
  expect ring.points.all(point => {
    depth = min(
      min(point.x, 40 * units_per_pixel - point.x),
      min(point.y, 24 * units_per_pixel - point.y),
    )
    (F64(depth) / F64(units_per_pixel)).is_near(8.4, 0.001)
  })

  expect target_of(bar).missed_by(lines_of(regular(bar) + [ring])).is_empty()
}

test "a line across a stripe cuts it in two, and the rings keep away from that line" {
  across = Segment { from: spot_in_pixels(30, 4), to: spot_in_pixels(30, 20) }
  halves = added(shapes.rectangle(60, 24), [across])
  expect halves.size == 2
  expect lines_of(halves).all(line => line.distance_to(across) >= 3.75 * F64(units_per_pixel))
}

test "slivers that miss no pixel get no ring" {
  expect added(each(shapes.rectangle(48, 48), shapes.rectangle(60, 18))).is_empty()
}

fn dash(y: Int) -> Segment {
  Segment { from: spot_in_pixels(20, y), to: spot_in_pixels(28, y) }
}

test "a pixel is only lost if the lines that are taken out reach it, and no others do" {
  target = target_of(shapes.rectangle(60, 60))
  expect target.loses_a_pixel([dash(30)], _ => [])
  expect not target.loses_a_pixel([dash(30)], _ => [dash(30)])
  expect target.loses_a_pixel([dash(30)], _ => [dash(31)])

  // These pixels aren't in the target, since they're too near the edge.
  expect not target.loses_a_pixel([dash(-1)], _ => [])
}

fn out_of_reach(target: Target, lines: [Segment]) -> List<Pixel> {
  List.filled_by(40 * 40, at => Pixel { x: at % 40, y: at / 40 }).filter(pixel => {
    target.pixels.is_filled(pixel.x, pixel.y)
      and lines.all(
        line => line.distance_to_spot(target.center_of(pixel)) > F64(units_per_pixel) * 16.0 / 3.0
      )
  })
}

test "as lines are replaced, the misses are the pixels that none of them reaches" (seed: Int) {
  var rng = random.new(seed)
  target = target_of(shapes.frame(40, 14))
  all = List.filled_by(12, _ => {
    from = Spot { x: rng.between(-9000, 90_000), y: rng.between(-9000, 90_000) }
    Segment { from, to: Spot { x: from.x + rng.between(1, 60_000), y: rng.below(80_000) } }
  })

  var misses = Misses.new(target, all[..3])
  var first = 0, end = 3
  for (next_first, next_end) in [(0, 3), (2, 5), (7, 8), (7, 12)] {
    misses.replace(all[first..next_first], all[end..next_end])
    (first, end) = (next_first, next_end)
    expect misses.pixels == out_of_reach(target, all[first..end])
  }
}
