import random
import ./figures { units_per_pixel }
import ./geometry { Spot }
import ./shapes
import ./target { lines_of, regular_rings, target_of }

test "a bar's ring misses the rows that are more than two thirds of a spacing from it" {
  bar = shapes.rectangle(40, 24)
  missed = missed_by(lines_of(regular_rings(bar)), target_of(bar))
  expect missed.size == 22 * 6
  expect missed.first() == Pixel { x: 9, y: 9 } and missed.last() == Pixel { x: 30, y: 14 }
}

fn out_of_reach(target: Target, lines: [Segment]) -> List<Pixel> {
  List.filled_by(40 * 40, at => Pixel { x: at % 40, y: at / 40 }).filter(pixel => {
    target.pixels.is_filled(pixel.x, pixel.y)
      and lines.all(
        line => line.distance_to_spot(target.center_of(pixel)) > F64(units_per_pixel) * 16.0 / 3.0
      )
  })
}

test "as lines are replaced, the misses are the pixels that none of them reaches" (seed: Int) {
  var rng = random.new(seed)
  target = target_of(shapes.frame(40, 14))
  all = List.filled_by(12, _ => {
    from = Spot { x: rng.between(-9000, 90_000), y: rng.between(-9000, 90_000) }
    Segment { from, to: Spot { x: from.x + rng.between(1, 60_000), y: rng.below(80_000) } }
  })

  var misses = Misses.new(target, all[..3])
  var first = 0, end = 3
  for (next_first, next_end) in [(0, 3), (2, 5), (7, 8), (7, 12)] {
    misses.replace(all[first..next_first], all[end..next_end])
    (first, end) = (next_first, next_end)
    expect misses.pixels == out_of_reach(target, all[first..end])
  }
}
