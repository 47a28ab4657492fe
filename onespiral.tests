import math
import ./src/shapes
import ./tests/fills

test "a strip with room for one ring is that ring" {
  filled = fill(shapes.rectangle(12, 6), 4.0)
  expect filled.paths.size == 1 and filled.gates.is_empty()
  expect filled.rings.map(ring => ring.depth) == [2.0]
  expect filled.paths[0].points.all(
    point => min(min(point.x, 12.0 - point.x), min(point.y, 6.0 - point.y)).is_near(2.0, 0.001)
  )
}

test "a square is one closed path that starts on its outermost ring" {
  filled = fill(shapes.rectangle(40, 40), 4.0)
  expect filled.rings.map(ring => ring.depth) == [2.0, 6.0, 10.0, 14.0, 18.0]
  expect filled.paths.size == 1 and filled.gates.size == 4
  points = filled.paths[0].points
  expect points.first() == points.last() and filled.rings[0].points.has(points[0])
}

test "the example in README.md draws what it says" {
  filled = fill(shapes.rectangle(40, 30), spacing: 8.0, tolerance: 0.5)
  expect filled.paths.size == 1 and fills.bare_count(filled) == 15
  expect filled.paths[0].points.map(point => "{point.x.to_fixed(1)}, {point.y.to_fixed(1)}") == [
    "18.0, 4.0", "36.0, 4.5", "35.5, 26.0", "4.0, 25.5", "4.5, 4.0", "10.0, 4.0", "12.5, 18.0",
    "28.0, 17.5", "27.5, 12.0", "19.5, 12.0", "18.0, 4.0",
  ]
}

test "lobes share a path exactly when their neck is wider than the spacing" {
  (neck, spacing) = (each(1..=8), each(1, 3, 4, 7))
  filled = fill(shapes.dumbbell(neck), F64(spacing))
  expect filled.paths.map(path => path.part) == if neck > spacing { [0] } else { [0, 1] }
}

test "a path goes around a hole, and an island in the hole gets its own" {
  expect fill(shapes.frame(40, each(3..=12)), 2.0).paths.size == 1
  expect fill(shapes.moat(), 2.0).paths.map(path => path.part) == [0, 1]
}

test "two squares that meet at a corner get a path each" {
  mask = Mask.new(40, 40, (x, y) => (x < 20) == (y < 20))
  filled = fill(mask, each(0.5, 4.0), covering: each(false, true), tolerance: each(0.0, 1e9))
  expect filled.paths.map(path => path.part) == [0, 1]
  expect filled.paths[0].points.all(point => point.x < 20.0 and point.y < 20.0)
  expect filled.paths[1].points.all(point => point.x > 20.0 and point.y > 20.0)
}

test "lines keep no least distance" {
  filled = fill(shapes.rectangle(200, 8), 7.99)
  [top, bottom] = fills.crossings_at(100.25, filled) else panic("it crosses twice")
  expect top.is_near(3.995, 0.001) and bottom.is_near(4.005, 0.001)
}

test "a bare band between two rows of centers is neither reported nor covered" {
  strip = shapes.rectangle(200, 2)
  filled = fill(strip, 0.7)
  [top, bottom] = fills.crossings_at(100.25, filled) else panic("it crosses twice")
  expect filled.rings.size == 1 and top.is_near(0.35, 0.001) and bottom.is_near(1.65, 0.001)
  expect filled.slivers.is_empty() and fill(strip, 0.7, covering: true) == filled
}

test "a spacing may be finer than a pixel" {
  filled = fill(shapes.rectangle(1, 1), 0.125)
  expect filled.paths.size == 1 and filled.rings.size == 4
}

test "there's no path where there's no room" {
  expect fill(shapes.rectangle(each(0, 4), each(0, 9)), 4.0).paths.is_empty()
  expect fill(Mask.from_text("....\n...."), 1.0).paths.is_empty()
  expect fill(shapes.rectangle(9, 9), F64.max_value()).paths.is_empty()
}

test "a spacing has to be finite and above 0" {
  spacing = each(0.0, -1.0, F64.nan(), F64.infinity())
  expect fill(shapes.rectangle(9, 9), spacing) fails :bad_spacing(_)
  expect "{FillError.bad_spacing(-1.0)}".ends_with("above 0, and not -1")
}

test "a fill that needs too many samples is refused" {
  square = shapes.rectangle(10, 10)
  expect fill(square, each(1e-4, 5e-324)) fails :too_many_samples(_)
  expect fill(square, 2.0, max_samples: 440) fails :too_many_samples(440)
  expect fill(square, 2.0, max_samples: 441) succeeds
  expect "{FillError.too_many_samples(440)}".contains("more than 440 samples")
}

test "a spacing under 1 takes more samples than one under 2" {
  (square, covering) = (shapes.rectangle(10, 10), each(false, true))
  (spacing, needed) = each((1.0, 1681), (1.99, 1681), (0.99, 6561))
  expect fill(square, spacing, needed - 1, covering) fails :too_many_samples(_)
  expect fill(square, spacing, needed, covering).paths.size == 1
}

test "a neck that's too narrow is reported as a sliver" {
  slivers = fill(shapes.dumbbell(2), 4.0).slivers
  neck = slivers.first_where(sliver => sliver.pixels.has(Pixel { x: 25, y: 5 }))
  expect neck?.pixels.size == 20
}

test "a shape with no room for a ring is all sliver" {
  expect fill(shapes.rectangle(4, 9), 4.0).slivers.map(sliver => sliver.pixels.size) == [36]
}

test "a disc is nearly all covered" { expect fills.bare_count(fill(shapes.disc(40), 5.0)) < 50 }

test "a disc's path is a double spiral, which winds in on half of the rings and out on the rest" {
  filled = fill(shapes.disc(40), 4.0)
  angles = filled.paths[0].points.map(point => (point.y - 40.0).atan2(point.x - 40.0) / math.tau)
  var turns = 0.0, least = 0.0, most = 0.0
  for at in 1..angles.size {
    step = angles[at] - angles[at - 1]
    turns += step - step.round()
    (least, most) = (min(least, turns), max(most, turns))
  }

  expect filled.rings.size == 10 and most - least > 4.0
}
