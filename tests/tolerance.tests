// What a tolerance does for some plain shapes, at a spacing of 8.

import onespiral { Fill, Mask }
import ../src/shapes
import ./fills { bare_count, crossings_at }

fn thinned(mask: Mask, tolerance: F64, covering: Bool = false) -> Fill {
  onespiral.fill(mask, 8.0, covering: covering, tolerance: tolerance)
}

fn counts(filled: Fill) -> List<Int> { filled.paths.map(path => path.points.size) }

fn expect_at_most(most: [Int], filled: Fill, full: Fill) {
  expect filled.paths.size == most.size
    and filled.rings == full.rings
    and filled.gates == full.gates
  for id, path in filled.paths {
    start = full.paths[id].points[0]
    expect path.points.size <= most[id] and path.part == id
    expect path.points.first() == start and path.points.last() == start
  }
}

fn disc() -> Mask { shapes.disc(90, margin: 10) }

test "a tolerance of 0 is the default, and drops nothing" {
  full = onespiral.fill(disc(), 8.0)
  expect counts(full) == [7371] and full.rings.size == 11 and full.gates.size == 10
  expect onespiral.fill(disc(), 8.0, tolerance: each(0.0, -0.0)) == full
}

test "a disc loses most of its points" {
  (tolerance, most) = each((0.5, 500), (0.1, 1200))
  expect_at_most([most], thinned(disc(), tolerance), onespiral.fill(disc(), 8.0))
}

test "a slanting stroke loses nearly all of its points" {
  stroke = Mask.new(240, 140, (x, y) => 0 <= 2 * y - x <= 35)
  full = thinned(stroke, 0.0)
  expect counts(full) == [1393]
  expect_at_most([20], thinned(stroke, 0.5), full)
}

test "a covered letter O loses most of its points" {
  letter = shapes.letter_o()
  full = thinned(letter, 0.0, covering: true)
  expect counts(full) == [3388] and full.rings.size == 3 and full.gates.size == 2
  expect_at_most([250], thinned(letter, 0.5, covering: true), full)
}

test "two parts are thinned, and each starts where it did" {
  mask = Mask.new(
    100,
    150,
    (x, y) => shapes.is_in_disc(x, y, 50, 30, 24) or shapes.is_in_disc(x, y, 50, 105, 40),
  )
  full = thinned(mask, 0.0)
  expect counts(full) == [469, 1361]
  expect_at_most([80, 150], thinned(mask, 0.5), full)
}

test "a tolerance of more than a third of the spacing does the same as a third" {
  covering = each(false, true)
  third = thinned(disc(), 8.0 / 3.0, covering)
  expect thinned(disc(), each(2.7, 8.0, 1e9), covering) == third
  expect thinned(disc(), 2.6, covering) != third
}

test "each side of a lens may move in by the tolerance, so they close up by twice that" {
  lens = Mask.new(200, 24, (x, y) => (F64(x) - 99.5).hypot((F64(y) - 11.5).abs() + 391.0) < 400.0)
  [top, bottom] = crossings_at(83.0, thinned(lens, 0.0)) else panic("it crosses twice")
  expect top.is_near(7.0, 0.01) and bottom.is_near(17.0, 0.01)

  [new_top, new_bottom] = crossings_at(83.0, thinned(lens, 0.5)) else panic("it crosses twice")
  expect (new_top - top).abs() <= 0.5 and (new_bottom - bottom).abs() <= 0.5
}

test "the greatest tolerance leaves little of a disc bare, with covering off" {
  expect bare_count(thinned(disc(), 1e9)) < 25_448 * 6 / 100
}

test "the greatest tolerance makes a triangle of a disc with one ring" {
  small = shapes.disc(8)
  expect shapes.filled_count(small) == 208 and thinned(small, 0.0).slivers.is_empty()

  filled = thinned(small, 1e9)
  expect counts(filled) == [4] and bare_count(filled) == 49
  expect filled.paths[0].points.first() == filled.paths[0].points.last()
}

test "a mask with no path is still all slivers" {
  filled = thinned(shapes.rectangle(200, 8), 0.5, each(false, true))
  expect filled.paths.is_empty() and bare_count(filled) == 1600
}

test "a tolerance has to be finite, and 0 or more" {
  tolerance = each(-0.5, F64.infinity(), -F64.infinity(), F64.nan())
  bar = shapes.rectangle(200, each(24, 8))
  expect onespiral.fill(
    bar,
    8.0,
    covering: each(false, true),
    tolerance: tolerance,
  ) fails :bad_tolerance(_)
}

test "a bad tolerance's message gives its value" {
  var message = ""
  _ = onespiral.fill(disc(), 8.0, tolerance: -0.5) catch e { message = "{e}" }
  expect message == "the tolerance has to be a finite number of 0 or more, and not -0.5"
}

test "a bad tolerance is reported after a bad spacing, and before too many samples" {
  bar = shapes.rectangle(200, 24)
  expect onespiral.fill(bar, 0.0, tolerance: -0.5) fails :bad_spacing(_)
  expect onespiral.fill(bar, 8.0, max_samples: 19_648, tolerance: -0.5) fails :bad_tolerance(_)
  expect onespiral.fill(bar, 8.0, max_samples: 19_648, tolerance: 0.5) fails :too_many_samples(_)
}
