// A check that passed everything would hide any bug, so each is shown a fill that breaks its rule.

import ../src/shapes
import ./checks { Fault }

fn bar() -> Mask { shapes.rectangle(60, 24) }

fn good_fill() -> Fill { onespiral.fill(bar(), 8.0, covering: true) }

test "a missed pixel is noticed" {
  expect all_rules(onespiral.fill(bar(), 8.0), bar(), 8.0) fails Fault {
    problem: "a pixel is missed",
    ..,
  }
}

test "a regular ring that changed is noticed" {
  var filled = good_fill()
  filled.rings[0].points[5].x += 0.001
  expect regular_rings_kept(filled, onespiral.fill(bar(), 8.0)) fails Fault { .. }
}

test "an added ring that's too near a regular one is noticed" {
  var filled = good_fill()
  for edit point in filled.rings[1].points { point.y -= 1.7 }
  expect added_rings_keep_away(filled, bar(), 8.0) succeeds

  for edit point in filled.rings[1].points { point.y -= 0.1 }
  expect added_rings_keep_away(filled, bar(), 8.0) fails Fault { .. }
}

test "an added ring that isn't needed is noticed" {
  expect added_rings_needed(good_fill(), bar(), 11.2) succeeds
  expect added_rings_needed(good_fill(), bar(), 11.3) fails Fault { .. }
}

test "a dot without a path is noticed, and so is a path for a speck that isn't a dot" {
  dot = shapes.rectangle(12, 12)
  plain = onespiral.fill(dot, 10.0)
  expect only_dots_get_paths(plain, plain, dot, Survey.new(dot, 10.0)) fails Fault { .. }

  tailed = Mask.new(21, 12, (x, y) => x < 12 or y == 5)
  filled = onespiral.fill(dot, 10.0, covering: true)
  expect only_dots_get_paths(filled, plain, tailed, Survey.new(tailed, 10.0)) fails Fault { .. }
}
