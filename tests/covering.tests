// What covering does for shapes that are left with bare stripes.

import onespiral { Fill, Mask, Pixel }
import ../src/shapes
import ./covering_checks
import ./fills { bare_count, covered }
import ./lines { distance, lines_of }
import ./survey { Survey }

fn plain(mask: Mask) -> Fill { onespiral.fill(mask, 8.0) }

fn missed_count(mask: Mask) -> Int {
  covering_checks.missed_pixels(plain(mask), mask, Survey.new(mask, 8.0)).size
}

fn added_count(filled: Fill) -> Int { filled.rings.count(ring => ring.is_added) }

test "a bar's stripe is drawn by the same path" {
  bar = shapes.rectangle(200, 24)
  (before, after) = (plain(bar), covered(bar))
  expect before.rings.size == 1 and before.paths.size == 1 and bare_count(before) == 1484
  expect after.paths.size == 1 and added_count(after) == 1 and bare_count(after) < 100
  expect lines_of(after.paths[0].points).map(line => distance(line.a, line.b)).sum() < 900.0
  expect after.rings[1].depth.is_near(8.4, 1e-9)
}

test "so is a stripe that runs around the hole of an O" {
  letter = shapes.letter_o()
  expect shapes.filled_count(letter) == 8892

  (before, after) = (plain(letter), covered(letter))
  expect before.paths.size == 1 and bare_count(before) == 2070
  expect after.paths.size == 1 and bare_count(after) < 200
}

test "a frame's four stripes get a ring each" {
  frame = shapes.frame(100, 22)
  expect plain(frame).paths.size == 1 and missed_count(frame) == 954
  expect covered(frame).paths.size == 1 and added_count(covered(frame)) == 4
}

test "a key's thin arm gets a ring, and its thick head doesn't" {
  key = Mask.new(200, 80, (x, y) => x < 80 or y is 29..=50)
  (before, after) = (plain(key), covered(key))
  expect before.rings.size == 5 and before.paths.size == 1 and missed_count(key) == 442
  expect after.rings[..5] == before.rings and after.paths.size == 1
  expect added_count(after) == 1 and after.rings[5].points.all(point => point.x > 70.0)
}

test "covering doesn't pass a narrow neck" {
  mask = Mask.new(140, 24, (x, y) => x is not 60..=79 or y is 9..=14)
  after = covered(mask)
  for filled in [plain(mask), after] {
    [left, right] = filled.paths else panic("there are two paths")
    expect left.points.all(point => point.x < 62.0) and right.points.all(point => point.x > 78.0)
  }

  expect after.rings.filter(ring => ring.is_added).map(ring => ring.path) == [0, 1]
  expect after.slivers.any(sliver => sliver.pixels.has(Pixel { x: 70, y: 12 }))
}

test "a gate moves if its opening is all that makes a pixel missed, and the others stay" {
  mask = shapes.rectangle(51, 50)
  (before, after) = (plain(mask), covered(mask))
  expect missed_count(mask) == 1 and after.rings == before.rings
  expect not after.gates.has(before.gates[0]) and after.gates.has(before.gates[1])
}

test "where there's nothing to cover, the fill is the same" {
  square = shapes.rectangle(48, 48)
  expect covered(square) == plain(square)
  expect plain(square).rings.size == 3 and bare_count(plain(square)) == 31

  (mask, spacing) = each((shapes.rectangle(200, 8), 8.0), (shapes.rectangle(10, 10), 10.0))
  expect covered(mask, spacing) == onespiral.fill(mask, spacing)
  expect covered(mask, spacing).paths.is_empty()
}

test "covering refuses the same spacings and masks" {
  bar = shapes.rectangle(200, 24)
  expect onespiral.fill(bar, 0.0, covering: true) fails :bad_spacing(_)
  expect onespiral.fill(bar, 8.0, max_samples: 19_648, covering: true) fails :too_many_samples(_)
  expect onespiral.fill(bar, 8.0, max_samples: 19_649, covering: true) == covered(bar)
}

test "a ring is added where only a gate that has moved was in reach" {
  (side, spacing, holes) = each(
    (15, 2.0, [(6, 7), (12, 5)][..]),
    (16, 3.0, [(8, 1), (1, 5), (14, 15)][..]),
    (14, 2.5, [(1, 10), (4, 12), (3, 4)][..]),
  )
  mask = shapes.pinholes(side, holes)
  expect covered(mask, spacing).paths.size == onespiral.fill(mask, spacing).paths.size
}
