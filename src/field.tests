import ./shapes

// Looks at every empty pixel, including a frame of them around the mask.
fn slow_squared_depth(mask: Mask, cells: Int, x: Int, y: Int) -> Int {
  var best = Int.max_value()
  for row in -1..=mask.height {
    for column in -1..=mask.width {
      if mask.is_filled(column, row) { continue }
      dx = x - x.clamp(column * cells, (column + 1) * cells)
      dy = y - y.clamp(row * cells, (row + 1) * cells)
      best = min(best, dx * dx + dy * dy)
    }
  }

  best
}

test "every depth is the distance to the nearest empty pixel" (seed: Int) {
  mask = shapes.noise(seed, 10)
  for cells in [1, 2, 4] {
    field = measure(mask, cells)
    for y in 0..field.rows {
      for x in 0..field.columns {
        expect field.squared_depth(x, y) == slow_squared_depth(mask, cells, x, y)
      }
    }
  }
}

test "a rectangle is deepest along its middle" {
  expect measure(shapes.rectangle(9, 5), 2).greatest_squared_depth() == 25
}

test "a mask with no pixels has no depth" {
  expect measure(shapes.rectangle(each(0, 3), 0), 2).greatest_squared_depth() == 0
  expect measure(shapes.rectangle(0, 3), 2).greatest_squared_depth() == 0
}
