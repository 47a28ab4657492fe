test "a line that's outside the grid covers the pixels that it reaches" {
  var coverage = Coverage.new(3, 2, 2.0)
  coverage.add(Point { x: -1.0, y: -9.0 }, Point { x: -1.0, y: 9.0 })
  expect coverage.bare_pixels((_, _) => true) == [false, true, true, false, true, true]
  expect coverage.bare_pixels((_, y) => y == 1) == [false, false, false, false, true, true]
}
