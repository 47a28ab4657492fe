test "a drawing, a list and a function make the same mask" {
  drawn = Mask.from_text("#.█\n x")
  expect drawn == Mask.from_pixels(3, 2, [true, false, true, false, true, false])
  expect drawn == Mask.new(3, 2, (x, y) => (x + y) % 2 == 0)
}

test "everything beyond the border is empty" (x: Int, y: Int) {
  expect Mask.new(3, 2, (_, _) => true).is_filled(x, y) == (x is 0..=2 and y is 0..=1)
}

test "a mask may have no pixels" {
  expect Mask.from_text("") == Mask.new(0, 0, (_, _) => true)
  expect not Mask.new(0, 5, (_, _) => true).is_filled(0, 0)
}

test "a list of the wrong size is refused" {
  expect Mask.from_pixels(2, 2, [true]) fails WrongPixelCount { width: 2, height: 2, given: 1 }
  expect Mask.from_pixels(1 << 40, 1 << 40, []) fails WrongPixelCount { .. }
  expect "{WrongPixelCount { width: 2, height: 3, given: 1 }}"
    == "a mask of 2 by 3 can't be made of 1 pixels"
}

test "a tab is a filled pixel, and a line may end with CR LF" {
  expect Mask.from_text("#\t#\r\n#.\r\n")
    == Mask.from_pixels(3, 2, [true, true, true, true, false, false])
}
