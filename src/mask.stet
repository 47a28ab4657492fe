// The shape to fill, as a grid of pixels.

// Pixel (x, y) is the square from (x, y) to (x + 1, y + 1), and row 0 comes first.
pub type Mask { pub readonly width: Size, pub readonly height: Size, pixels: List<Bool> }
  where pixels.size == width * height

pub data Pixel { x: Int, y: Int }

pub data WrongPixelCount { width: Size, height: Size, given: Size }

pub WrongPixelCount is Shown {
  fn text(self) -> Text {
    "a mask of {@width} by {@height} can't be made of {@given} pixels"
  }
}

// Makes a mask by asking whether each pixel (x, y) is filled.
pub fn Mask.new(width: Size, height: Size, is_filled: fn(Int, Int) -> Bool) -> Mask {
  pixels = List.filled_by(width * height, at => is_filled(at % width, at / width))
  Mask { width, height, pixels }
}

// Makes a mask from its pixels, row after row.
pub fn Mask.from_pixels(width: Size, height: Size, pixels: [Bool]) -> Mask fails WrongPixelCount {
  if width.checked_mul(height) != pixels.size {
    fail WrongPixelCount { width, height, given: pixels.size }
  }

  Mask { width, height, pixels }
}

// Makes a mask from a drawing with a line for each row. A space or a dot is an empty pixel, as is
// whatever a short line leaves out, and any other character is a filled one.
pub fn Mask.from_text(drawing: Str) -> Mask {
  rows = drawing.lines().map(line => line.char_list())
  width = rows.map(row => row.size).max() else 0
  Mask.new(width, rows.size, (x, y) => rows[y].get(x) is some(char) and char is not ' ' | '.')
}

// Everything beyond the mask's border is empty.
pub fn Mask.is_filled(self, x: Int, y: Int) -> Bool {
  claim result == @has(x, y)

  0 <= x < @width and 0 <= y < @height and @pixels[y * @width + x]
}

// Whether each pixel is filled, row after row.
internal fn Mask.to_pixels(self) -> List<Bool> { @pixels }

pub spec fn Mask.has(self, x: Int, y: Int) -> Bool {
  0 <= x < @width and 0 <= y < @height and @pixels.get(y * @width + x) == true
}
