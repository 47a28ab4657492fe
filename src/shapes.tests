// Masks for the other tests to use.

import random
import ./mask { Mask }

pub fn rectangle(width: Size, height: Size) -> Mask { Mask.new(width, height, (_, _) => true) }

pub fn is_in_disc(x: Int, y: Int, center_x: Int, center_y: Int, radius: Int) -> Bool {
  (F64(x - center_x) + 0.5).hypot(F64(y - center_y) + 0.5) < F64(radius)
}

// A disc that just fits its mask, or leaves this margin around it.
pub fn disc(radius: Size, margin: Size = 0) -> Mask {
  middle = radius + margin
  Mask.new(2 * middle, 2 * middle, (x, y) => is_in_disc(x, y, middle, middle, radius))
}

// Its stroke is 23 pixels wide.
pub fn letter_o() -> Mask {
  Mask.new(150, 150, (x, y) => 50.0 < (F64(x) - 74.5).hypot(F64(y) - 74.5) < 73.0)
}

// A box of pixels, as its left, its top, its width and its height.
pub type Block = (Int, Int, Int, Int)

fn is_in_any(blocks: [Block], x: Int, y: Int) -> Bool {
  blocks.any(((left, top, width, height)) => left <= x < left + width and top <= y < top + height)
}

// A mask with just these blocks filled.
pub fn made_of(width: Size, height: Size, blocks: [Block]) -> Mask {
  Mask.new(width, height, (x, y) => is_in_any(blocks, x, y))
}

// A mask with just these blocks empty.
pub fn with_holes(width: Size, height: Size, blocks: [Block]) -> Mask {
  Mask.new(width, height, (x, y) => not is_in_any(blocks, x, y))
}

pub fn filled_count(mask: Mask) -> Int {
  List
    .filled_by(mask.width * mask.height, at => mask.is_filled(at % mask.width, at / mask.width))
    .count(is_filled => is_filled)
}

// Pixels that are filled at random, which gives many small holes and narrow necks.
pub fn noise(seed: Int, largest_side: Int) -> Mask {
  var rng = random.new(seed)
  width = rng.between(1, largest_side)
  height = rng.between(1, largest_side)
  density = 1.0 - 0.6 * rng.float().powi(3)
  Mask.new(width, height, (_, _) => rng.chance(density))
}

// A square with a square hole in its middle.
pub fn frame(side: Size, thickness: Int) -> Mask {
  Mask.new(side, side, (x, y) => min(x, y) < thickness or max(x, y) >= side - thickness)
}

// Two squares of 20 pixels, side by side, and a neck of 10 pixels' length between them.
pub fn dumbbell(neck_width: Int) -> Mask {
  Mask.new(50, 20, (x, y) => x is not 20..=29 or 5 <= y < 5 + neck_width)
}

// A frame with an island in its hole.
pub fn moat() -> Mask {
  outer = frame(40, 8)
  Mask.new(40, 40, (x, y) => outer.is_filled(x, y) or (x is 12..=27 and y is 12..=27))
}

// Discs that are added and cut away at random, which gives lobes, holes and curved necks.
pub fn blobs(seed: Int, side: Size) -> Mask {
  var rng = random.new(seed), discs = List<(Int, Int, Int, Bool)>()
  for _ in 0..rng.between(1, 14) {
    is_added = discs.is_empty() or rng.chance(0.6)
    radius = rng.between(1, side / (if is_added { 2 } else { 6 }))
    discs.push((rng.below(side), rng.below(side), radius, is_added))
  }

  Mask.new(side, side, (x, y) => {
    discs.last_where(disc => is_in_disc(x, y, disc.0, disc.1, disc.2)) is some(disc) and disc.3
  })
}

// A slanting strip. Where its middle is about as deep as a ring, that ring breaks into a chain of
// small ones, which compete for room to put their gates.
pub fn slant(seed: Int, side: Size) -> Mask {
  var rng = random.new(seed)
  angle = rng.float() * 3.2
  half_width = 1.0 + rng.float() * F64(side) / 4.0
  Mask.new(side, side, (x, y) => {
    (F64(x - side / 2) * angle.sin() + F64(y - side / 2) * angle.cos()).abs() < half_width
  })
}

// Level and upright strokes and dots, which may cross, touch at a corner or stand alone.
pub fn strokes(seed: Int, side: Size) -> Mask {
  var rng = random.new(seed), blocks = List<Block>()
  for _ in 0..rng.between(1, 8) {
    (left, top, thickness) = (rng.below(side), rng.below(side), rng.between(1, side / 3))
    length = if rng.chance(0.5) { thickness } else { rng.between(thickness, side) }
    (width, height) = if rng.chance(0.5) { (length, thickness) } else { (thickness, length) }
    blocks.push((left, top, width, height))
  }

  made_of(side, side, blocks)
}

// A sheet with rows of one-pixel holes, each row shifted from the last. It leaves small rings
// between the holes, and little room for their gates.
pub fn perforated(across: Int, down: Int, shift: Int) -> Mask {
  Mask.new(24, 24, (x, y) => (x + shift * (y / down)) % across != 0 or y % down != 0)
}

// A square with just these pixels empty.
pub fn pinholes(side: Size, holes: [(Int, Int)]) -> Mask {
  Mask.new(side, side, (x, y) => not holes.has((x, y)))
}

// A square with a few small holes, which leave necks between each other and beside the edge.
pub fn holes(seed: Int, side: Size) -> Mask {
  var rng = random.new(seed), blocks = List<Block>()
  for _ in 0..rng.between(1, 4) {
    (left, top) = (rng.below(side), rng.below(side))
    blocks.push((left, top, rng.between(1, 4), rng.between(1, 4)))
  }

  with_holes(side, side, blocks)
}
