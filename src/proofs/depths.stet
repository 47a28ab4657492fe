// Why a sample that's on an empty pixel never gets a depth.

part of field

spec fn is_zero_outside(depths: [u32], mask: Mask, cells_per_pixel: Int, columns: Int) -> Bool {
  columns >= 1 and every at, depth in depths {
    depth == 0 or is_interior(mask, cells_per_pixel, at % columns, at / columns)
  }
}

proof fn index_splits(x: Int, y: Int, columns: Int) {
  require 0 <= x < columns, y >= 0

  claim (y * columns + x) % columns == x and (y * columns + x) / columns == y
}

spec fn Parabola.value(self, x: Int) -> Int { (x - @column) * (x - @column) + @squared_height }

// Each column before `end` that has no height has a parabola, which is the lowest in that column.
spec fn keeps_zeros(envelope: [Parabola], heights: [u32], end: Int) -> Bool {
  (every x, height in heights {
    if x < end and height == 0 {
      any parabola in envelope { parabola.column == x and parabola.squared_height == 0 }
    }
  })
    and every j, later in envelope {
      0 <= later.column < end
        and 0 <= later.from < heights.size
        and later.squared_height >= 0
        and (later.squared_height != 0 or later.from <= later.column)
        and every i in 0..j {
          envelope[i].from < later.from
            and (envelope[i].squared_height != 0 or envelope[i].column < later.from)
        }
    }
}
