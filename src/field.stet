// Measures how far each point of a grid is from the edge of a mask.
//
// The grid divides each pixel into square cells, and has a sample at every corner of a cell. The
// nearest empty point to a sample is always another sample, so the distances are exact.

part proofs/depths

import ./mask { Mask, Pixel }

pub type Field {
  pub readonly cells_per_pixel: Size,
  pub readonly columns: Size,
  pub readonly rows: Size,
  squared_depths: List<u32>,
}
  // The samples on the border have no depth.
  claim every y in 0..@rows {
    every x in 0..@columns {
      if @has_depth(x, y) { 0 < x < @columns - 1 and 0 < y < @rows - 1 }
    }
  }

// The caller has to keep the number of samples below 2^32, so that every distance fits.
pub fn measure(mask: Mask, cells_per_pixel: Size) -> Field {
  require cells_per_pixel >= 1

  // Only a sample that has filled pixels all around it has any depth.
  claim every y in 0..result.rows {
    every x in 0..result.columns {
      if result.has_depth(x, y) { is_interior(mask, cells_per_pixel, x, y) }
    }
  }

  claim result.columns == mask.width * cells_per_pixel + 1
    and result.rows == mask.height * cells_per_pixel + 1

  columns = mask.width * cells_per_pixel + 1
  rows = mask.height * cells_per_pixel + 1
  var depths = column_depths(mask, cells_per_pixel, columns, rows)
  for y in 0..rows {
    invariant depths.size == columns * rows
      and is_zero_outside(depths, mask, cells_per_pixel, columns)

    spread_along_row(edit depths[y * columns..(y + 1) * columns])
  }

  prove every y in 0..rows {
    every x in 0..columns {
      y * columns + x < depths.size
        and (depths[y * columns + x] == 0 or is_interior(mask, cells_per_pixel, x, y))
    }
  }

  Field { cells_per_pixel, columns, rows, squared_depths: depths }
}

// Whether the four cells that meet at a sample are all in filled pixels.
pub spec fn is_interior(mask: Mask, cells_per_pixel: Int, x: Int, y: Int) -> Bool {
  cells_per_pixel >= 1
    and x >= 1
    and y >= 1
    and mask.has((x - 1) / cells_per_pixel, (y - 1) / cells_per_pixel)
    and mask.has((x - 1) / cells_per_pixel, y / cells_per_pixel)
    and mask.has(x / cells_per_pixel, (y - 1) / cells_per_pixel)
    and mask.has(x / cells_per_pixel, y / cells_per_pixel)
}

pub spec fn Field.has_depth(self, x: Int, y: Int) -> Bool {
  0 <= x < @columns
    and 0 <= y < @rows
    and @squared_depths.get(y * @columns + x) is some(depth)
    and depth > 0
}

// The square of a sample's distance from the edge, in cells. It's 0 on the edge and outside it.
pub fn Field.squared_depth(self, x: Int, y: Int) -> Int {
  claim if 0 <= x < @columns and 0 <= y < @rows { (result > 0) == @has_depth(x, y) }

  @squared_depths[y * @columns + x]
}

pub fn Field.depth(self, x: Int, y: Int) -> F64 { F64(@squared_depth(x, y)).sqrt() }

// The sample at a pixel's center. There only is one if `cells_per_pixel` is even.
pub fn Field.center_of(self, pixel: Pixel) -> (Int, Int) {
  half = @cells_per_pixel / 2
  (pixel.x * @cells_per_pixel + half, pixel.y * @cells_per_pixel + half)
}

pub fn Field.greatest_squared_depth(self) -> Int {
  @squared_depths.max() else panic("a field has at least one sample")
}

// Returns each sample's distance to the nearest one in its own column that touches an empty pixel.
fn column_depths(mask: Mask, cells_per_pixel: Size, columns: Size, rows: Size) -> List<u32> {
  proved require cells_per_pixel >= 1, columns == mask.width * cells_per_pixel + 1

  claim result.size == columns * rows and is_zero_outside(result, mask, cells_per_pixel, columns)

  var depths = List.filled(columns * rows, u32(0))
  for y in 1..rows - 1 {
    above = (y - 1) / cells_per_pixel
    below = y / cells_per_pixel
    var is_left_filled = false
    for pixel in 0..mask.width {
      invariant is_left_filled == (mask.has(pixel - 1, above) and mask.has(pixel - 1, below))

      is_filled = mask.is_filled(pixel, above) and mask.is_filled(pixel, below)
      if is_filled {
        // A pixel's first sample also touches the pixel to its left.
        for cell in Int(not is_left_filled)..cells_per_pixel {
          at = y * columns + pixel * cells_per_pixel + cell
          proof {
            index_splits(pixel * cells_per_pixel + cell, y, columns)
            index_splits(cell, pixel, cells_per_pixel)
            if cell > 0 {
              index_splits(cell - 1, pixel, cells_per_pixel)
            } else {
              index_splits(cells_per_pixel - 1, pixel - 1, cells_per_pixel)
            }
          }

          depths[at] = depths[at - columns] + 1
        }
      }

      is_left_filled = is_filled
    }
  }

  for at in reverse 0..depths.size - columns {
    depths[at] = min(depths[at], depths[at + columns] + 1)
  }

  depths
}

// The squared distances along a row to one point, which is `height` cells away in `column`. That
// point is the nearest one from the column `from` until the next parabola takes over.
data Parabola { column: Int, squared_height: Int, from: Int }

fn Parabola.at(self, x: Int) -> Int { (x - @column) * (x - @column) + @squared_height }

// The first column in which a parabola that's further right is lower than this one.
fn Parabola.overtaken_at(self, later: Parabola) -> Int {
  proved require @column < later.column

  claim every x: Int { (later.value(x) < @value(x)) == (x >= result) }

  (later.at(0) - @at(0)).floor_div(2 * (later.column - @column)) + 1
}

// Turns a row's distances within columns into squared distances in any direction, by taking the
// lower envelope of their parabolas (Meijster, Roerdink and Hesselink, 2000).
fn spread_along_row(edit row: [u32]) {
  claim every x, height in old row {
    if height == 0 { row[x] == 0 }
  }

  var envelope = List<Parabola>()
  for column, height in row {
    var next = Parabola { column, squared_height: Int(height) * Int(height), from: 0 }
    while envelope.last() is some(last) and next.at(last.from) < last.at(last.from) {
      invariant keeps_zeros(envelope, row, column)

      _ = envelope.pop()
    }

    if envelope.last() is some(last) {
      next.from = last.overtaken_at(next)
      prove if last.squared_height == 0 {
        next.value(last.column) >= last.value(last.column) and next.from > last.column
      }

      prove if height == 0 {
        next.value(column) < last.value(column) and next.from <= column
      }
    }

    if next.from < row.size { envelope.push(next) }
  }

  var end = row.size
  for at, parabola in reverse envelope {
    invariant end == if at < envelope.size { envelope[at].from } else { row.size }

    for x in parabola.from..end { row[x] = u32(parabola.at(x)) }

    end = parabola.from
  }
}
