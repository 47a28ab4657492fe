// Measures how far each point of a grid is from the edge of a mask.
//
// The grid divides each pixel into square cells, and has a sample at every corner of a cell. The
// nearest empty point to a sample is always another sample, so the distances are exact.

import ./mask { Mask }

pub type Field {
  pub readonly cells_per_pixel: Size,
  pub readonly columns: Size,
  pub readonly rows: Size,
  squared_depths: List<u32>,
}

// The caller has to keep the number of samples below 2^32, so that every distance fits.
pub fn measure(mask: Mask, cells_per_pixel: Size) -> Field {
  require cells_per_pixel >= 1

  columns = mask.width * cells_per_pixel + 1
  rows = mask.height * cells_per_pixel + 1
  var depths = column_depths(mask, cells_per_pixel, columns, rows)
  for y in 0..rows {
    spread_along_row(edit depths[y * columns..(y + 1) * columns])
  }

  Field { cells_per_pixel, columns, rows, squared_depths: depths }
}

// The square of a sample's distance from the edge, in cells. It's 0 on the edge and outside it.
pub fn Field.squared_depth(self, x: Int, y: Int) -> Int { @squared_depths[y * @columns + x] }

pub fn Field.depth(self, x: Int, y: Int) -> F64 { F64(@squared_depth(x, y)).sqrt() }

pub fn Field.greatest_squared_depth(self) -> Int {
  @squared_depths.max() else panic("a field has at least one sample")
}

// Returns each sample's distance to the nearest one in its own column that touches an empty pixel.
fn column_depths(mask: Mask, cells_per_pixel: Size, columns: Size, rows: Size) -> List<u32> {
  var depths = List.filled(columns * rows, u32(0))
  for y in 1..rows - 1 {
    above = (y - 1) / cells_per_pixel
    below = y / cells_per_pixel
    var is_left_filled = false
    for pixel in 0..mask.width {
      is_filled = mask.is_filled(pixel, above) and mask.is_filled(pixel, below)
      if is_filled {
        // A pixel's first sample also touches the pixel to its left.
        for cell in Int(not is_left_filled)..cells_per_pixel {
          at = y * columns + pixel * cells_per_pixel + cell
          depths[at] = depths[at - columns] + 1
        }
      }

      is_left_filled = is_filled
    }
  }

  for at in reverse 0..depths.size - columns {
    depths[at] = min(depths[at], depths[at + columns] + 1)
  }

  depths
}

// The squared distances along a row to one point, which is `height` cells away in `column`. That
// point is the nearest one from the column `from` until the next parabola takes over.
data Parabola { column: Int, squared_height: Int, from: Int }

fn Parabola.at(self, x: Int) -> Int { (x - @column) * (x - @column) + @squared_height }

// The first column in which a parabola that's further right is lower than this one.
fn Parabola.overtaken_at(self, later: Parabola) -> Int {
  (later.at(0) - @at(0)).floor_div(2 * (later.column - @column)) + 1
}

// Turns a row's distances within columns into squared distances in any direction, by taking the
// lower envelope of their parabolas (Meijster, Roerdink and Hesselink, 2000).
fn spread_along_row(edit row: [u32]) {
  var envelope = List<Parabola>()
  for column, height in row {
    var next = Parabola { column, squared_height: Int(height) * Int(height), from: 0 }
    while envelope.last() is some(last) and next.at(last.from) < last.at(last.from) {
      _ = envelope.pop()
    }

    if envelope.last() is some(last) { next.from = last.overtaken_at(next) }
    if next.from < row.size { envelope.push(next) }
  }

  var end = row.size
  for parabola in reverse envelope {
    for x in parabola.from..end { row[x] = u32(parabola.at(x)) }
    end = parabola.from
  }
}
