// The geometry that the checks need. It shares no code with the package's.

import onespiral { Point }

// A point's coordinates are small multiples of a power of 2, so this arithmetic is exact.
pub fn turn(a: Point, b: Point, c: Point) -> F64 {
  (b.x - a.x) * (c.y - a.y) - (b.y - a.y) * (c.x - a.x)
}

pub data Line { a: Point, b: Point }

pub fn Line.has(self, p: Point) -> Bool {
  turn(@a, @b, p) == 0.0 and (p.x - @a.x) * (p.x - @b.x) + (p.y - @a.y) * (p.y - @b.y) <= 0.0
}

pub fn Line.meets(self, other: Line) -> Bool {
  is_crossing = turn(@a, @b, other.a) * turn(@a, @b, other.b) < 0.0
    and turn(other.a, other.b, @a) * turn(other.a, other.b, @b) < 0.0
  is_crossing or @has(other.a) or @has(other.b) or other.has(@a) or other.has(@b)
}

pub fn Line.at(self, t: F64) -> Point {
  Point { x: @a.x + (@b.x - @a.x) * t, y: @a.y + (@b.y - @a.y) * t }
}

pub fn distance(a: Point, b: Point) -> F64 { squared_distance(a, b).sqrt() }

fn squared_distance(a: Point, b: Point) -> F64 {
  (a.x - b.x) * (a.x - b.x) + (a.y - b.y) * (a.y - b.y)
}

pub fn Line.distance_to(self, p: Point) -> F64 {
  along = (p.x - @a.x) * (@b.x - @a.x) + (p.y - @a.y) * (@b.y - @a.y)
  distance(p, @at((along / squared_distance(@a, @b)).clamp(0.0, 1.0)))
}

pub fn lines_of(points: [Point]) -> List<Line> {
  List.filled_by(points.size - 1, at => Line { a: points[at], b: points[at + 1] })
}

pub fn sides_of(corners: [Point]) -> List<Line> { lines_of(corners + [corners[0]]) }

pub fn round_down(value: F64) -> Int { value.floor().to_int() else panic("it's finite") }

// Lines, sorted into squares. A square lists each line that passes through it, and a few others.
pub type LineGrid {
  pub readonly lines: List<Line>,
  pub readonly squares: List<List<u32>>,
  side: F64,
  columns: Int,
  rows: Int,
}

// The outermost squares also take whatever is beyond the width and the height.
pub fn LineGrid.new(take lines: List<Line>, width: Size, height: Size, side: F64) -> LineGrid {
  (columns, rows) = (round_down(F64(width) / side) + 1, round_down(F64(height) / side) + 1)
  var grid = LineGrid {
    lines,
    squares: List.filled(columns * rows, List<u32>()),
    side,
    columns,
    rows,
  }

  for id in 0..grid.lines.size {
    line = grid.lines[id]
    pieces = round_down(distance(line.a, line.b) / side) + 1
    for piece in 0..pieces {
      middle = line.at((F64(piece) + 0.5) / F64(pieces))
      for square in grid.squares_around(middle, 0.501 * distance(line.a, line.b) / F64(pieces)) {
        if grid.squares[square].last() != u32(id) { grid.squares[square].push(u32(id)) }
      }
    }
  }

  grid
}

fn LineGrid.squares_around(self, center: Point, radius: F64) -> List<Int> {
  var found = List<Int>()
  for row in @index(center.y - radius, @rows)..=@index(center.y + radius, @rows) {
    for column in @index(center.x - radius, @columns)..=@index(center.x + radius, @columns) {
      found.push(row * @columns + column)
    }
  }

  found
}

fn LineGrid.index(self, coordinate: F64, count: Int) -> Int {
  round_down(coordinate / @side).clamp(0, count - 1)
}

pub fn LineGrid.meets(self, line: Line) -> Bool {
  @squares_around(line.at(0.5), 0.501 * distance(line.a, line.b))
    .any(square => @squares[square].any(id => @lines[id].meets(line)))
}

// The distance from a line that crosses none of these to the nearest, or `limit` if that's less.
pub fn LineGrid.distance_to_line(self, line: Line, limit: F64) -> F64 {
  var least = min(@distance_to(line.a, limit), @distance_to(line.b, limit))
  for square in @squares_around(line.at(0.5), limit + distance(line.a, line.b) / 2.0) {
    for id in @squares[square] {
      least = min(least, min(line.distance_to(@lines[id].a), line.distance_to(@lines[id].b)))
    }
  }

  least
}

// The distance to the nearest line, or `limit` if that's less.
pub fn LineGrid.distance_to(self, point: Point, limit: F64) -> F64 {
  var least = limit
  for square in @squares_around(point, limit) {
    for id in @squares[square] { least = min(least, @lines[id].distance_to(point)) }
  }

  least
}
