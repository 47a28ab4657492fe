// The geometry that the checks need. It shares no code with the package's.

import onespiral { Point }

// A point's coordinates are small multiples of a power of 2, so this arithmetic is exact.
pub fn turn(a: Point, b: Point, c: Point) -> F64 {
  (b.x - a.x) * (c.y - a.y) - (b.y - a.y) * (c.x - a.x)
}

pub data Line { a: Point, b: Point }

pub fn Line.has(self, p: Point) -> Bool {
  turn(@a, @b, p) == 0.0 and (p.x - @a.x) * (p.x - @b.x) + (p.y - @a.y) * (p.y - @b.y) <= 0.0
}

pub fn Line.meets(self, other: Line) -> Bool {
  is_crossing = turn(@a, @b, other.a) * turn(@a, @b, other.b) < 0.0
    and turn(other.a, other.b, @a) * turn(other.a, other.b, @b) < 0.0
  is_crossing or @has(other.a) or @has(other.b) or other.has(@a) or other.has(@b)
}

pub fn Line.at(self, t: F64) -> Point {
  Point { x: @a.x + (@b.x - @a.x) * t, y: @a.y + (@b.y - @a.y) * t }
}

pub fn distance(a: Point, b: Point) -> F64 { (a.x - b.x).hypot(a.y - b.y) }

pub fn Line.distance_to(self, p: Point) -> F64 {
  along = (p.x - @a.x) * (@b.x - @a.x) + (p.y - @a.y) * (@b.y - @a.y)
  distance(p, @at((along / distance(@a, @b).powi(2)).clamp(0.0, 1.0)))
}

pub fn lines_of(points: [Point]) -> List<Line> {
  List.filled_by(points.size - 1, at => Line { a: points[at], b: points[at + 1] })
}

pub fn sides_of(corners: [Point]) -> List<Line> { lines_of(corners + [corners[0]]) }

pub fn round_down(value: F64) -> Int { value.floor().to_int() else panic("it's finite") }
