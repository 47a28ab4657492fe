// The rules in NOTES.md, as checks of a fill that was made with a tolerance. Like the other checks,
// they share no code with the package.

import onespiral { Fill, Mask, Point }
import ./checks { center_of, insist }
import ./covering_checks
import ./lines { Line, LineGrid, distance, lines_of, round_down, sides_of }
import ./survey { Survey }

// Fills a mask with covering off and on, and checks both. Like the checks of covering, it allows no
// pixel to be missed.
pub fn all_rules(mask: Mask, spacing: F64, tolerance: F64) {
  (plain, plain_full) = checked_fills(mask, spacing, false, tolerance)
  (covered, covered_full) = checked_fills(mask, spacing, true, tolerance)

  survey = Survey.new(mask, spacing)
  if covering_checks.missed_pixels(covered, mask, survey).first() is some(pixel) {
    insist(false, "a pixel is missed", center_of(pixel.x, pixel.y))
  }

  if covered_full == plain_full and covering_checks.missed_pixels(plain, mask, survey).is_empty() {
    insist(covered == plain, "there was nothing to cover", Point { x: 0.0, y: 0.0 })
  }
}

// The fill with the tolerance, and the one without.
fn checked_fills(mask: Mask, spacing: F64, covering: Bool, tolerance: F64) -> (Fill, Fill) {
  full = onespiral.fill(mask, spacing, covering: covering)
  filled = onespiral.fill(mask, spacing, covering: covering, tolerance: tolerance)
  only_points_dropped(filled, full, tolerance)
  within_filled_pixels(filled, mask)

  drawn = checks.drawing_of(filled, mask, spacing)
  checks.no_crossing(drawn)
  no_narrow_neck_passed(drawn, mask, spacing)
  checks.slivers_uncovered(filled, drawn, mask, spacing)
  (filled, full)
}

fn only_points_dropped(filled: Fill, full: Fill, tolerance: F64) {
  is_same = filled.rings == full.rings
    and filled.gates == full.gates
    and filled.paths.map(path => path.part) == full.paths.map(path => path.part)
  insist(is_same, "more than the points changed", Point { x: 0.0, y: 0.0 })

  for id, path in filled.paths {
    points = full.paths[id].points
    insist(path.points.first() == points.first(), "a path starts elsewhere", points[0])
    insist(path.points.size > 3, "a path has collapsed", points[0])

    var next = 1
    for stroke in lines_of(path.points) {
      while points.get(next) is some(point) and point != stroke.b {
        insist(stroke.distance_to(point) - 1e-9 <= tolerance, "a dropped point is too far", point)
        next += 1
      }

      insist(next < points.size, "a point is new or out of order", stroke.b)
      next += 1
    }

    insist(next == points.size, "a path ends elsewhere", points[0])
  }
}

// The points that are tried are less than a pixel apart, so each pixel that a line meets is next to
// one of them.
fn within_filled_pixels(filled: Fill, mask: Mask) {
  for line in filled.paths.flat_map(path => lines_of(path.points)) {
    steps = round_down(distance(line.a, line.b)) + 1
    for step in 0..=steps {
      point = line.at(F64(step) / F64(steps))
      (column, row) = (round_down(point.x), round_down(point.y))
      insist(mask.is_filled(column, row), "a path leaves the shape", point)
      for y in row - 1..=row + 1 {
        for x in column - 1..=column + 1 {
          insist(
            mask.is_filled(x, y) or not meets_pixel(line, x, y),
            "a path leaves the shape",
            point,
          )
        }
      }
    }
  }
}

fn meets_pixel(line: Line, x: Int, y: Int) -> Bool {
  corners = [(0, 0), (1, 0), (1, 1), (0, 1)].map(((dx, dy)) => corner_of(x + dx, y + dy))
  sides_of(corners).any(side => side.meets(line))
}

// Two pixels are nearest at their corners. So each narrow neck is spanned by a line between two
// corners on the edge, which is no longer than the spacing, and a path may meet no such line.
fn no_narrow_neck_passed(drawn: LineGrid, mask: Mask, spacing: F64) {
  reach = round_down(spacing)
  for y in 0..=mask.height {
    for x in 0..=mask.width {
      if not is_on_edge(mask, x, y) { continue }
      for down in 0..=reach {
        for across in -reach..=reach {
          // Squares are compared, since a root could round down to the spacing.
          is_narrow = 0.0 < F64(across * across + down * down) <= spacing * spacing
          if not (is_narrow and is_on_edge(mask, x + across, y + down)) { continue }
          span = Line { a: corner_of(x, y), b: corner_of(x + across, y + down) }
          insist(not drawn.meets(span), "a path passes a narrow neck", span.at(0.5))
        }
      }
    }
  }
}

fn corner_of(x: Int, y: Int) -> Point { Point { x: F64(x), y: F64(y) } }

// Whether the top left corner of a pixel has both filled and empty pixels around it.
fn is_on_edge(mask: Mask, x: Int, y: Int) -> Bool {
  [(x - 1, y - 1), (x, y - 1), (x - 1, y)].any(
    ((column, row)) => mask.is_filled(column, row) != mask.is_filled(x, y)
  )
}
