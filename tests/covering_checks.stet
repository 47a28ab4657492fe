// The rules in NOTES.md, as checks of a fill that was made with covering on. Like the other checks,
// they share no code with the package.

import onespiral { Fill, Mask, Pixel, Point, Ring }
import ./checks { center_of, insist }
import ./lines { LineGrid, round_down, sides_of }
import ./survey { Sample, Survey }

// These allow no pixel to be missed, since no mask is known where no gate fits.
pub fn all_rules(filled: Fill, mask: Mask, spacing: F64) {
  (plain, survey) = (onespiral.fill(mask, spacing), Survey.new(mask, spacing))
  checks.drawing_rules(filled, mask, spacing)
  checks.inside(filled, mask, survey)
  checks.one_path_for_each_part(filled, survey)
  regular_rings_kept(filled, plain)
  added_rings_keep_away(filled, mask, spacing)
  added_rings_needed(filled, mask, spacing)
  only_dots_get_paths(filled, plain, mask, survey)
  if missed_pixels(filled, mask, survey).first() is some(pixel) {
    insist(false, "a pixel is missed", center_of(pixel.x, pixel.y))
  }

  if filled.paths.size == plain.paths.size and missed_pixels(plain, mask, survey).is_empty() {
    insist(filled == plain, "there was nothing to cover", Point { x: 0.0, y: 0.0 })
  }
}

fn sample_at(pixel: Pixel, survey: Survey) -> Sample {
  half = survey.per_pixel / 2
  Sample { x: (2 * pixel.x + 1) * half, y: (2 * pixel.y + 1) * half }
}

pub fn missed_pixels(filled: Fill, mask: Mask, survey: Survey) -> List<Pixel> {
  areas = survey.areas()
  var with_paths = Set<u32>()
  for y, crossings in checks.crossings_of(filled, survey) {
    for crossing in crossings {
      at = y * survey.columns + round_down(crossing.x * F64(survey.per_pixel))
      with_paths.add(max(areas[at], areas[at + 1]))
    }
  }

  // A missed pixel is in a sliver, and those have a check of their own.
  drawn = checks.drawing_of(filled, mask, survey.spacing)
  filled.slivers.flat_map(sliver => sliver.pixels).filter(pixel => {
    sample = sample_at(pixel, survey)
    survey.is_within(0, sample)
      and with_paths.has(areas[sample.y * survey.columns + sample.x])
      and is_out_of_reach(center_of(pixel.x, pixel.y), drawn, survey.spacing, 1e-9)
  })
}

// A center that's exactly at the limit may be rounded either way.
fn is_out_of_reach(center: Point, drawn: LineGrid, spacing: F64, margin: F64) -> Bool {
  drawn.distance_to(center, 0.7 * spacing) > 2.0 * spacing / 3.0 + margin
}

fn regular_rings_kept(filled: Fill, plain: Fill) {
  regular = filled.rings.filter(ring => not ring.is_added)
  is_kept = regular.map(ring => (ring.depth, ring.points))
    == plain.rings.map(ring => (ring.depth, ring.points))
  insist(is_kept, "the regular rings changed", Point { x: 0.0, y: 0.0 })
}

fn regular_lines(filled: Fill, mask: Mask, spacing: F64) -> LineGrid {
  lines = filled.rings.filter(ring => not ring.is_added).flat_map(ring => sides_of(ring.points))
  LineGrid.new(lines, mask.width, mask.height, spacing / 4.0)
}

fn added_rings_keep_away(filled: Fill, mask: Mask, spacing: F64) {
  regular = regular_lines(filled, mask, spacing)
  for ring in filled.rings {
    if not ring.is_added { continue }
    for side in sides_of(ring.points) {
      apart = regular.distance_to_line(side, 0.34 * spacing)
      insist(apart >= spacing / 3.0, "an added ring is too near a regular one", side.a)
    }
  }
}

// Each added ring goes around a pixel that the regular rings don't reach.
fn added_rings_needed(filled: Fill, mask: Mask, spacing: F64) {
  regular = regular_lines(filled, mask, spacing)
  for ring in filled.rings {
    if not ring.is_added { continue }
    is_needed = centers_in(ring).any(center => is_out_of_reach(center, regular, spacing, -1e-9))
    insist(is_needed, "an added ring isn't needed", ring.points[0])
  }
}

fn centers_in(ring: Ring) -> List<Point> {
  var crossings = ring.points.filter(point => point.y - point.y.floor() == 0.5)
  crossings.sort_by(point => (point.y, point.x))
  var centers = List<Point>()
  for at in 0..crossings.size by 2 {
    (from, to) = (crossings[at], crossings[at + 1])
    for x in round_down(from.x + 0.5)..round_down(to.x + 0.5) {
      centers.push(Point { x: F64(x) + 0.5, y: from.y })
    }
  }

  centers
}

// Each group of touching pixels has as many paths as before, or one if it's a dot that's due one.
fn only_dots_get_paths(filled: Fill, plain: Fill, mask: Mask, survey: Survey) {
  (before, after) = (path_starts(plain), path_starts(filled))
  var is_reached = List.filled(mask.width * mask.height, false)
  for at in 0..is_reached.size {
    start = Pixel { x: at % mask.width, y: at / mask.width }
    if is_reached[at] or not mask.is_filled(start.x, start.y) { continue }
    group = group_at(start, mask, edit is_reached)
    paths_before = group.sum(pixel => before.get(pixel) else 0)
    is_due = paths_before == 0
      and F64(max(span_of(group.map(pixel => pixel.x)), span_of(group.map(pixel => pixel.y))))
        <= 2.0 * survey.spacing
      and group.any(pixel => survey.is_within(0, sample_at(pixel, survey)))
    is_right = group.sum(pixel => after.get(pixel) else 0) == paths_before + Int(is_due)
    insist(is_right, "a group has the wrong number of paths", center_of(start.x, start.y))
  }
}

fn span_of(numbers: [Int]) -> Int {
  sorted = numbers.sorted()
  sorted[sorted.size - 1] - sorted[0] + 1
}

fn path_starts(filled: Fill) -> Map<Pixel, Int> {
  var counts = Map<Pixel, Int>()
  for path in filled.paths {
    counts.increment(Pixel { x: round_down(path.points[0].x), y: round_down(path.points[0].y) })
  }

  counts
}

fn group_at(start: Pixel, mask: Mask, edit is_reached: [Bool]) -> List<Pixel> {
  var group = List<Pixel>(), waiting: List<Pixel> = [start]
  while waiting.pop() is some(pixel) {
    if not mask.is_filled(pixel.x, pixel.y) or is_reached[pixel.y * mask.width + pixel.x] {
      continue
    }

    is_reached[pixel.y * mask.width + pixel.x] = true
    group.push(pixel)
    for next in Sample { x: pixel.x, y: pixel.y }.neighbors() {
      waiting.push(Pixel { x: next.x, y: next.y })
    }
  }

  group
}
