// Helpers for the tests that look at whole fills.

import onespiral { Fill, Mask }
import ./covering_checks
import ./lines { lines_of }

// Fills a mask with covering on, and expects that to keep every rule.
pub fn covered(mask: Mask, spacing: F64 = 8.0) -> Fill {
  filled = onespiral.fill(mask, spacing, covering: true)
  expect covering_checks.all_rules(filled, mask, spacing) succeeds
  filled
}

pub fn bare_count(filled: Fill) -> Int { filled.slivers.sum(sliver => sliver.pixels.size) }

// Where a fill's only path crosses an upright line, from the top.
pub fn crossings_at(x: F64, filled: Fill) -> List<F64> {
  [path] = filled.paths else panic("there's one path")
  lines_of(path.points)
    .filter(line => (line.a.x < x) != (line.b.x < x))
    .map(line => line.at((x - line.a.x) / (line.b.x - line.a.x)).y)
    .sorted_by(y => y)
}
