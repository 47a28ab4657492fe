// Checks that a place where gates are hard to fit doesn't slow down the rest of a large fill.

import onespiral { Mask }
import ../src/arrangement
import ../src/field
import ../src/geometry { units_per_cell }
import ../src/joining
import ../src/rings
import ../tests/timing

// Hard places cost up to about 8 times as much. The rest is room for a busy machine.
const most_slowdown = 30

// A page, and a square of 48 pixels with pinholes that's joined to its bottom right corner.
fn page_with_tab(holes: [(Int, Int)]) -> Mask {
  Mask.new(
    700,
    700,
    (x, y) => x < 642
      or if x < 652 { y >= 692 } else { y >= 652 and not holes.has((x - 652, y - 652)) },
  )
}

fn hole_that_only_the_narrowest_gate_reaches() {
  spacing = 6.207574500306236
  above = [(2, 0), (8, 0), (34, 0), (26, 2), (44, 2), (16, 4), (44, 4), (37, 6), (7, 13), (14, 15)]
  below = [(36, 28), (44, 30), (18, 39), (16, 47), (39, 47), (47, 47)]
  easy = page_with_tab(above[..] + below)
  hard = page_with_tab(above[..] + below + [(26, 22)])
  timing.compare(
    "one more pinhole",
    most_slowdown,
    tries: 3,
    hard: () => onespiral.fill(hard, spacing).paths.size,
    easy: () => onespiral.fill(easy, spacing).paths.size,
  )
}

// No place can be harder than a ring that's out of reach, since every way to join it is then tried
// to the end. There are two cells to a pixel.
fn ring_that_no_gate_reaches(mask: Mask, cells_per_spacing: Int) {
  traced = rings.trace_all(field.measure(mask, 2), F64(cells_per_spacing))
  deepest = traced.map(ring => ring.level).max() else panic("the mask has rings")
  cut_off = traced.filter(ring => ring.level == deepest or ring.level < deepest - 3)
  layout = arrangement.arrange(cut_off, cells_per_spacing * units_per_cell)
  timing.compare(
    "a ring out of reach, at {cells_per_spacing} cells",
    most_slowdown,
    tries: 3,
    hard: () => joining.place_gates(layout, cells_per_spacing * units_per_cell).gates.size,
    easy: () => onespiral.fill(mask, F64(cells_per_spacing) / 2.0).paths.size,
  )
}

fn main() {
  hole_that_only_the_narrowest_gate_reaches()

  square = Mask.new(600, 600, (_, _) => true)
  disc = Mask.new(600, 600, (x, y) => F64(x - 300).hypot(F64(y - 300)) < 299.0)
  for cells_per_spacing in [14, 40] {
    ring_that_no_gate_reaches(square, cells_per_spacing)
    ring_that_no_gate_reaches(disc, cells_per_spacing)
  }
}
