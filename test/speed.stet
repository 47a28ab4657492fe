// Checks that a place where gates are hard to fit doesn't slow down the rest of a large fill. Each
// time is compared with another from the same run, so the machine's speed doesn't matter.

import onespiral { Mask }
import ../src/arrangement
import ../src/field
import ../src/geometry { units_per_cell }
import ../src/joining
import ../src/rings

// Hard places cost up to about 8 times as much. The rest is room for a busy machine.
const most_slowdown = 30

// The best of three runs, since other scripts are running too.
fn time_of<E>(work: fn() -> Size fails E) -> Duration {
  var least: Duration = forever
  for _ in 0..3 {
    start = Clock.monotonic()
    if work() == 0 { panic("there was nothing to do") }
    least = min(least, Clock.monotonic() - start)
  }

  least
}

fn compare(name: Str, hard: Duration, easy: Duration) {
  Console.print("{name}: {hard}, against {easy}")
  if hard > easy * most_slowdown { panic("one hard place slows down the whole fill") }
}

// A page, and a square of 48 pixels with pinholes that's joined to its bottom right corner.
fn page_with_tab(holes: [(Int, Int)]) -> Mask {
  Mask.new(
    700,
    700,
    (x, y) => x < 642
      or if x < 652 { y >= 692 } else { y >= 652 and not holes.has((x - 652, y - 652)) },
  )
}

fn hole_that_only_the_narrowest_gate_reaches() {
  spacing = 6.207574500306236
  above = [(2, 0), (8, 0), (34, 0), (26, 2), (44, 2), (16, 4), (44, 4), (37, 6), (7, 13), (14, 15)]
  below = [(36, 28), (44, 30), (18, 39), (16, 47), (39, 47), (47, 47)]
  easy = page_with_tab(above[..] + below)
  hard = page_with_tab(above[..] + below + [(26, 22)])
  compare(
    "one more pinhole",
    time_of(() => onespiral.fill(hard, spacing).paths.size),
    time_of(() => onespiral.fill(easy, spacing).paths.size),
  )
}

// No place can be harder than a ring that's out of reach, since every way to join it is then tried
// to the end. The spacing is in cells, with two to a pixel.
fn ring_that_no_gate_reaches(mask: Mask, spacing: Int) {
  traced = rings.trace_all(field.measure(mask, 2), F64(spacing))
  deepest = traced.map(ring => ring.level).max() else panic("the mask has rings")
  cut_off = traced.filter(ring => ring.level == deepest or ring.level < deepest - 3)
  layout = arrangement.arrange(cut_off, spacing * units_per_cell)
  compare(
    "a ring out of reach, at {spacing} cells",
    time_of(() => joining.place_gates(layout, spacing * units_per_cell).gates.size),
    time_of(() => onespiral.fill(mask, F64(spacing) / 2.0).paths.size),
  )
}

fn main() {
  hole_that_only_the_narrowest_gate_reaches()

  square = Mask.new(600, 600, (_, _) => true)
  disc = Mask.new(600, 600, (x, y) => F64(x - 300).hypot(F64(y - 300)) < 299.0)
  for spacing in [14, 40] {
    ring_that_no_gate_reaches(square, spacing)
    ring_that_no_gate_reaches(disc, spacing)
  }
}
