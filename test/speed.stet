// Checks that a place where gates are hard to fit doesn't slow down the rest of a large fill. Each
// time is compared with another from the same run, so the machine's speed doesn't matter.

import onespiral { Mask }

// Hard places cost about 2 to 5 times as much.
const most_slowdown = 20

// The best of three runs, since other scripts are running too.
fn time_of<E>(work: fn() -> Size fails E) -> Duration {
  var least: Duration = forever
  for _ in 0..3 {
    start = Clock.monotonic()
    if work() == 0 { panic("there was nothing to do") }
    least = min(least, Clock.monotonic() - start)
  }

  least
}

fn compare(name: Str, hard: Duration, easy: Duration) {
  Console.print("{name}: {hard}, against {easy}")
  if hard > easy * most_slowdown { panic("one hard place slows down the whole fill") }
}

// A page, and a square of 48 pixels with pinholes that's joined to its bottom right corner.
fn page_with_tab(holes: [(Int, Int)]) -> Mask {
  Mask.new(
    700,
    700,
    (x, y) => x < 642
      or if x < 652 { y >= 692 } else { y >= 652 and not holes.has((x - 652, y - 652)) },
  )
}

fn hole_that_only_the_narrowest_gate_reaches() {
  spacing = 6.207574500306236
  above = [(2, 0), (8, 0), (34, 0), (26, 2), (44, 2), (16, 4), (44, 4), (37, 6), (7, 13), (14, 15)]
  below = [(36, 28), (44, 30), (18, 39), (16, 47), (39, 47), (47, 47)]
  easy = page_with_tab(above[..] + below)
  hard = page_with_tab(above[..] + below + [(26, 22)])
  compare(
    "one more pinhole",
    time_of(() => onespiral.fill(hard, spacing).paths.size),
    time_of(() => onespiral.fill(easy, spacing).paths.size),
  )
}

fn main() { hole_that_only_the_narrowest_gate_reaches() }
