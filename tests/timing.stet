// Times work for the scripts in test/. One time is only ever compared with another from the same
// run, so the machine's speed doesn't matter. Other scripts are running too, so the best of a few
// tries counts.

import onespiral { Fill, Mask }

// Does the work, and lowers `best` to the time that it took if that's less.
pub fn timed<T, E>(edit best: Duration, work: fn() -> T fails E) -> T {
  start = Clock.monotonic()
  done = work()
  best = min(best, Clock.monotonic() - start)
  done
}

// Panics if the hard work takes more than `most_slowdown` times as long as the easy work. Each
// returns how many things it made.
pub fn compare<E>(
  name: Str,
  most_slowdown: Int,
  tries: Size,
  hard: fn() -> Size fails E,
  easy: fn() -> Size fails E,
) {
  var hard_time: Duration = forever, easy_time: Duration = forever
  for _ in 0..tries {
    if timed(edit easy_time, easy) == 0 or timed(edit hard_time, hard) == 0 {
      panic("there was nothing to do")
    }
  }

  Console.print("{name} takes {hard_time}, against {easy_time}")
  if hard_time > easy_time * most_slowdown { panic("{name} is too slow") }
}

// Returns the fill with a tolerance. If that takes over a second, it may take seven times as long
// as with none, or three times if it's at most half a spacing. These fills are slow, so the first
// try that meets the bound is the last.
pub fn thin_in_time(name: Str, mask: Mask, spacing: F64, covering: Bool, tolerance: F64) -> Fill {
  most_slowdown = if tolerance <= spacing / 2.0 { 3 } else { 7 }
  var full: Duration = forever, thinned: Duration = forever
  for _ in 0..3 {
    path_count =
      timed(edit full, () => onespiral.fill(mask, spacing, covering: covering).paths.size)
    if path_count == 0 { panic("there's no path") }

    filled = timed(edit thinned, () => {
      onespiral.fill(mask, spacing, covering: covering, tolerance: tolerance)
    })

    Console.print("{name} at {spacing}: a tolerance of {tolerance} takes {thinned}, against {full}")
    if thinned <= max(full * most_slowdown, 1s) { return filled }
  }

  panic("a tolerance makes the fill too slow")
}
