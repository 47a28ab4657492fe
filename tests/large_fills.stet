// The masks and the checked fills that the scripts in test/ share.

import onespiral { Mask }
import ./checks
import ./covering_checks
import ./timing

// Prints how long the fill took, and fails if it breaks any rule, or gives the checks nothing to
// look at.
pub fn fill_and_check(name: Str, mask: Mask, spacing: F64, covering: Bool = false) {
  var time: Duration = forever
  filled = timing.timed(edit time, () => onespiral.fill(mask, spacing, covering: covering))
  (rings, added) = (filled.rings.size, filled.rings.count(ring => ring.is_added))
  Console.print("{name} at {spacing}: {rings} rings, of which {added} were added, in {time}")

  if filled.paths.is_empty() { panic("there's no path") }
  if covering {
    if added == 0 { panic("nothing was covered") }
    covering_checks.all_rules(filled, mask, spacing)
  } else {
    checks.all_rules(filled, mask, spacing)
  }
}

// A sheet with rows of round holes. `across` and `down` are how many pixels make a radian of the
// wave in each direction.
pub fn waves(width: Size, height: Size, across: F64, down: F64) -> Mask {
  Mask.new(width, height, (x, y) => (F64(x) / across).sin() + (F64(y) / down).sin() > -0.9)
}

// About an A4 page at 300 pixels to the inch.
pub fn page_of_waves() -> Mask { waves(2500, 3500, across: 210.0, down: 170.0) }

// A page that's full of strokes 34 pixels wide.
pub fn page_of_slanting_strokes() -> Mask {
  Mask.new(2500, 3500, (x, y) => (F64(x) * (0.5).cos() + F64(y) * (0.5).sin()) % 42.0 < 34.0)
}
