import ./field
import ./figures { scale_at }
import ./geometry { Segment }
import ./shapes

// These have two cells to a pixel and a spacing of 8, and so do the other tests that use them.

pub fn regular_rings(mask: Mask) -> List<Ring> { rings.trace_all(field.measure(mask, 2), 16.0) }

pub fn target_of(mask: Mask) -> Target { Target.new(regular_rings(mask), mask, scale_at(8.0)) }

pub fn lines_of(all: [Ring]) -> List<Segment> { all.flat_map(ring => ring.lines()) }

test "the target is what's deeper than half a spacing, apart from specks" {
  outer = shapes.frame(50, 12)
  mask = Mask.new(50, 50, (x, y) => outer.is_filled(x, y) or (x is 20..=28 and y is 20..=28))
  depths = field.measure(outer, 2)
  expect target_of(mask).pixels
    == Mask.new(50, 50, (x, y) => depths.depth(2 * x + 1, 2 * y + 1) > 8.0)
  expect field.measure(mask, 2).depth(49, 49) > 8.0
}
