import ./figures { spots, units_per_pixel }
import ./geometry { Spot }

// Level lines a pixel apart, each with a peak that reaches through the place of the next. They're
// thinned to their ends, so none meets another until one gets its peak back.
fn peaks(count: Size) -> List<List<Spot>> {
  List.filled_by(count, row => spots([(0, row), (20, row + 1), (40, row)], units_per_pixel))
}

test "a point that's put back is followed by all that it makes necessary, and by no other" {
  (paths, first) = (peaks(100), each(0, 70, 99))
  var selection = Selection.new(paths, 2 * units_per_pixel)
  untangle(edit selection, [Stroke { path: first, from: 0, to: 2 }])
  for row in 0..paths.size { expect selection.kept(row).has(1) == (row >= first) }
}
