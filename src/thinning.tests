import ./field
import ./figures { scale_at, spots, units_per_pixel }
import ./misses { missed_by }
import ./rings
import ./shapes

// These all have two cells to a pixel, and their points and tolerances are in pixels.

fn closed(corners: [(Int, Int)]) -> List<Spot> { spots(corners + [corners[0]], units_per_pixel) }

fn thinned(
  paths: [List<Spot>],
  tolerance: Int,
  mask: Mask = shapes.rectangle(40, 40),
) -> List<List<Spot>> {
  thin(paths, tolerance * units_per_pixel, mask, 2, none)
}

// A square whose top side is bent down to, or up to, this row.
fn bent(row: Int) -> List<Spot> { closed([(2, 10), (20, row), (38, 10), (38, 38), (2, 38)]) }

fn square() -> List<Spot> { closed([(2, 10), (38, 10), (38, 38), (2, 38)]) }

test "a bend goes if nothing is in the way" { expect thinned([bent(each(6, 14))], 4) == [square()] }

test "a bend stays if the stroke would cross or touch another path" {
  island = closed([(15, each(9, 10)), (25, 20), (15, 20)])
  expect thinned([bent(6), island], 4) == [bent(6), island]
}

test "a bend stays if the stroke would enter or touch an empty pixel" {
  hole = each((20, 9), (20, 10))
  expect thinned([bent(14)], 4, shapes.pinholes(40, [hole])) == [bent(14)]
  expect thinned([bent(14)], 4, shapes.pinholes(40, [(20, 8)])) == [square()]
}

test "a bend stays if the stroke would touch its own path" {
  path = closed([(2, 10), (20, 6), (38, 10), (38, 38), (20, 10), (2, 38)])
  expect thinned([path], 4) == [path]
}

test "a path is never less than a triangle" {
  triangle = closed([(10, 10), (12, 10), (11, 11)])
  expect thinned([triangle], 100) == [triangle]
  expect thinned([square()], 100)[0].size is 4 | 5
}

// The pixels in rows 4 to 13 are the target, and a line reaches 5 and a third.
fn bar_target() -> Target {
  bar = shapes.rectangle(40, 18)
  Target.new(rings.trace_all(field.measure(bar, 2), 16.0), bar, scale_at(8.0))
}

test "with a target, a bend stays if a pixel would be missed without it, and the others go" {
  path = closed([(4, 2), (8, 4), (32, 4), (36, 2), (36, 14), (20, 15), (4, 14)])
  expect thinned([path], 2) == [closed([(4, 2), (36, 2), (36, 14), (4, 14)])]

  [line] = thin([path], 2 * units_per_pixel, shapes.rectangle(40, 18), 2, bar_target())
    else panic("it's one path")
  expect not line.has(path[5])
  expect missed_by(strokes.all_of([line]), bar_target()).is_empty()
}

test "a pixel that was missed already doesn't stop the thinning" {
  path = closed([(4, 4), (12, 4), (12, 14), (4, 14), (3, 8)])
  expect thin([path], 2 * units_per_pixel, shapes.rectangle(40, 18), 2, bar_target())
    == [closed([(4, 4), (12, 4), (12, 14), (4, 14)])]
}

// A mask's rings, as paths.
fn ring_paths(mask: Mask, cells_per_spacing: F64) -> List<List<Spot>> {
  rings.trace_all(field.measure(mask, 2), cells_per_spacing)
    .map(ring => ring.points + [ring.points[0]])
}

fn kept_by(selection: Selection) -> List<List<Size>> {
  List.filled_by(selection.paths.size, id => selection.kept(id))
}

fn lines_of(selection: Selection) -> List<List<Spot>> {
  List.filled_by(selection.paths.size, id => selection.kept(id).map(at => selection.paths[id][at]))
}

fn strays_of(selection: Selection, mask: Mask) -> List<Stroke> {
  strays_among(lines_of(selection), kept_by(selection), mask, 2)
}

// With a tolerance of a pixel.
fn untangled(paths: [List<Spot>], mask: Mask) -> Selection {
  var selection = Selection.new(paths, units_per_pixel)
  strays = strays_of(selection, mask)
  mending.untangle(edit selection, strays)
  selection
}

// If it left any, then the whole fill would have to be checked again and again.
test "untangling once leaves no stroke to split" (seed: Int) {
  mask = each(shapes.blobs(seed, 40), shapes.slant(seed, 40), shapes.holes(seed, 40))
  expect strays_of(untangled(ring_paths(mask, 6.0), mask), mask).is_empty()
}

test "covering once leaves no stroke to split, and no more pixels missed" (seed: Int) {
  mask = each(shapes.blobs(seed, 40), shapes.slant(seed, 40), shapes.holes(seed, 40))
  paths = ring_paths(mask, 6.0)
  target = Target.new(rings.trace_all(field.measure(mask, 2), 6.0), mask, scale_at(3.0))
  var selection = untangled(paths, mask)
  misses = Misses.new(target, strokes.all_of(lines_of(selection)))
  _ = mending.cover(edit selection, misses)

  expect strays_of(selection, mask).is_empty()
  expect Set.of(missed_by(strokes.all_of(paths), target))
    .has_all(Set.of(missed_by(strokes.all_of(lines_of(selection)), target)))
}
