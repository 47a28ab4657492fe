import ./field
import ./figures { spot_in_cells }
import ./mask { Mask }
import ./rings
import ./shapes

// With a cell to a pixel, and a spacing of 4.
pub fn arranged(mask: Mask) -> Arrangement {
  arrange(rings.trace_all(field.measure(mask, 1), 4.0), 4 * units_per_cell)
}

fn sight(x1: Int, y1: Int, x2: Int, y2: Int) -> Segment {
  Segment { from: spot_in_cells(x1, y1), to: spot_in_cells(x2, y2) }
}

test "lobes are one part, unless their neck is too narrow" {
  expect arranged(shapes.dumbbell(8)).part_of_ring == [0, 0, 0]
  expect arranged(shapes.dumbbell(4)).part_of_ring == [0, 1, 0, 1]
}

test "a hole's ring belongs to the part around it, and an island in the hole doesn't" {
  moat = arranged(shapes.moat())
  expect moat.part_of_ring == [0, 0, 1, 1] and moat.part_count == 2
}

test "a ring's neighbor is the first other ring in sight" {
  square = arranged(shapes.rectangle(24, 24))
  expect square.neighbor_along(0, sight(2, 12, 12, 12))?.ring == 1
  expect square.neighbor_along(2, sight(10, 12, 0, 12))?.ring == 1
  expect square.neighbor_along(0, sight(2, 12, 5, 12)) is none
}

test "the places within a distance come nearest first" {
  square = arranged(shapes.rectangle(24, 24))
  place = square.neighbor_along(0, sight(2, 12, 12, 12)) else panic("ring 1 is in sight")
  distances = square.neighbors_within(place, 5000.0)
    .map(other => square.segment(place).distance_to(square.segment(other)))
  expect distances.is_sorted()
    and distances.first() == F64(4 * units_per_cell)
    and distances.size > 10
  expect square.neighbors_within(place, 4000.0).is_empty()
}
