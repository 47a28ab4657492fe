import ./arrangement
import ./mask { Mask }
import ./shapes

fn joined_rings(mask: Mask) -> List<(Size, Size)> {
  place_gates(arrangement.arranged(mask), 4096).gates.map(gate => (gate.near.ring, gate.far.ring))
}

test "each ring opens onto the one around it" {
  expect joined_rings(shapes.rectangle(32, 32)) == [(3, 2), (2, 1), (1, 0)]
}

test "each lobe opens onto the ring that they share" {
  expect joined_rings(shapes.dumbbell(8)) == [(1, 0), (2, 0)]
}

test "a hole's ring is joined to the outline once, and an island isn't joined to either" {
  expect joined_rings(shapes.moat()) == [(3, 2), (0, 1)]
}

test "no gate crosses a neck that's too narrow, however short it is" {
  mask = Mask.new(17, 8, (x, y) => x != 8 or y == 4)
  expect arrangement.arranged(mask).part_count == 2 and joined_rings(mask) == []
}
