// Between rings of 10 points.
fn gate(near_ring: Size, first: Size, steps: Size, far_ring: Size) -> Gate {
  Gate {
    near: Gap { ring: near_ring, ring_size: 10, first, steps },
    far: Gap { ring: far_ring, ring_size: 10, first: 0, steps: 1 },
  }
}

test "a gap may go past the end of its ring" {
  gap = gate(0, 8, 3, 1).near
  expect gap.last() == 1 and gap.places().map(place => place.position) == [8, 9, 0, 1]
}

test "a gate is refused if it shares so much as an end with another" {
  var list = GateList.new()
  expect list.add(gate(0, 8, 3, 1))
  expect not list.add(gate(0, 1, 2, 2))
  expect not list.add(gate(0, 6, 2, 2))
  expect not list.add(gate(3, 3, 2, 1))
  expect list.add(gate(0, 2, 5, 2))
  expect list.gates.size == 2
}

test "a gate is refused if its rings are already in one loop" {
  var list = GateList.new()
  expect list.add(gate(0, 2, 1, 1)) and list.add(gate(1, 2, 1, 2))
  expect list.joins(0, 2) and not list.joins(0, 3)
  expect not list.add(gate(2, 4, 1, 0)) and not list.add(gate(3, 4, 1, 3))
  expect list.add(gate(2, 4, 1, 3))
}
