import ./arrangement
import ./figures { ring_through, spot_in_cells }
import ./geometry { units_per_cell }

const units_per_spacing = 4 * units_per_cell
const size = GateSize { width: F64(units_per_spacing), reach: 12_000.0 }

// A square ring with a point in every cell. Its first point is its top left corner at level 0.
fn square(level: Size, left: Int, top: Int, side: Int) -> Ring {
  var points = List<Spot>()
  for step in 0..side { points.push(spot_in_cells(left + step, top)) }
  for step in 0..side { points.push(spot_in_cells(left + side, top + step)) }
  for step in 0..side { points.push(spot_in_cells(left + side - step, top + side)) }
  for step in 0..side { points.push(spot_in_cells(left, top + side - step)) }
  if level % 2 == 1 { points.reverse() }
  ring_through(level, points)
}

// Two squares, 10 cells apart, with whatever else is given between them.
fn squares(others: [Ring]) -> Arrangement {
  arrangement.arrange([square(0, 0, 0, 40), square(1, 10, 10, 20)] + others, units_per_spacing)
}

// The gate that leads in from a position on the outer square's top side.
fn gate_at(layout: Arrangement, position: Size) -> Gate? {
  near = Place { ring: 0, position }
  fit_gate(layout, near, try place_across(squares([]), near, :deeper, size), size)
}

fn frame_at(position: Size) -> Frame {
  frame_of(gate_at(squares([]), position) else panic("it fits"), squares([]).rings)
}

test "a gate between straight rings is a rectangle" {
  expect frame_at(20).sides.map(side => side.from)
    == [spot_in_cells(19, 0), spot_in_cells(23, 0), spot_in_cells(23, 10), spot_in_cells(19, 10)]
}

test "there's no gate where nothing is across, or where it's out of reach" {
  near = Place { ring: 0, position: 20 }
  expect place_across(squares([]), near, :shallower, size) is none
  expect gate_at(squares([]), 5) is none
  expect fit_gate(squares([]), near, Place { ring: 1, position: 30 }, size) is none
}

test "a gate neither cuts through another ring nor walls one in" {
  expect gate_at(squares([square(1, each(18, 20, 22), 4, 2)]), 20) is none
  expect gate_at(squares([square(1, 24, 4, 2)]), 20) is not none
}

test "gates need half their width between them" {
  expect not frame_at(20).clears(frame_at(each(15..=25)))
  expect frame_at(20).clears(frame_at(each(14, 26)))
}

test "a small ring gets a small gate" {
  layout = arrangement.arrange([square(0, 0, 0, 40), square(1, 20, 4, 2)], units_per_spacing)
  near = Place { ring: 0, position: 20 }
  far = place_across(layout, near, :deeper, size) else panic("it's in sight")
  expect fit_gate(layout, near, far, size) is some(gate) and gate.near.steps == 2
}
