import ./figures { spots }
import ./gates { Gap }

// Three boxes side by side, each of them clockwise from its top left corner.
fn boxes() -> List<Ring> {
  [0, 10, 20].map(x => {
    points = spots([(x, 0), (x + 5, 0), (x + 5, 2), (x + 5, 4), (x + 5, 6), (x, 6), (x, 4), (x, 2)])
    Ring { level: 0, points, length: 22.0 }
  })
}

// From the right side of a box to the left side of the next.
fn gate_after(box: Size) -> Gate {
  Gate {
    near: Gap { ring: box, ring_size: 8, first: 2, steps: 1 },
    far: Gap { ring: box + 1, ring_size: 8, first: 6, steps: 1 },
  }
}

fn gates_after(boxes: [Size]) -> GateList {
  var gates = GateList.new()
  for box in boxes { expect gates.add(gate_after(box)) }
  gates
}

test "a gate makes one path of two rings, and a ring with no gate is a path of its own" {
  spliced = splice(boxes(), gates_after([0]))
  expect spliced.path_of_ring == [0, 0, 1] and spliced.first_rings == [0, 2]
  expect spliced.paths[0] == spots([
    (5, 4),
    (5, 6),
    (0, 6),
    (0, 0),
    (5, 0),
    (5, 2),
    (10, 2),
    (10, 0),
    (15, 0),
    (15, 6),
    (10, 6),
    (10, 4),
    (5, 4),
  ])
  expect spliced.paths[1] == spots([(20, 0), (25, 0), (25, 6), (20, 6), (20, 0)])
}

test "a path goes out along one side of a ring with two gates, and back along the other" {
  spliced = splice(boxes(), gates_after([1, 0]))
  expect spliced.path_of_ring == [0, 0, 0]
  expect spliced.paths.map(path => path.map(point => point.x))
    == [[5, 5, 0, 0, 5, 5, 10, 10, 15, 15, 20, 20, 25, 25, 20, 20, 15, 15, 10, 10, 5]]
}

test "no rings make no paths" {
  spliced = splice([], GateList.new())
  expect spliced.paths == [] and spliced.first_rings == [] and spliced.path_of_ring == []
}
