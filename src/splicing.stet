// Cuts the rings at their gates, and follows the pieces into closed paths.

import ./gates { Gate }
import ./geometry { Segment, Spot }
import ./rings { Ring }

// Each path ends where it began. The paths are in the order of their first rings, and start there.
pub data Spliced { paths: List<List<Spot>>, first_rings: List<Size>, path_of_ring: List<Size> }

// The gates must not share points, and must not join any two rings by more than one route.
pub fn splice(rings: [Ring], gates: [Gate]) -> Spliced {
  arcs = cut(rings, gates)
  var paths = List<List<Spot>>(), first_rings = List<Size>()
  var path_of_ring: List<Size?> = List.filled(rings.size, none)
  for id, cycle in cycles(arcs.map(arc => arc.next)) {
    var path = List<Spot>()
    for index in cycle {
      arc = arcs[index]
      if path_of_ring[arc.ring] is some(other) and other != id {
        panic("a ring is split between two paths")
      }

      path_of_ring[arc.ring] = id
      for step in 0..arc.size {
        extend_path(edit path, rings[arc.ring].point(arc.first + step))
      }
    }

    extend_path(edit path, path[0])
    paths.push(path)
    first_rings.push(arcs[cycle[0]].ring)
  }

  Spliced {
    paths,
    first_rings,
    path_of_ring: path_of_ring.map(path => path else panic("a ring is in no path")),
  }
}

// The points of a ring from one gap to the next, and the arc that a bridge leads to from there.
data Arc { ring: Size, first: Size, size: Size, next: Size }

// Gate g's gaps are numbered 2g and 2g + 1.
data Opening { number: Size, first: Size, last: Size }

fn cut(rings: [Ring], gates: [Gate]) -> List<Arc> {
  var openings = List.filled(rings.size, List<Opening>())
  for id, gate in gates {
    for side, gap in [gate.near, gate.far] {
      openings[gap.ring].push(Opening { number: 2 * id + side, first: gap.first, last: gap.last() })
    }
  }

  var arcs = List<Arc>(), arc_after = List.filled(2 * gates.size, Size(0))
  var ends = List<(Size, Size)>()  // Each arc that has been cut, and the opening that it runs into.
  for id, ring in rings {
    ring_size = ring.points.size
    in_order = openings[id].sorted_by(opening => opening.first)
    if in_order.is_empty() {
      arcs.push(Arc { ring: id, first: 0, size: ring_size, next: arcs.size })
    }

    for at, opening in in_order {
      following = in_order[(at + 1) % in_order.size]
      arc_after[opening.number] = arcs.size
      ends.push((arcs.size, following.number))
      size = (following.first - opening.last).floor_mod(ring_size) + 1
      arcs.push(Arc { ring: id, first: opening.last, size, next: arcs.size })
    }
  }

  for (arc, opening) in ends { arcs[arc].next = arc_after[opening ^ 1] }
  arcs
}

// Follows `next` from each item that hasn't been reached yet, until it comes back.
fn cycles(next: [Size]) -> List<List<Size>> {
  // Every item is in exactly one cycle, and only once.
  claim every item in 0..next.size { times_in(result, item) == 1 }

  // Each cycle goes from an item to its next, and from its last back to its first.
  claim every cycle in result { is_cycle(cycle, next) }

  var found = List<List<Size>>(), is_reached = List.filled(next.size, false)
  for start in 0..next.size {
    invariant is_reached.size == next.size and every item in 0..start { is_reached[item] }
    invariant every item in 0..next.size { times_in(found, item) == Int(is_reached[item]) }

    if not is_reached[start] { found.push(follow(next, start, edit is_reached)) }
  }

  found
}

fn follow(next: [Size], start: Size, edit is_reached: [Bool]) -> List<Size> {
  require is_reached.size == next.size, start < next.size, not is_reached[start]

  claim is_reached[start] and is_cycle(result, next)
  claim every item in 0..next.size {
    Int(is_reached[item]) == Int((old is_reached)[item]) + result.count(other => other == item)
  }

  var cycle: List<Size> = [start], at = next[start]
  is_reached[start] = true
  while at != start {
    invariant leads_to(cycle, at, next)

    if is_reached[at] { panic("two bridges lead to the same arc") }
    is_reached[at] = true
    cycle.push(at)
    at = next[at]
  }

  cycle
}

spec fn times_in(cycles: [List<Size>], item: Int) -> Int {
  cycles.sum(cycle => cycle.count(other => other == item))
}

spec fn is_cycle(items: [Size], next: [Size]) -> Bool {
  items.size > 0 and leads_to(items, items[0], next)
}

spec fn leads_to(items: [Size], end: Int, next: [Size]) -> Bool {
  every at, item in items {
    item < next.size and next[item] == if at + 1 < items.size { items[at + 1] } else { end }
  }
}

// A point that's in the middle of a straight run is dropped, which leaves the line where it was.
fn extend_path(edit path: List<Spot>, point: Spot) {
  if path.last_items(2) is [from, to] and Segment { from, to }.offset_of(point) == 0 {
    _ = path.pop()
  }

  path.push(point)
}
