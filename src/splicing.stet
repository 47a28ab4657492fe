// Follows the arcs that the rings were cut into, and makes closed paths of them.

import ./cutting
import ./gates { GateList }
import ./geometry { Segment, Spot }
import ./rings { Ring }

// Each path ends where it began. The paths are in the order of their first rings, and start there.
pub data Spliced { paths: List<List<Spot>>, first_rings: List<Size>, path_of_ring: List<Size> }

pub fn splice(rings: [Ring], gates: GateList) -> Spliced {
  proved require every gate in gates.gates { gate.is_on(rings) }

  cut = cutting.cut(rings, gates)
  arcs = cut.arcs
  next = cut.next_arcs()
  prove every j in 0..next.size {
    every i in 0..=j { next[j] < next.size and (i == j or next[i] != next[j]) }
  } by {
    cutting.arcs_lead_on_one_to_one(cut, rings, j, i)
  }

  var paths = List<List<Spot>>(), first_rings = List<Size>()
  var path_of_ring: List<Size?> = List.filled(rings.size, none)
  for id, cycle in cycles(next) {
    var path = List<Spot>()
    for index in cycle {
      arc = arcs[index]
      if path_of_ring[arc.ring] is some(other) and other != id {
        panic("a ring is split between two paths")
      }

      path_of_ring[arc.ring] = id
      for step in 0..arc.size {
        extend_path(edit path, rings[arc.ring].point(arc.first + step))
      }
    }

    extend_path(edit path, path[0])
    paths.push(path)
    first_rings.push(arcs[cycle[0]].ring)
  }

  Spliced {
    paths,
    first_rings,
    path_of_ring: path_of_ring.map(path => path else panic("a ring is in no path")),
  }
}

// Follows `next` from each item that hasn't been reached yet, until it comes back.
fn cycles(next: [Size]) -> List<List<Size>> {
  proved require is_one_to_one(next)

  claim never panics

  // Every item is in exactly one cycle, and only once.
  claim every item in 0..next.size { times_in(result, item) == 1 }

  // Each cycle goes from an item to its next, and from its last back to its first.
  claim every cycle in result { is_cycle(cycle, next) }

  var found = List<List<Size>>(), is_reached = List.filled(next.size, false)
  for start in 0..next.size {
    invariant is_reached.size == next.size and every item in 0..start { is_reached[item] }
    invariant every item in 0..next.size { times_in(found, item) == Int(is_reached[item]) }
    invariant is_whole_cycles(is_reached, next)

    if not is_reached[start] { found.push(follow(next, start, edit is_reached)) }
  }

  found
}

fn follow(next: [Size], start: Size, edit is_reached: [Bool]) -> List<Size> {
  require is_reached.size == next.size, start < next.size, not is_reached[start]
  proved require is_one_to_one(next), is_whole_cycles(is_reached, next)

  claim never panics
  claim is_reached[start] and is_cycle(result, next) and is_whole_cycles(is_reached, next)
  claim every item in 0..next.size {
    Int(is_reached[item]) == Int((old is_reached)[item]) + result.count(other => other == item)
  }

  var cycle: List<Size> = [start], at = next[start]
  is_reached[start] = true
  while at != start {
    invariant leads_to(cycle, at, next)
      and cycle.last() is some(last)
      and is_reached[last]
      and every item in 0..next.size {
        if is_reached[next[item]] and next[item] != start { is_reached[item] and item != last }
      }

    if is_reached[at] { panic("two bridges lead to the same arc") }
    is_reached[at] = true
    cycle.push(at)
    at = next[at]
  }

  cycle
}

spec fn is_one_to_one(next: [Size]) -> Bool {
  every j in 0..next.size {
    next[j] < next.size and every i in 0..j { next[i] != next[j] }
  }
}

// Nothing that's still to be reached leads to what has been.
spec fn is_whole_cycles(is_reached: [Bool], next: [Size]) -> Bool {
  every item, following in next {
    if is_reached.get(following) == true { is_reached.get(item) == true }
  }
}

spec fn times_in(cycles: [List<Size>], item: Int) -> Int {
  cycles.sum(cycle => cycle.count(other => other == item))
}

spec fn is_cycle(items: [Size], next: [Size]) -> Bool {
  items.size > 0 and leads_to(items, items[0], next)
}

spec fn leads_to(items: [Size], end: Int, next: [Size]) -> Bool {
  every at, item in items {
    item < next.size and next[item] == if at + 1 < items.size { items[at + 1] } else { end }
  }
}

// A point that's in the middle of a straight run is dropped, which leaves the line where it was.
fn extend_path(edit path: List<Spot>, point: Spot) {
  if path.last_items(2) is [from, to] and Segment { from, to }.offset_of(point) == 0 {
    _ = path.pop()
  }

  path.push(point)
}
