// Follows the arcs that the rings were cut into, and makes closed paths of them.

part proofs/routes

import ./cutting { Cut, are_gaps_of }
import ./drawing
import ./gates {
  Gate, GateList, gate_joins_its_rings, is_beyond, loop_of, loop_shares_label,
  no_other_gate_leads_beyond,
}
import ./geometry { Spot }
import ./rings { Ring }

// Each path ends where it began. The paths are in the order of their first rings, and start there.
// A path's route is the arcs that it follows.
pub data Spliced {
  cut: Cut,
  routes: List<List<Size>>,
  paths: List<List<Spot>>,
  first_rings: List<Size>,
  path_of_ring: List<Size>,
}

// The arcs are all of the rings but their gaps. Each is followed once, by a route that goes from
// arc to arc over the bridges and back to its start. That route is drawn by its ring's path.
pub spec fn Spliced.has_each_ring_once(self, rings: [Ring], gates: [Gate]) -> Bool {
  are_gaps_of(@cut.gaps, gates)
    and @cut.is_of(rings)
    and @cut.covers(rings)
    and are_routes_of(@routes, @cut)
    and @paths.size == @routes.size
    and (every id, path in @paths { drawing.is_line_of(path, @routes[id], @cut.arcs, rings) })
    and @path_of_ring.size == rings.size
    and (every path in @path_of_ring { path < @routes.size })
    and every id, route in @routes {
      every arc in route {
        @cut.arcs.get(arc) is some(followed) and @path_of_ring.get(followed.ring) == id
      }
    }
}

// Two rings share a path exactly when gates join them.
pub spec fn Spliced.has_a_path_for_each_loop(self, gates: [Gate]) -> Bool {
  @first_rings.size == @paths.size
    and (every id, ring in @first_rings { @path_of_ring.get(ring) == id })
    and every a, path in @path_of_ring {
      every b, other in @path_of_ring {
        (path == other) == (loop_of(gates, a) == loop_of(gates, b))
      }
    }
}

spec fn are_routes_of(routes: [List<Size>], cut: Cut) -> Bool {
  (every arc in 0..cut.arcs.size { times_in(routes, arc) == 1 })
    and every route in routes { is_route(route, cut) }
}

spec fn is_route(route: [Size], cut: Cut) -> Bool {
  route.size > 0 and every at, arc in route {
    arc < cut.arcs.size and cut.next_arc(arc) == route[if at + 1 < route.size { at + 1 } else { 0 }]
  }
}

pub fn splice(rings: [Ring], gates: GateList) -> Spliced {
  // `fill` is proved to meet this. As a `proved require`, each importer would have to prove it
  // again.
  require gates.gates.all(gate => gate.is_on(rings))

  claim result.has_each_ring_once(rings, gates.gates)
  claim result.has_a_path_for_each_loop(gates.gates)

  cut = cutting.cut(rings, gates)
  routes = routes_of(cut, rings)
  proof rings_are_whole(routes, cut, rings, gates)
  path_of_ring = paths_of_rings(routes, cut, rings)
  proof paths_are_loops(path_of_ring, routes, cut, rings, gates)
  Spliced {
    paths: List.filled_by(routes.size, id => drawing.draw(routes[id], cut.arcs, rings)),
    first_rings: routes.map(route => cut.arcs[route[0]].ring),
    path_of_ring,
    routes,
    cut,
  }
}

fn routes_of(cut: Cut, rings: [Ring]) -> List<List<Size>> {
  proved require cut.is_of(rings), cut.gaps.size % 2 == 0

  claim are_routes_of(result, cut)

  next = cut.next_arcs()

  // No two bridges lead to the same arc.
  prove every j in 0..next.size {
    every i in 0..=j { next[j] < next.size and (i == j or next[i] != next[j]) }
  } by {
    cutting.arcs_lead_on_one_to_one(cut, rings, j, i)
  }

  cycles(next)
}

spec fn visits(cut: Cut, route: [Size], ring: Int) -> Bool {
  any arc in route { cut.arcs.get(arc)?.ring == ring }
}

// Each ring is visited by just one route.
spec fn share_out_rings(routes: [List<Size>], cut: Cut, ring_count: Int) -> Bool {
  every ring in 0..ring_count {
    (any route in routes { visits(cut, route, ring) }) and every j in 0..routes.size {
      every i in 0..j {
        not (visits(cut, routes[i], ring) and visits(cut, routes[j], ring))
      }
    }
  }
}

spec fn are_paths_of(path_of_ring: [Size], routes: [List<Size>], cut: Cut) -> Bool {
  every ring, path in path_of_ring {
    path < routes.size and every id, route in routes { visits(cut, route, ring) == (id == path) }
  }
}

fn paths_of_rings(routes: [List<Size>], cut: Cut, rings: [Ring]) -> List<Size> {
  proved require share_out_rings(routes, cut, rings.size)

  claim result.size == rings.size and are_paths_of(result, routes, cut)

  var path_of_ring = List.filled(rings.size, Size(0))
  for id, route in routes {
    for arc in route {
      invariant path_of_ring.size == rings.size and every ring, path in path_of_ring {
        every done in 0..id {
          if visits(cut, routes[done], ring) { path == done }
        }
      }

      path_of_ring[cut.arcs[arc].ring] = id
    }
  }

  path_of_ring
}

// Follows `next` from each item that hasn't been reached yet, until it comes back.
fn cycles(next: [Size]) -> List<List<Size>> {
  proved require is_one_to_one(next)

  claim never panics

  // Every item is in exactly one cycle, and only once.
  claim every item in 0..next.size { times_in(result, item) == 1 }

  // Each cycle goes from an item to its next, and from its last back to its first.
  claim every cycle in result { is_cycle(cycle, next) }

  var found = List<List<Size>>(), is_reached = List.filled(next.size, false)
  for start in 0..next.size {
    invariant is_reached.size == next.size and every item in 0..start { is_reached[item] }
    invariant every item in 0..next.size { times_in(found, item) == Int(is_reached[item]) }

    // So a new cycle can't run into an old one.
    invariant is_whole_cycles(is_reached, next)

    if not is_reached[start] { found.push(follow(next, start, edit is_reached)) }
  }

  found
}

fn follow(next: [Size], start: Size, edit is_reached: [Bool]) -> List<Size> {
  require is_reached.size == next.size, start < next.size, not is_reached[start]
  proved require is_one_to_one(next), is_whole_cycles(is_reached, next)

  claim never panics
  claim is_reached[start] and is_cycle(result, next) and is_whole_cycles(is_reached, next)
  claim every item in 0..next.size {
    Int(is_reached[item]) == Int((old is_reached)[item]) + result.count(other => other == item)
  }

  var cycle: List<Size> = [start], at = next[start]
  is_reached[start] = true
  while at != start {
    invariant leads_to(cycle, at, next)
      and cycle.last() is some(last)
      and is_reached[last]
      and every item in 0..next.size {
        if is_reached[next[item]] and next[item] != start { is_reached[item] and item != last }
      }

    if is_reached[at] { panic("two bridges lead to the same arc") }
    is_reached[at] = true
    cycle.push(at)
    at = next[at]
  }

  cycle
}

spec fn is_one_to_one(next: [Size]) -> Bool {
  every j in 0..next.size {
    next[j] < next.size and every i in 0..j { next[i] != next[j] }
  }
}

// Nothing that's still to be reached leads to what has been.
spec fn is_whole_cycles(is_reached: [Bool], next: [Size]) -> Bool {
  every item, following in next {
    if is_reached.get(following) == true { is_reached.get(item) == true }
  }
}

spec fn times_in(cycles: [List<Size>], item: Int) -> Int {
  cycles.sum(cycle => cycle.count(other => other == item))
}

spec fn is_cycle(items: [Size], next: [Size]) -> Bool {
  items.size > 0 and leads_to(items, items[0], next)
}

spec fn leads_to(items: [Size], end: Int, next: [Size]) -> Bool {
  every at, item in items {
    item < next.size and next[item] == if at + 1 < items.size { items[at + 1] } else { end }
  }
}
