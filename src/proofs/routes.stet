// Why all the arcs of a ring are on one route. A route that goes through a gate has to come back
// through it, since no other gate leads back, and it then carries on around the same ring.

part of splicing

spec fn is_cut_at(cut: Cut, rings: [Ring], gates: GateList) -> Bool {
  are_gaps_of(cut.gaps, gates.gates) and cut.is_of(rings)
}

proof fn rings_are_whole(routes: [List<Size>], cut: Cut, rings: [Ring], gates: GateList) {
  require is_cut_at(cut, rings, gates), are_routes_of(routes, cut)

  claim share_out_rings(routes, cut, rings.size)

  prove every j in 0..routes.size {
    every i in 0..j {
      every arc in routes[i] { not visits(cut, routes[j], cut.arcs[arc].ring) }
    }
  } by {
    route_has_whole_ring(routes[j], cut, rings, gates, arc)
    is_on_one_route(routes, arc)
  }
}

proof fn is_on_one_route(routes: [List<Size>], arc: Size) {
  spec times = times_in(routes, arc)

  claim times >= 0 and (times > 0) == any route in routes { route.has(arc) }
  claim if times <= 1 {
    every j in 0..routes.size {
      every i in 0..j { not (routes[i].has(arc) and routes[j].has(arc)) }
    }
  }

  if routes.size > 0 { is_on_one_route(routes[..routes.size - 1], arc) }
}

proof fn route_has_whole_ring(route: [Size], cut: Cut, rings: [Ring], gates: GateList, arc: Size) {
  require is_cut_at(cut, rings, gates), is_route(route, cut), arc < cut.arcs.size

  claim if visits(cut, route, cut.arcs[arc].ring) { route.has(arc) }

  prove every other in route {
    if cut.arcs[other].ring == cut.arcs[arc].ring { route.has(arc) }
  } by {
    if cut.arcs[other].ends is some(from) and cut.arcs[arc].ends is some(to) {
      route_goes_around(route, cut, rings, gates, from.after, to.after)
    }
  }
}

// From the arc after one gap of a ring, a route gets to the arc after any other.
proof fn route_goes_around(
  route: [Size],
  cut: Cut,
  rings: [Ring],
  gates: GateList,
  from: Size,
  to: Size,
) {
  require is_cut_at(cut, rings, gates), is_route(route, cut)
  require from < cut.gaps.size, to < cut.gaps.size, cut.gaps[from].ring == cut.gaps[to].ring
  require route.has(cut.arc_after[from])
  decreases cutting.steps_between(cut.gaps[from].first, cut.gaps[to].first, cut.gaps[to].ring_size)

  claim route.has(cut.arc_after[to])

  spec arc = cut.arc_after[from]
  if from != to and cut.arcs[arc].ends is some(ends) {
    route_comes_back(route, cut, rings, gates, arc, ends.before)
    route_goes_around(route, cut, rings, gates, ends.before, to)
  }
}

proof fn route_comes_back(
  route: [Size],
  cut: Cut,
  rings: [Ring],
  gates: GateList,
  arc: Size,
  gap: Size,
) {
  require is_cut_at(cut, rings, gates), is_route(route, cut), route.has(arc)
  require cut.arcs[arc].ends?.before == gap

  claim gap < cut.arc_after.size and route.has(cut.arc_after[gap])

  spec sides = route.map(each => side_of(each, cut, gates, gap / 2))
  if route.find(arc) is some(out) {
    bridge_changes_side(cut, rings, gates, arc, gap / 2)
    spec back = turning_back(sides, out)
    bridge_changes_side(cut, rings, gates, route[back], gap / 2)

    // It changes back at the gate's other gap, whose bridge ends where this one began.
    prove cut.next_arc(route[back]) == cut.arc_after[gap]
  }
}

spec fn side_of(arc: Int, cut: Cut, gates: GateList, gate: Int) -> Bool {
  cut.arcs.get(arc) is some(found) and is_beyond(gates.gates, gate, found.ring)
}

// An arc leads to the other side of a gate exactly when it runs into one of that gate's gaps.
proof fn bridge_changes_side(cut: Cut, rings: [Ring], gates: GateList, arc: Size, gate: Int) {
  require is_cut_at(cut, rings, gates), arc < cut.arcs.size, 0 <= gate < gates.gates.size

  spec changes = side_of(arc, cut, gates, gate) != side_of(cut.next_arc(arc), cut, gates, gate)

  claim changes == (cut.arcs[arc].ends is some(ends) and ends.before / 2 == gate)

  if cut.arcs[arc].ends is some(ends) {
    no_other_gate_leads_beyond(gates.gates, gate, ends.before / 2)
  }
}

// From the end of an arc, the next one is on the gate's other ring.
proof fn bridge_is_a_gates(cut: Cut, rings: [Ring], gates: GateList, arc: Size) {
  require is_cut_at(cut, rings, gates), arc < cut.arcs.size

  claim 0 <= cut.next_arc(arc) < cut.arcs.size
  claim if cut.arcs[arc].ends is some(ends) {
    gates.gates.get(ends.before / 2) is some(gate)
      and (cut.arcs[arc].ring, cut.arcs[cut.next_arc(arc)].ring)
        == if ends.before % 2 == 0 {
          (gate.near.ring, gate.far.ring)
        } else {
          (gate.far.ring, gate.near.ring)
        }
  }
}

spec fn after(at: Int, size: Int) -> Int {
  if at + 1 < size { at + 1 } else { 0 }
}

// Going on around a cycle from a change of side at `out`, where it changes back.
spec fn turning_back(sides: [Bool], out: Int) -> Int {
  require 0 <= out < sides.size, sides[out] != sides[after(out, sides.size)]

  claim 0 <= result < sides.size
    and sides[result] != sides[out]
    and sides[after(result, sides.size)] == sides[out]

  last_before(sides, after(out, sides.size), out)
}

spec fn last_before(sides: [Bool], at: Int, out: Int) -> Int {
  require 0 <= out < sides.size, 0 <= at < sides.size, sides[at] != sides[out]
  decreases cutting.steps_between(at, out, sides.size)

  claim 0 <= result < sides.size
    and sides[result] != sides[out]
    and sides[after(result, sides.size)] == sides[out]

  if sides[after(at, sides.size)] == sides[out] {
    at
  } else {
    last_before(sides, after(at, sides.size), out)
  }
}

proof fn paths_are_loops(
  path_of_ring: [Size],
  routes: [List<Size>],
  cut: Cut,
  rings: [Ring],
  gates: GateList,
) {
  require is_cut_at(cut, rings, gates), are_routes_of(routes, cut)
  require path_of_ring.size == rings.size, are_paths_of(path_of_ring, routes, cut)

  claim every a, path in path_of_ring {
    every b, other in path_of_ring {
      (path == other) == (loop_of(gates.gates, a) == loop_of(gates.gates, b))
    }
  }

  prove every id, gate in gates.gates {
    path_of_ring.get(gate.near.ring) is some(path) and path_of_ring.get(gate.far.ring) == path
  } by {
    gate_is_on_one_path(path_of_ring, routes, cut, rings, gates, id)
  }

  prove every a, path in path_of_ring {
    every b, other in path_of_ring {
      (path == other) == (loop_of(gates.gates, a) == loop_of(gates.gates, b))
    }
  } by {
    loop_shares_label(gates.gates, path_of_ring, a)
    loop_shares_label(gates.gates, path_of_ring, b)
    route_stays_in_loop(routes[path], cut, rings, gates, routes[path].size - 1)
  }
}

proof fn route_stays_in_loop(route: [Size], cut: Cut, rings: [Ring], gates: GateList, last: Int) {
  require is_cut_at(cut, rings, gates), is_route(route, cut), 0 <= last < route.size

  claim every at in 0..=last {
    loop_of(gates.gates, cut.arcs[route[at]].ring) == loop_of(gates.gates, cut.arcs[route[0]].ring)
  }

  if last > 0 {
    route_stays_in_loop(route, cut, rings, gates, last - 1)
    bridge_is_a_gates(cut, rings, gates, route[last - 1])
    if cut.arcs[route[last - 1]].ends is some(ends) {
      gate_joins_its_rings(gates.gates, ends.before / 2)
    }
  }
}

// The arc after a gate's near gap is on some route, which came to it over the gate's bridge.
proof fn gate_is_on_one_path(
  path_of_ring: [Size],
  routes: [List<Size>],
  cut: Cut,
  rings: [Ring],
  gates: GateList,
  id: Int,
) {
  require is_cut_at(cut, rings, gates), are_routes_of(routes, cut), 0 <= id < gates.gates.size
  require path_of_ring.size == rings.size, are_paths_of(path_of_ring, routes, cut)

  spec gate = gates.gates[id]

  claim path_of_ring.get(gate.near.ring) is some(path) and path_of_ring.get(gate.far.ring) == path

  prove cut.gaps[2 * id] == gate.near and cut.gaps[2 * id + 1] == gate.far
  spec arc = cut.arc_after[2 * id]
  prove cut.arcs[arc].is_cut_from(rings, cut.gaps)
  is_on_one_route(routes, arc)
  if routes.find_where(route => route.has(arc)) is some(path)
      and routes[path].find(arc) is some(at) {
    spec route = routes[path]
    spec earlier = route[if at > 0 { at - 1 } else { route.size - 1 }]
    prove cut.next_arc(earlier) == arc

    // The arc before it ran into the gate's far gap.
    bridge_is_a_gates(cut, rings, gates, earlier)
    prove cut.arcs[earlier].ends?.before == 2 * id + 1
  }
}
