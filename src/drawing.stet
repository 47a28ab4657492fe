// Turns a route of arcs into the points of a closed line.

import ./cutting { Arc }
import ./geometry { Segment, Spot, share_a_point }
import ./rings { Ring }

// The line goes through the points of the route's arcs in order, and back to the first.
pub spec fn is_line_of(line: [Spot], route: [Size], arcs: [Arc], rings: [Ring]) -> Bool {
  points = points_of_route(route, arcs, rings)
  points.size > 0 and line == straightened(points + [points[0]])
}

spec fn points_of_route(route: [Size], arcs: [Arc], rings: [Ring]) -> [Spot] {
  route.flat_map(id => if arcs.get(id) is some(arc) { points_of_arc(arc, rings) } else { [] })
}

spec fn points_of_arc(arc: Arc, rings: [Ring]) -> [Spot] {
  if not fits(arc, rings) { return [] }
  twice_around = rings[arc.ring].points + rings[arc.ring].points
  twice_around[arc.first..arc.first + arc.size]
}

pub spec fn fits(arc: Arc, rings: [Ring]) -> Bool {
  rings.get(arc.ring) is some(ring)
    and arc.first <= ring.points.size
    and arc.size <= ring.points.size
}

// A point is dropped if it's on the line from the point before it to the one after, which leaves
// the drawing as it was.
spec fn straightened(points: [Spot]) -> [Spot] {
  claim if points.size > 0 {
    result.size > 0 and result[0] == points[0] and result.last() == points.last()
  }

  claim if points.size == 0 { result.size == 0 }

  point = points.last() else return []
  extended(straightened(points[..points.size - 1]), point)
}

spec fn extended(line: [Spot], point: Spot) -> [Spot] {
  if line.size < 2 { return line + [point] }
  (from, middle) = (line[line.size - 2], line[line.size - 1])
  is_on_the_way = share_a_point(Segment { from, to: point }, Segment { from: middle, to: middle })
  if is_on_the_way { line[..line.size - 1] + [point] } else { line + [point] }
}

internal fn draw(route: [Size], arcs: [Arc], rings: [Ring]) -> List<Spot> {
  proved require every arc in arcs { fits(arc, rings) }

  claim is_line_of(result, route, arcs, rings) and result.first() == result.last()

  var line = List<Spot>()
  for at, id in route {
    draw_arc(edit line, arcs[id], rings, proof_only(points_of_route(route[..at], arcs, rings)))
  }

  extend(edit line, line[0])
  line
}

fn draw_arc(edit line: List<Spot>, arc: Arc, rings: [Ring], drawn: ProofOnly<List<Spot>>) {
  proved require fits(arc, rings), line == straightened(drawn)

  claim line == straightened(drawn + points_of_arc(arc, rings))

  spec points = points_of_arc(arc, rings)
  for step in 0..arc.size {
    invariant line == straightened(drawn + points[..step])

    point = rings[arc.ring].point(arc.first + step)
    extend(edit line, point)
  }
}

fn extend(edit line: List<Spot>, point: Spot) {
  claim line == extended(old line, point)

  if line.last_items(2) is [from, middle]
      and Segment { from, to: point }.touches(Segment { from: middle, to: middle }) {
    _ = line.pop()
  }

  line.push(point)
}
