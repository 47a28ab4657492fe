// What's claimed of a finished fill. The rules are about whole units, which it shows in pixels.

part of onespiral

// There's a way to join the traced rings that keeps the rules, and the fill shows it.
spec fn is_fill_of(
  filled: Fill,
  traced: [rings.Ring],
  mask: Mask,
  scale: Scale,
  tolerance: F64,
) -> Bool {
  if traced.is_empty() {
    return filled.rings.is_empty() and filled.paths.is_empty() and filled.gates.is_empty()
  }

  any work: Work {
    identical(work.layout.rings, traced)
      and keeps_the_rules(work.layout.rings, work.gates.gates, work.spliced)
      and are_drawn_as(work.spliced.paths, work.lines, mask, scale, tolerance)
      and shows(filled, work.layout, work.gates.gates, work.spliced, scale)
      and shows_lines(filled, work.lines, scale)
  }
}

// The same goes for the traced rings with some others added, which are inside the shape too.
spec fn is_covered_fill_of(
  filled: Fill,
  traced: [rings.Ring],
  mask: Mask,
  scale: Scale,
  tolerance: F64,
) -> Bool {
  any all: RingList {
    is_fill_of(filled, all.rings, mask, scale, tolerance)
      and identical(rings.regular_among(all.rings), traced)
      and every ring in all.rings { ring.stays_inside(mask, scale.cells_per_pixel) }
  }
}

spec data RingList { rings: List<rings.Ring> }

// The fill's first rings are the plain ones. It has no path but theirs, and splits none of their
// loops.
spec fn lifts_no_more(filled: Fill, plain: Joined) -> Bool {
  (count, gates) = (plain.layout.rings.size, plain.gates.gates)
  count <= filled.rings.size
    and (every ring in filled.rings {
      any id in 0..count { filled.rings[id].path == ring.path }
    })
    and every a in 0..count {
      every b in 0..count {
        if gating.loop_of(gates, a) == gating.loop_of(gates, b) {
          filled.rings[a].path == filled.rings[b].path
        }
      }
    }
}

spec fn has_a_path_for_each_loop(filled: Fill, joined: Joined) -> Bool {
  filled.rings.size == joined.layout.rings.size and every a, ring in filled.rings {
    every b, other in filled.rings {
      (ring.path == other.path)
        == (gating.loop_of(joined.gates.gates, a) == gating.loop_of(joined.gates.gates, b))
    }
  }
}

spec data Work { layout: Arrangement, gates: GateList, spliced: Spliced, lines: List<List<Spot>> }

// With a tolerance of 0 the lines are just the paths, and with any other they're thinned from them.
spec fn are_drawn_as(
  paths: [List<Spot>],
  lines: [List<Spot>],
  mask: Mask,
  scale: Scale,
  tolerance: F64,
) -> Bool {
  if tolerance == 0.0 { return identical(lines, paths) }
  thinning.break_no_rule(lines, paths, mask, scale.cells_per_pixel) and every id, line in lines {
    thinning.is_thinned(line, paths[id], scale.units_within(tolerance))
  }
}

spec fn keeps_the_rules(traced: [rings.Ring], gates: [gating.Gate], spliced: Spliced) -> Bool {
  joining.are_clear(gates, traced)
    and spliced.has_each_ring_once(traced, gates)
    and spliced.has_a_path_for_each_loop(gates)
}

// The fill has just these rings and gates, and a path for each of these, in the same order.
spec fn shows(
  filled: Fill,
  layout: Arrangement,
  gates: [gating.Gate],
  spliced: Spliced,
  scale: Scale,
) -> Bool {
  filled.rings.size == layout.rings.size
    and filled.gates.size == gates.size
    and filled.paths.size == spliced.paths.size
    and (every id, ring in filled.rings {
      spliced.path_of_ring.get(id) == ring.path
        and ring.is_added == layout.rings[id].is_added
        and are_in_pixels(ring.points, layout.rings[id].points, scale)
    })
    and (every id, path in filled.paths {
      spliced.first_rings.get(id) is some(first) and layout.part_of_ring.get(first) == path.part
    })
    and every id, gate in filled.gates {
      gate.rings == (gates[id].near.ring, gates[id].far.ring)
        and every at, side in fitting.frame_of(gates[id], layout.rings).sides {
          is_in_pixels(gate.corners[at], side.from, scale)
        }
    }
}

spec fn shows_lines(filled: Fill, lines: [List<Spot>], scale: Scale) -> Bool {
  filled.paths.size == lines.size
    and every id, path in filled.paths { are_in_pixels(path.points, lines[id], scale) }
}

spec fn are_in_pixels(points: [Point], spots: [Spot], scale: Scale) -> Bool {
  points.size == spots.size and every at, point in points { is_in_pixels(point, spots[at], scale) }
}

spec fn is_in_pixels(point: Point, spot: Spot, scale: Scale) -> Bool {
  identical(point.x, F64(spot.x) * scale.pixels_per_unit())
    and identical(point.y, F64(spot.y) * scale.pixels_per_unit())
}

spec fn is_linked_up(filled: Fill) -> Bool {
  (every ring in filled.rings { ring.path < filled.paths.size }) and every gate in filled.gates {
    filled.rings.get(gate.rings.0) is some(near)
      and filled.rings.get(gate.rings.1)?.path == near.path
  }
}

spec fn keeps_parts_apart(filled: Fill, part_of_ring: [Size]) -> Bool {
  every id, ring in filled.rings {
    filled.paths.get(ring.path) is some(path) and part_of_ring.get(id) == path.part
  }
}

proof fn gates_stay_in_paths(
  filled: Fill,
  layout: Arrangement,
  gates: [gating.Gate],
  spliced: Spliced,
  scale: Scale,
) {
  require keeps_the_rules(layout.rings, gates, spliced),
    shows(filled, layout, gates, spliced, scale)

  claim is_linked_up(filled)

  prove every id, gate in gates {
    spliced.path_of_ring[gate.near.ring] == spliced.path_of_ring[gate.far.ring]
  } by {
    gating.gate_joins_its_rings(gates, id)
  }
}

proof fn paths_stay_in_parts(
  filled: Fill,
  layout: Arrangement,
  gates: [gating.Gate],
  spliced: Spliced,
  scale: Scale,
) {
  require keeps_the_rules(layout.rings, gates, spliced),
    shows(filled, layout, gates, spliced, scale)
  require joining.keep_within_parts(gates, layout.part_of_ring)

  claim keeps_parts_apart(filled, layout.part_of_ring)

  prove every id, path in spliced.path_of_ring {
    layout.part_of_ring[id] == layout.part_of_ring[spliced.first_rings[path]]
  } by {
    gating.loop_shares_label(gates, layout.part_of_ring, id)
    gating.loop_shares_label(gates, layout.part_of_ring, spliced.first_rings[path])
  }
}

proof fn is_witness(
  filled: Fill,
  layout: Arrangement,
  gates: GateList,
  spliced: Spliced,
  lines: [List<Spot>],
  mask: Mask,
  scale: Scale,
  tolerance: F64,
) {
  require not layout.rings.is_empty(), keeps_the_rules(layout.rings, gates.gates, spliced)
  require are_drawn_as(spliced.paths, lines, mask, scale, tolerance)
  require shows(filled, layout, gates.gates, spliced, scale), shows_lines(filled, lines, scale)

  claim is_fill_of(filled, layout.rings, mask, scale, tolerance)

  spec work = Work { layout, gates, spliced, lines }
  prove identical(work.layout.rings, layout.rings)
    and keeps_the_rules(work.layout.rings, work.gates.gates, work.spliced)
}

proof fn is_covered_witness(
  filled: Fill,
  all: List<rings.Ring>,
  traced: [rings.Ring],
  mask: Mask,
  scale: Scale,
  tolerance: F64,
) {
  require is_fill_of(filled, all, mask, scale, tolerance),
    identical(rings.regular_among(all), traced)
  require every ring in all { ring.stays_inside(mask, scale.cells_per_pixel) }

  claim is_covered_fill_of(filled, traced, mask, scale, tolerance)

  spec witness = RingList { rings: all }
  prove is_fill_of(filled, witness.rings, mask, scale, tolerance)
}
