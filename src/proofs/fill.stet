// What's claimed of a finished fill. The rules are about whole units, which it shows in pixels.

part of filling

// There's a way to join the traced rings that keeps the rules, and the fill shows it.
pub spec fn is_fill_of(filled: Fill, traced: [Ring], job: Job) -> Bool {
  if traced.is_empty() {
    return filled.rings.is_empty() and filled.paths.is_empty() and filled.gates.is_empty()
  }

  any work: Work {
    identical(work.layout.rings, traced)
      and keeps_the_rules(work.layout.rings, work.gates.gates, work.spliced)
      and are_drawn_as(work.spliced.paths, work.lines, job)
      and shows(filled, work.layout, work.gates.gates, work.spliced, job.scale)
      and shows_lines(filled, work.lines, job.scale)
  }
}

// The same goes for the traced rings with some others added, which are inside the shape too.
pub spec fn is_covered_fill_of(filled: Fill, traced: [Ring], job: Job) -> Bool {
  any all: RingList {
    is_fill_of(filled, all.rings, job)
      and identical(rings.regular_among(all.rings), traced)
      and every ring in all.rings { ring.stays_inside(job.mask, job.scale.cells_per_pixel) }
  }
}

spec data RingList { rings: List<Ring> }

// The fill's first rings are the plain ones. It has no path but theirs, and splits none of their
// loops.
pub spec fn lifts_no_more(filled: Fill, plain: Joined) -> Bool {
  (count, gates) = (plain.layout.rings.size, plain.gates.gates)
  count <= filled.rings.size
    and (every ring in filled.rings {
      any id in 0..count { filled.rings[id].path == ring.path }
    })
    and every a in 0..count {
      every b in 0..count {
        if gating.loop_of(gates, a) == gating.loop_of(gates, b) {
          filled.rings[a].path == filled.rings[b].path
        }
      }
    }
}

spec fn has_a_path_for_each_loop(filled: Fill, joined: Joined) -> Bool {
  filled.rings.size == joined.layout.rings.size and every a, ring in filled.rings {
    every b, other in filled.rings {
      (ring.path == other.path)
        == (gating.loop_of(joined.gates.gates, a) == gating.loop_of(joined.gates.gates, b))
    }
  }
}

spec data Work { layout: Arrangement, gates: GateList, spliced: Spliced, lines: List<List<Spot>> }

// With a tolerance of 0 the lines are just the paths, and with any other they're thinned from them.
spec fn are_drawn_as(paths: [List<Spot>], lines: [List<Spot>], job: Job) -> Bool {
  if job.tolerance == 0.0 { return identical(lines, paths) }
  thinning.break_no_rule(lines, paths, job.mask, job.scale.cells_per_pixel)
    and every id, line in lines {
      thinning.is_thinned(line, paths[id], job.scale.units_within(job.tolerance))
    }
}

spec fn keeps_the_rules(traced: [Ring], gates: [gating.Gate], spliced: Spliced) -> Bool {
  joining.are_clear(gates, traced)
    and spliced.has_each_ring_once(traced, gates)
    and spliced.has_a_path_for_each_loop(gates)
}

pub spec fn is_linked_up(filled: Fill) -> Bool {
  (every ring in filled.rings { ring.path < filled.paths.size }) and every gate in filled.gates {
    filled.rings.get(gate.rings.0) is some(near)
      and filled.rings.get(gate.rings.1)?.path == near.path
  }
}

pub spec fn keeps_parts_apart(filled: Fill, part_of_ring: [Size]) -> Bool {
  every id, ring in filled.rings {
    filled.paths.get(ring.path) is some(path) and part_of_ring.get(id) == path.part
  }
}

proof fn gates_stay_in_paths(
  filled: Fill,
  layout: Arrangement,
  gates: [gating.Gate],
  spliced: Spliced,
  scale: Scale,
) {
  require keeps_the_rules(layout.rings, gates, spliced),
    shows(filled, layout, gates, spliced, scale)

  claim is_linked_up(filled)

  prove every id, gate in gates {
    spliced.path_of_ring[gate.near.ring] == spliced.path_of_ring[gate.far.ring]
  } by {
    gating.gate_joins_its_rings(gates, id)
  }
}

proof fn paths_stay_in_parts(
  filled: Fill,
  layout: Arrangement,
  gates: [gating.Gate],
  spliced: Spliced,
  scale: Scale,
) {
  require keeps_the_rules(layout.rings, gates, spliced),
    shows(filled, layout, gates, spliced, scale)
  require joining.keep_within_parts(gates, layout.part_of_ring)

  claim keeps_parts_apart(filled, layout.part_of_ring)

  prove every id, path in spliced.path_of_ring {
    layout.part_of_ring[id] == layout.part_of_ring[spliced.first_rings[path]]
  } by {
    gating.loop_shares_label(gates, layout.part_of_ring, id)
    gating.loop_shares_label(gates, layout.part_of_ring, spliced.first_rings[path])
  }
}

proof fn report_keeps_the_rules(
  filled: Fill,
  joined: Joined,
  spliced: Spliced,
  lines: [List<Spot>],
  job: Job,
) {
  spec (layout, gates) = (joined.layout, joined.gates)

  require joined.is_sound(), not layout.rings.is_empty()
  require keeps_the_rules(layout.rings, gates.gates, spliced),
    are_drawn_as(spliced.paths, lines, job)
  require shows(filled, layout, gates.gates, spliced, job.scale),
    shows_lines(filled, lines, job.scale)

  claim is_fill_of(filled, layout.rings, job) and is_linked_up(filled)
  claim keeps_parts_apart(filled, layout.part_of_ring)
  claim has_a_path_for_each_loop(filled, joined)

  gates_stay_in_paths(filled, layout, gates.gates, spliced, job.scale)
  paths_stay_in_parts(filled, layout, gates.gates, spliced, job.scale)
  spec work = Work { layout, gates, spliced, lines }
  prove identical(work.layout.rings, layout.rings)
    and keeps_the_rules(work.layout.rings, work.gates.gates, work.spliced)
}

proof fn is_covered_witness(filled: Fill, all: List<Ring>, traced: [Ring], job: Job) {
  require is_fill_of(filled, all, job), identical(rings.regular_among(all), traced)
  require every ring in all { ring.stays_inside(job.mask, job.scale.cells_per_pixel) }

  claim is_covered_fill_of(filled, traced, job)

  spec witness = RingList { rings: all }
  prove is_fill_of(filled, witness.rings, job)
}
