// Takes a job through each stage of a fill. It measures the mask, traces rings, joins them by
// gates, splices them into paths, drops points from those, and reports the result.

part proofs/fill

import ./arrangement { Arrangement }
import ./dots
import ./field { Field }
import ./gates as gating { GateList }
import ./geometry { Spot }
import ./job { Job }
import ./joining { Joined }
import ./report { Fill, shows, shows_lines }
import ./rings { Ring }
import ./scale { Scale }
import ./splicing { Spliced }
import ./stripes
import ./target { Target }
import ./thinning

pub fn fill(job: Job) -> Fill {
  claim any rings.trace_all(_, _) returned traced {
    if job.covering {
      is_covered_fill_of(result, traced, job)
    } else {
      is_fill_of(result, traced, job) and every ring in traced {
        not ring.is_added and ring.stays_inside(job.mask, job.scale.cells_per_pixel)
      }
    }
  }

  claim is_linked_up(result)
  claim if job.covering and not result.rings.is_empty() {
    any joining.join(_, _) returned plain { lifts_no_more(result, plain) }
  }

  claim if not job.covering {
    every arrangement.arrange(_, _) returned layout {
      keeps_parts_apart(result, layout.part_of_ring)
    }
  }

  claim if not result.rings.is_empty() {
    any arrangement.arrange(_, _) returned layout { keeps_parts_apart(result, layout.part_of_ring) }
  }

  (all, depths) = trace_rings(job)
  spec traced = rings.regular_among(all)
  if all.is_empty() {
    filled = report.bare(job)
    proof is_covered_witness(filled, all, traced, job)
    return filled
  }

  (joined, target) = join_rings(all, depths, job)
  spliced = splicing.splice(joined.layout.rings, joined.gates)
  lines: [List<Spot>] = if job.tolerance == 0.0 {
    spliced.paths
  } else {
    tolerance = job.scale.units_within(job.tolerance)
    thinning.thin(spliced.paths, tolerance, job.mask, job.scale.cells_per_pixel, target)
  }

  filled = report.drawn(joined, spliced, lines, job)
  proof report_keeps_the_rules(filled, joined, spliced, lines, job)
  proof is_covered_witness(filled, joined.layout.rings, traced, job)
  filled
}

// With covering on, the rings include those of dots, and the depths are kept to trace more from.
// Otherwise the depths are freed here, since they're large.
fn trace_rings(job: Job) -> (List<Ring>, Field?) {
  depths = field.measure(job.mask, job.scale.cells_per_pixel)
  traced = rings.trace_all(depths, job.scale.cells_per_spacing())
  if not job.covering { return (traced, none) }
  (dots.with_dots(traced, job.mask, depths, job.scale), depths)
}

// With covering on, it adds rings to reach a target, which thinning then has to keep reaching.
fn join_rings(take all: List<Ring>, depths: read Field?, job: Job) -> (Joined, Target?) {
  kept = depths else return (joining.join(all, job.scale.units_per_spacing()), none)
  target = Target.new(all, job.mask, job.scale)
  (stripes.cover(all, target, kept), target)
}
