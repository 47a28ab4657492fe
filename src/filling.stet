// Takes a job through each stage of a fill. It measures the mask, traces rings, joins them by
// gates, splices them into paths, drops points from those, and reports the result.

part proofs/fill

import ./arrangement { Arrangement }
import ./dots
import ./field { Field }
import ./gates as gating { GateList }
import ./geometry { Spot }
import ./job { Job }
import ./joining { Joined }
import ./missing { Target }
import ./report { Fill, shows, shows_lines }
import ./rings { Ring }
import ./scale { Scale }
import ./splicing { Spliced }
import ./stripes
import ./thinning

pub fn fill(job: Job) -> Fill {
  claim any rings.trace_all(_, _) returned traced {
    if job.covering {
      is_covered_fill_of(result, traced, job)
    } else {
      is_fill_of(result, traced, job) and every ring in traced {
        not ring.is_added and ring.stays_inside(job.mask, job.scale.cells_per_pixel)
      }
    }
  }

  claim is_linked_up(result)
  claim if job.covering and not result.rings.is_empty() {
    any joining.join(_, _) returned plain { lifts_no_more(result, plain) }
  }

  claim if not job.covering {
    every arrangement.arrange(_, _) returned layout {
      keeps_parts_apart(result, layout.part_of_ring)
    }
  }

  claim if not result.rings.is_empty() {
    any arrangement.arrange(_, _) returned layout { keeps_parts_apart(result, layout.part_of_ring) }
  }

  depths = field.measure(job.mask, job.scale.cells_per_pixel)
  var all = rings.trace_all(depths, job.scale.cells_per_spacing())
  spec traced = all
  if job.covering { all = dots.with_dots(all, job.mask, depths, job.scale) }
  if all.is_empty() {
    filled = report.bare(job)
    proof is_covered_witness(filled, all, traced, job)
    return filled
  }

  // Covering adds rings to reach a target, and thinning then has to keep reaching it.
  target = if job.covering { Target.new(all, job.mask, job.scale) } else { none }
  joined = if target is some(pixels) {
    stripes.cover(all, pixels, depths)
  } else {
    joining.join(all, job.scale.units_per_spacing())
  }

  spliced = splicing.splice(joined.layout.rings, joined.gates)
  lines: [List<Spot>] = if job.tolerance == 0.0 {
    spliced.paths
  } else {
    tolerance = job.scale.units_within(job.tolerance)
    thinning.thin(spliced.paths, tolerance, job.mask, job.scale.cells_per_pixel, target)
  }

  filled = report.drawn(joined, spliced, lines, job)
  proof report_keeps_the_rules(filled, joined, spliced, lines, job)
  proof is_covered_witness(filled, joined.layout.rings, traced, job)
  filled
}
