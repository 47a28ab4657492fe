// Fills a shape with inward rings, and splices them into one unbroken spiral path for each part.
//
// All lengths and coordinates are in the mask's pixels, with (0, 0) at its top left corner.

pub module

part src/proofs/fill

import ./src/arrangement { Arrangement }
import ./src/stripes
import ./src/dots
import ./src/field
import ./src/fitting { Frame }
import ./src/gates as gating { GateList }
import ./src/geometry { Spot }
import ./src/joining { Joined }
import ./src/mask
import ./src/missing { Target }
import ./src/point
import ./src/rings
import ./src/scale { Scale }
import ./src/slivers
import ./src/splicing { Spliced }
import ./src/thinning

pub type Mask = mask.Mask
pub type WrongPixelCount = mask.WrongPixelCount
pub type Point = point.Point
pub type Pixel = mask.Pixel
pub type Sliver = slivers.Sliver

// A line to draw without lifting the tool. It starts on the outermost of its rings, and its last
// point is the same as its first. Parts are numbered from 0, from the top of the mask down.
pub data ToolPath { part: Size, points: List<Point> }

// A ring as it was traced, before any gate was opened in it. Its last point leads back to its
// first. `depth` is its distance from the edge, and `path` is the index of the path that draws it.
//
// A ring that `is_added` was put there by covering. It runs at its `depth` beside the regular ring
// around it, and goes deeper where it turns aside from another ring or a gate.
pub data Ring { depth: F64, path: Size, points: List<Point>, is_added: Bool = false }

// `rings` has the indexes of the two rings that a gate joins. The first is open from corner 0 on to
// corner 1, and the second from 2 on to 3. The path goes from corner 0 to 3, and from 2 to 1.
pub data Gate { rings: (Size, Size), corners: [Point; 4] }

// A machine only needs the paths. The slivers are what they miss, and the rings and gates show how
// they were made.
pub data Fill { paths: List<ToolPath>, slivers: List<Sliver>, rings: List<Ring>, gates: List<Gate> }

// How many samples of the distance from the edge a fill may take. Each costs about 5 bytes at a
// wide spacing and 25 at a fine one, or 60 if the shape is also full of holes. Covering takes up to
// twice as much.
pub type SampleLimit = Int where 1 <= it < 1 << 32

pub type FillError = bad_spacing(F64) | bad_tolerance(F64) | too_many_samples(SampleLimit)

pub FillError is Shown {
  fn text(self) -> Text {
    match self {
      :bad_spacing(spacing) => "the spacing has to be a finite number above 0, and not {spacing}"
      :bad_tolerance(tolerance) =>
        "the tolerance has to be a finite number of 0 or more, and not {tolerance}"
      :too_many_samples(limit) =>
        "this mask and spacing need more than {limit} samples, which is the limit in max_samples"
    }
  }
}

// Fills a mask with lines that are `spacing` apart, the outermost half a spacing from the edge.
//
// It takes 4 samples for each pixel, or more if the spacing is under 2. `max_samples` turns a
// spacing that's far too small into a failure, where it would otherwise use up all the memory.
//
// `covering` adds rings in the bare stripes that the regular ones leave, as part of the same paths.
// It also gives a ring to each dot that would have no path.
//
// `tolerance` drops points from the paths, each at most that far from the stroke that replaces it.
// Try 0.5. With 0, none is dropped, and more than a third of the spacing does the same as a third.
// It doesn't change the rings and gates that are reported.
pub fn fill(
  mask: Mask,
  spacing: F64,
  max_samples: SampleLimit = 1 << 28,
  covering: Bool = false,
  tolerance: F64 = 0.0,
) -> Fill fails FillError {
  // Every ring is inside the shape, and is spliced into exactly one path, by gates that all clear
  // each other. The regular rings are just those that were traced, and only covering adds others.
  // The paths then lose no point if the tolerance is 0, and otherwise only points within both it
  // and a third of the spacing. A stroke that replaces those meets no empty pixel and no other
  // stroke.
  spec within = min(tolerance, spacing / 3.0)

  claim if succeeds {
    any rings.trace_all(_, _) returned traced {
      Scale.choose(mask, spacing, max_samples) is some(scale)
        and if covering {
          is_covered_fill_of(result, traced, mask, scale, within)
        } else {
          is_fill_of(result, traced, mask, scale, within) and every ring in traced {
            not ring.is_added and ring.stays_inside(mask, scale.cells_per_pixel)
          }
        }
    }
  }

  // Rings that were joined before any stripe was covered still share a path, and every ring that
  // was added after that shares a path with one of them.
  claim if succeeds and covering and not result.rings.is_empty() {
    any joining.join(_, _) returned plain { lifts_no_more(result, plain) }
  }

  // Each ring names a path, and each gate is within one path.
  claim if succeeds { is_linked_up(result) }

  // A path only has rings that were found to be in its part. Covering may arrange rings that it
  // then leaves out.
  claim if succeeds and not covering {
    every arrangement.arrange(_, _) returned layout {
      keeps_parts_apart(result, layout.part_of_ring)
    }
  }

  claim if succeeds and covering and not result.rings.is_empty() {
    any arrangement.arrange(_, _) returned layout { keeps_parts_apart(result, layout.part_of_ring) }
  }

  // Only a bad spacing or tolerance, or a grid with too many samples, is refused.
  claim fails
    == not (spacing.is_finite()
      and spacing > 0.0
      and tolerance.is_finite()
      and tolerance >= 0.0
      and Scale.choose(mask, spacing, max_samples) is not none)

  if not (spacing.is_finite() and spacing > 0.0) { fail :bad_spacing(spacing) }
  if not (tolerance.is_finite() and tolerance >= 0.0) { fail :bad_tolerance(tolerance) }
  scale = Scale.choose(mask, spacing, max_samples) else fail :too_many_samples(max_samples)

  // To pass a narrow neck, a stroke would have to skip a piece of path that goes around an empty
  // pixel. That pixel would be within the tolerance of the path, and none is nearer than 0.42
  // spacings.
  safe_tolerance = min(tolerance, spacing / 3.0)

  if covering { return fill_covered(mask, scale, safe_tolerance) }
  traced = rings.trace_all(field.measure(mask, scale.cells_per_pixel), scale.cells_per_spacing())
  fill_with(traced, mask, scale, safe_tolerance)
}

fn fill_with(
  take traced: List<rings.Ring>,
  mask: Mask,
  scale: Scale,
  tolerance: F64 = 0.0,
) -> Fill {
  claim is_fill_of(result, old traced, mask, scale, tolerance) and is_linked_up(result)
  claim every arrangement.arrange(_, _) returned layout {
    keeps_parts_apart(result, layout.part_of_ring)
  }

  if traced.is_empty() { return bare_fill(mask, scale.spacing) }
  draw(joining.join(traced, scale.units_per_spacing()), mask, scale, tolerance, none)
}

fn fill_covered(mask: Mask, scale: Scale, tolerance: F64) -> Fill {
  claim any rings.trace_all(_, _) returned traced {
    is_covered_fill_of(result, traced, mask, scale, tolerance)
  }

  claim is_linked_up(result)
  claim result.rings.is_empty()
    or any joining.join(_, _) returned plain { lifts_no_more(result, plain) }
  claim result.rings.is_empty() or any arrangement.arrange(_, _) returned layout {
    keeps_parts_apart(result, layout.part_of_ring)
  }

  depths = field.measure(mask, scale.cells_per_pixel)
  traced = rings.trace_all(depths, scale.cells_per_spacing())
  dotted = dots.with_dots(traced, mask, depths, scale)
  if dotted.is_empty() {
    filled = bare_fill(mask, scale.spacing)
    proof is_covered_witness(filled, dotted, traced, mask, scale, tolerance)
    return filled
  }

  target = Target.new(dotted, mask, scale)
  joined = stripes.cover(dotted, target, depths)
  filled = draw(joined, mask, scale, tolerance, target)
  proof is_covered_witness(filled, joined.layout.rings, traced, mask, scale, tolerance)
  filled
}

fn bare_fill(mask: Mask, spacing: F64) -> Fill {
  Fill { paths: [], slivers: slivers.find(mask, [], spacing), rings: [], gates: [] }
}

// There's a target if covering is on.
fn draw(joined: Joined, mask: Mask, scale: Scale, tolerance: F64, target: read Target?) -> Fill {
  proved require joined.is_sound(), not joined.layout.rings.is_empty()

  claim is_fill_of(result, joined.layout.rings, mask, scale, tolerance) and is_linked_up(result)
  claim keeps_parts_apart(result, joined.layout.part_of_ring)
  claim has_a_path_for_each_loop(result, joined)

  Joined { layout, gates } = joined
  spliced = splicing.splice(layout.rings, gates)

  paths: [List<Spot>] = if tolerance == 0.0 {
    spliced.paths
  } else {
    thinning.thin(spliced.paths, scale.units_within(tolerance), mask, scale.cells_per_pixel, target)
  }

  filled = to_fill(layout, gates.gates, spliced, paths, mask, scale)
  proof gates_stay_in_paths(filled, layout, gates.gates, spliced, scale)
  proof paths_stay_in_parts(filled, layout, gates.gates, spliced, scale)
  proof is_witness(filled, layout, gates, spliced, paths, mask, scale, tolerance)
  filled
}

fn to_fill(
  layout: Arrangement,
  gates: [gating.Gate],
  spliced: Spliced,
  paths: [List<Spot>],
  mask: Mask,
  scale: Scale,
) -> Fill {
  proved require paths.size == spliced.paths.size

  claim shows(result, layout, gates, spliced, scale) and shows_lines(result, paths, scale)

  lines = paths.map(path => scale.points_at(path))
  Fill {
    slivers: slivers.find(mask, lines, scale.spacing),
    paths: List.filled_by(lines.size, id => ToolPath {
      part: layout.part_of_ring[spliced.first_rings[id]],
      points: lines[id],
    }),
    rings: List.filled_by(layout.rings.size, id => Ring {
      depth: layout.rings[id].depth_in_spacings() * scale.spacing,
      path: spliced.path_of_ring[id],
      points: scale.points_at(layout.rings[id].points),
      is_added: layout.rings[id].is_added,
    }),
    gates: gates.map(gate => Gate {
      rings: (gate.near.ring, gate.far.ring),
      corners: corners_of(fitting.frame_of(gate, layout.rings), scale),
    }),
  }
}

fn corners_of(frame: Frame, scale: Scale) -> [Point; 4] {
  [a, b, c, d] = frame.sides
  [scale.point_at(a.from), scale.point_at(b.from), scale.point_at(c.from), scale.point_at(d.from)]
}
