// Fills a shape with inward rings, and splices them into one unbroken spiral path for each part.
//
// All lengths and coordinates are in the mask's pixels, with (0, 0) at its top left corner.

pub module

import ./src/arrangement
import ./src/filling {
  is_covered_fill_of, is_fill_of, is_linked_up, keeps_parts_apart, lifts_no_more,
}
import ./src/job { Job }
import ./src/joining
import ./src/mask
import ./src/point
import ./src/report
import ./src/rings
import ./src/scale { Scale }
import ./src/slivers

pub type Mask = mask.Mask
pub type WrongPixelCount = mask.WrongPixelCount
pub type Point = point.Point
pub type Pixel = mask.Pixel
pub type Sliver = slivers.Sliver
pub type Fill = report.Fill
pub type ToolPath = report.ToolPath
pub type Ring = report.Ring
pub type Gate = report.Gate

// How many samples of the distance from the edge a fill may take. Each costs about 5 bytes at a
// wide spacing and 25 at a fine one, or 60 if the shape is also full of holes. Covering takes up to
// twice as much.
pub type SampleLimit = Int where 1 <= it < 1 << 32

pub type FillError = bad_spacing(F64) | bad_tolerance(F64) | too_many_samples(SampleLimit)

pub FillError is Shown {
  fn text(self) -> Text {
    match self {
      :bad_spacing(spacing) => "the spacing has to be a finite number above 0, and not {spacing}"
      :bad_tolerance(tolerance) =>
        "the tolerance has to be a finite number of 0 or more, and not {tolerance}"
      :too_many_samples(limit) =>
        "this mask and spacing need more than {limit} samples, which is the limit in max_samples"
    }
  }
}

// Fills a mask with lines that are `spacing` apart, the outermost half a spacing from the edge.
//
// It takes 4 samples for each pixel, or more if the spacing is under 2. `max_samples` turns a
// spacing that's far too small into a failure, where it would otherwise use up all the memory.
//
// `covering` adds rings in the bare stripes that the regular ones leave, as part of the same paths.
// It also gives a ring to each dot that would have no path.
//
// `tolerance` drops points from the paths, each at most that far from the stroke that replaces it.
// Try 0.5. With 0, none is dropped, and more than a third of the spacing does the same as a third.
// It doesn't change the rings and gates that are reported.
pub fn fill(
  mask: Mask,
  spacing: F64,
  max_samples: SampleLimit = 1 << 28,
  covering: Bool = false,
  tolerance: F64 = 0.0,
) -> Fill fails FillError {
  // Every ring is inside the shape, and is spliced into exactly one path, by gates that all clear
  // each other. The regular rings are just those that were traced, and only covering adds others.
  // The paths then lose no point if the tolerance is 0, and otherwise only points within both it
  // and a third of the spacing. A stroke that replaces those meets no empty pixel and no other
  // stroke.
  spec within = min(tolerance, spacing / 3.0)

  claim if succeeds {
    any rings.trace_all(_, _) returned traced {
      Scale.choose(mask, spacing, max_samples) is some(scale)
        and if covering {
          is_covered_fill_of(result, traced, Job { mask, scale, covering, tolerance: within })
        } else {
          is_fill_of(result, traced, Job { mask, scale, covering, tolerance: within })
            and every ring in traced {
              not ring.is_added and ring.stays_inside(mask, scale.cells_per_pixel)
            }
        }
    }
  }

  // Rings that were joined before any stripe was covered still share a path, and every ring that
  // was added after that shares a path with one of them.
  claim if succeeds and covering and not result.rings.is_empty() {
    any joining.join(_, _) returned plain { lifts_no_more(result, plain) }
  }

  // Each ring names a path, and each gate is within one path.
  claim if succeeds { is_linked_up(result) }

  // A path only has rings that were found to be in its part. Covering may arrange rings that it
  // then leaves out.
  claim if succeeds and not covering {
    every arrangement.arrange(_, _) returned layout {
      keeps_parts_apart(result, layout.part_of_ring)
    }
  }

  claim if succeeds and covering and not result.rings.is_empty() {
    any arrangement.arrange(_, _) returned layout { keeps_parts_apart(result, layout.part_of_ring) }
  }

  // Only a bad spacing or tolerance, or a grid with too many samples, is refused.
  claim fails
    == not (spacing.is_finite()
      and spacing > 0.0
      and tolerance.is_finite()
      and tolerance >= 0.0
      and Scale.choose(mask, spacing, max_samples) is not none)

  if not (spacing.is_finite() and spacing > 0.0) { fail :bad_spacing(spacing) }
  if not (tolerance.is_finite() and tolerance >= 0.0) { fail :bad_tolerance(tolerance) }
  scale = Scale.choose(mask, spacing, max_samples) else fail :too_many_samples(max_samples)

  // To pass a narrow neck, a stroke would have to skip a piece of path that goes around an empty
  // pixel. That pixel would be within the tolerance of the path, and none is nearer than 0.42
  // spacings.
  safe_tolerance = min(tolerance, spacing / 3.0)
  filling.fill(Job { mask, scale, covering, tolerance: safe_tolerance })
}
