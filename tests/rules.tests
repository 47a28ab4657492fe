import onespiral { Mask }
import random
import ../src/shapes
import ./checks
import ./fills
import ./thinning_checks

fn expect_all_rules(mask: Mask, spacing: F64) {
  expect checks.all_rules(onespiral.fill(mask, spacing), mask, spacing) succeeds
  _ = fills.covered(mask, spacing)
}

// Half are multiples of a half, which put rings exactly on samples.
fn spacing_between(seed: Int, low: F64, high: F64) -> F64 {
  var rng = random.stream(seed, 1)
  spacing = low + rng.float() * (high - low)
  if rng.chance(0.5) { (spacing * 2.0).ceil() / 2.0 } else { spacing }
}

test "the rules hold for lobes and holes" (seed: Int) {
  set_time_limit(120s)
  expect_all_rules(shapes.blobs(seed, 40), spacing_between(seed, 1.5, 7.0))
}

test "the rules hold for scattered pixels" (seed: Int) {
  set_time_limit(120s)
  expect_all_rules(shapes.noise(seed, 14), spacing_between(seed, 0.4, 2.5))
}

test "the rules hold for slanting strips" (seed: Int) {
  set_time_limit(120s)
  expect_all_rules(shapes.slant(seed, 32), spacing_between(seed, 1.5, 6.0))
}

test "the rules hold for strokes and dots" (seed: Int) {
  set_time_limit(120s)
  expect_all_rules(shapes.strokes(seed, 32), spacing_between(seed, 1.5, 6.0))
}

test "the rules hold for shapes with many levels" {
  set_time_limit(120s)
  expect_all_rules(shapes.rectangle(70, 66), 2.0)
  expect_all_rules(shapes.disc(32), 1.3)
}

test "the rules hold for every mask of 3 by 3" {
  set_time_limit(120s)
  spacing = each(0.9, 1.0)
  for bits in 0..512 {
    expect_all_rules(Mask.new(3, 3, (x, y) => ((bits >> (3 * y + x)) & 1) == 1), spacing)
  }
}

type Pitch = Int where 2 <= it <= 9

test "the rules hold for perforated sheets" (across: Pitch, down: Pitch, shift: u8, seed: Int) {
  set_time_limit(120s)
  expect_all_rules(shapes.perforated(across, down, shift), spacing_between(seed, 1.0, 4.0))
}

test "a small ring is joined even if no ring is straight across from it" {
  expect_all_rules(shapes.perforated(8, 4, 5), 2.05)
}

test "rings are joined where only narrow gates fit" {
  (across, down, shift, spacing) =
    each((5, 6, 0, 1.95), (5, 5, 0, 1.7), (7, 3, 4, 2.8), (8, 8, 4, 2.6))
  expect_all_rules(shapes.perforated(across, down, shift), spacing)
}

test "a ring is traced where the deepest place only just passes its level" {
  // The strip is the square root of 13 wide, and this is rounded down from that.
  expect_all_rules(shapes.slant(10_127_528, 48), 3.605551275463989)
}

test "two small rings aren't shut in by the gates to the holes around them" {
  above = [(7, 5), (9, 5), (16, 5), (13, 6), (3, 7), (18, 7), (3, 9), (3, 10)]
  below = [(17, 10), (15, 11), (16, 13), (4, 14), (13, 17), (0, 18), (8, 18)]
  expect_all_rules(shapes.pinholes(22, above[..] + below), 2.0)
}

// From a hundredth of a spacing to ten spacings.
fn tolerance_for(seed: Int, spacing: F64) -> F64 {
  var rng = random.stream(seed, 2)
  spacing * (10.0).pow(3.0 * rng.float() - 2.0)
}

test "the rules hold with a tolerance" (seed: Int) {
  set_time_limit(120s)
  (mask, spacing) = match each(0..4) {
    0 => (shapes.blobs(seed, 32), spacing_between(seed, 1.5, 7.0))
    1 => (shapes.noise(seed, 10), spacing_between(seed, 0.4, 2.5))
    2 => (shapes.slant(seed, 32), spacing_between(seed, 1.5, 6.0))
    else => (shapes.strokes(seed, 32), spacing_between(seed, 1.5, 6.0))
  }

  expect thinning_checks.all_rules(mask, spacing, tolerance_for(seed, spacing)) succeeds
}

test "the rules hold around small holes, with a tolerance that could skip one" (seed: Int) {
  set_time_limit(120s)
  spacing = spacing_between(seed, 3.0, 9.0)
  tolerance = spacing * each(0.75, 1.25, 1e9)
  expect thinning_checks.all_rules(shapes.holes(seed, 32), spacing, tolerance) succeeds
}

test "the rules hold with the least and the greatest tolerances" {
  set_time_limit(120s)
  (mask, spacing) = each(
    (shapes.moat(), 2.0),
    (shapes.dumbbell(5), 4.0),
    (shapes.perforated(8, 4, 5), 2.05),
    (shapes.rectangle(12, 12), 10.0),
    (shapes.disc(24), 3.0),
  )
  expect thinning_checks.all_rules(mask, spacing, each(5e-324, 0.5, F64.max_value())) succeeds
}
