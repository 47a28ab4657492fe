import onespiral { Mask }
import random
import ../src/shapes
import ./checks { expect_all_rules }

// Half are multiples of a half, which put rings exactly on samples.
fn spacing_between(seed: Int, low: F64, high: F64) -> F64 {
  var rng = random.stream(seed, 1)
  spacing = low + rng.float() * (high - low)
  if rng.chance(0.5) { (spacing * 2.0).ceil() / 2.0 } else { spacing }
}

test "the rules hold for lobes and holes" (seed: Int) {
  set_time_limit(120s)
  expect_all_rules(shapes.blobs(seed, 40), spacing_between(seed, 1.5, 7.0))
}

test "the rules hold for scattered pixels" (seed: Int) {
  set_time_limit(120s)
  expect_all_rules(shapes.noise(seed, 14), spacing_between(seed, 0.4, 2.5))
}

test "the rules hold for slanting strips" (seed: Int) {
  set_time_limit(120s)
  expect_all_rules(shapes.slant(seed, 32), spacing_between(seed, 1.5, 6.0))
}

test "the rules hold for every mask of 3 by 3" {
  set_time_limit(120s)
  spacing = each(0.9, 1.0)
  for bits in 0..512 {
    expect_all_rules(Mask.new(3, 3, (x, y) => ((bits >> (3 * y + x)) & 1) == 1), spacing)
  }
}
