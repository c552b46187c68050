import random
import ../tests/helpers/wires { any_wire, expect_corners }

// Only long, tuned wires spend the budget, so this tries what follows on ordinary ones.
test "halving and then joining gives straight runs with no corner to spare" (seed: u32) {
  var rng = random.new(seed)
  points = any_wire(edit rng, 0.01)
  bends = real_bends(points, 0.01)
  expect joined(points, bends, 0.01, 0) is none
  expect_corners(points, halved_and_joined(points, bends, 0.01), 0.01)
}
