// Twists at and next to the root, where a step has no link before it.

import ./helpers { ethane, square }

test "setting a twist at a root with several links doesn't swing its other branches" {
  var chain = ethane(0)
  chain.apply_ignoring_clashes(:set_twist(3, 0.0)) catch _ {}
  expect chain.points == ethane(0).points
}

test "setting a twist doesn't spin a ring through the root" {
  var chain = square()
  chain.apply_ignoring_clashes(:set_twist(1, 1.0)) catch _ {}
  expect chain.points == square().points
}
