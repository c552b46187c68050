// Twists at and next to the root, where a step has no link before it.

import chains { Chain, Edit }
import random
import ./helpers { any_shape, ethane, hops_from, sample, square }

// Makes an edit, unless it's refused. Either way, a node may only move if steps join it to `inside`
// without passing through the root, and no link may be stretched.
fn expect_one_branch_moves(before: Chain, change: Edit, inside: Int) {
  var chain = copy before
  chain.apply_ignoring_clashes(change) catch _ {}

  size = before.points.size
  steps = before.shape().steps.filter(step => step.from != before.root())
  for node, hops in hops_from(inside, steps.map(step => (step.from, step.to)), size, size) {
    expect hops is not none or chain.points[node] == before.points[node]
  }

  for (a, b) in before.links() {
    length = (before.points[a] - before.points[b]).length()
    expect ((chain.points[a] - chain.points[b]).length() - length).abs() <= 1e-7
  }
}

test "no twist edit moves a branch of the root other than its own" (seed: u32) {
  var rng = random.stream(seed, 1)
  chain = if each(true, false) {
    sample(seed).chain()
  } else {
    Chain.from_shape(any_shape(edit rng))
  }

  for step in chain.shape().steps {
    expect_one_branch_moves(chain, :set_twist(step.to, 1.0), step.to)
  }

  for (a, b) in chain.links() {
    expect_one_branch_moves(chain, :twist((a, b), 1.0), if a == chain.root() { b } else { a })
  }
}

test "setting a twist at a root with several links doesn't swing its other branches" {
  var chain = ethane(0)
  chain.apply_ignoring_clashes(:set_twist(3, 0.0)) catch _ {}
  expect chain.points == ethane(0).points
}

test "setting a twist doesn't spin a ring through the root" {
  var chain = square()
  chain.apply_ignoring_clashes(:set_twist(1, 1.0)) catch _ {}
  expect chain.points == square().points
}
