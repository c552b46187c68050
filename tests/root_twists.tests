// Twists at and next to the root, where a step has no link before it.

import chains { Chain, Clearance, Edit, Problem, Shape }
import math { pi }
import random
import vectors { vec3 }
import ./helpers/geometry { are_near }
import ./helpers/refusals { expect_refusal }
import ./helpers/samples { ethane, hops_from, letter_u, measured_or_drawn, square, wire }

// Makes an edit, unless it's refused. Either way, a node may only move if steps join it to `inside`
// without passing through the root, and no link may be stretched.
fn expect_one_branch_moves(before: Chain, change: Edit, inside: Int) {
  var chain = copy before
  chain.apply_ignoring_clashes(change) catch _ {}

  size = before.points.size
  steps = before.shape().steps.filter(step => step.from != before.root())
  for node, hops in hops_from(inside, steps.map(step => (step.from, step.to)), size, size) {
    expect hops is not none or chain.points[node] == before.points[node]
  }

  for (a, b) in before.links() {
    length = (before.points[a] - before.points[b]).length()
    expect ((chain.points[a] - chain.points[b]).length() - length).abs() <= 1e-7
  }
}

test "no twist edit moves a branch of the root other than its own" (seed: u32) {
  var rng = random.stream(seed, 1)
  chain = measured_or_drawn(seed, edit rng)
  for step in chain.shape().steps {
    expect_one_branch_moves(chain, :set_twist(step.to, 1.0), step.to)
    expect_one_branch_moves(chain, :set_twist_alone(step.to, 1.0), step.to)
  }

  for (a, b) in chain.links() {
    expect_one_branch_moves(chain, :twist((a, b), 1.0), if a == chain.root() { b } else { a })
  }
}

test "setting a twist at a root with several links is refused, even with a bad number" {
  node = each(3, 1)
  change: Edit = :set_twist(node, each(0.0, F64.nan()))
  expect_refusal(ethane(0), change, :no_link_before(node), Clearance { gap: 0.5, links_between: 1 })
  expect_refusal(ethane(0), change, :bad_clearance, Clearance { gap: -1.0, links_between: 1 })
}

expect "{Problem.no_link_before(3)}"
  == "there is no link before the step to node 3, so twist one of the root's links instead"

test "setting a twist doesn't spin a ring through the root" {
  expect_refusal(square(), :set_twist(1, 1.0), :no_link_before(1))
  expect_refusal(square(), :set_twist(2, 1.0), :in_ring([0, 3, 2, 1]))
}

test "a closure counts as one of the root's links, unless it repeats the step" {
  steps = wire(List.filled(3, (pi / 2.0, 0.0)))
  var closed = Chain.from_shape(Shape { steps, closures: [(3, 0)] })
  expect closed.apply_ignoring_clashes(:set_twist(1, 1.0)) fails :no_link_before(1)

  var open = Chain.from_shape(Shape { steps, closures: [(1, 0)] })
  open.apply_ignoring_clashes(:set_twist(1, 1.0))
  expect open.step(1)?.twist == 1.0
}

test "a U that's rooted at its end turns as a whole" {
  var chain = letter_u(0)
  chain.apply_ignoring_clashes(:set_twist(1, pi / 2.0))
  expect are_near(chain.points[3..], [vec3(0.0, 1.0, 2.0)])
}

test "a U that's rooted at a corner can only be twisted beyond the root" {
  var chain = letter_u(1)
  expect chain.apply_ignoring_clashes(:set_twist(2, pi / 2.0)) fails :no_link_before(2)
  chain.apply_ignoring_clashes(:set_twist(3, pi / 2.0))
  expect are_near(chain.points[3..], [vec3(2.0, 0.0, 1.0)])
  expect chain.points[..3] == letter_u(1).points[..3]
}
