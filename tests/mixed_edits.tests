// Many edits of mixed kinds, one after another. Each is checked against helpers/model.tests.

import chains { Chain, Clearance, Edit, Shape }
import math { pi }
import random
import ./helpers/all_pairs { expect_report, plain_clashes }
import ./helpers/geometry { are_near, is_same_turn }
import ./helpers/model { Model }
import ./helpers/refusals { expect_refusal_in_place }
import ./helpers/samples { any_bend, any_four, any_length, any_shape, any_twist, sample, tangle }

const clearance = Clearance { gap: 0.83, links_between: 2 }

fn any_edit(edit rng: random.Rng, model: Model) -> Edit {
  node = rng.choice(model.steps.keys()) else panic("a sample has a link")
  (a, b) = model.links[rng.below(model.links.size)]
  match rng.below(5) {
    0 => :twist(if rng.chance(0.5) { (a, b) } else { (b, a) }, any_twist(edit rng))
    1 => :set_twist(node, any_twist(edit rng))
    2 => :set_bend(node, any_bend(edit rng))
    3 => :set_twist_alone(node, any_twist(edit rng))
    else => :set_length(node, any_length(edit rng))
  }
}

fn expect_like(chain: Chain, model: Model, tolerance: F64) {
  expect are_near(chain.points, model.sample().points, tolerance)

  shape = chain.shape()
  expect shape.steps.size == model.steps.size
  for node, wanted in model.steps {
    step = chain.step(node) else panic("no step leads to {node}")
    expect (step.from, step.length, step.bend) == (wanted.from, wanted.length, wanted.bend)
    expect step.twist.abs() <= pi and is_same_turn(step.twist, wanted.twist, 2e-12)
    expect shape.steps.has(step)
  }

  expect are_near(Chain.from_shape(shape).points, chain.points, tolerance)
}

// Makes an edit in both, unless it has to be refused: its hinge has a way round, or it sets a twist
// at a root that has several links.
fn expect_edit(edit chain: Chain, edit model: Model, change: Edit) {
  before = copy chain
  if change is :set_twist(node, _) and model.hinge(change) is none and model.has_fork_at_root() {
    expect_refusal_in_place(edit chain, change, :no_link_before(node), clearance)
    return
  }

  hinge = model.hinge(change) else {
    expect chain.apply(change, clearance).is_empty()
    expect chain.points[model.root] == before.points[model.root]
    model.apply(change)
    return
  }

  if model.sample().hops_without(hinge, hinge.0)[hinge.1] is not none {
    ring = chain.ring_through(hinge) else panic("the link has a way round")
    expect_refusal_in_place(edit chain, change, :in_ring(ring), clearance)
    return
  }

  reported = chain.apply(change, clearance)
  model.apply(change)
  hops = model.sample().hops_without(hinge, model.root)
  for node, point in before.points { expect hops[node] is none or chain.points[node] == point }
  expect_report(reported, plain_clashes(before, clearance), plain_clashes(chain, clearance), hops)
}

fn expect_mixed_edits(
  edit rng: random.Rng,
  take start: Chain,
  shape: Shape,
  edits: Int,
  tolerance: F64,
) {
  var chain = start, model = Model.of(shape)
  expect_like(chain, model, tolerance)
  for _ in 0..edits {
    change = any_edit(edit rng, model)
    expect_edit(edit chain, edit model, change)
    expect_like(chain, model, tolerance)
  }
}

test "a drawn shape follows the model through mixed edits" (seed: u32) {
  var rng = random.new(seed)
  shape = any_shape(edit rng)
  expect_mixed_edits(edit rng, Chain.from_shape(shape), shape, 30, 1e-10)
}

// Measuring may straighten a link by 1e-9 radians, so these can't be held as close.
test "a measured chain follows the model through mixed edits" (seed: u32) {
  var rng = random.stream(seed, 1)
  chain = sample(seed).chain()
  expect_mixed_edits(edit rng, chain, chain.shape(), 30, 1e-7)
}

test "a chain follows the model through other edits after each rotation" (seed: u32) {
  var rng = random.new(seed)
  var chain = Chain.from_shape(any_shape(edit rng))
  for _ in 0..4 {
    nodes = any_four(edit rng, chain) else continue
    chain.apply_ignoring_clashes(:set_rotation(nodes, any_twist(edit rng))) catch problem {
      expect problem is :in_ring(_) | :in_line(_, _, _)
    }

    expect_mixed_edits(edit rng, chain, chain.shape(), 5, 1e-10)
  }
}

test "a thousand edits don't wear a shape away from the model" {
  var rng = random.new(each(0..4))
  shape = any_shape(edit rng)
  expect_mixed_edits(edit rng, Chain.from_shape(shape), shape, 1_000, 1e-9)
}

test "a tangle follows the model through mixed edits" {
  var rng = random.new(0)
  chain = tangle(each(1, 2), 120).chain()
  expect_mixed_edits(edit rng, chain, chain.shape(), 30, 1e-7)
}
