// Setting the dihedral angle of four nodes that needn't be neighbors.

import chains { Chain, Clearance, Edit, Point, Problem, Shape }
import math { pi }
import random
import vectors { vec3 }
import ./helpers/all_pairs { expect_report, plain_clashes }
import ./helpers/geometry { are_near, dihedral_angle, is_same_turn }
import ./helpers/model { Model }
import ./helpers/refusals { expect_refusal }
import ./helpers/rows { chain_through, in_a_row }
import ./helpers/samples { any_four, any_twist, chain_of, measured_or_drawn, wire }
import ./helpers/wires { branched_w, flat, wire_w }
import ./helpers/z_matrix { expect_usable_references }

const clearance = Clearance { gap: 0.83, links_between: 2 }

fn rotations(chain: Chain) -> List<F64> {
  chain.bend_table(0, 5, 0.01, 5.0).bends.map(bend => bend.rotation)
}

test "setting a rotation swings each branch beyond the third node, and reports the clash" {
  var chain = branched_w()
  clashes = chain.apply(:set_rotation((0, 1, 4, 5), 0.0), Clearance { gap: 2.0, links_between: 1 })
  moved = [5, 6, 8].map(node => chain.points[node])
  expect are_near(moved, flat([(60.0, 30.0), (70.0, 10.0), (-10.0, 30.0)]))
  expect [0, 1, 2, 3, 4, 7].all(node => chain.points[node] == branched_w().points[node])
  expect clashes.map(clash => (clash.first, clash.second)) == [((0, 1), (8, 5))]
  expect rotations(chain).size == 2 and rotations(chain).all(rotation => rotation.abs() <= 1e-12)
  expect are_near(Chain.from_shape(chain.shape()).points, chain.points)
}

fn exact_w() -> Chain {
  chain_through(wire_w[..2] + flat([(20.0, 0.0), (40.0, 0.0)]) + wire_w[4..])
}

test "a twist inside a straight run shows in the table, and a rotation of 0 still makes a U" {
  var chain = exact_w()
  chain.apply_ignoring_clashes(:twist((2, 3), 1.0))
  expect rotations(chain)[1].to_fixed(6) == "2.570796"
  chain.apply_ignoring_clashes(:set_rotation((0, 1, 4, 5), 0.0))
  expect are_near(chain.points[5..], [vec3(60.0, 30.0, 0.0)])
  expect_refusal(chain, :set_rotation((1, 2, 3, 4), 0.0), :in_line(1, 2, 3))
  expect_refusal(chain, :set_rotation((0, 4, 1, 5), 0.0), :out_of_order(4, 1))
}

test "nodes are refused first, then a ring, then a bad angle, and then nodes in line" {
  ringed = Chain.from_points(wire_w, in_a_row(6) + [(1, 4)])
  bad = each(F64.nan(), F64.infinity())
  angle = each(0.0, bad)
  expect_refusal(ringed, :set_rotation((1, 0, 4, 6), angle), :no_such_node(6))
  expect_refusal(ringed, :set_rotation((-1, 1, 4, 5), angle), :no_such_node(-1))
  expect_refusal(ringed, :set_rotation((0, 1, 4, 4), angle), :out_of_order(4, 4))
  expect_refusal(ringed, :set_rotation((0, 3, 4, 5), angle), :out_of_order(3, 4))
  expect_refusal(ringed, :set_rotation((0, 1, 4, 5), angle), :in_ring([1, 2, 3, 4]))
  expect_refusal(exact_w(), :set_rotation((1, 2, 3, 4), bad), :bad_twist(3))
  expect_refusal(exact_w(), :set_rotation((0, 1, 2, 4), 0.0), :in_line(1, 2, 4))
}

expect "{Problem.in_line(1, 2, 4)}"
  == "nodes 1, 2 and 4 are in line, so there is no rotation to set"

test "nodes are in line within 1e-9 radians, doubled back or at the same point" {
  start = flat([(0.0, 1.0), (0.0, 0.0), (1.0, 0.0)])
  last = flat([each((2.0, 9e-10), (-5.0, 0.0), (1.0, 0.0))])
  expect_refusal(chain_through(start + last), :set_rotation((0, 1, 2, 3), 1.0), :in_line(1, 2, 3))

  var chain = chain_through(start + flat([(2.0, 2e-9)]))
  chain.apply_ignoring_clashes(:set_rotation((0, 1, 2, 3), pi / 2.0))
  expect are_near(chain.points[3..], [vec3(2.0, 0.0, 2e-9)], 1e-15)
}

test "a rotation that would swing a point out of range changes nothing" {
  points = flat([(0.0, 1.0), (0.0, 0.0), (1.0, 0.0)]) + [vec3(1.0, 1e300, 1e300)]
  expect_refusal(chain_through(points), :set_rotation((0, 1, 2, 3), 0.0), :out_of_range(3))
}

test "the rotation of four nodes in a row is the last one's twist, and no other step changes" {
  steps = wire([(0.0, 0.0), (1.0, 0.3), (1.2, -2.9), (0.4, 1.0), (2.0, 2.0)])
  var chain = chain_of(steps)
  chain.apply_ignoring_clashes(:set_rotation((0, 1, 2, 3), 0.1))
  after = chain.shape().steps
  expect after[2].twist.is_near(0.1, 1e-14) and after[2].bend == 1.2
  expect after[..2] == steps[..2] and after[3..] == steps[3..]
}

test "a hinge that doubles back along the line doesn't turn the swing round" {
  var chain = chain_through(flat([(0.0, 1.0), (0.0, 0.0), (5.0, 0.0), (3.0, 0.0), (3.0, 1.0)]))
  chain.apply_ignoring_clashes(:set_rotation((0, 1, 3, 4), pi / 2.0))
  expect are_near(chain.points[4..], [vec3(3.0, 0.0, 1.0)])
}

// Twice a triangle's area. Rounding only leaves a dihedral clear where both of its are large.
fn spread(a: Point, b: Point, c: Point) -> F64 { (b - a).cross(c - b).length() }

// Sets a rotation, and holds the result to the model and to each rule of an edit.
fn expect_rotation(edit chain: Chain, nodes: (Int, Int, Int, Int), angle: F64) {
  (a, b, c, d) = nodes
  before = copy chain
  change: Edit = :set_rotation(nodes, angle)
  var model = Model.of(before.shape())
  hinge = model.hinge(change) else panic("a rotation has a hinge")
  if model.sample().hops_without(hinge, hinge.0)[c] is not none {
    ring = chain.ring_through(hinge) else panic("the link has a way round")
    expect_refusal(chain, change, :in_ring(ring))
    return
  }

  at = [a, b, c, d].map(node => before.points[node])
  is_clear = min(spread(at[0], at[1], at[2]), spread(at[1], at[2], at[3])) > 0.1
  reported = chain.apply(change, clearance) catch :in_line(x, y, z) {
    expect spread(before.points[x], before.points[y], before.points[z]) <= 1e-5
    expect_refusal(before, change, :in_line(x, y, z))
    return
  }

  hops = model.sample().hops_without(hinge, model.root)
  expect_report(reported, plain_clashes(before, clearance), plain_clashes(chain, clearance), hops)
  expect are_near(Chain.from_shape(chain.shape()).points, chain.points, 1e-7)
  for node, point in before.points {
    expect chain.step(node)?.length == before.step(node)?.length
    if hops[node] is not none or node == c {
      expect chain.points[node] == point and chain.step(node) == before.step(node)
      continue
    }

    // What's beyond keeps its distances from the rest of it, and from the line.
    for other in 0..before.points.size {
      if hops[other] is not none and other != b { continue }
      distance = (chain.points[node] - chain.points[other]).length()
      expect distance.is_near((point - before.points[other]).length(), 1e-7)
    }
  }

  if is_clear {
    expect is_same_turn(dihedral_angle(at[0], at[1], at[2], chain.points[d]), angle, 1e-6)
    model.apply(change)
    expect are_near(chain.points, model.sample().points, 1e-6)
  }
}

test "a run of rotations follows the model, and keeps every rule of an edit" (seed: u32) {
  var rng = random.stream(seed, 1)
  var chain = measured_or_drawn(seed, edit rng)
  for _ in 0..12 {
    nodes = any_four(edit rng, chain) else continue
    expect_rotation(edit chain, nodes, any_twist(edit rng))
    expect_usable_references(chain)
  }
}

test "a rotation can be set at any scale" {
  scale = each(1e-290, 1e290)
  var chain = chain_through(wire_w.map(point => point * scale))
  chain.apply_ignoring_clashes(:set_rotation((0, 1, 4, 5), 0.0))
  expect are_near([chain.points[5].map(x => x / scale)], [vec3(60.0, 30.0, 0.0)])
}

test "many rotations don't wear a chain out of shape" {
  start = chain_of(wire(List.filled(8, (1.0, 2.0))))
  at = start.points
  var chain = copy start
  for i in 0..2_000 {
    chain.apply_ignoring_clashes(:set_rotation((0, 1, 4, 6), F64(i)))
  }

  angle = dihedral_angle(at[0], at[1], at[4], at[6])
  chain.apply_ignoring_clashes(:set_rotation((0, 1, 4, 6), angle))
  expect are_near(chain.points, start.points, 1e-11)
}
