// Setting one step's twist, while the other steps from the same node stay still.

import chains { Chain, Clearance, Link, Point, Shape, Step }
import math { pi }
import random
import vectors { vec3 }
import ./helpers/geometry { are_near, is_same_turn }
import ./helpers/refusals { expect_refusal }
import ./helpers/samples { any_shape, any_twist, chain_of, square, wire }

// A chain that forks at node 2 into prongs to nodes 3 and 4, with any more nodes and links.
fn fork(more_points: [Point] = [], more_links: [Link] = []) -> Chain {
  points: List<Point> = [
    vec3(0.0, 10.0, 0.0),
    vec3(0.0, 0.0, 0.0),
    vec3(10.0, 0.0, 0.0),
    vec3(10.0, 10.0, 0.0),
    vec3(10.0, 0.0, 10.0),
    vec3(20.0, 0.0, 10.0),
  ]
  links: List<Link> = [(0, 1), (1, 2), (2, 3), (2, 4), (4, 5)]
  Chain.from_points(points + more_points, links + more_links)
}

// The link from node 1 to node 2 is in a ring with node 6.
fn ringed_fork() -> Chain { fork([vec3(5.0, -5.0, 0.0)], [(6, 1), (6, 2)]) }

fn has_twist(chain: Chain, node: Int, twist: F64) -> Bool {
  chain.step(node) is some(step) and step.twist.is_near(twist, 1e-12)
}

test "one prong of a fork swings, and the other stays still" {
  var chain = fork()
  expect has_twist(chain, 3, 0.0) and has_twist(chain, 4, pi / 2.0)
  chain.apply_ignoring_clashes(:set_twist_alone(4, pi))
  expect are_near(chain.points[4..], [vec3(10.0, -10.0, 0.0), vec3(20.0, -10.0, 0.0)])
  expect chain.points[..4] == fork().points[..4]
  expect has_twist(chain, 3, 0.0) and has_twist(chain, 4, pi)
  expect are_near(Chain.from_shape(chain.shape()).points, chain.points)
}

test "`:set_twist` still swings both prongs" {
  var chain = fork()
  chain.apply_ignoring_clashes(:set_twist(4, pi))
  expect are_near(chain.points[3..5], [vec3(10.0, 0.0, 10.0), vec3(10.0, -10.0, 0.0)])
}

test "a twist that's set alone is kept as one from -pi to pi" {
  var chain = fork()
  chain.apply_ignoring_clashes(:set_twist_alone(4, 3.0 * pi / 2.0))
  expect has_twist(chain, 4, -pi / 2.0)
  expect are_near(chain.points[4..], [vec3(10.0, 0.0, -10.0), vec3(20.0, 0.0, -10.0)])
}

test "any finite angle will do" {
  var chain = fork()
  angle = each(1e22, F64.max_value(), -F64.max_value(), -pi, 5e-324)
  chain.apply_ignoring_clashes(:set_twist_alone(4, angle))
  expect chain.step(4) is some(step) and step.twist.abs() <= pi
  (cos, sin) = (angle.cos_full_range(), angle.sin_full_range())
  expect are_near(chain.points[4..5], [vec3(10.0, 10.0 * cos, 10.0 * sin)])
}

test "a prong that swings up to the other clashes with it" {
  var chain = fork()
  clashes = chain.apply(:set_twist_alone(4, 0.1), Clearance { gap: 2.0, links_between: 1 })
  expect are_near(chain.points[4..5], [vec3(10.0, 9.950, 0.998)], 5e-4)
  expect clashes.map(clash => (clash.first, clash.second)) == [((2, 3), (4, 5))]
  expect clashes[0].distance.to_fixed(3) == "0.998"
}

test "the link before may be in a ring" {
  var chain = ringed_fork()
  expect_refusal(chain, :set_twist(4, pi), :in_ring([1, 6, 2]))
  chain.apply_ignoring_clashes(:set_twist_alone(4, pi))
  expect are_near(chain.points[4..6], [vec3(10.0, -10.0, 0.0), vec3(20.0, -10.0, 0.0)])
  expect [0, 1, 2, 3, 6].all(node => chain.points[node] == ringed_fork().points[node])
}

test "a step that's in a ring is refused, even with a bad number" {
  angle = each(1.0, F64.nan())
  expect_refusal(ringed_fork(), :set_twist_alone(2, angle), :in_ring([1, 6, 2]))
  expect_refusal(fork([], [(3, 5)]), :set_twist_alone(4, angle), :in_ring([2, 3, 5, 4]))
  expect_refusal(square(), :set_twist_alone(1, angle), :in_ring([0, 3, 2, 1]))
}

test "it's refused even if the ring closes on the line of the swing" {
  steps = wire([(0.0, 0.0), (2.0, 0.0)])
  triangle = Chain.from_shape(Shape { steps, closures: [(2, 0)] })
  expect_refusal(triangle, :set_twist_alone(2, 1.0), :in_ring([1, 0, 2]))
}

test "a straight step's branch spins about the step's own line" {
  before = fork([vec3(20.0, 0.0, 0.0), vec3(20.0, 5.0, 0.0)], [(2, 6), (6, 7)])
  var chain = copy before
  chain.apply_ignoring_clashes(:set_twist_alone(6, pi / 2.0))
  expect are_near(chain.points[6..], [vec3(20.0, 0.0, 0.0), vec3(20.0, 0.0, 5.0)])
  expect has_twist(chain, 6, pi / 2.0) and has_twist(chain, 7, 0.0)
  expect chain.points[..6] == before.points[..6]
}

test "a step from a root with several links swings about the heading" {
  points = [vec3(0.0, 0.0, 0.0), vec3(10.0, 0.0, 0.0), vec3(0.0, 10.0, 0.0), vec3(0.0, 0.0, 10.0)]
  var chain = Chain.from_points(points, [(0, 1), (0, 2), (0, 3)])
  expect has_twist(chain, 3, -pi / 2.0)
  chain.apply_ignoring_clashes(:set_twist_alone(3, pi / 2.0))
  expect are_near(chain.points[3..], [vec3(0.0, 0.0, -10.0)])
  expect chain.points[..3] == points[..3]
}

test "a missing node, the root and an angle that isn't finite are refused" {
  expect_refusal(fork(), :set_twist_alone(9, 1.0), :no_such_node(9))
  expect_refusal(fork(), :set_twist_alone(-1, 1.0), :no_such_node(-1))
  expect_refusal(fork(), :set_twist_alone(0, 1.0), :is_root(0))
  expect_refusal(fork(), :set_twist_alone(4, each(F64.nan(), F64.infinity())), :bad_twist(4))
}

test "a twist that would swing a later point out of range changes nothing" {
  chain = chain_of([
    Step { from: 0, to: 1, length: 6e299, bend: pi / 2.0, twist: pi / 4.0 },
    Step { from: 1, to: 2, length: 6e299 },
  ])
  expect_refusal(chain, :set_twist_alone(1, 0.0), :out_of_range(2))
}

test "only that twist changes, and the clashes are those of an edit of the bend" (seed: u32) {
  var rng = random.new(seed)
  var chain = Chain.from_shape(any_shape(edit rng))
  clearance = Clearance { gap: 0.83, links_between: 1 }
  for at, step in copy chain.shape().steps {
    if chain.ring_through((step.from, step.to)) is not none { continue }

    var wanted = chain.shape()
    angle = any_twist(edit rng)
    clashes = chain.apply(:set_twist_alone(step.to, angle), clearance)
    twist = chain.shape().steps[at].twist
    expect if angle.abs() <= pi { twist == angle } else { is_same_turn(twist, angle, 1e-14) }
    wanted.steps[at].twist = twist
    expect chain.shape() == wanted
    expect chain.apply(:set_bend(step.to, step.bend), clearance) == clashes
  }
}
