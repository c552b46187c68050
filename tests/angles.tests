// The angles that `from_points` measures, against those that the points themselves show.

import chains { Chain }
import math { pi }
import random
import vectors { vec3 }
import ./helpers/geometry { bond_angle, dihedral_angle, is_same_turn }
import ./helpers/rows { in_a_row }
import ./helpers/samples { any_vector, sample }

// The node that comes before `from` on the way to `to`. Before the root, that's its first other
// neighbor.
fn node_before(chain: Chain, from: Int, to: Int) -> Int? {
  if chain.step(from) is some(step) { return step.from }
  chain.shape().steps.first_where(step => step.from == from and step.to != to)?.to
}

test "each bend and twist is the angle that the points show, wherever the root is" (seed: u32) {
  var rng = random.stream(seed, 1)
  given = sample(seed)
  points = List.filled_by(given.points.size, _ => any_vector(edit rng))
  chain = Chain.from_points(points, given.links, given.root)

  // The first step is the one that the others are measured from.
  steps = chain.shape().steps
  for step in steps[1..] {
    (c, d) = (step.from, step.to)
    b = node_before(chain, c, d) else panic("only the first step has no link before it")
    expect step.bend.is_near(pi - bond_angle(points[b], points[c], points[d]), 1e-9)

    // A further branch from the root is twisted from the second.
    a = if c == given.root { steps[1].to } else { node_before(chain, b, c) else continue }
    twist = dihedral_angle(points[a], points[b], points[c], points[d])
    expect is_same_turn(step.twist, twist, 2e-9)
  }
}

test "a bond angle at the root is pi minus the bend" {
  angle = 104.5.to_radians()
  hydrogen = vec3(angle.cos(), angle.sin(), 0.0)
  water = Chain.from_points([vec3(0.0, 0.0, 0.0), vec3(1.0, 0.0, 0.0), hydrogen], [(0, 1), (0, 2)])
  expect water.step(2) is some(step) and step.bend.is_near(pi - angle, 1e-15)
}

test "a U has a twist of 0, whichever node is the root" {
  points = [vec3(0.0, 1.0, 0.0), vec3(0.0, 0.0, 0.0), vec3(1.0, 0.0, 0.0), vec3(1.0, 1.0, 0.0)]
  steps = Chain.from_points(points, in_a_row(4), each(0..4)).shape().steps
  expect steps[2].twist.abs() <= 1e-15
}
