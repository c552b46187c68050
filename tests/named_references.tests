// Which references name a node, against the directions that the rigid model gives each link.

import chains { Chain, Point, References }
import math { pi }
import random
import ./helpers/model { Model, Pose }
import ./helpers/samples { any_bend, any_twist, any_vector, measured_or_drawn, sample }
import ./helpers/z_matrix { expect_usable_references }

// The angle that an offset makes with a link, and its angle about the link.
fn angles_of(offset: Point, link: Pose) -> (F64, F64) {
  (x, y) = (offset.dot(link.side), offset.dot(link.heading.cross(link.side)))
  (x.hypot(y).atan2(offset.dot(link.heading)), y.atan2(x))
}

// Whether bends after a link are measured from a point. A `slack` above 1 eases the limits, and one
// below 1 tightens them, so that rounding can't decide a test.
fn is_behind(point: Point, link: Pose, chosen: References, slack: F64) -> Bool {
  corner = chosen.length_from.point
  point != corner and pi - angles_of(point - corner, link).0 <= 1e-9 * slack
}

// The same for twists.
fn is_beside(point: Point, link: Pose, chosen: References, slack: F64) -> Bool {
  [chosen.length_from.point, chosen.bend_from.point].all(on_line => {
    (bend, twist) = angles_of(point - on_line, link)
    min(bend, pi - bend) >= 1e-3 / slack and twist.abs() <= 1e-9 * slack
  })
}

test "measured points have no stand-in where any earlier node would serve" (seed: u32) {
  var rng = random.stream(seed, 1)
  given = sample(seed)
  points = List.filled_by(given.points.size, _ => any_vector(edit rng))
  chain = Chain.from_points(points, given.links, given.root)
  (references, model) = (chain.references(), Model.of(chain.shape()))
  var earlier: List<Point> = [points[given.root]]
  for step in chain.shape().steps {
    chosen = references[step.to] else panic("only the root has no references")
    for point in earlier {
      link = model.poses[step.from]
      expect chosen.bend_from.node is not none or not is_behind(point, link, chosen, 0.5)
      expect chosen.twist_from.node is not none or not is_beside(point, link, chosen, 0.5)
    }

    earlier.push(points[step.to])
  }
}

// A node is only named if it serves, and the first two steps' nodes are named wherever they do.
fn expect_named_references(chain: Chain) {
  (steps, root) = (chain.shape().steps, chain.root())
  (references, model) = (chain.references(), Model.of(chain.shape()))
  for step in steps[1..] {
    (first, second, link) = (steps[0].to, steps[1].to, model.poses[step.from])
    chosen = references[step.to] else panic("only the root has no references")
    expect chosen.bend_from.node is none or is_behind(chosen.bend_from.point, link, chosen, 2.0)
    expect chosen.twist_from.node is none or is_beside(chosen.twist_from.point, link, chosen, 2.0)

    if step.from == root and is_behind(chain.points[first], link, chosen, 0.5) {
      expect chosen.bend_from.node == first
    }

    if step.to == second or not (step.from == root or chain.step(step.from)?.from == root) {
      continue
    }

    wanted = if step.from == root or step.from == first { second } else { first }
    does_serve = is_beside(chain.points[wanted], link, chosen, 0.5)
    expect chosen.twist_from.node == wanted or (chosen.twist_from.node is none and not does_serve)
  }
}

test "the first two steps' nodes are named just where they serve, after edits too" (seed: u32) {
  var rng = random.stream(seed, 1)
  var chain = measured_or_drawn(seed, edit rng)
  expect_named_references(chain)
  for step in chain.shape().steps.first_items(4) {
    if chain.ring_through((step.from, step.to)) is not none { continue }
    chain.apply_ignoring_clashes(match rng.below(4) {
      0 => :twist((step.from, step.to), any_twist(edit rng))
      1 => :set_bend(step.to, any_bend(edit rng))
      2 => :set_twist_alone(step.to, any_twist(edit rng))
      else => :set_length(step.to, F64(rng.below(3)))
    })

    expect_named_references(chain)
    expect_usable_references(chain)
  }
}
