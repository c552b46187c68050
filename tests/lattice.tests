// Wires that are bent at right angles, with whole lengths. Their clashes are known from whole
// numbers alone, and many of their links are exactly the gap apart.

import chains { Chain, Clash, Clearance, Link, Shape, Step }
import math { pi }
import random
import ./helpers/samples { any_vector }

type Whole = [Int; 3]

// A link's length, and its twist in quarter turns.
data Leg { length: Int, quarters: Int }

fn whole_points(legs: [Leg]) -> List<Whole> {
  var points: List<Whole> = [[0, 0, 0]], heading: Whole = [1, 0, 0], side: Whole = [0, 1, 0]
  for at, leg in legs {
    for _ in 0..leg.quarters { side = cross(heading, side) }
    (heading, side) = (side, [-heading[0], -heading[1], -heading[2]])

    var point = points[at]
    for axis in 0..3 { point[axis] += heading[axis] * leg.length }
    points.push(point)
  }

  points
}

fn cross(a: Whole, b: Whole) -> Whole {
  [a[1] * b[2] - a[2] * b[1], a[2] * b[0] - a[0] * b[2], a[0] * b[1] - a[1] * b[0]]
}

// The pairs of links that share no node, and whose squared distance is less than `squared`. Each
// link runs along an axis, so it's its own box.
fn close_pairs(legs: [Leg], squared: Int) -> List<(Link, Link)> {
  points = whole_points(legs)
  var pairs = List<(Link, Link)>()
  for i in 0..legs.size {
    for j in i + 2..legs.size {
      var sum = 0
      for axis in 0..3 {
        (a, b) = (points[i][axis], points[i + 1][axis])
        (c, d) = (points[j][axis], points[j + 1][axis])
        sum += max(0, max(min(a, b) - max(c, d), min(c, d) - max(a, b))).pow(2)
      }

      if sum < squared { pairs.push(((i, i + 1), (j, j + 1))) }
    }
  }

  pairs
}

fn pairs_of(clashes: [Clash]) -> List<(Link, Link)> {
  clashes.map(clash => (clash.first, clash.second)).sorted()
}

test "a square wire clashes just where whole numbers say, however it lies and is twisted" (
  seed: u32,
) {
  var rng = random.new(seed)
  var legs = List.filled_by(30, _ => Leg { length: rng.between(1, 4), quarters: rng.below(4) })
  unit = [1.0, 0.1, 25.4, 1e-200, 1e200][rng.below(5)]
  var chain = Chain.from_shape(Shape {
    steps: List.filled_by(legs.size, i => Step {
      from: i,
      to: i + 1,
      length: F64(legs[i].length) * unit,
      bend: pi / 2.0,
      twist: F64(legs[i].quarters) * pi / 2.0,
    }),
    origin: any_vector(edit rng) * (unit * 10.0.powi(rng.below(6))),
    heading: any_vector(edit rng),
    side: any_vector(edit rng),
  })

  // A gap that's a hair wider takes in the pairs that are exactly the gap apart.
  squared = rng.between(1, 9)
  (widening, limit) = each((1.0, squared), (1.0 + 2e-8, squared + 1))
  clearance = Clearance { gap: F64(squared).sqrt() * unit * widening, links_between: 1 }
  expect pairs_of(chain.clashes(clearance)) == close_pairs(legs, limit)

  for _ in 0..5 {
    (hinge, quarters) = (rng.below(legs.size - 1), rng.below(4))
    legs[hinge + 1].quarters += quarters
    reported = chain.apply(:twist((hinge, hinge + 1), F64(quarters) * pi / 2.0), clearance)
    close = close_pairs(legs, limit)
    expect pairs_of(reported) == close.filter(((first, second)) => first.0 <= hinge <= second.0)
    expect pairs_of(chain.clashes(clearance)) == close
  }
}
