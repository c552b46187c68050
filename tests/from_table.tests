// Chains that are made from a table, measured or typed in.

import chains { Bend, BendTable, Chain, Point }
import math { pi }
import random
import vectors { vec3 }
import ./helpers/geometry { are_near, is_same_turn, length_of }
import ./helpers/rows { chain_through, in_a_row }
import ./helpers/samples { any_vector, sample }
import ./helpers/wires { any_wire, expect_rows, flat, on_axis, wire_w }

fn typed() -> BendTable {
  BendTable {
    radius: 10.0,
    bends: [
      Bend { straight: 20.0, rotation: 0.0, angle: pi / 3.0 },
      Bend { straight: 30.0, rotation: pi, angle: pi / 2.0 },
    ],
    last_straight: 15.0,
  }
}

test "the chain from a wire's table has a node at each corner" {
  chain = Chain.from_table(chain_through(wire_w).bend_table(0, 5, 0.01, 5.0))
  expect are_near(chain.points, [wire_w[0], wire_w[1], wire_w[4], wire_w[5]])
  expect chain.root() == 0 and chain.links() == in_a_row(4)
}

test "a typed table starts as a shape does, and its chain's table has the typed numbers" {
  chain = Chain.from_table(typed())
  corners = flat([(0.0, 0.0), (25.774, 0.0), (48.660, 39.641), (70.311, 27.141)])
  expect are_near(chain.points, corners, 7e-4)

  measured = chain.bend_table(0, 3, 0.01, 10.0)
  expect measured.bends.size == 2 and measured.last_straight.is_near(15.0, 1e-12)
  expect measured.cut_length().to_fixed(3) == "91.180"
  for i, bend in typed().bends {
    row = measured.bends[i]
    expect row.straight.is_near(bend.straight, 1e-12) and row.angle.is_near(bend.angle, 1e-12)
    expect is_same_turn(row.rotation, bend.rotation, 1e-12)
  }
}

test "a typed table's first rotation is from the side, and one at a bend of 0 is carried on" {
  up = Bend { straight: 1.0, rotation: pi / 2.0, angle: pi / 2.0 }
  halves = [
    Bend { straight: 0.0, rotation: pi / 4.0, angle: 0.0 },
    Bend { ..up, rotation: pi / 4.0 + 100.0 * pi },
  ]
  bends: List<Bend> = if each(true, false) { [up] } else { halves }
  chain = Chain.from_table(BendTable { radius: 0.0, bends, last_straight: 2.0 })
  expect are_near(chain.points[bends.size + 1..], [vec3(1.0, 0.0, 2.0)])
}

expect Chain.from_table(BendTable { radius: 5.0, bends: [], last_straight: 7.0 }).points
  == on_axis([0.0, 7.0])

test "a hairpin is typed as two right angles, and not as one bend of pi" {
  bend = Bend { straight: 20.0, rotation: 0.0, angle: pi / 2.0 }
  hairpin = BendTable {
    radius: 5.0,
    bends: [bend, Bend { ..bend, straight: 0.0 }],
    last_straight: 20.0,
  }

  chain = Chain.from_table(hairpin)
  expect are_near(chain.points, flat([(0.0, 0.0), (25.0, 0.0), (25.0, 10.0), (0.0, 10.0)]))

  measured = chain.bend_table(0, 3, 0.01, 5.0)
  expect_rows(measured, [(1, 20.0, 0.0, pi / 2.0), (2, 0.0, 0.0, pi / 2.0)], 20.0)
  expect measured.cut_length().to_fixed(3) == "55.708"

  folded = BendTable { ..hairpin, bends: [Bend { ..bend, angle: pi }] }
  expect Chain.from_table(folded) fails :bad_angle(1)
}

test "a bend of just 179 degrees survives the trip to a chain and back" (seed: u32) {
  var rng = random.new(seed)
  angle = 179.0.to_radians()
  bends = List.filled_by(4, _ => Bend { straight: 10.0, rotation: rng.normal(), angle })
  sharp = BendTable { radius: 1.0, bends, last_straight: 5.0, heading: any_vector(edit rng) }
  chain = Chain.from_table(sharp)
  expect are_near(Chain.from_table(chain.bend_table(0, 5, 0.01, 1.0)).points, chain.points, 1e-8)
}

test "a table with a bad number is refused" {
  bad = each(-1.0, F64.nan(), F64.infinity())
  expect Chain.from_table(BendTable { ..typed(), radius: bad }) fails :bad_radius
  expect Chain.from_table(BendTable { ..typed(), last_straight: bad }) fails :bad_length(3)
  expect with_second(Bend { straight: bad, rotation: 0.0, angle: 1.0 }) fails :bad_length(2)

  angle = each(bad, 90.0, 179.000001.to_radians())
  expect with_second(Bend { straight: 1.0, rotation: 0.0, angle }) fails :bad_angle(2)
}

test "a table with a rotation, a start or a direction that isn't finite is refused" {
  bad = each(F64.nan(), -F64.infinity())
  expect with_second(Bend { straight: 1.0, rotation: bad, angle: 1.0 }) fails :bad_twist(2)

  vector = vec3(1.0, 1.0, bad)
  expect Chain.from_table(BendTable { ..typed(), origin: vector }) fails :out_of_range(0)
  expect Chain.from_table(BendTable { ..typed(), heading: vector }) fails :bad_directions
  expect Chain.from_table(BendTable { ..typed(), side: vector }) fails :bad_directions
}

test "a table with a corner out of range is refused" {
  expect with_second(Bend { straight: 1e301, rotation: 0.0, angle: 1.0 }) fails :out_of_range(2)

  // This run's length is too large for a float.
  bends: List<Bend> = [Bend { straight: 1.0, rotation: 0.0, angle: 3.0 }]
  expect Chain.from_table(BendTable {
    radius: 1e308,
    bends,
    last_straight: 1.0,
  }) fails :out_of_range(1)
}

fn with_second(bend: Bend) -> Chain {
  var changed = typed()
  changed.bends[1] = bend
  Chain.from_table(changed)
}

// Expects each corner back within 1e-8 of its distance along the wire, plus what the runs before it
// have gained. Only a run whose straight is 0 may gain, and by no more than the tolerance.
fn expect_corners_back(chain: Chain, start: Int, end: Int, tolerance: F64, radius: F64) {
  measured = chain.bend_table(start, end, tolerance, radius) catch problem {
    expect problem is :too_sharp(_) | :too_short(_, _)
    return
  }

  corners = [start] + measured.bends.filter_map(bend => bend.node) + [end]
  straights = measured.bends.map(bend => bend.straight) + [measured.last_straight]
  rebuilt = Chain.from_table(measured)
  expect rebuilt.points.size == corners.size and rebuilt.points[0] == chain.points[start]

  var allowed = 0.0
  for i, step in rebuilt.shape().steps {
    (from, to) = (chain.points[corners[i]], chain.points[corners[i + 1]])
    length = length_of(from - to)
    added = if straights[i] == 0.0 { max(step.length - length, 0.0) } else { 0.0 }
    expect added <= tolerance + 1e-8 * length
    allowed += 1e-8 * length + added
    expect length_of(rebuilt.points[i + 1] - to) <= allowed
  }
}

test "the chain from a drawn wire's table has its corners, at any scale" (seed: u32) {
  var rng = random.new(seed)
  scale = each(1.0, 1e-290, 1e290)
  chain = chain_through(any_wire(edit rng, 0.01).map(point => point * scale))
  expect_corners_back(chain, 0, chain.points.size - 1, 0.01 * scale, each(0.0, 0.01, 0.1) * scale)
}

test "so does that of any wire in a branching chain" (seed: u32) {
  chain = sample(seed).chain()
  (tolerance, radius) = each((1e-14, 0.0), (1e-8, 0.01), (0.3, 0.5))
  for step in chain.shape().steps {
    expect_corners_back(chain, chain.root(), step.to, tolerance, radius)
  }
}

test "so does one of the smallest numbers that there are, or on the edge of the range" (seed: u32) {
  given = sample(seed)
  (scale, tolerance) = each((5e-324, 5e-324), (1e-316, 1e-320), (1e300, 1e290))
  points = given.points.map(point => (point * scale).map(x => x.clamp(-1e300, 1e300)))
  chain = Chain.from_points(points, given.links, given.root)
  for step in chain.shape().steps {
    expect_corners_back(chain, given.root, step.to, tolerance, 0.0)
  }
}

test "a run with no length keeps the direction of the one before, or else of the one after" {
  // Nodes 3 and 4 fall back too far to be in either of the long runs.
  xys = [(0.0, 0.0), (9.0, -0.9), (10.0, 0.0), (10.6, 0.6), (9.4, -0.6), (10.0, 0.0), (10.0, 10.0)]
  chain = chain_through(flat(xys))
  rows = chain.bend_table(0, 6, 1.0, 0.0).bends.map(bend => (bend.node else -1, bend.angle))
  expect rows == [(2, 0.0), (5, pi / 2.0)]
  expect chain.bend_table(2, 6, 1.0, 0.0).bends.map(bend => bend.angle) == [0.0]
  expect_corners_back(chain, each(0, 2), 6, 1.0, 0.0)
}
