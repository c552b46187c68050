// Tables that are measured from a wire.

import chains { BendTable, Chain, Point, Problem, Shape }
import math { pi }
import random
import vectors { vec3 }
import ./helpers/geometry { are_near, bond_angle, dihedral_angle, is_same_turn, rotated }
import ./helpers/rows { chain_through, in_a_row, to_three_decimals }
import ./helpers/samples { any_vector }
import ./helpers/wires {
  any_wire, branched_w, expect_corners, expect_rows, flat, on_axis, table_of, wire_w,
}

const right = pi / 2.0

test "a run that's nearly straight has no bend in it, and other branches are ignored" {
  chain = each(chain_through(wire_w), branched_w())
  measured = chain.bend_table(0, 5, 0.01, 5.0)
  expect_rows(measured, [(1, 35.0, 0.0, right), (4, 50.0, right, right)], 25.0)
  expect measured.radius == 5.0 and measured.cut_length().to_fixed(3) == "125.708"
  expect are_near(
    [measured.origin, measured.heading, measured.side],
    [wire_w[0], vec3(0.0, -1.0, 0.0), vec3(1.0, 0.0, 0.0)],
  )
}

expect table_of(wire_w, 0.001, 0.0).bends.map(bend => bend.node else -1) == [1, 2, 3, 4]

test "a wire may start at any node" {
  measured = chain_through(wire_w).bend_table(2, 5, 0.01, 5.0)
  [bend] = measured.bends else panic("expected one bend")
  expect bend.node == 4 and bend.angle.to_fixed(6) == "1.570896" and bend.rotation == 0.0
  expect measured.origin == wire_w[2]
}

test "a wire follows steps, and not a link that closes a ring" {
  chain = Chain.from_points(wire_w, in_a_row(6) + [(1, 4)])
  expect chain.bend_table(0, 5, 0.001, 0.0).bends.map(bend => bend.node else -1) == [1, 4]
  expect chain.bend_table(3, 4, 0.01, 5.0) fails :out_of_order(3, 4)
}

fn frame_points() -> List<Point> {
  flat([(0.0, 0.0), (50.0, 0.0), (100.0, 0.0), (100.0, 60.0), (0.0, 60.0), (0.0, 20.0)])
}

test "a closed frame's table goes the short way round, unless its closing link is left out" {
  points = frame_points()
  open = table_of(points)
  expect open.bends.map(bend => bend.node else -1) == [2, 3, 4]
  expect open.cut_length().to_fixed(3) == "293.562"

  closed = Chain.from_points(points, in_a_row(6) + [(5, 0)]).bend_table(0, 5, 0.01, 5.0)
  expect_rows(closed, [], 20.0)
}

test "a shape that's given a closure keeps its steps, and so has the whole frame's table" {
  closed = Chain.from_shape(Shape { ..chain_through(frame_points()).shape(), closures: [(5, 0)] })
  measured = closed.bend_table(0, 5, 0.01, 5.0)
  expect_rows(measured, [(2, 95.0, 0.0, right), (3, 50.0, 0.0, right), (4, 90.0, 0.0, right)], 35.0)
  expect measured.cut_length().to_fixed(3) == "293.562"
  expect closed.ring_through((5, 0)) == [5, 4, 3, 2, 1, 0]
}

test "a wire runs away from the root, however its nodes are numbered" {
  points = flat([(0.0, 40.0), (0.0, 0.0), (60.0, 0.0)]) + [vec3(60.0, 0.0, 30.0)]
  chain = Chain.from_points(points, in_a_row(4), root: 3)
  measured = chain.bend_table(3, 0, 0.01, 5.0)
  expect_rows(measured, [(2, 25.0, 0.0, right), (1, 50.0, right, right)], 35.0)
  expect measured.cut_length().to_fixed(3) == "125.708"
  expect chain.bend_table(0, 3, 0.01, 5.0) fails :out_of_order(0, 3)
}

test "a straight that's negative by no more than the tolerance is 0, and by more is refused" {
  points = flat([(0.0, 30.0), (0.0, 0.0), (5.0, -0.004), (9.996, 0.0), (9.996, 30.0)])
  measured = table_of(points)
  expect_rows(measured, [(1, 25.0, 0.0, right), (3, 0.0, 0.0, right)], 25.0)
  expect measured.bends[1].straight == 0.0 and measured.cut_length().to_fixed(3) == "65.708"
  expect table_of(points, radius: each(6.0, 5.004)) fails :too_short(1, 3)
  expect table_of(points, radius: each(31.0, F64.max_value())) fails :too_short(0, 1)
}

expect table_of(flat([(0.0, 30.0), (0.0, 0.0), (4.0, 0.0)])) fails :too_short(1, 2)

test "a wire that doubles back is refused, unless that's within the tolerance" {
  expect table_of(on_axis([0.0, 10.0, 5.0, 15.0]), radius: each(5.0, 0.0)) fails :too_sharp(1)
  measured = table_of(on_axis([0.0, 10.0, 9.995, 15.0]))
  expect_rows(measured, [], 15.0)
  expect measured.cut_length() == 15.0
}

test "a bend may be 179 degrees, and no more" {
  (angle, over) = (179.0.to_radians(), 179.000001.to_radians())
  expect table_of(flat([(-1.0, 0.0), (0.0, 0.0), (angle.cos(), angle.sin())]), 1e-6, 0.0).bends.size
    == 1
  expect table_of(
    flat([(-1.0, 0.0), (0.0, 0.0), (over.cos(), over.sin())]),
    1e-6,
    0.0,
  ) fails :too_sharp(1)
}

test "a bend that's too sharp is refused before an earlier straight that's too short" {
  points = flat([(0.0, 1.0), (0.0, 0.0), (20.0, 0.0), (10.0, 0.0)])
  expect table_of(points) fails :too_sharp(2)
}

expect table_of(on_axis([3.0, 3.0, 3.0])).cut_length() == 0.0

test "bad nodes are refused first, then a bad tolerance, and then a bad radius" {
  chain = chain_through(wire_w)
  (tolerance, radius) = each((0.01, 5.0), (0.0, -1.0))
  expect chain.bend_table(0, 9, tolerance, radius) fails :no_such_node(9)
  expect chain.bend_table(-1, 5, tolerance, radius) fails :no_such_node(-1)
  expect chain.bend_table(4, 1, tolerance, radius) fails :out_of_order(4, 1)
  expect chain.bend_table(4, 4, tolerance, radius) fails :out_of_order(4, 4)
  expect branched_w().bend_table(7, 5, tolerance, radius) fails :out_of_order(7, 5)

  bad = each(-1.0, F64.nan(), F64.infinity())
  expect chain.bend_table(0, 5, each(0.0, bad), radius) fails :bad_tolerance
  expect chain.bend_table(0, 5, 0.01, bad) fails :bad_radius
  expect table_of(on_axis([0.0, 10.0, 5.0]), radius: bad) fails :bad_radius
}

test "a bend that's too sharp and a bad tolerance are refused in words" {
  (tolerance, message) = each(
    (0.01, "the bend at node 1 is over 179 degrees"),
    (0.0, "the tolerance must be finite, and above 0"),
  )

  _ = table_of(on_axis([0.0, 10.0, 5.0]), tolerance) catch problem {
    expect "{problem}" == message
    return
  }

  panic("expected a refusal")
}

expect "{Problem.out_of_order(4, 1)}" == "node 1 isn't beyond node 4"

expect "{Problem.too_short(1, 3)}"
  == "the run from node 1 to node 3 is too short for the bend radius"

test "at three decimals, the rotation after a straight run is right in every attitude" {
  var rng = random.new(0)
  exact = [vec3(0.0, 40.0, 0.0)] + on_axis([0.0, 20.0, 40.0, 60.0]) + [vec3(60.0, 0.0, 30.0)]
  for _ in 0..500 {
    (center, axis, angle) = (any_vector(edit rng), any_vector(edit rng), 2.0 * pi * rng.float())
    turned = exact.map(point => rotated(point, center, axis / axis.length(), angle))
    measured = table_of(to_three_decimals(turned))
    expect measured.bends.map(bend => bend.node else -1) == [1, 4]
    expect measured.bends[1].rotation.is_near(right, 0.01.to_radians())
  }
}

test "a table has the textbook numbers of its corners" (seed: u32) {
  var rng = random.new(seed)
  points = any_wire(edit rng, 0.01)
  radius = each(0.0, 0.003, 0.1)

  // Without a radius, only a bend can be refused.
  sharp = table_of(points, radius: 0.0) catch :too_sharp(_) { return }
  corners = [0] + sharp.bends.filter_map(bend => bend.node) + [points.size - 1]
  expect_corners(points, corners, 0.01)

  at = corners.map(corner => points[corner])
  angles =
    [0.0] + List.filled_by(at.size - 2, i => pi - bond_angle(at[i], at[i + 1], at[i + 2])) + [0.0]
  straights = List.filled_by(at.size - 1, i => {
    (at[i + 1] - at[i]).length() - radius * ((angles[i] / 2.0).tan() + (angles[i + 1] / 2.0).tan())
  })

  if straights.find_where(straight => straight < -0.01) is some(i) {
    (from, to) = (corners[i], corners[i + 1])
    expect table_of(points, radius: radius) fails :too_short(from, to)
    return
  }

  measured = table_of(points, radius: radius)
  given = straights.map(straight => max(straight, 0.0))
  expect measured.last_straight.is_near(given[given.size - 1], 1e-9)
  expect measured.cut_length().is_near(given.sum() + radius * angles.sum(), 1e-9)
  for i, bend in measured.bends {
    expect bend.node == corners[i + 1] and bend.straight.is_near(given[i], 1e-9)
    expect bend.angle.is_near(angles[i + 1], 1e-9) and bend.rotation.abs() <= pi
    if i == 0 {
      expect bend.rotation == 0.0
    } else {
      expect is_same_turn(
        bend.rotation,
        dihedral_angle(at[i - 1], at[i], at[i + 1], at[i + 2]),
        1e-9,
      )
    }
  }
}
