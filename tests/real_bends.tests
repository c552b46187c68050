// A table's corners are where the wire really bends.

import chains { BendTable, Point }
import math { pi }
import random
import vectors { vec3 }
import ../src/corners { corners_of }
import ./helpers/geometry { are_near, is_same_turn, rotated }
import ./helpers/rows { chain_through, to_three_decimals }
import ./helpers/samples { any_vector }
import ./helpers/wires { expect_corners, expect_rows, flat, sampled, table_of }

const right = pi / 2.0

fn nodes_of(measured: BendTable) -> List<Int> { measured.bends.filter_map(bend => bend.node) }

fn straights_of(measured: BendTable) -> List<Text> {
  (measured.bends.map(bend => bend.straight) + [measured.last_straight]).map(x => x.to_fixed(3))
}

fn dense_z() -> List<Point> {
  sampled(flat([(0.0, 20.0), (0.0, 0.0), (20.0, 0.0), (20.0, -20.0)]), 0.1)
}

// It bends by 1 degree at node 100, and by a right angle at node 200.
fn shallow_then_sharp() -> List<Point> {
  (angle, first) = (1.0.to_radians(), vec3(100.0, 0.0, 0.0))
  second = first + vec3(angle.cos(), angle.sin(), 0.0) * 100.0
  sampled([vec3(0.0, 0.0, 0.0), first, second, second + vec3(0.0, 0.0, 50.0)], 1.0)
}

test "a Z whose nodes are closer together than the tolerance has two right angles" {
  measured = table_of(dense_z(), 0.5)
  expect nodes_of(measured) == [200, 400]

  rotation = measured.bends[1].rotation
  expect is_same_turn(rotation, pi, 1e-6) and measured.cut_length().to_fixed(3) == "55.708"
  expect_rows(measured, [(200, 15.0, 0.0, right), (400, 10.0, rotation, right)], 15.0)
}

test "setting one rotation changes nothing else in the table" {
  var chain = chain_through(dense_z())
  chain.apply_ignoring_clashes(:set_rotation((0, 200, 400, 600), 0.0))
  expect are_near([chain.points[600]], [vec3(20.0, 20.0, 0.0)], 1e-6)

  measured = chain.bend_table(0, 600, 0.5, 5.0)
  expect_rows(measured, [(200, 15.0, 0.0, right), (400, 10.0, 0.0, right)], 15.0)
  expect measured.cut_length().to_fixed(3) == "55.708"
}

test "a shallow bend is at its own node" {
  measured = table_of(shallow_then_sharp(), 0.1)
  expect nodes_of(measured) == [100, 200]
  expect straights_of(measured) == ["99.956", "94.956", "45.000"]
  expect measured.bends.map(bend => bend.angle.to_fixed(6)) == ["0.017453", "1.570796"]
  expect measured.bends[1].rotation.is_near(right, 1e-6)
  expect measured.cut_length().to_fixed(3) == "247.854"
}

test "a node partway along a straight doesn't make it too short" {
  points =
    flat([(0.0, 0.0), (100.0, 0.0), (106.0, 0.09), (110.0, 0.15)]) + [vec3(110.0, 0.15, 50.0)]
  measured = table_of(points, 0.1)
  expect nodes_of(measured) == [1, 3] and straights_of(measured) == ["99.963", "4.964", "45.000"]
  expect measured.cut_length().to_fixed(3) == "157.855"
  expect nodes_of(table_of(points, 0.2)) == [3]
}

test "where a bend's point is repeated, the corner is the last of those nodes" {
  measured = table_of(flat([(0.0, 0.0), (20.0, 0.0), (20.0, 0.0), (20.0, 0.0), (20.0, 30.0)]))
  expect_rows(measured, [(3, 15.0, 0.0, right)], 25.0)
  expect measured.cut_length().to_fixed(3) == "47.854"
}

test "a sampled arc has a small bend at each of its nodes" {
  arc = List.filled_by(13, i => {
    angle = F64(i) * pi / 24.0
    (5.0 * angle.sin(), 5.0 - 5.0 * angle.cos())
  })

  measured = table_of(flat([(-20.0, 0.0)] + arc + [(5.0, 25.0)]))
  expect nodes_of(measured) == List.filled_by(13, i => i + 1)
  for i, bend in measured.bends {
    expect bend.angle.to_degrees().is_near(if i == 0 or i == 12 { 3.75 } else { 7.5 }, 1e-6)
  }

  expect measured.cut_length().to_fixed(3) == "47.852"
}

fn turned_and_rounded(points: [Point]) -> List<Point> {
  axis = vec3(1.0, 2.0, 3.0) / 14.0.sqrt()
  to_three_decimals(points.map(point => rotated(point, vec3(0.0, 0.0, 0.0), axis, 1.0)))
}

expect nodes_of(table_of(turned_and_rounded(dense_z()), 0.5)) == [200, 400]
expect nodes_of(table_of(turned_and_rounded(shallow_then_sharp()), 0.1)) == [100, 200]

// Draws the ends and bends of a wire whose legs are from 2 to 20 long. A third of its angles are
// under three times the least one, and about as many others are under a radian.
fn any_bends(edit rng: random.Rng, least_angle: F64, most_angle: F64) -> List<Point> {
  var bends: List<Point> = [any_vector(edit rng)], heading = any_vector(edit rng)
  for _ in 0..rng.between(2, 8) {
    heading /= heading.length()
    bends.push(bends[bends.size - 1] + heading * (2.0 + 18.0 * rng.float()))

    limit = [3.0 * least_angle, 1.0, most_angle][rng.below(3)]
    axis = heading.cross(any_vector(edit rng))
    angle = least_angle + (limit - least_angle) * rng.float()
    heading = rotated(heading, vec3(0.0, 0.0, 0.0), axis / axis.length(), angle)
  }

  bends
}

fn expect_at_bends(points: [Point], bends: [Point], tolerance: F64) {
  corners = corners_of(points, tolerance)
  expect_corners(points, corners, tolerance)
  expect corners.filter(at => not bends.has(points[at])) == []
}

test "each corner of an exact wire is a real bend, at any tolerance" (seed: u32) {
  var rng = random.new(seed)
  bends = any_bends(edit rng, 10.0.powi(-rng.between(1, 9)), pi)
  var points = List<Point>()
  for point in sampled(bends, 0.3 + rng.float()) {
    for _ in 0..if rng.chance(0.1) { 3 } else { 1 } { points.push(point) }
  }

  expect_at_bends(points, bends, 10.0.pow(1.0 - rng.float() * each(3.0, 12.0)))
}

// Rounding moves a node by under 0.001, and the node after a bend is at least 0.01 off its line.
test "each corner of a rounded wire is a real bend, where that's in no doubt" (seed: u32) {
  var rng = random.new(seed)
  spacing = 0.3 + rng.float()
  bends = any_bends(edit rng, 0.015 / spacing, 3.0)
  points = to_three_decimals(sampled(bends, spacing))
  expect_at_bends(points, to_three_decimals(bends), 0.015 * 200.0.pow(rng.float()))
}

// One corner in the middle would do for the two bends, and no node there stands out from the rest.
test "a straight that's parallel to the wire's ends has no corner in it" {
  exact = sampled(flat([(0.0, 0.0), (50.0, 1.0), (100.0, 1.0), (150.0, 0.0)]), 1.0)
  expect corners_of(each(exact, turned_and_rounded(exact)), 0.4) == [0, 50, 100, 150]
}

test "a straight that isn't a run at a very fine tolerance may have corners in it" {
  points = flat([(0.0, 0.0), (1.0, 0.0), (2.0, 0.0), (3.0, 5e-10), (4.0, 1e-9), (4.0, 5.0)])
  expect corners_of(points, 1e-9) == [0, 4, 5]
  expect corners_of(points, 1e-12) == [0, 2, 4, 5]
}

test "where straights have many nodes, a tolerance of ten times the noise is enough" (seed: u32) {
  var rng = random.new(seed)
  bends = any_bends(edit rng, 0.1, 3.0)
  expect_at_bends(to_three_decimals(sampled(bends, 0.15)), to_three_decimals(bends), 0.01)
}

test "a noisy wire with room to spare may be refused until the tolerance is twice its noise" {
  points = flat([(0.0, 0.0), (46.0, 0.08), (48.0, -0.08), (50.0, 0.0), (50.0, 50.0)])
  expect table_of(points, 0.1) fails :too_short(2, 3)
  expect straights_of(table_of(points, each(0.16, 0.8))) == ["45.000", "45.000"]
}
