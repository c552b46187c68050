// A table's corners are where the wire really bends.

import chains { BendTable, Point }
import math { pi }
import vectors { vec3 }
import ./helpers { are_near, is_same_turn, rotated }
import ./tables { expect_rows, table_of }
import ./wires { chain_through, flat, sampled, to_three_decimals }

const right = pi / 2.0

fn nodes_of(measured: BendTable) -> List<Int> { measured.bends.filter_map(bend => bend.node) }

fn straights_of(measured: BendTable) -> List<Text> {
  (measured.bends.map(bend => bend.straight) + [measured.last_straight]).map(x => x.to_fixed(3))
}

fn dense_z() -> List<Point> {
  sampled(flat([(0.0, 20.0), (0.0, 0.0), (20.0, 0.0), (20.0, -20.0)]), 0.1)
}

// It bends by 1 degree at node 100, and by a right angle at node 200.
fn shallow_then_sharp() -> List<Point> {
  (angle, first) = (1.0.to_radians(), vec3(100.0, 0.0, 0.0))
  second = first + vec3(angle.cos(), angle.sin(), 0.0) * 100.0
  sampled([vec3(0.0, 0.0, 0.0), first, second, second + vec3(0.0, 0.0, 50.0)], 1.0)
}

test "a Z whose nodes are closer together than the tolerance has two right angles" {
  measured = table_of(dense_z(), 0.5)
  expect nodes_of(measured) == [200, 400]

  rotation = measured.bends[1].rotation
  expect is_same_turn(rotation, pi, 1e-6) and measured.cut_length().to_fixed(3) == "55.708"
  expect_rows(measured, [(200, 15.0, 0.0, right), (400, 10.0, rotation, right)], 15.0)
}

test "setting one rotation changes nothing else in the table" {
  var chain = chain_through(dense_z())
  chain.apply_ignoring_clashes(:set_rotation((0, 200, 400, 600), 0.0))
  expect are_near([chain.points[600]], [vec3(20.0, 20.0, 0.0)], 1e-6)

  measured = chain.bend_table(0, 600, 0.5, 5.0)
  expect_rows(measured, [(200, 15.0, 0.0, right), (400, 10.0, 0.0, right)], 15.0)
  expect measured.cut_length().to_fixed(3) == "55.708"
}

test "a shallow bend is at its own node" {
  measured = table_of(shallow_then_sharp(), 0.1)
  expect nodes_of(measured) == [100, 200]
  expect straights_of(measured) == ["99.956", "94.956", "45.000"]
  expect measured.bends.map(bend => bend.angle.to_fixed(6)) == ["0.017453", "1.570796"]
  expect measured.bends[1].rotation.is_near(right, 1e-6)
  expect measured.cut_length().to_fixed(3) == "247.854"
}

test "a node partway along a straight doesn't make it too short" {
  points =
    flat([(0.0, 0.0), (100.0, 0.0), (106.0, 0.09), (110.0, 0.15)]) + [vec3(110.0, 0.15, 50.0)]
  measured = table_of(points, 0.1)
  expect nodes_of(measured) == [1, 3] and straights_of(measured) == ["99.963", "4.964", "45.000"]
  expect measured.cut_length().to_fixed(3) == "157.855"
  expect nodes_of(table_of(points, 0.2)) == [3]
}

fn turned_and_rounded(points: [Point]) -> List<Point> {
  axis = vec3(1.0, 2.0, 3.0) / 14.0.sqrt()
  to_three_decimals(points.map(point => rotated(point, vec3(0.0, 0.0, 0.0), axis, 1.0)))
}

expect nodes_of(table_of(turned_and_rounded(dense_z()), 0.5)) == [200, 400]
expect nodes_of(table_of(turned_and_rounded(shallow_then_sharp()), 0.1)) == [100, 200]
