import random
import vectors { vec3 }
import ../src/corners { corners_of }
import ./helpers/wires { any_wire, expect_corners, flat, on_axis }

test "every run is straight, and no corner is spare" (seed: u32) {
  var rng = random.new(seed)
  points = any_wire(edit rng, 0.01)
  expect_corners(points, corners_of(points, 0.01), 0.01)
}

test "the corners are the same at any scale" (seed: u32) {
  var rng = random.new(seed)
  points = any_wire(edit rng, 0.01)
  scale = F64(1).ldexp(each(-960, 980))
  expect corners_of(points.map(point => point * scale), 0.01 * scale) == corners_of(points, 0.01)
}

test "a node may be off its run by exactly the tolerance" {
  points = [vec3(0.0, 0.0, 0.0), vec3(50.0, 5.0, 12.0), vec3(100.0, 0.0, 0.0)]
  expect corners_of(points, 13.0) == [0, 2]
  expect corners_of(points, 12.999) == [0, 1, 2]
}

test "small steps back add up" {
  expect corners_of(on_axis([0.0, 10.0, 9.5, 9.0, 20.0]), 1.0) == [0, 4]
  expect corners_of(on_axis([0.0, 10.0, 9.25, 8.5, 20.0]), 1.0).size > 2
}

test "a node that's on a run's line but past its end isn't on the run" {
  expect corners_of(on_axis([0.0, each(12.0, -2.0), 10.0]), 1.0) == [0, 1, 2]
}

test "points that are exactly in line are straight at any tolerance" {
  points = List.filled_by(100, i => vec3(3.0, 5.0, 7.0) * F64(i / 2))
  expect corners_of(points, 5e-324) == [0, 99]
}

test "a wire that ends where it starts is only straight if it stays there" {
  expect corners_of(flat([(0.0, 0.0), (0.5, 0.5), (0.0, 0.0)]), 1.0) == [0, 2]
  expect corners_of(flat([(0.0, 0.0), (5.0, 0.0), (5.0, 5.0), (0.0, 0.0)]), 1.0) == [0, 1, 2, 3]
}

test "a wire that's straight from end to end has no other corners, though its parts would" {
  expect corners_of(flat([(0.0, 0.0), (10.0, 0.9), (20.0, -0.9), (30.0, 0.0)]), 1.0) == [0, 3]
}

test "a sharp bend is one corner, however close its nodes are" {
  points = List.filled_by(2_001, i => vec3(F64(min(i, 1_000)), F64(max(i - 1_000, 0)), 0.0))
  expect corners_of(points, each(0.5, 3.0, 40.0)).size == 3
}
