import chains { Chain, Shape, Step }
import math { pi }
import vectors { vec3 }
import ./helpers/geometry { are_near }
import ./helpers/samples { chain_of, wire }

const right = pi / 2.0

test "a twist of 0 makes a U, pi makes a Z, and a quarter turn leaves the plane" {
  (twist, end) =
    each((0.0, vec3(0.0, 1.0, 0.0)), (pi, vec3(2.0, 1.0, 0.0)), (right, vec3(1.0, 1.0, 1.0)))
  chain = chain_of(wire([(0.0, 0.0), (right, 0.0), (right, twist)]))
  expect are_near(chain.points, [
    vec3(0.0, 0.0, 0.0),
    vec3(1.0, 0.0, 0.0),
    vec3(1.0, 1.0, 0.0),
    end,
  ])
}

test "twists along a straight run add up at the next bend" {
  chain = chain_of(wire([(0.0, 0.25 * pi), (0.0, 0.125 * pi), (right, 0.125 * pi)]))
  expect are_near(chain.points[3..], [vec3(2.0, 0.0, 1.0)])
}

test "steps may branch, come in any order, and start anywhere" {
  chain = Chain.from_shape(Shape {
    steps: [
      Step { from: 1, to: 0, length: 2.0, bend: right },
      Step { from: 1, to: 3, length: 3.0, bend: right, twist: right },
      Step { from: 2, to: 1, length: 1.0 },
    ],
    root: 2,
    origin: vec3(5.0, 5.0, 5.0),
    heading: vec3(0.0, 0.0, 9.0),
    side: vec3(1.0, 0.0, 1.0),
  })

  expect are_near(chain.points, [
    vec3(7.0, 5.0, 6.0),
    vec3(5.0, 5.0, 6.0),
    vec3(5.0, 5.0, 5.0),
    vec3(5.0, 8.0, 6.0),
  ])
}

test "a chain gives back the shape that it was made from" {
  shape = Shape { steps: wire([(0.0, 0.0), (1.0, -2.0), (pi, pi)]), closures: [(3, 0)] }
  chain = Chain.from_shape(shape)
  expect chain.shape() == shape and chain.links() == [(0, 1), (1, 2), (2, 3), (3, 0)]
  expect chain.step(2) == shape.steps[1] and chain.step(each(-1, 0, 4)) is none
}

test "a twist is kept as an angle from -pi to pi" {
  expect chain_of(wire([(1.0, 3.0 * right)])).shape().steps[0].twist.is_near(-right, 1e-15)
}

test "a number that isn't a length, a bend or a twist is refused" {
  good = Step { from: 0, to: 1, length: 1.0 }
  bad = each(F64.nan(), F64.infinity())
  expect chain_of([Step { ..good, length: each(bad, -1.0) }]) fails :bad_length(1)
  expect chain_of([Step { ..good, bend: each(bad, -0.1, 90.0) }]) fails :bad_bend(1)
  expect chain_of([Step { ..good, twist: bad }]) fails :bad_twist(1)
  expect Chain.from_shape(Shape { steps: [], origin: vec3(0.0, bad, 0.0) }) fails :out_of_range(0)
}

test "steps that don't make a tree from the root are refused" {
  first = Step { from: 0, to: 1, length: 1.0 }
  expect chain_of([first, first]) fails :not_connected(2)
  expect chain_of([first, Step { from: 2, to: 1, length: 1.0 }]) fails :toward_root(1)
  expect chain_of([first, Step { from: 1, to: 3, length: 1.0 }]) fails :no_such_node(3)
  expect Chain.from_shape(Shape { steps: [first], closures: [(0, 2)] }) fails :no_such_node(2)
}

expect chain_of([]).points == [vec3(0.0, 0.0, 0.0)]
expect chain_of([Step { from: 0, to: 1, length: 1e301 }]) fails :out_of_range(1)
expect Chain.from_shape(Shape { steps: [], side: vec3(-2.0, 0.0, 0.0) }) fails :bad_directions

test "a point that's out of range by less than the tolerance is put on the edge" {
  first = Step { from: 0, to: 1, length: 1e300 + 6e291 }
  expect chain_of([first]).points[1] == vec3(1e300, 0.0, 0.0)
  expect chain_of([first, Step { from: 1, to: 2, length: 6e291 }]) fails :out_of_range(2)
}
