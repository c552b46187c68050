import math { pi }
import vectors { vec3 }

const x_axis = vec3(1.0, 0.0, 0.0)
const y_axis = vec3(0.0, 1.0, 0.0)
const z_axis = vec3(0.0, 0.0, 1.0)
const level = Frame { heading: x_axis, side: y_axis }

fn is_near(a: Vector, b: Vector) -> Bool { (a - b).length() <= 1e-14 }

test "a twist of 0 bends to the side, and a positive twist is right-handed" {
  flat = level.after(Joint { length: 1.0, bend: pi / 2.0, twist: 0.0 })
  expect is_near(flat.heading, y_axis) and is_near(flat.side, -x_axis)

  raised = level.after(Joint { length: 1.0, bend: pi / 2.0, twist: pi / 2.0 })
  expect is_near(raised.heading, z_axis) and is_near(raised.side, -x_axis)
}

test "measuring a link gives back its length, bend and twist, at any scale" {
  joint = Joint {
    length: each(1e-300, 2.5, 1e300),
    bend: each(0.01, 1.0, 3.1),
    twist: each(-3.0, 0.5),
  }

  measured = level.measure(level.after(joint).heading * joint.length)
  expect (measured.length / joint.length).is_near(1.0, 1e-15)
  expect measured.bend.is_near(joint.bend, 1e-14) and measured.twist.is_near(joint.twist, 1e-14)
}

test "a link that runs on, doubles back or has no length hands the side on" {
  offset = each(vec3(2.0, 1e-12, -1e-12), vec3(-2.0, 0.0, 1e-12), vec3(0.0, 0.0, 0.0))
  expect is_near(level.after(level.measure(offset)).side, y_axis)
}

test "a frame stays square after many links" {
  var frame = level
  for _ in 0..10_000 {
    frame = frame.after(Joint { length: 1.0, bend: 1.1, twist: 0.7 })
  }

  expect frame.heading.length().is_near(1.0, 1e-15) and frame.side.length().is_near(1.0, 1e-15)
  expect frame.heading.dot(frame.side).abs() <= 1e-15
}

test "a frame is made from any two directions that aren't in line" {
  expect Frame.of(vec3(5.0, 0.0, 0.0), vec3(3.0, 1e-3, 0.0)) == level
  expect Frame.of(x_axis, each(-x_axis, vec3(0.0, 0.0, 0.0), vec3(0.0, F64.nan(), 0.0))) is none
}

expect wrapped(-pi) == -pi and wrapped(0.3) == 0.3 and wrapped(1.5 * pi).is_near(-0.5 * pi, 1e-15)
expect wrapped(1e300).abs() <= pi
