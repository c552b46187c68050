// The angles that `from_points` measures, against those that the points themselves show.

import chains { Chain }
import math { pi }
import vectors { vec3 }
import ./helpers { in_a_row }

test "a bond angle at the root is pi minus the bend" {
  bond_angle = 104.5.to_radians()
  hydrogen = vec3(bond_angle.cos(), bond_angle.sin(), 0.0)
  water = Chain.from_points([vec3(0.0, 0.0, 0.0), vec3(1.0, 0.0, 0.0), hydrogen], [(0, 1), (0, 2)])
  expect water.step(2) is some(step) and step.bend.is_near(pi - bond_angle, 1e-15)
}

test "a U has a twist of 0, whichever node is the root" {
  points = [vec3(0.0, 1.0, 0.0), vec3(0.0, 0.0, 0.0), vec3(1.0, 0.0, 0.0), vec3(1.0, 1.0, 0.0)]
  steps = Chain.from_points(points, in_a_row(4), each(0..4)).shape().steps
  expect steps[2].twist.abs() <= 1e-15
}
