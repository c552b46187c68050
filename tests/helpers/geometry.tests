// Plain geometry, for the tests to compare with. Nothing here uses the package's own arithmetic.

import chains { Point }

// Squares wouldn't fit a float at the extreme scales.
pub fn length_of(vector: Point) -> F64 { vector.x.hypot(vector.y).hypot(vector.z) }

pub fn are_near(actual: [Point], expected: [Point], tolerance: F64 = 1e-12) -> Bool {
  actual.size == expected.size
    and List
      .filled_by(actual.size, i => (actual[i] - expected[i]).length())
      .all(gap => gap <= tolerance)
}

// Rodrigues' formula.
pub fn rotated(point: Point, center: Point, axis: Point, angle: F64) -> Point {
  arm = point - center
  center
    + arm * angle.cos()
    + axis.cross(arm) * angle.sin()
    + axis * axis.dot(arm) * (1.0 - angle.cos())
}

// The textbook angle at `b`.
pub fn bond_angle(a: Point, b: Point, c: Point) -> F64 {
  (a - b).cross(c - b).length().atan2((a - b).dot(c - b))
}

// The textbook angle about the line from `b` to `c`.
pub fn dihedral_angle(a: Point, b: Point, c: Point, d: Point) -> F64 {
  (first, second) = ((b - a).cross(c - b), (c - b).cross(d - c))
  ((c - b).length() * (b - a).dot(second)).atan2(first.dot(second))
}

// Whether two angles are the same turn, to within a tolerance.
pub fn is_same_turn(a: F64, b: F64, tolerance: F64) -> Bool {
  ((a - b) / 2.0).sin().abs() <= tolerance / 2.0
}
