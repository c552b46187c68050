// Lengths and directions of vectors, at any scale that a float can hold.

import vectors { vec3 }

pub type Vector = vectors.Vec3<F64>

// Two directions within this many radians of one line are measured as lying on it. Below that, a
// link's twist would only describe the rounding of its coordinates.
pub const straight_within = 1e-9

// Floats have few digits below 1e-308, so a tiny vector is scaled up, and its length is only
// rounded to those once. The scale is a power of two, which changes no digits.
pub fn length_of(vector: Vector) -> F64 {
  if vector.max_abs_component() >= 1e-300 { return vector.x.hypot(vector.y).hypot(vector.z) }
  scale = F64(1).ldexp(600)
  (vector * scale).length() / scale
}

// Returns none for a vector that's zero or isn't finite.
pub fn direction_of(vector: Vector) -> Vector? {
  size = vector.max_abs_component()
  if not vector.is_finite() or size == 0.0 { return none }

  // Scaling comes first, since the squares of very large or small numbers don't fit in a float.
  scaled = vec3(vector.x / size, vector.y / size, vector.z / size)
  scaled / scaled.length()
}
