// Fixed and drawn wires, and checks of their tables. The slow, plain check of their corners uses
// none of the package's arithmetic.

import chains { BendTable, Chain, Point }
import random
import vectors { vec3 }
import ./rows { chain_through, in_a_row }
import ./samples { any_vector }

// Two right angles, with a run between them that's only nearly straight.
pub const wire_w: List<Point> = [
  vec3(0.0, 40.0, 0.0),
  vec3(0.0, 0.0, 0.0),
  vec3(20.0, 0.0, 0.004),
  vec3(40.0, -0.003, 0.0),
  vec3(60.0, 0.0, 0.0),
  vec3(60.0, 0.0, 30.0),
]

// A chain through `wire_w`, with a branch from each of nodes 4, 2 and 5.
pub fn branched_w() -> Chain {
  tips = [vec3(70.0, 0.0, 10.0), vec3(20.0, 0.0, -10.0), vec3(-10.0, 0.0, 30.0)]
  Chain.from_points(wire_w + tips, in_a_row(6) + [(6, 4), (7, 2), (8, 5)])
}

// The table from the first of some points to the last.
pub fn table_of(points: [Point], tolerance: F64 = 0.01, radius: F64 = 5.0) -> BendTable {
  chain_through(points).bend_table(0, points.size - 1, tolerance, radius)
}

pub fn flat(points: [(F64, F64)]) -> List<Point> { points.map(((x, y)) => vec3(x, y, 0.0)) }

pub fn on_axis(xs: [F64]) -> List<Point> { xs.map(x => vec3(x, 0.0, 0.0)) }

// Follows straight legs from each bend to the next, with a node about every `spacing`.
pub fn sampled(bends: [Point], spacing: F64) -> List<Point> {
  var points: List<Point> = [bends[0]]
  for i in 1..bends.size {
    leg = bends[i] - bends[i - 1]
    count = (leg.length() / spacing).round().to_int() else panic("a leg has a finite length")
    for k in 1..count { points.push(bends[i - 1] + leg * (F64(k) / F64(count))) }
    points.push(bends[i])
  }

  points
}

// Makes a wire of a few legs, with nodes that are off their legs by up to about the tolerance, so
// that many runs are only just straight. Some nodes repeat a point, or are closer together than the
// tolerance, and some legs are curved.
pub fn any_wire(edit rng: random.Rng, tolerance: F64) -> List<Point> {
  var on_leg = any_vector(edit rng)
  var points: List<Point> = [on_leg]
  for _ in 0..rng.between(1, 6) {
    var stride = any_vector(edit rng) * [1.0, 1.0, 0.1, tolerance / 2.0][rng.below(4)]
    noise = tolerance * [0.0, 0.05, 0.3, 0.6][rng.below(4)]
    curve = any_vector(edit rng) * if rng.chance(0.2) { tolerance / 10.0 } else { 0.0 }
    for _ in 0..rng.between(1, 16) {
      stride += curve
      on_leg += stride
      points.push(on_leg + any_vector(edit rng) * noise)
      if rng.chance(0.05) { points.push(points[points.size - 1]) }
    }
  }

  points
}

// Returns the least tolerance at which these points would be one straight run.
pub fn crookedness(run: [Point]) -> F64 {
  (start, offset) = (run[0], run[run.size - 1] - run[0])
  direction = offset.normalize() else vec3(0.0, 0.0, 0.0)
  var worst = 0.0
  for at, point in run {
    nearest = start + direction * (point - start).dot(direction).clamp(0.0, offset.length())
    worst = max(worst, (point - nearest).length())
    for earlier in run[..at] { worst = max(worst, (earlier - point).dot(direction)) }
  }

  worst
}

// The margin is for rounding, which differs from the package's.
pub fn expect_corners(points: [Point], corners: [Int], tolerance: F64) {
  expect corners.first() == 0 and corners.last() == points.size - 1
  for i in 1..corners.size {
    expect corners[i - 1] < corners[i]
    expect crookedness(points[corners[i - 1]..corners[i] + 1]) <= tolerance + 1e-12
  }

  for i in 2..corners.size {
    expect crookedness(points[corners[i - 2]..corners[i] + 1]) > tolerance - 1e-12
  }
}

// Each row is a node, a straight, a rotation and an angle.
pub fn expect_rows(measured: BendTable, rows: [(Int, F64, F64, F64)], last_straight: F64) {
  expect measured.bends.size == rows.size and measured.last_straight.is_near(last_straight, 1e-6)
  for i, (node, straight, rotation, angle) in rows {
    bend = measured.bends[i]
    expect bend.node == node and bend.straight.is_near(straight, 1e-6)
    expect bend.rotation.is_near(rotation, 1e-6) and bend.angle.is_near(angle, 1e-6)
  }
}
