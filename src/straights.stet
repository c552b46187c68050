// Finds the points of a wire where it doesn't really bend: those partway along an exact straight,
// and those that only noise sets apart from one.

import vectors { vec3 }
import ./segment { Chord }
import ./vector { Vector, direction_of, length_of, straight_within }

// These shares decide which points are only noise, by how far each is off the chord between its
// neighbors. That can be twice the wire's noise, since the chord's ends are off too. They're
// compromises, and not exact limits: larger shares would drop points that make good corners, and
// smaller ones would call for a coarser tolerance. README.md's advice on tolerances follows from
// them, so change it if you change one.

// A point that's off by more than this share of the tolerance may be a slight bend, and is left for
// joining to judge. So the tolerance has to be 2 * 4 times the noise: the README's "ten times".
const maybe_noise = 1.0 / 4.0

// Up to there, it also has to be off by no more than this share of its straight's length. In a very
// noisy wire, the few points of a short stretch are often in line by chance, and one of them may
// make the best corner. So a straight has to be 2 * 256 times the noise: the README's "500 times".
const noise_per_length = 1.0 / 256.0

// Within this share of the tolerance, a point is noise however short its straight is. That takes a
// tolerance of 2 * 64 times the noise: the README's "130 times".
const surely_noise = 1.0 / 64.0

// Says for each point whether the wire goes straight on through it. Where a bend's point is
// repeated, the wire turns at the last copy.
pub fn straight_marks(points: [Vector]) -> List<Bool> {
  claim result.size == points.size
    and every at, is_marked in result { is_marked == goes_straight_at(points, at) }

  var marks = List<Bool>(), heading = vec3(0.0, 0.0, 0.0)
  for at, point in points {
    invariant marks.size == at and identical(heading, heading_at(points, at - 1))
    invariant every i, is_marked in marks { is_marked == goes_straight_at(points, i) }

    if at > 0 and point != points[at - 1] { heading = point - points[at - 1] }
    marks.push(0 < at < points.size - 1 and runs_straight_on(heading, points[at + 1] - point))
  }

  marks
}

// Whether a link runs straight on from an earlier one, given their offsets. One that has no length
// has no direction to differ by.
fn runs_straight_on(earlier: Vector, later: Vector) -> Bool {
  before = direction_of(earlier) else return true
  after = direction_of(later) else return true
  before.dot(after) > 0.0 and before.cross(after).length() <= straight_within
}

// Says for each point whether it's only noise along a straight.
pub fn noise_marks(points: [Vector], tolerance: F64) -> List<Bool> {
  proved require points.size >= 2
  claim result.size == points.size

  distances = dropped_distances(points, tolerance * maybe_noise)
  var marks = List.filled(points.size, false), from = 0
  for to, distance in distances {
    if distance is not none { continue }
    limit = max(tolerance * surely_noise, length_of(points[to] - points[from]) * noise_per_length)
    for at in from + 1..to { marks[at] = distances[at] is some(off) and off <= limit }
    from = to
  }

  marks
}

// Drops inner points one at a time, and returns how far each was off the chord between the two
// beside it, or none for one that's kept. A point is only dropped if that's within the limit, and
// no farther than those two are off theirs. So the noise along a straight goes first, and leaves
// the bends at its ends.
fn dropped_distances(points: [Vector], limit: F64) -> List<F64?> {
  proved require points.size >= 2
  claim result.size == points.size

  var distances = List<F64?>.filled(points.size, none)

  // The points that are left are in two stacks, whose tops are neighbors.
  var behind: List<Int> = [0], ahead = List.filled_by(points.size - 1, i => points.size - 1 - i)
  while ahead.size >= 2 {
    invariant (every at in behind { 0 <= at < points.size })
      and every at in ahead { 0 <= at < points.size }
    decreases (behind.size + ahead.size, ahead.size)

    (here, next) = (ahead[ahead.size - 1], ahead[ahead.size - 2])
    ahead.truncate(ahead.size - 1)
    off = off_chord(points[behind[behind.size - 1]], points[here], points[next])
    if off <= limit
        and (ahead.size == 1
          or off <= off_chord(points[here], points[next], points[ahead[ahead.size - 2]])) {
      distances[here] = off

      // Dropping it changes how the two points before it compare with their neighbors.
      for _ in 0..2 {
        if behind.size > 1 and behind.pop() is some(at) { ahead.push(at) }
      }
    } else {
      behind.push(here)
    }
  }

  distances
}

fn off_chord(before: Vector, point: Vector, after: Vector) -> F64 {
  Chord.new(before, after).distance_to(point)
}

// The claims are written in terms of these definitions, which are never compiled.

// Whether the links between two points run straight on, and those on either side don't.
pub spec fn is_exact_straight(points: [Vector], from: Int, to: Int) -> Bool {
  not goes_straight_at(points, from)
    and not goes_straight_at(points, to)
    and every at in from + 1..to { goes_straight_at(points, at) }
}

pub spec fn goes_straight_at(points: [Vector], at: Int) -> Bool {
  0 < at < points.size - 1 and runs_straight_on(heading_at(points, at), points[at + 1] - points[at])
}

// The offset of the last link up to a point that has any length.
spec fn heading_at(points: [Vector], at: Int) -> Vector {
  if not 0 < at < points.size { return vec3(0.0, 0.0, 0.0) }
  if points[at] == points[at - 1] {
    heading_at(points, at - 1)
  } else {
    points[at] - points[at - 1]
  }
}
