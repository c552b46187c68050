// Cuts a row of points into straight runs. A corner is a position in that row.

import ./frame { Vector }
import ./segment { Chord }
import ./straights { is_exact_straight, noise_marks, straight_marks }

// Returns corners that include both ends, with straight runs between them and none to spare. It
// starts from the real bends, and only ever drops corners.
pub fn corners_of(points: [Vector], tolerance: F64) -> List<Int> {
  proved require points.size >= 2
  claim are_runs(points, result, tolerance) and has_none_spare(points, result, tolerance)
  claim has_none_partway(points, result, tolerance)

  if is_straight(points, 0, points.size - 1, tolerance) { return [0, points.size - 1] }

  // A run can be straight though a part of it isn't, so dropping one corner can make another spare.
  // The passes go each way in turn, or a run that can grow backward would gain one corner a pass.
  var corners = real_bends(points, tolerance), way = Way.forward
  loop {
    invariant way.has_runs(points, corners, tolerance)
    invariant has_none_partway(points, corners, tolerance)
    decreases corners.size

    fewer = thinned(points, corners, way, tolerance)
    if fewer.size == corners.size { break }
    corners = fewer.reversed()
    way = if way is :forward { :backward } else { :forward }
  }

  if way is :forward { corners } else { corners.reversed() }
}

// Returns the ends, and the points where the wire bends by more than noise would make it.
fn real_bends(points: [Vector], tolerance: F64) -> List<Int> {
  proved require points.size >= 2
  claim are_runs(points, result, tolerance) and has_none_partway(points, result, tolerance)

  all = List.filled_by(points.size, at => at)
  bends = without_marked(points, all, straight_marks(points), tolerance)
  prove has_none_partway(points, bends, tolerance)
  noise = noise_marks(bends.map(at => points[at]), tolerance)
  without_marked(points, bends, noise, tolerance)
}

// Drops each stretch of marked inner corners, unless the run that's left wouldn't be straight.
fn without_marked(points: [Vector], corners: [Int], marks: [Bool], tolerance: F64) -> List<Int> {
  proved require are_runs(points, corners, tolerance) and marks.size == corners.size
  claim are_runs(points, result, tolerance)
  claim every corner in result { may_keep(points, corners, marks, corner, tolerance) }

  var kept: List<Int> = [0], start = 0
  for end in 1..corners.size {
    invariant 0 <= start < end and lead_to(points, kept, corners[start], tolerance)
    invariant every corner in kept { may_keep(points, corners, marks, corner, tolerance) }
    invariant (start == 0 or start == corners.size - 1 or not marks[start])
      and every i in start + 1..end { marks[i] and i < corners.size - 1 }

    if marks[end] and end < corners.size - 1 { continue }
    proof corners_are_in_order(points, corners, Way.forward, start, end, tolerance)
    if end > start + 1 and not is_straight(points, corners[start], corners[end], tolerance) {
      for i in start + 1..end {
        invariant lead_to(points, kept, corners[i - 1], tolerance)
        invariant every corner in kept { may_keep(points, corners, marks, corner, tolerance) }

        kept.push(corners[i])
      }
    }

    kept.push(corners[end])
    start = end
  }

  kept
}

// The order that some corners are listed in.
type Way = forward | backward

// Puts two corners in the order of the points.
fn Way.sorted(self, first: Int, second: Int) -> (Int, Int) {
  if self is :forward { (first, second) } else { (second, first) }
}

// Joins runs, in the order that they're listed. It drops a corner unless none is spare.
fn thinned(points: [Vector], corners: [Int], way: Way, tolerance: F64) -> List<Int> {
  proved require way.has_runs(points, corners, tolerance)
  claim way.has_runs(points, result, tolerance) and result.size <= corners.size
  claim every corner in result { corners.has(corner) }
  claim if result.size == corners.size {
    every i in 2..corners.size {
      not way.has_run(points, corners[i - 2], corners[i], tolerance)
    }
  }

  var kept: List<Int> = [corners[0]], at = 0
  while at < corners.size - 1 {
    invariant kept[0] == corners[0] and kept[kept.size - 1] == corners[at]
    invariant every i in 1..kept.size { way.has_run(points, kept[i - 1], kept[i], tolerance) }
    invariant if kept.size == at + 1 {
      every i in 2..min(at + 2, corners.size) {
        not way.has_run(points, corners[i - 2], corners[i], tolerance)
      }
    }

    at = end_of_run(points, corners, way, at, tolerance)
    kept.push(corners[at])
  }

  kept
}

// Finds a later corner that a run from `corners[start]` can reach, though it can't reach the next.
// Each try takes time in proportion to its length, so this doubles the run and then halves the gap.
fn end_of_run(points: [Vector], corners: [Int], way: Way, start: Int, tolerance: F64) -> Int {
  proved require way.has_runs(points, corners, tolerance) and 0 <= start < corners.size - 1
  claim start < result < corners.size
    and way.has_run(points, corners[start], corners[result], tolerance)
  claim result == corners.size - 1
    or not way.has_run(points, corners[start], corners[result + 1], tolerance)

  var reached = start + 1, missed = corners.size
  while reached + 1 < missed {
    invariant start < reached < missed <= corners.size

    // The run is straight as far as `reached`, and isn't as far as `missed`.
    invariant way.has_run(points, corners[start], corners[reached], tolerance)
      and (missed == corners.size
        or not way.has_run(points, corners[start], corners[missed], tolerance))
    decreases missed - reached

    next = reached + min(reached - start, (missed - reached) / 2)
    (from, to) = way.sorted(corners[start], corners[next])
    proof corners_are_in_order(points, corners, way, start, next, tolerance)
    if is_straight(points, from, to, tolerance) { reached = next } else { missed = next }
  }

  reached
}

// The two corners needn't be tried. A point that's near the chord is no more than the tolerance
// behind the first, or ahead of the second.
fn is_straight(points: [Vector], from: Int, to: Int, tolerance: F64) -> Bool {
  proved require 0 <= from < to < points.size
  claim result == is_run(points, from, to, tolerance)

  chord = Chord.new(points[from], points[to])
  var farthest = -F64.infinity()
  for at in from + 1..to {
    invariant are_on_course(points, from + 1, at, chord, tolerance)
    invariant not farthest.is_nan()
    invariant every earlier in from + 1..at { not chord.along(points[earlier]) > farthest }
    invariant farthest == -F64.infinity()
      or any earlier in from + 1..at { identical(chord.along(points[earlier]), farthest) }

    along = chord.along(points[at])
    if not chord.distance_to(points[at]) <= tolerance or farthest > along + tolerance {
      return false
    }

    if along > farthest { farthest = along }
  }

  true
}

// The claims are written in terms of these definitions, which are never compiled.

// Whether the points between two corners make a straight run.
pub spec fn is_run(points: [Vector], from: Int, to: Int, tolerance: F64) -> Bool {
  0 <= from < to < points.size
    and are_on_course(points, from + 1, to, Chord.new(points[from], points[to]), tolerance)
}

// Whether each point from `first` up to `end` is within the tolerance of a chord, and none falls
// back along it by more than that from an earlier one.
spec fn are_on_course(
  points: [Vector],
  first: Int,
  end: Int,
  chord: Chord,
  tolerance: F64,
) -> Bool {
  0 <= first <= end <= points.size and every at in first..end {
    chord.distance_to(points[at]) <= tolerance and every earlier in first..at {
      not chord.along(points[earlier]) > chord.along(points[at]) + tolerance
    }
  }
}

// Whether corners lead from the first point to the last, by straight runs.
pub spec fn are_runs(points: [Vector], corners: [Int], tolerance: F64) -> Bool {
  corners.size >= 2 and lead_to(points, corners, points.size - 1, tolerance)
}

// Whether they lead that way as far as `end`.
spec fn lead_to(points: [Vector], corners: [Int], end: Int, tolerance: F64) -> Bool {
  corners.size >= 1
    and corners[0] == 0
    and corners[corners.size - 1] == end
    and every i in 1..corners.size { is_run(points, corners[i - 1], corners[i], tolerance) }
}

pub spec fn has_none_spare(points: [Vector], corners: [Int], tolerance: F64) -> Bool {
  every i in 2..corners.size { not is_run(points, corners[i - 2], corners[i], tolerance) }
}

// Whether no corner is partway along an exact straight that counts as a run.
pub spec fn has_none_partway(points: [Vector], corners: [Int], tolerance: F64) -> Bool {
  every corner in corners { not is_partway(points, corner, tolerance) }
}

spec fn is_partway(points: [Vector], at: Int, tolerance: F64) -> Bool {
  any from: Int, to: Int {
    from < at < to and is_exact_straight(points, from, to) and is_run(points, from, to, tolerance)
  }
}

// Whether a point is one of some corners, and isn't in a stretch of marked ones that makes a run.
spec fn may_keep(points: [Vector], corners: [Int], marks: [Bool], at: Int, tolerance: F64) -> Bool {
  marks.size == corners.size and any i in 0..corners.size {
    corners[i] == at and every from in 0..i {
      every to in i + 1..corners.size {
        marks[from]
          or marks[to]
          or (any between in from + 1..to { not marks[between] })
          or not is_run(points, corners[from], corners[to], tolerance)
      }
    }
  }
}

spec fn Way.has_run(self, points: [Vector], first: Int, second: Int, tolerance: F64) -> Bool {
  (from, to) = @sorted(first, second)
  is_run(points, from, to, tolerance)
}

// Like `are_runs`, for corners that are listed this way.
spec fn Way.has_runs(self, points: [Vector], corners: [Int], tolerance: F64) -> Bool {
  corners.size >= 2
    and @sorted(corners[0], corners[corners.size - 1]) == (0, points.size - 1)
    and every i in 1..corners.size { @has_run(points, corners[i - 1], corners[i], tolerance) }
}

proof fn corners_are_in_order(
  points: [Vector],
  corners: [Int],
  way: Way,
  i: Int,
  j: Int,
  tolerance: F64,
) {
  require way.has_runs(points, corners, tolerance), 0 <= i < j < corners.size
  decreases j
  claim {
    (from, to) = way.sorted(corners[i], corners[j])
    0 <= from < to < points.size
  }

  if i < j - 1 {
    corners_are_in_order(points, corners, way, i, j - 1, tolerance)
  }
}
