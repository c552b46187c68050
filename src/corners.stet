// Cuts a row of points into straight runs. A corner is a position in that row.
//
// A wire that's one run from end to end has no inner corner. Any other starts with a corner at
// every point, and goes through these stages. Each only drops corners, and leaves straight runs.
//
// 1. Drop the points that are partway along an exact straight. Joining alone would carry a run on
//    past its bend as far as the tolerance allows, and put the corner there.
// 2. Drop the points that only noise sets apart from a straight, or the same would happen to a
//    wire with rounded coordinates. What's left is the real bends.
// 3. Join neighboring runs wherever they make one straight run, so that no corner is spare. This
//    has a budget, since a few wires would make it take quadratic time.
// 4. If the budget runs out, go back to the real bends, find the long runs by halving, and join
//    those. That's only the fallback, since it gives a noisy wire more corners than stage 3 does.

import ./segment { Chord }
import ./straights { is_exact_straight, noise_marks, straight_marks }
import ./vector { Vector }

// The budget for joining runs, for each point. Finding a run of a million points takes about 30.
const tries_per_point = 40

// Returns corners that include both ends, with straight runs between them and none to spare.
pub fn corners_of(points: [Vector], tolerance: F64) -> List<Int> {
  proved require points.size >= 2
  claim are_runs(points, result, tolerance) and has_none_spare(points, result, tolerance)
  claim has_none_partway(points, result, tolerance)

  if is_straight(points, 0, points.size - 1, tolerance) { return [0, points.size - 1] }

  bends = real_bends(points, tolerance)
  budget = tries_per_point * points.size
  if joined(points, bends, tolerance, budget) is some(corners) { return corners }
  halved_and_joined(points, bends, tolerance)
}

// Returns the ends, and the points where the wire bends by more than noise would make it.
fn real_bends(points: [Vector], tolerance: F64) -> List<Int> {
  proved require points.size >= 2
  claim are_runs(points, result, tolerance) and has_none_partway(points, result, tolerance)

  all = List.filled_by(points.size, at => at)
  bends = without_marked(points, all, straight_marks(points), tolerance)
  prove has_none_partway(points, bends, tolerance)
  noise = noise_marks(bends.map(at => points[at]), tolerance)
  without_marked(points, bends, noise, tolerance)
}

// Drops each stretch of marked inner corners, unless the run that's left wouldn't be straight.
fn without_marked(points: [Vector], corners: [Int], marks: [Bool], tolerance: F64) -> List<Int> {
  proved require are_runs(points, corners, tolerance) and marks.size == corners.size
  claim are_runs(points, result, tolerance)
  claim every corner in result { survives_marks(points, corners, marks, corner, tolerance) }

  var kept: List<Int> = [0], start = 0
  for end in 1..corners.size {
    invariant 0 <= start < end and lead_to(points, kept, corners[start], tolerance)
    invariant every corner in kept { survives_marks(points, corners, marks, corner, tolerance) }
    invariant (start == 0 or start == corners.size - 1 or not marks[start])
      and every i in start + 1..end { marks[i] and i < corners.size - 1 }

    if marks[end] and end < corners.size - 1 { continue }
    proof corners_are_in_order(points, corners, Direction.forward, start, end, tolerance)
    if end > start + 1 and not is_straight(points, corners[start], corners[end], tolerance) {
      for i in start + 1..end {
        invariant lead_to(points, kept, corners[i - 1], tolerance)
        invariant every corner in kept { survives_marks(points, corners, marks, corner, tolerance) }

        kept.push(corners[i])
      }
    }

    kept.push(corners[end])
    start = end
  }

  kept
}

// Joins runs until no corner is spare. A run can be straight though a part of it isn't, so growing
// at one end can let it grow at the other. If that goes on a corner or two at a time, it takes
// quadratic time. So the points of each run that's tried come out of a budget, and this gives up
// when that's spent.
fn joined(points: [Vector], corners: [Int], tolerance: F64, budget: Size?) -> List<Int>? {
  proved require are_runs(points, corners, tolerance)
  claim if result is some(kept) {
    are_runs(points, kept, tolerance)
      and has_none_spare(points, kept, tolerance)
      and every corner in kept { corners.has(corner) }
  } else {
    budget is not none
  }

  // The corners are in two stacks, whose tops are the ends of the run that's growing.
  var behind: List<Int> = [0], ahead = corners[1..].reversed(), left = budget
  while ahead.size > 0 {
    invariant behind.size > 0 and behind[0] == 0 and (left is none) == (budget is none)

    // Straight runs lead from each corner to the next, and those behind have none to spare.
    invariant Direction.forward.has_runs(points, behind, tolerance)
      and Direction.backward.has_runs(points, ahead, tolerance)
      and has_none_spare(points, behind, tolerance)
    invariant if ahead.size > 0 {
      ahead[0] == points.size - 1
        and is_run(points, behind[behind.size - 1], ahead[ahead.size - 1], tolerance)
    } else {
      behind.size >= 2 and behind[behind.size - 1] == points.size - 1
    }

    invariant (every corner in behind { corners.has(corner) })
      and every corner in ahead { corners.has(corner) }
    decreases (ahead.size, behind.size)

    if left == 0 { return none }
    from = behind[behind.size - 1]
    ahead.truncate(1 + farthest_in_reach(points, ahead, :backward, from, tolerance, edit left))
    to = ahead[ahead.size - 1]
    behind.truncate(1 + farthest_in_reach(points, behind, :forward, to, tolerance, edit left))
    if behind[behind.size - 1] == from {
      ahead.truncate(ahead.size - 1)
      behind.push(to)
    }
  }

  behind
}

// The order that a stack of corners is in, from its bottom to its top.
type Direction = forward | backward

// Puts two corners in the order of the points.
fn Direction.sorted(self, first: Int, second: Int) -> (Int, Int) {
  if self is :forward { (first, second) } else { (second, first) }
}

// Finds a place in a stack that a run from `end` can reach, though it can't reach the one below.
// Each try takes time in proportion to its length, so this doubles the run and then halves the gap.
fn farthest_in_reach(
  points: [Vector],
  stack: [Int],
  direction: Direction,
  end: Int,
  tolerance: F64,
  edit budget: Size?,
) -> Int {
  proved require stack.size > 0
    and direction.has_runs(points, stack, tolerance)
    and direction.has_run(points, stack[stack.size - 1], end, tolerance)
  claim 0 <= result < stack.size and direction.has_run(points, stack[result], end, tolerance)
  claim result == 0 or not direction.has_run(points, stack[result - 1], end, tolerance)
  claim (budget is none) == (old budget is none)

  var reached = stack.size - 1, missed = -1
  while missed + 1 < reached {
    // The run is straight as far as `reached`, and isn't as far as `missed`.
    invariant direction.has_run(points, stack[reached], end, tolerance)
      and (missed == -1 or not direction.has_run(points, stack[missed], end, tolerance))
    decreases reached - missed

    next = reached - min(stack.size - reached, (reached - missed) / 2)
    (from, to) = direction.sorted(stack[next], end)
    proof corners_are_in_order(points, stack, direction, next, stack.size - 1, tolerance)
    if budget is some(left) { budget = max(left - (to - from), 0) }
    if is_straight(points, from, to, tolerance) { reached = next } else { missed = next }
  }

  reached
}

// The fallback. Halving has already found the long runs, so joining is given no budget.
fn halved_and_joined(points: [Vector], corners: [Int], tolerance: F64) -> List<Int> {
  proved require are_runs(points, corners, tolerance)
  claim are_runs(points, result, tolerance) and has_none_spare(points, result, tolerance)
  claim every corner in result { corners.has(corner) }

  long_runs = halved(points, corners, tolerance)
  joined(points, long_runs, tolerance, budget: none)
    else panic("joining only gives up if it has a budget")
}

// Cuts the wire in two, and then each part that isn't straight, at the corner in its middle half
// that's farthest from its chord. That finds long runs at once, without growing them.
fn halved(points: [Vector], corners: [Int], tolerance: F64) -> List<Int> {
  proved require are_runs(points, corners, tolerance)
  claim are_runs(points, result, tolerance) and every corner in result { corners.has(corner) }

  // Each part that's left starts where the one before it ends, and the first is on top.
  var kept: List<Int> = [0], start = 0, ends: List<Int> = [corners.size - 1]
  while ends.last() is some(end) {
    invariant 0 <= start < corners.size and lead_to(points, kept, corners[start], tolerance)
    invariant (ends.first() else start) == corners.size - 1 and every j, later in ends {
      start < later < corners.size and every i in 0..j { ends[i] > later }
    }

    decreases (corners.size - start, ends.last() else 0)

    proof corners_are_in_order(points, corners, Direction.forward, start, end, tolerance)
    if end == start + 1 or is_straight(points, corners[start], corners[end], tolerance) {
      kept.push(corners[end])
      ends.truncate(ends.size - 1)
      start = end
    } else {
      chord = Chord.new(points[corners[start]], points[corners[end]])
      (first, last) = (start + 1 + (end - start) / 4, end - 1 - (end - start) / 4)
      farthest = corners[first..last + 1].find_max_by(corner => chord.distance_to(points[corner]))
      ends.push(first + (farthest else panic("a part's middle half has a corner")))
    }
  }

  kept
}

// The two corners needn't be tried. A point that's near the chord is no more than the tolerance
// behind the first, or ahead of the second.
fn is_straight(points: [Vector], from: Int, to: Int, tolerance: F64) -> Bool {
  proved require 0 <= from < to < points.size
  claim result == is_run(points, from, to, tolerance)

  chord = Chord.new(points[from], points[to])
  var farthest = -F64.infinity()
  for at in from + 1..to {
    invariant are_on_course(points, from + 1, at, chord, tolerance)
    invariant not farthest.is_nan()
    invariant every earlier in from + 1..at { not chord.along(points[earlier]) > farthest }
    invariant farthest == -F64.infinity()
      or any earlier in from + 1..at { identical(chord.along(points[earlier]), farthest) }

    along = chord.along(points[at])
    if not chord.distance_to(points[at]) <= tolerance or farthest > along + tolerance {
      return false
    }

    if along > farthest { farthest = along }
  }

  true
}

// The claims are written in terms of these definitions, which are never compiled.

// Whether the points between two corners make a straight run.
pub spec fn is_run(points: [Vector], from: Int, to: Int, tolerance: F64) -> Bool {
  0 <= from < to < points.size
    and are_on_course(points, from + 1, to, Chord.new(points[from], points[to]), tolerance)
}

// Whether each point from `first` up to `end` is within the tolerance of a chord, and none falls
// back along it by more than that from an earlier one.
spec fn are_on_course(
  points: [Vector],
  first: Int,
  end: Int,
  chord: Chord,
  tolerance: F64,
) -> Bool {
  0 <= first <= end <= points.size and every at in first..end {
    chord.distance_to(points[at]) <= tolerance and every earlier in first..at {
      not chord.along(points[earlier]) > chord.along(points[at]) + tolerance
    }
  }
}

// Whether corners lead from the first point to the last, by straight runs.
pub spec fn are_runs(points: [Vector], corners: [Int], tolerance: F64) -> Bool {
  corners.size >= 2 and lead_to(points, corners, points.size - 1, tolerance)
}

// Whether they lead that way as far as `end`.
spec fn lead_to(points: [Vector], corners: [Int], end: Int, tolerance: F64) -> Bool {
  corners.size >= 1
    and corners[0] == 0
    and corners[corners.size - 1] == end
    and every i in 1..corners.size { is_run(points, corners[i - 1], corners[i], tolerance) }
}

pub spec fn has_none_spare(points: [Vector], corners: [Int], tolerance: F64) -> Bool {
  every i in 2..corners.size { not is_run(points, corners[i - 2], corners[i], tolerance) }
}

// Whether no corner is partway along an exact straight that counts as a run.
pub spec fn has_none_partway(points: [Vector], corners: [Int], tolerance: F64) -> Bool {
  every corner in corners { not is_partway(points, corner, tolerance) }
}

spec fn is_partway(points: [Vector], at: Int, tolerance: F64) -> Bool {
  any from: Int, to: Int {
    from < at < to and is_exact_straight(points, from, to) and is_run(points, from, to, tolerance)
  }
}

// Whether a point is at one of some corners that `without_marked` doesn't have to drop.
spec fn survives_marks(
  points: [Vector],
  corners: [Int],
  marks: [Bool],
  at: Int,
  tolerance: F64,
) -> Bool {
  marks.size == corners.size and any i in 0..corners.size {
    corners[i] == at and not is_in_marked_run(points, corners, marks, i, tolerance)
  }
}

// Whether `corners[i]` is in a stretch of marked corners, and dropping them all would leave a run.
spec fn is_in_marked_run(
  points: [Vector],
  corners: [Int],
  marks: [Bool],
  i: Int,
  tolerance: F64,
) -> Bool {
  require marks.size == corners.size, 0 <= i < corners.size

  any from in 0..i {
    any to in i + 1..corners.size {
      is_marked_just_between(marks, from, to)
        and is_run(points, corners[from], corners[to], tolerance)
    }
  }
}

spec fn is_marked_just_between(marks: [Bool], from: Int, to: Int) -> Bool {
  require 0 <= from < to < marks.size

  not marks[from] and not marks[to] and every between in from + 1..to { marks[between] }
}

spec fn Direction.has_run(self, points: [Vector], first: Int, second: Int, tolerance: F64) -> Bool {
  (from, to) = @sorted(first, second)
  is_run(points, from, to, tolerance)
}

// Whether straight runs lead from each corner to the next, when they're listed in this direction.
spec fn Direction.has_runs(self, points: [Vector], corners: [Int], tolerance: F64) -> Bool {
  every i in 1..corners.size { @has_run(points, corners[i - 1], corners[i], tolerance) }
}

proof fn corners_are_in_order(
  points: [Vector],
  corners: [Int],
  direction: Direction,
  i: Int,
  j: Int,
  tolerance: F64,
) {
  require direction.has_runs(points, corners, tolerance), 0 <= i < j < corners.size
  decreases j
  claim {
    (from, to) = direction.sorted(corners[i], corners[j])
    0 <= from < to < points.size
  }

  if i < j - 1 {
    corners_are_in_order(points, corners, direction, i, j - 1, tolerance)
  }
}
