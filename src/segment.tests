import random
import vectors { vec3 }
import ../tests/helpers/samples { any_vector }

type Coordinate = Int where -3 <= it <= 3

// Small whole numbers often make segments that are parallel, touch or have no length.
fn segment_of(ends: [Coordinate; 6], scale: F64 = 1.0) -> Segment {
  Segment {
    start: vec3(F64(ends[0]), F64(ends[1]), F64(ends[2])) * scale,
    end: vec3(F64(ends[3]), F64(ends[4]), F64(ends[5])) * scale,
  }
}

// Finds the least value of a convex function between 0 and 1.
fn least(f: fn(F64) -> F64) -> F64 {
  var low = 0.0, high = 1.0
  for _ in 0..90 {
    third = (high - low) / 3.0
    if f(low + third) < f(high - third) { high -= third } else { low += third }
  }

  f(low)
}

test "the distance is the least that a search finds" (
  first: [Coordinate; 6],
  second: [Coordinate; 6],
) {
  (a, b) = (segment_of(first), segment_of(second))
  searched = least(s => least(t => (a.start.mix(a.end, s) - b.start.mix(b.end, t)).length()))
  expect a.distance_to(b).is_near(searched, 1e-6)
}

test "segments that cross far from their ends are found at any scale" {
  scale = each(1e-300, 1.0, 1e299)
  (a, b) = (segment_of([-3, 0, 0, 3, 0, 0], scale), segment_of([0, -3, 1, 0, 3, 1], scale))
  expect (a.distance_to(b) / scale).is_near(1.0, 1e-15)
}

test "segments that cross at a very small angle are found to touch" {
  slope = each(1e-4, 1e-8, 1e-12)
  (along, across) = (vec3(0.3, 0.5, 0.7), vec3(0.5, -0.3, 0.0) * slope)
  a = Segment { start: -along, end: along }
  expect a.distance_to(Segment { start: -along - across, end: along + across }) <= 1e-15
}

test "the distance is right when one segment is far shorter, or they're nearly parallel" (
  seed: u32,
) {
  var rng = random.new(seed)
  a = Segment { start: any_vector(edit rng), end: any_vector(edit rng) }
  start = a.start.mix(a.end, rng.normal()) + small_vector(edit rng)
  along = if rng.chance(0.5) { rng.normal() } else { 0.0 }
  b = Segment { start, end: start + (a.end - a.start) * along + small_vector(edit rng) }

  searched = least(s => least(t => (a.start.mix(a.end, s) - b.start.mix(b.end, t)).length()))
  expect a.distance_to(b).is_near(searched, 1e-13) and b.distance_to(a).is_near(searched, 1e-13)
}

fn small_vector(edit rng: random.Rng) -> Vector { any_vector(edit rng) * 10.0.powi(-rng.below(17)) }
