// The distance between two straight segments, and from many points to one.

import vectors { vec3 }
import extra/space/shapes { closest_point_on_segment }
import ./vector { Vector, length_of }

// The two ends may be the same point.
pub data Segment { start: Vector, end: Vector }

pub fn Segment.distance_to(self, other: Segment) -> F64 {
  (end, from, to) = (@end - @start, other.start - @start, other.end - @start)
  size = max(end.max_abs_component(), max(from.max_abs_component(), to.max_abs_component()))

  // Working in a unit near that size keeps products within a float's range. It's a power of two, so
  // dividing by it doesn't round.
  (_, exponent) = size.frexp()
  unit = F64(1).ldexp(exponent)
  unit
    * distance_from_origin(end.map(x => x / unit), from.map(x => x / unit), to.map(x => x / unit))
}

// The first segment runs from the origin to `end`. The nearest points are either where the two
// lines pass each other, or include one of the four ends.
fn distance_from_origin(end: Vector, from: Vector, to: Vector) -> F64 {
  origin = vec3(0.0, 0.0, 0.0)
  at_ends = min(
    min(point_distance(origin, from, to), point_distance(end, from, to)),
    min(point_distance(from, origin, end), point_distance(to, origin, end)),
  )

  // This is how far along the first segment the lines pass. It's NaN if they're parallel.
  normal = end.cross(to - from)
  along = from.cross(to - from).dot(normal) / normal.dot(normal)
  if 0.0 < along < 1.0 { min(at_ends, point_distance(end * along, from, to)) } else { at_ends }
}

fn point_distance(point: Vector, start: Vector, end: Vector) -> F64 {
  (closest_point_on_segment(point, start, end) - point).length()
}

// A segment that's ready to have many points measured against it. `aim` is its offset, scaled by a
// power of two to a length of about 1. That doesn't round, so a point that's exactly on the segment
// has a distance of exactly 0.
pub type Chord { start: Vector, end: Vector, length: F64, aim: Vector, aim_length: F64 }

pub fn Chord.new(start: Vector, end: Vector) -> Chord {
  (_, exponent) = (end - start).max_abs_component().frexp()
  unit = F64(1).ldexp(exponent)
  aim = (end - start).map(x => x / unit)
  Chord { start, end, length: aim.length() * unit, aim, aim_length: aim.length() }
}

// How far a point is ahead of the start. It's 0 if the chord has no length, and so no direction.
pub fn Chord.along(self, point: Vector) -> F64 {
  if @length == 0.0 { 0.0 } else { (point - @start).dot(@aim) / @aim_length }
}

pub fn Chord.distance_to(self, point: Vector) -> F64 {
  along = @along(point)
  if along <= 0.0 { return length_of(point - @start) }
  if along >= @length { return length_of(point - @end) }
  length_of((point - @start).cross(@aim)) / @aim_length
}
