// The geometry of one link: how its length, bend and twist take one frame to the next, and back.

import math { pi }
import vectors { vec3 }
import ./vector { Vector, direction_of, length_of, straight_within }

// A point must be this many radians off a link's line to be a reference for twists about the link.
// Any nearer, and an error of `straight_within` in the line would show in the twists.
const off_line_by = 1e-3

// A link as seen from the link before it.
pub data Joint { length: F64, bend: F64, twist: F64 }

// Whether the link leaves the line of the one before, so that its twist has a meaning.
pub fn Joint.is_bent(self) -> Bool { 0.0 < @bend < pi }

pub fn Joint.twisted(self, angle: F64) -> Joint { Joint { ..self, twist: wrapped(@twist + angle) } }

// The directions at the end of a link, as unit vectors at right angles. `heading` runs along the
// link, and `side` is where a following link with a twist of 0 bends to.
pub type Frame { pub readonly heading: Vector, pub readonly side: Vector }

// Only the part of `side` that's across `heading` counts. Returns none if there's no such part, or
// either vector isn't a direction.
pub fn Frame.of(heading: Vector, side: Vector) -> Frame? {
  forward = try direction_of(heading)
  normal = forward.cross(try direction_of(side))
  if normal.length() <= straight_within { return none }
  squared_up(forward, normal.cross(forward))
}

// Chooses the frame that a chain starts in, from the offsets of its links. It runs along the first
// link and faces the first bend, so the chain's angles don't depend on how it lies in space. If the
// root is a fork, its other links carry on from the first, so the frame arrives along that one.
pub fn Frame.fitting(offsets: [Vector], is_fork: Bool) -> Frame {
  first = offsets.filter_map(direction_of).first() else vec3(1.0, 0.0, 0.0)
  heading = if is_fork { -first } else { first }
  trial = squared_up(heading, heading.unit_perpendicular() else panic("a heading has length 1"))
  bent = offsets.first_where(offset => trial.measure(offset).is_bent()) else return trial
  trial.after(Joint { ..trial.measure(bent), bend: 0.0 })
}

// Returns the frame at the end of the next link. A straight link hands `side` on, turned by its
// twist, so a straight run needs no case of its own.
pub fn Frame.after(self, joint: Joint) -> Frame {
  toward = @side * joint.twist.cos() + @heading.cross(@side) * joint.twist.sin()
  (cos, sin) = (joint.bend.cos(), joint.bend.sin())
  squared_up(@heading * cos + toward * sin, toward * cos - @heading * sin)
}

// Describes the next link, given the offset from its start to its end. One that lies on this
// frame's line has no twist to measure, and gets the twist that hands `side` on unchanged.
pub fn Frame.measure(self, offset: Vector) -> Joint {
  direction = direction_of(offset) else return Joint { length: 0.0, bend: 0.0, twist: 0.0 }
  length = length_of(offset)
  ahead = direction.dot(@heading)
  (x, y) = (direction.dot(@side), direction.dot(@heading.cross(@side)))
  across = x.hypot(y)
  if across <= straight_within {
    angle = if ahead > 0.0 { 0.0 } else { pi }
    return Joint { length, bend: angle, twist: angle }
  }

  Joint { length, bend: across.atan2(ahead), twist: y.atan2(x) }
}

// Whether a point at this offset shows where bends are measured from.
pub fn Frame.has_behind(self, offset: Vector) -> Bool { @measure(offset).bend == pi }

// Whether a point at this offset shows where twists are measured from.
pub fn Frame.has_beside(self, offset: Vector) -> Bool {
  seen = @measure(offset)
  off_line_by <= seen.bend <= pi - off_line_by and seen.twist.abs() <= straight_within
}

// The right-handed angle about the heading, from the side to another direction.
pub fn Frame.twist_to(self, direction: Vector) -> F64 {
  direction.dot(@heading.cross(@side)).atan2(direction.dot(@side))
}

// Returns the same turn as an angle from -pi to pi, and leaves one that's in that range as it is.
pub fn wrapped(angle: F64) -> F64 {
  if angle.abs() <= pi { angle } else { angle.sin_full_range().atan2(angle.cos_full_range()) }
}

// Removes the rounding from two vectors that are nearly at right angles, which would otherwise grow
// along a chain.
fn squared_up(heading: Vector, side: Vector) -> Frame {
  forward = heading / heading.length()
  across = side - forward * side.dot(forward)
  Frame { heading: forward, side: across / across.length() }
}
