// Places a node from its parent, and keeps its point within the range of coordinates.

import ./frame { Frame, Joint }
import ./vector { Vector }

// This leaves room in a float for the distance between any two points.
const max_coordinate = 1e300

// How far a placed point may be off, as a share of the length of the links that lead to it.
const leeway_per_length = 1e-8

// Where a node's joints put it. `point` may be off by `leeway`, so one that belongs on the edge of
// the range can land just outside it.
pub data Place { frame: Frame, point: Vector, leeway: F64 = 0.0 }

// Returns the place at the end of the next link.
pub fn Place.after(self, joint: Joint) -> Place {
  frame = @frame.after(joint)
  Place {
    frame,
    point: @point + frame.heading * joint.length,
    leeway: @leeway + leeway_per_length * joint.length,
  }
}

pub fn Place.fits(self) -> Bool { is_in_range(@point, @leeway) }

// Returns the nearest point that's in range, for a chain to keep. The next node is still placed
// from the point as it was, or many small steps could each use the same leeway.
pub fn within_range(point: Vector) -> Vector {
  point.map(x => x.clamp(-max_coordinate, max_coordinate))
}

pub fn is_in_range(point: Vector, leeway: F64 = 0.0) -> Bool {
  point.is_finite() and point.max_abs_component() - max_coordinate <= leeway
}

// The claims on shapes and edits only need to know that the same call gives the same answer, so
// they use these two wrappers. If they name the methods, the prover gets lost in the floats'
// arithmetic.

pub spec fn next_place(parent: Place, joint: Joint) -> Place {
  opaque
  parent.after(joint)
}

pub spec fn does_fit(place: Place) -> Bool {
  opaque
  place.fits()
}
