// Turns about any line, which is how the dihedral angle of four points is set.

import ./frame { Frame, Joint, wrapped }
import ./vector { Vector, straight_within }

// A right-handed rotation about a unit vector.
pub type Turn { axis: Vector, angle: F64 }

// Returns the turn of `d` about the line from `b` to `c` that gives four points a dihedral angle,
// or none if three in a row are in line.
pub fn Turn.to_dihedral(a: Vector, b: Vector, c: Vector, d: Vector, dihedral: F64) -> Turn? {
  (before, after) = (try Frame.of(c - b, a - b), try Frame.of(c - b, d - c))
  Turn { axis: before.heading, angle: wrapped(dihedral - before.twist_to(after.side)) }
}

// Two points that are the same are in line with any third.
pub fn are_in_line(a: Vector, b: Vector, c: Vector) -> Bool { Frame.of(c - b, a - b) is none }

// Rodrigues' formula.
fn Turn.apply(self, vector: Vector) -> Vector {
  along = @axis * @axis.dot(vector)
  along + (vector - along) * @angle.cos() + @axis.cross(vector) * @angle.sin()
}

// A link after a turn. Its bend may lie in a new plane, which is what the next links' twists are
// measured from. Adding `roll` to those twists makes them follow as one piece.
pub data Swung { joint: Joint, roll: F64 }

// Turns a link about any line through its start, while the frame before it stays still.
pub fn Turn.swing(self, frame: Frame, joint: Joint) -> Swung {
  claim identical(result.joint.length, joint.length)

  // About the frame's own line it's just a twist, so the other angles are spared any rounding.
  if frame.heading.cross(@axis).length() <= straight_within {
    angle = if frame.heading.dot(@axis) > 0.0 { @angle } else { -@angle }
    return Swung { joint: joint.twisted(angle), roll: 0.0 }
  }

  before = frame.after(joint)
  turned = Joint { ..frame.measure(@apply(before.heading)), length: joint.length }
  Swung { joint: turned, roll: frame.after(turned).twist_to(@apply(before.side)) }
}
