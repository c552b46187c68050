// Why a chain or a table couldn't be made, or an edit was refused. An Int is the number of a node.
pub type Problem =
  | no_such_node(Int)
  | no_such_link((Int, Int))
  | linked_to_itself(Int)
  | not_connected(Int)
  | toward_root(Int)
  | bad_length(Int)
  | bad_bend(Int)
  | bad_twist(Int)
  | bad_directions
  | out_of_range(Int)
  | bad_clearance
  | is_root(Int)
  // The step to this node is from a root that has several links, so `:set_twist` is refused.
  | no_link_before(Int)
  // The ring's nodes, from one end of the refused link the long way round to the other.
  | in_ring(List<Int>)
  // No steps lead from the first of these nodes out to the second.
  | out_of_order(Int, Int)
  | bad_tolerance
  | bad_radius
  // The wire's bend at this corner is over 179 degrees.
  | too_sharp(Int)
  // The run between these corners has no room for its bends.
  | too_short(Int, Int)
  // A table's angle at this corner isn't from 0 to 179 degrees.
  | bad_angle(Int)
  // These nodes are in line, so they leave a rotation with nothing to be measured from.
  | in_line(Int, Int, Int)

Problem is Shown {
  fn text(self) -> Text {
    match self {
      :no_such_node(node) => "there is no node {node}"
      :no_such_link((a, b)) => "there is no link between nodes {a} and {b}"
      :linked_to_itself(node) => "node {node} is linked to itself"
      :not_connected(node) => "node {node} isn't connected to the root"
      :toward_root(node) => "the step to node {node} leads toward the root, and not away from it"
      :bad_length(node) => "the length at node {node} must be finite, and not negative"
      :bad_bend(node) => "the bend at node {node} must be from 0 to pi radians"
      :bad_twist(node) => "the twist at node {node} must be finite"
      :bad_directions => "the heading and the side must be directions that aren't in line"
      :out_of_range(node) => "the coordinates of node {node} must be numbers from -1e300 to 1e300"
      :bad_clearance => "a clearance needs a gap of at least 0, and at least 1 link between"
      :is_root(node) => "node {node} is the root, so no link leads to it"
      :no_link_before(node) => {
        "there is no link before the step to node {node}, so twist one of the root's links instead"
      }
      :in_ring(ring) => "the link is part of the closed ring {ring}"
      :out_of_order(near, far) => "node {far} isn't beyond node {near}"
      :bad_tolerance => "the tolerance must be finite, and above 0"
      :bad_radius => "the bend radius must be finite, and not negative"
      :too_sharp(node) => "the bend at node {node} is over 179 degrees"
      :too_short(a, b) => "the run from node {a} to node {b} is too short for the bend radius"
      :bad_angle(node) => "the angle at node {node} must be in radians, from 0 to 179 degrees"
      :in_line(a, b, c) => "nodes {a}, {b} and {c} are in line, so there is no rotation to set"
    }
  }
}
