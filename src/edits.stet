// Local edits. Each is made at one link, its hinge, and moves what's beyond that link as one piece.

part of chains

pub type Edit =
  // Swings all that's beyond a link by an angle. It's right-handed about the link's direction away
  // from the root, whichever way round the link is written.
  | twist(Link, F64)
  // Sets the twist of the step to a node, by twisting the link before that step. Any other steps
  // from the same node swing along. A step from the root has no link before it. That turns the
  // whole chain if it's the root's only link, and is refused if it isn't.
  | set_twist(Int, F64)
  // Sets the bend of the step to a node, and keeps its twist.
  | set_bend(Int, F64)
  // Sets the length of the step to a node.
  | set_length(Int, F64)
  // Sets the dihedral angle of four nodes, each beyond the one before, such as four corners in a
  // row. What's beyond the third swings about the line from the second to the third.
  | set_rotation((Int, Int, Int, Int), F64)
  // Sets the twist of the step to a node, by swinging just that step and what's beyond it about the
  // line of the link before, or about the heading if it's from the root. Any other steps from the
  // same node stay still. The link before may be in a ring, but the step's own link may not.
  | set_twist_alone(Int, F64)

// A node's new place, which is held back until the whole edit is known to fit.
data Move { node: Int, joint: Joint, place: Place }

// The moves that an edit starts with. The first `done` of them already have their children's moves.
data FirstMoves { moves: List<Move>, done: Int = 0 }

// Makes an edit, or fails and changes nothing. Returns the clashes that there now are between the
// root's side, the hinge and what's beyond it, closest first. A clash doesn't stop the edit.
pub fn Chain.apply(edit self, change: Edit, clearance: Clearance) -> List<Clash> fails Problem {
  claim never panics except ["deep recursion"]  // As in `clashes`.
  claim succeeds == (clearance.is_valid() and (old self).accepts(change))
  claim (fails Problem.no_link_before(_))
    == (clearance.is_valid() and (old self).sets_twist_at_fork(change))
  claim if clearance.is_valid() and (old self).is_at_ring(change) { fails Problem.in_ring(_) }
  claim if fails Problem.in_ring(ring) {
    (old self).hinge_of(change) is some(link) and (old self).is_smallest_ring(ring, link)
  }

  claim if fails {
    identical(self, old self)
  } else {
    @is_edit_of(old self, change) and @carries_out(old self, change)
  }

  claim @keeps_other_branches(old self, change)
  claim if succeeds and change is :set_twist_alone(node, angle) {
    @has_twisted_alone(old self, node, angle)
  }

  claim if succeeds { @are_clashes(result, clearance) and is_closest_first(result) }
  claim if succeeds {
    if (old self).outward_hinge(change) is some((_, far)) {
      @are_all_across(result, far, clearance)
    } else {
      result.is_empty()
    }
  }

  clearance.check()
  hinge = @hinge(change)
  @apply_ignoring_clashes(change)
  if hinge is some((near, far)) { @clashes_across(near, far, clearance) } else { [] }
}

// Like `apply`, but it only takes time in proportion to what moves, and for a rotation, to the
// steps that lead to its nodes.
pub fn Chain.apply_ignoring_clashes(edit self, change: Edit) fails Problem {
  claim never panics
  claim succeeds == (old self).accepts(change)
  claim (fails Problem.no_link_before(_)) == (old self).sets_twist_at_fork(change)
  claim if (old self).is_at_ring(change) { fails Problem.in_ring(_) }
  claim if fails Problem.in_ring(ring) {
    (old self).hinge_of(change) is some(link) and (old self).is_smallest_ring(ring, link)
  }

  claim if fails {
    identical(self, old self)
  } else {
    @is_edit_of(old self, change) and @carries_out(old self, change)
  }

  claim @keeps_other_branches(old self, change)
  claim if succeeds and change is :set_twist_alone(node, angle) {
    @has_twisted_alone(old self, node, angle)
  }

  // No link is pulled apart, since only the hinge joins what hangs from it to the rest.
  claim if succeeds and (old self).outward_hinge(change) is some((near, far)) {
    @skeleton.is_only_way(near, far)
  }

  if @hinge(change) is some((near, far)) {
    if @skeleton.ring_through(near, far) is some(ring) { fail Problem.in_ring(ring) }
    proof only_way_has_no_way_round(@skeleton, near, far)
  }

  moves = @moves(change)
  proof root_side_is_not_moved(self, change)
  proof other_branches_are_not_moved(self, change)
  proof lone_twist_moves_only_its_branch(self, change)
  for at, move in moves {
    invariant identical(@skeleton, old @skeleton)
    invariant @joints.size == @frames.size == @points.size == @skeleton.parents.size
    invariant every node in 0..@points.size {
      if has_move(moves[..at], node) {
        identical(@joints[node], (old self).joint_after(change, node))
          and identical(@frames[node], (old self).place_after(change, node).frame)
          and identical(@points[node], within_range((old self).place_after(change, node).point))
      } else {
        identical(@joints[node], (old @joints)[node])
          and identical(@frames[node], (old @frames)[node])
          and identical(@points[node], (old @points)[node])
      }
    }

    @joints[move.node] = move.joint
    @frames[move.node] = move.place.frame
    @points[move.node] = within_range(move.place.point)
  }
}

// Returns the link that an edit is made at, with its end that's nearer the root first. An edit that
// turns the whole chain has none.
fn Chain.hinge(self, change: Edit) -> Link? {
  claim succeeds == (@has_target(change) and not @sets_twist_at_fork(change))
  claim (fails Problem.no_link_before(_)) == @sets_twist_at_fork(change)
  claim never fails Problem.in_ring(_)
  claim if succeeds { result == @outward_hinge(change) }
  claim if succeeds and result is some((near, far)) {
    joins(@skeleton.links, near, far) and @skeleton.parents[near] != far
  }

  match change {
    :twist(link, _) => @skeleton.outward(link)
    :set_twist(node, _) => {
      pivot = @skeleton.parent(node)
      if pivot == @root() and @skeleton.neighbors[pivot].size > 1 {
        fail Problem.no_link_before(node)
      }

      (try @skeleton.parents[pivot], pivot)
    }
    :set_bend(node, _) | :set_length(node, _) | :set_twist_alone(node, _) => {
      (@skeleton.parent(node), node)
    }
    :set_rotation((a, b, c, d), _) => {
      @skeleton.check_in_order([a, b, c, d])
      (@skeleton.parent(c), c)
    }
  }
}

// Places what hangs from the changed steps afresh, from its joints. Rotating its points instead
// would let rounding change its lengths and angles a little more with every edit.
fn Chain.moves(self, change: Edit) -> List<Move> {
  proved require @has_target(change)
  claim succeeds
    == (change.has_usable_number() and not @is_in_line(change) and @stays_in_range(change))
  claim never fails Problem.in_ring(_)
  claim never fails Problem.no_link_before(_)
  claim if succeeds {
    @are_planned(change, result) and every node in 0..@points.size {
      if @is_moved(change, node) { has_move(result, node) }
    }
  }

  first = @first_moves(change)
  var moves = take first.moves
  proof pivot_is_not_moved(self, change)
  for done in first.done..@points.size {
    invariant 0 <= done <= moves.size and @are_planned(change, moves)
    invariant @has_moves_up_to(change, moves, done) and @keep_later_joints(change, moves, done)

    if done == moves.size { break }
    Move { node, place, .. } = moves[done]
    spec before = moves
    @move_children(edit moves, node, place, child => @joints[child])
    proof children_are_added(self, change, before, moves, done)
  }

  proof pigeonhole_in_range(moves, move => move.node, 0, @points.size)
  prove every node in 0..@points.size {
    if @is_moved(change, node) { has_move(moves, node) }
  } by {
    is_listed_if_moved(self, change, moves, node)
  }

  moves
}

// Places the nodes of the steps that an edit gives new joints.
fn Chain.first_moves(self, change: Edit) -> FirstMoves {
  proved require @has_target(change)
  claim if fails {
    not change.has_usable_number() or @is_in_line(change) or not @stays_in_range(change)
  }

  claim never fails Problem.in_ring(_)
  claim never fails Problem.no_link_before(_)
  claim if succeeds {
    change.has_usable_number() and not @is_in_line(change) and @are_first_moves(change, result)
  }

  proof changed_steps_start_from_pivot(self, change)
  match change {
    :twist(link, angle) => {
      (_, pivot) = @skeleton.outward(link)
      turn = checked_twist(pivot, angle)
      @swing(pivot, child => @joints[child].twisted(turn))
    }
    :set_twist(node, angle) => {
      (from, to) = (@joints[node].twist, checked_twist(node, angle))
      @swing(@skeleton.parent(node), child => {
        twist = if child == node { to } else { wrapped(to + (@joints[child].twist - from)) }
        Joint { ..@joints[child], twist }
      })
    }
    :set_bend(node, angle) =>
      @single_move(node, Joint { ..@joints[node], bend: checked_bend(node, angle) })
    :set_length(node, length) =>
      @single_move(node, Joint { ..@joints[node], length: checked_length(node, length) })
    :set_rotation(nodes, angle) => @rotation_moves(nodes, angle)
    :set_twist_alone(node, angle) =>
      @single_move(node, Joint { ..@joints[node], twist: checked_twist(node, angle) })
  }
}

// Swings the steps from the third of four nodes. Their bends may then lie in new planes, so the
// steps that leave them get new twists too, which keeps what's beyond in one piece.
fn Chain.rotation_moves(self, nodes: (Int, Int, Int, Int), angle: F64) -> FirstMoves {
  spec change = Edit.set_rotation(nodes, angle)

  proved require @has_target(change)
  claim if fails {
    not angle.is_finite() or @is_in_line(change) or not @stays_in_range(change)
  }

  claim never fails Problem.in_ring(_)
  claim never fails Problem.no_link_before(_)
  claim if succeeds {
    angle.is_finite() and not @is_in_line(change) and @are_first_moves(change, result)
  }

  (a, b, c, d) = nodes
  dihedral = checked_twist(c, angle)
  turn = Turn.to_dihedral(@points[a], @points[b], @points[c], @points[d], dihedral) else {
    if are_in_line(@points[a], @points[b], @points[c]) { fail Problem.in_line(a, b, c) }
    fail Problem.in_line(b, c, d)
  }

  proof changed_steps_start_from_pivot(self, change)
  proof pivot_is_not_moved(self, change)
  var first = @swing(c, child => turn.swing(@frames[c], @joints[child]).joint)
  swung_count = first.moves.size
  for done in 0..swung_count {
    invariant swung_count <= first.moves.size and @are_planned(change, first.moves)
    invariant @has_moves_up_to(change, first.moves, done)
    invariant every i, move in first.moves {
      (@skeleton.parents[move.node] == c) == (i < swung_count)
    }

    Move { node, place, .. } = first.moves[done]
    prove 0 <= node < @points.size
    roll = turn.swing(@frames[c], @joints[node]).roll
    spec before = first.moves
    @move_children(edit first.moves, node, place, child => @joints[child].twisted(roll))
    proof children_are_added(self, change, before, first.moves, done)
  }

  first.done = swung_count
  first
}

// Gives a new joint to the step to one node.
fn Chain.single_move(self, node: Int, joint: Joint) -> FirstMoves {
  place = checked_place(node, @current_place(@skeleton.parent(node)), joint)
  FirstMoves { moves: [Move { node, joint, place }] }
}

// Gives a new joint to each step from a node.
inline fn Chain.swing(self, pivot: Int, joint_of: fn(Int) -> Joint) -> FirstMoves {
  var moves = List<Move>()
  @move_children(edit moves, pivot, @current_place(pivot), joint_of)
  FirstMoves { moves }
}

// Adds a move for each child of a node, given where that node is to be.
inline fn Chain.move_children(
  self,
  edit moves: List<Move>,
  parent: Int,
  from: Place,
  joint_of: fn(Int) -> Joint,
) {
  proved require 0 <= parent < @points.size

  spec earlier = moves
  for at, child in @skeleton.neighbors[parent] {
    invariant moves.size >= earlier.size and identical(moves[..earlier.size], earlier[..])
    invariant moves[earlier.size..].all_distinct(move => move.node)
    invariant every move in moves[earlier.size..] {
      @skeleton.neighbors[parent][..at].has(move.node)
        and 0 <= move.node < @points.size
        and @skeleton.parents[move.node] == parent
        and identical(move.joint, joint_of(move.node))
        and identical(move.place, next_place(from, move.joint))
        and does_fit(move.place)
    }

    invariant every node in @skeleton.neighbors[parent][..at] {
      if @skeleton.parents[node] == parent { has_move(moves[earlier.size..], node) }
    }

    prove joins(@skeleton.links, parent, child) and 0 <= child < @points.size
    if @skeleton.parents[child] != parent { continue }
    joint = joint_of(child)
    moves.push(Move { node: child, joint, place: checked_place(child, from, joint) })
  }
}

fn Chain.current_place(self, node: Int) -> Place {
  proved require 0 <= node < @points.size

  Place { frame: @frames[node], point: @points[node] }
}
