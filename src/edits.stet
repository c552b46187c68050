// Local edits. Each is made at one link, its hinge, and moves what's beyond that link as one piece.

part of chains

pub type Edit =
  // Swings all that's beyond a link by an angle. It's right-handed about the link's direction away
  // from the root, whichever way round the link is written.
  | twist(Link, F64)
  // Sets the twist of the step to a node, by twisting the link before that step. Any other steps
  // from the same node swing along. A step from the root has no link before it. That turns the
  // whole chain if it's the root's only link, and is refused if it isn't.
  | set_twist(Int, F64)
  // Sets the bend of the step to a node, and keeps its twist.
  | set_bend(Int, F64)
  // Sets the length of the step to a node.
  | set_length(Int, F64)
  // Sets the dihedral angle of four nodes, each beyond the one before, such as four corners in a
  // row. What's beyond the third swings about the line from the second to the third.
  | set_rotation((Int, Int, Int, Int), F64)
  // Sets the twist of the step to a node, by swinging just that step and what's beyond it about the
  // line of the link before, or about the heading if it's from the root. Any other steps from the
  // same node stay still. The link before may be in a ring, but the step's own link may not.
  | set_twist_alone(Int, F64)

// A node's new place, which is held back until the whole edit is known to fit.
data Move { node: Int, joint: Joint, place: Place }

// Makes an edit, or fails and changes nothing. Returns the clashes that there now are between the
// root's side, the hinge and what's beyond it, closest first. A clash doesn't stop the edit.
pub fn Chain.apply(edit self, change: Edit, clearance: Clearance) -> List<Clash> fails Problem {
  claim never panics except ["deep recursion"]  // As in `clashes`.
  claim succeeds == (clearance.is_valid() and (old self).accepts(change))
  claim (fails Problem.no_link_before(_))
    == (clearance.is_valid() and (old self).sets_twist_at_fork(change))
  claim if clearance.is_valid() and (old self).is_at_ring(change) { fails Problem.in_ring(_) }
  claim if fails Problem.in_ring(ring) {
    (old self).hinge_of(change) is some(link) and (old self).is_smallest_ring(ring, link)
  }

  claim if fails {
    identical(self, old self)
  } else {
    @is_edit_of(old self, change) and @carries_out(old self, change)
  }

  claim @keeps_other_branches(old self, change)
  claim if succeeds and change is :set_twist_alone(node, angle) {
    @has_twisted_alone(old self, node, angle)
  }

  claim if succeeds { @are_clashes(result, clearance) and is_closest_first(result) }
  claim if succeeds {
    if (old self).outward_hinge(change) is some((_, far)) {
      @are_all_across(result, far, clearance)
    } else {
      result.is_empty()
    }
  }

  clearance.check()
  hinge = @hinge(change)
  @apply_ignoring_clashes(change)
  if hinge is some((near, far)) { @clashes_across(near, far, clearance) } else { [] }
}

// Like `apply`, but it only takes time in proportion to what moves, and for a rotation, to the
// steps that lead to its nodes.
pub fn Chain.apply_ignoring_clashes(edit self, change: Edit) fails Problem {
  claim never panics
  claim succeeds == (old self).accepts(change)
  claim (fails Problem.no_link_before(_)) == (old self).sets_twist_at_fork(change)
  claim if (old self).is_at_ring(change) { fails Problem.in_ring(_) }
  claim if fails Problem.in_ring(ring) {
    (old self).hinge_of(change) is some(link) and (old self).is_smallest_ring(ring, link)
  }

  claim if fails {
    identical(self, old self)
  } else {
    @is_edit_of(old self, change) and @carries_out(old self, change)
  }

  claim @keeps_other_branches(old self, change)
  claim if succeeds and change is :set_twist_alone(node, angle) {
    @has_twisted_alone(old self, node, angle)
  }

  // No link is pulled apart, since only the hinge joins what hangs from it to the rest.
  claim if succeeds and (old self).outward_hinge(change) is some((near, far)) {
    @skeleton.is_only_way(near, far)
  }

  if @hinge(change) is some((near, far)) {
    if @skeleton.ring_through(near, far) is some(ring) { fail Problem.in_ring(ring) }
    proof only_way_has_no_way_round(@skeleton, near, far)
  }

  moves = @moves(change)
  proof root_side_is_not_moved(self, change)
  proof other_branches_are_not_moved(self, change)
  proof lone_twist_moves_only_its_branch(self, change)
  for at, move in moves {
    invariant identical(@skeleton, old @skeleton)
    invariant @joints.size == @frames.size == @points.size == @skeleton.parents.size
    invariant every node in 0..@points.size {
      if has_move(moves[..at], node) {
        identical(@joints[node], (old self).joint_after(change, node))
          and identical(@frames[node], (old self).place_after(change, node).frame)
          and identical(@points[node], within_range((old self).place_after(change, node).point))
      } else {
        identical(@joints[node], (old @joints)[node])
          and identical(@frames[node], (old @frames)[node])
          and identical(@points[node], (old @points)[node])
      }
    }

    @joints[move.node] = move.joint
    @frames[move.node] = move.place.frame
    @points[move.node] = within_range(move.place.point)
  }
}

// Returns the link that an edit is made at, with its end that's nearer the root first. An edit that
// turns the whole chain has none.
fn Chain.hinge(self, change: Edit) -> Link? {
  claim succeeds == (@has_target(change) and not @sets_twist_at_fork(change))
  claim (fails Problem.no_link_before(_)) == @sets_twist_at_fork(change)
  claim never fails Problem.in_ring(_)
  claim if succeeds { result == @outward_hinge(change) }
  claim if succeeds and result is some((near, far)) {
    joins(@skeleton.links, near, far) and @skeleton.parents[near] != far
  }

  match change {
    :twist(link, _) => @skeleton.outward(link)
    :set_twist(node, _) => {
      pivot = @skeleton.parent(node)
      if pivot == @root() and @skeleton.neighbors[pivot].size > 1 {
        fail Problem.no_link_before(node)
      }

      (try @skeleton.parents[pivot], pivot)
    }
    :set_bend(node, _) | :set_length(node, _) | :set_twist_alone(node, _) => {
      (@skeleton.parent(node), node)
    }
    :set_rotation((a, b, c, d), _) => {
      @skeleton.check_in_order([a, b, c, d])
      (@skeleton.parent(c), c)
    }
  }
}

// Places what hangs from the changed steps afresh, from its joints. Rotating its points instead
// would let rounding change its lengths and angles a little more with every edit.
fn Chain.moves(self, change: Edit) -> List<Move> {
  proved require @has_target(change)
  claim succeeds
    == (change.has_usable_number() and not @is_in_line(change) and @stays_in_range(change))
  claim never fails Problem.in_ring(_)
  claim never fails Problem.no_link_before(_)
  claim if succeeds {
    @are_planned(change, result) and every node in 0..@points.size {
      if @is_moved(change, node) { has_move(result, node) }
    }
  }

  var moves = @first_moves(change)
  proof pivot_is_not_moved(self, change)
  for done in 0..@points.size {
    invariant 0 <= done <= moves.size and @are_planned(change, moves)
    invariant @has_moves_up_to(change, moves, done, [])

    if done == moves.size { break }
    Move { node, place, .. } = moves[done]
    roll = @roll(change, node)
    for at, child in @skeleton.neighbors[node] {
      invariant done < moves.size and moves[done].node == node and @are_planned(change, moves)
      invariant @has_moves_up_to(change, moves, done, @skeleton.neighbors[node][..at])

      prove joins(@skeleton.links, node, child)
      if @skeleton.parents[child] == node {
        joint = if roll is some(angle) { @joints[child].twisted(angle) } else { @joints[child] }
        prove @is_moved(change, child) and not @is_changed(change, child)
        prove identical(@place_after(change, child), next_place(place, joint))
        prove not has_move(moves, child)
        moves.push(Move { node: child, joint, place: checked_place(child, place, joint) })
      }
    }
  }

  proof pigeonhole_in_range(moves, move => move.node, 0, @points.size)
  prove every node in 0..@points.size {
    if @is_moved(change, node) { has_move(moves, node) }
  } by {
    is_listed_if_moved(self, change, moves, node)
  }

  moves
}

// Places the nodes of the steps that an edit swings or sets.
fn Chain.first_moves(self, change: Edit) -> List<Move> {
  proved require @has_target(change)
  claim if fails {
    not change.has_usable_number() or @is_in_line(change) or not @stays_in_range(change)
  }

  claim never fails Problem.in_ring(_)
  claim never fails Problem.no_link_before(_)
  claim if succeeds {
    change.has_usable_number()
      and not @is_in_line(change)
      and @are_planned(change, result)
      and @has_moves_up_to(change, result, 0, [])
  }

  proof changed_steps_start_from_pivot(self, change)
  match change {
    :twist(link, angle) => {
      (_, pivot) = @skeleton.outward(link)
      turn = checked_twist(pivot, angle)
      @swing(pivot, child => @joints[child].twisted(turn))
    }
    :set_twist(node, angle) => {
      (from, to) = (@joints[node].twist, checked_twist(node, angle))
      @swing(@skeleton.parent(node), child => {
        twist = if child == node { to } else { wrapped(to + (@joints[child].twist - from)) }
        Joint { ..@joints[child], twist }
      })
    }
    :set_bend(node, angle) =>
      @set_step(node, Joint { ..@joints[node], bend: checked_bend(node, angle) })
    :set_length(node, length) =>
      @set_step(node, Joint { ..@joints[node], length: checked_length(node, length) })
    :set_rotation((a, b, c, d), angle) => {
      turn = @turn((a, b, c, d), checked_twist(c, angle)) else {
        if are_in_line(@points[a], @points[b], @points[c]) { fail Problem.in_line(a, b, c) }
        fail Problem.in_line(b, c, d)
      }

      @swing(c, child => @frames[c].swung(@joints[child], turn).joint)
    }
    :set_twist_alone(node, angle) =>
      @set_step(node, Joint { ..@joints[node], twist: checked_twist(node, angle) })
  }
}

// Returns the turn that gives four nodes a dihedral angle, or none if three in a row are in line.
fn Chain.turn(self, nodes: (Int, Int, Int, Int), angle: F64) -> Turn? {
  proved require @skeleton.are_in_order([nodes.0, nodes.1, nodes.2, nodes.3])

  (a, b, c, d) = nodes
  Turn.to_dihedral(@points[a], @points[b], @points[c], @points[d], angle)
}

// Returns what an edit adds to the twist of each step from a node that it moves, if anything.
fn Chain.roll(self, change: Edit, node: Int) -> F64? {
  proved require @has_target(change) and 0 <= node < @points.size

  :set_rotation(nodes, angle) = change else return none
  if @skeleton.parents[node] != nodes.2 { return none }
  @frames[nodes.2].swung(@joints[node], try @turn(nodes, wrapped(angle))).roll
}

// Gives a new joint to the step to one node.
fn Chain.set_step(self, node: Int, joint: Joint) -> List<Move> {
  [Move { node, joint, place: checked_place(node, @current_place(@skeleton.parent(node)), joint) }]
}

// Gives a new joint to each step from a node.
inline fn Chain.swing(self, pivot: Int, joint_of: fn(Int) -> Joint) -> List<Move> {
  var moves = List<Move>()
  for at, child in @skeleton.neighbors[pivot] {
    invariant moves.all_distinct(move => move.node)
    invariant every move in moves {
      @skeleton.neighbors[pivot][..at].has(move.node)
        and 0 <= move.node < @points.size
        and @skeleton.parents[move.node] == pivot
        and identical(move.joint, joint_of(move.node))
        and identical(move.place, next_place(@current_place(pivot), move.joint))
        and does_fit(move.place)
    }

    invariant every node in @skeleton.neighbors[pivot][..at] {
      if @skeleton.parents[node] == pivot { has_move(moves, node) }
    }

    if @skeleton.parents[child] != pivot { continue }
    joint = joint_of(child)
    moves.push(Move {
      node: child,
      joint,
      place: checked_place(child, @current_place(pivot), joint),
    })
  }

  moves
}

fn Chain.current_place(self, node: Int) -> Place {
  proved require 0 <= node < @points.size

  Place { frame: @frames[node], point: @points[node] }
}
