// Local edits. Each is made at one link, its hinge, and moves what's beyond that link as one piece.

part of chains

pub type Edit =
  // Swings all that's beyond a link by an angle. It's right-handed about the link's direction away
  // from the root, whichever way round the link is written.
  | twist(Link, F64)
  // Sets the twist of the step to a node, by twisting the link before that step. Any other steps
  // from the same node swing along. For a step from the root, that turns the whole chain.
  | set_twist(Int, F64)
  // Sets the bend of the step to a node, and keeps its twist.
  | set_bend(Int, F64)
  // Sets the length of the step to a node.
  | set_length(Int, F64)

// A node's new place, which is held back until the whole edit is known to fit.
data Move { node: Int, joint: Joint, place: Place }

// Makes an edit, or fails and changes nothing. Returns the clashes that there now are between the
// root's side, the hinge and what's beyond it, closest first. A clash doesn't stop the edit.
pub fn Chain.apply(edit self, change: Edit, clearance: Clearance) -> List<Clash> fails Problem {
  claim if fails { identical(self, old self) } else { @is_edit_of(old self, change) }
  claim if fails Problem.in_ring(ring) {
    (old self).hinge_of(change) is some(link) and (old self).is_smallest_ring(ring, link)
  }

  clearance.check()
  hinge = @hinge(change)
  @apply_ignoring_clashes(change)
  if hinge is some((_, far)) { @clashes_across(far, clearance) } else { [] }
}

// Like `apply`, but it only takes time in proportion to what moves.
pub fn Chain.apply_ignoring_clashes(edit self, change: Edit) fails Problem {
  claim if fails { identical(self, old self) } else { @is_edit_of(old self, change) }
  claim if fails Problem.in_ring(ring) {
    (old self).hinge_of(change) is some(link) and (old self).is_smallest_ring(ring, link)
  }

  if @hinge(change) is some((near, far)) and @skeleton.ring_through(near, far) is some(ring) {
    fail Problem.in_ring(ring)
  }

  moves = @with_descendants(@first_moves(change))
  proof root_side_is_not_loose(self, change)
  for move in moves {
    invariant identical(@skeleton, old @skeleton)
    invariant @joints.size == @frames.size == @points.size == @skeleton.parents.size
    invariant every node, point in old @points {
      (old self).is_loose(change, node) or identical(@points[node], point)
    }

    invariant every node, joint in old @joints { keeps_size(change, node, @joints[node], joint) }

    @joints[move.node] = move.joint
    @frames[move.node] = move.place.frame
    @points[move.node] = within_range(move.place.point)
  }
}

// Returns the link that an edit is made at, with its end that's nearer the root first. An edit that
// turns the whole chain has none.
fn Chain.hinge(self, change: Edit) -> Link? {
  claim if succeeds { result == @outward_hinge(change) }
  claim if succeeds and result is some((near, far)) { joins(@skeleton.links, near, far) }

  match change {
    :twist(link, _) => @skeleton.outward(link)
    :set_twist(node, _) => {
      pivot = @skeleton.parent(node)
      (try @skeleton.parents[pivot], pivot)
    }
    :set_bend(node, _) | :set_length(node, _) => (@skeleton.parent(node), node)
  }
}

// Places the nodes whose own joints an edit changes.
fn Chain.first_moves(self, change: Edit) -> List<Move> {
  claim if succeeds {
    every move in result { @allows(change, move) }
  }

  claim never fails Problem.in_ring(_)

  proof children_are_loose(self, change)
  match change {
    :twist(link, angle) => {
      (_, pivot) = @skeleton.outward(link)
      @swing(pivot, 0.0, checked_twist(pivot, angle))
    }
    :set_twist(node, angle) => {
      pivot = @skeleton.parent(node)
      @swing(pivot, @joints[node].twist, checked_twist(node, angle))
    }
    :set_bend(node, angle) => {
      parent = @skeleton.parent(node)
      joint = Joint { ..@joints[node], bend: checked_bend(node, angle) }
      [placed(node, joint, @place(parent))]
    }
    :set_length(node, length) => {
      parent = @skeleton.parent(node)
      joint = Joint { ..@joints[node], length: checked_length(node, length) }
      [placed(node, joint, @place(parent))]
    }
  }
}

// Turns all the steps from a node together, so that one whose twist was `from` gets exactly `to`.
fn Chain.swing(self, pivot: Int, from: F64, to: F64) -> List<Move> {
  claim if succeeds {
    every move in result {
      0 <= move.node < @joints.size
        and @skeleton.parents[move.node] == pivot
        and identical(move.joint.length, @joints[move.node].length)
        and identical(move.joint.bend, @joints[move.node].bend)
    }
  }

  var moves = List<Move>()
  for child in @skeleton.neighbors[pivot] {
    if @skeleton.parents[child] != pivot { continue }
    joint = Joint { ..@joints[child], twist: wrapped(to + (@joints[child].twist - from)) }
    moves.push(placed(child, joint, @place(pivot)))
  }

  moves
}

// Places what hangs from the moved nodes afresh, from its joints. Rotating its points instead would
// let rounding change its lengths and angles a little more with every edit.
fn Chain.with_descendants(self, take first: List<Move>) -> List<Move> {
  claim if succeeds { @allows_too(old first, result) } else { fails Problem.out_of_range(_) }

  prove every change: Edit { @passes_down(change) } by { children_are_loose(self, change) }
  var moves = first, done = 0
  while done < moves.size {
    invariant @allows_too(old first, moves)

    Move { node, place, .. } = moves[done]
    for child in @skeleton.neighbors[node] {
      invariant @allows_too(old first, moves)

      if @skeleton.parents[child] == node { moves.push(placed(child, @joints[child], place)) }
    }

    done += 1
  }

  moves
}

fn Chain.place(self, node: Int) -> Place { Place { frame: @frames[node], point: @points[node] } }

// Places a node, given the place of its parent.
fn placed(node: Int, joint: Joint, parent: Place) -> Move {
  place = parent.after(joint)
  if not place.fits() { fail Problem.out_of_range(node) }
  Move { node, joint, place }
}

// The claims are written in terms of these definitions, which are never compiled.

// The link that an edit is made at, either way round.
pub spec fn Chain.hinge_of(self, change: Edit) -> Link? {
  match change {
    :twist(link, _) => link
    :set_twist(node, _) => @link_to((try @link_to(node)).0)
    :set_bend(node, _) | :set_length(node, _) => @link_to(node)
  }
}

pub spec fn Chain.link_to(self, node: Int) -> Link? {
  if 0 <= node < @skeleton.parents.size and @skeleton.parents[node] is some(parent) {
    (parent, node)
  } else {
    none
  }
}

// What an edit guarantees if it isn't refused: the links are the same, no other length or bend has
// changed, its hinge wasn't in a ring, and the root and its side of the hinge haven't moved.
pub spec fn Chain.is_edit_of(self, before: Chain, change: Edit) -> Bool {
  identical(@skeleton, before.skeleton)
    and (every node, joint in before.joints { keeps_size(change, node, @joints[node], joint) })
    and identical(@points[@root()], before.points[@root()])
    and if before.hinge_of(change) is some(link) {
      not before.is_in_ring(link) and every node, point in before.points {
        if before.is_on_roots_side(node, link) { identical(@points[node], point) }
      }
    } else {
      true
    }
}

// A node's length and its bend each stay exactly as they were, unless the edit sets it.
spec fn keeps_size(change: Edit, node: Int, after: Joint, before: Joint) -> Bool {
  (identical(after.length, before.length) or (change is :set_length(target, _) and target == node))
    and (identical(after.bend, before.bend) or (change is :set_bend(target, _) and target == node))
}
