// The claims on edits are written in terms of these definitions, which are never compiled.

part of chains

// The link that an edit is made at, either way round.
pub spec fn Chain.hinge_of(self, change: Edit) -> Link? {
  match change {
    :twist(link, _) => link
    :set_twist(node, _) => @link_to((try @link_to(node)).0)
    :set_bend(node, _) | :set_length(node, _) | :set_twist_alone(node, _) => @link_to(node)
    :set_rotation(nodes, _) => @link_to(nodes.2)
  }
}

// The same, with its end that's nearer the root first.
spec fn Chain.outward_hinge(self, change: Edit) -> Link? {
  (a, b) = try @hinge_of(change)
  if @link_to(a) == (b, a) { (b, a) } else { (a, b) }
}

pub spec fn Chain.link_to(self, node: Int) -> Link? {
  if 0 <= node < @skeleton.parents.size and @skeleton.parents[node] is some(parent) {
    (parent, node)
  } else {
    none
  }
}

// Whether an edit names a link of the chain, a node that a step leads to, or four nodes in order.
pub spec fn Chain.has_target(self, change: Edit) -> Bool {
  match change {
    :twist((a, b), _) => joins(@skeleton.links, a, b)
    :set_twist(node, _) | :set_bend(node, _) | :set_length(node, _) | :set_twist_alone(node, _) =>
      @link_to(node) is not none
    :set_rotation((a, b, c, d), _) => @skeleton.are_in_order([a, b, c, d])
  }
}

pub spec fn Edit.has_usable_number(self) -> Bool {
  match self {
    :twist(_, angle)
      | :set_twist(_, angle)
      | :set_rotation(_, angle)
      | :set_twist_alone(_, angle) => angle.is_finite()
    :set_bend(_, angle) => 0.0 <= angle <= pi
    :set_length(_, length) => length.is_finite() and length >= 0.0
  }
}

pub spec fn Chain.is_at_ring(self, change: Edit) -> Bool {
  @has_target(change) and @hinge_of(change) is some(link) and @is_in_ring(link)
}

// Whether an edit is a `:set_twist` of a step from the root, and the root has another link.
pub spec fn Chain.sets_twist_at_fork(self, change: Edit) -> Bool {
  change is :set_twist(node, _)
    and @link_to(node) == (@root(), node)
    and any other: Int { other != node and joins(@skeleton.links, @root(), other) }
}

// Whether an edit sets the rotation of four nodes, and three in a row are in line.
pub spec fn Chain.is_in_line(self, change: Edit) -> Bool {
  change is :set_rotation(_, _) and @has_target(change) and @turn_of(change) is none
}

spec fn Chain.turn_of(self, change: Edit) -> Turn? {
  :set_rotation((a, b, c, d), angle) = change else return none
  Turn.to_dihedral(
    try @points.get(a),
    try @points.get(b),
    try @points.get(c),
    try @points.get(d),
    wrapped(angle),
  )
}

// What setting a rotation makes of the step to a node, if that step is from the third of its nodes.
spec fn Chain.swung_by(self, change: Edit, node: Int) -> Swung? {
  (parent, _) = try @link_to(node)
  if @pivot_of(change) != parent { return none }
  (try @turn_of(change)).swing(@frames[parent], @joints[node])
}

pub spec fn Chain.stays_in_range(self, change: Edit) -> Bool {
  every node in 0..@points.size {
    if @is_moved(change, node) { does_fit(@place_after(change, node)) }
  }
}

// These are the only reasons to refuse an edit.
pub spec fn Chain.accepts(self, change: Edit) -> Bool {
  @has_target(change)
    and change.has_usable_number()
    and not @is_at_ring(change)
    and not @sets_twist_at_fork(change)
    and not @is_in_line(change)
    and @stays_in_range(change)
}

// The node that the changed steps lead from.
pub spec fn Chain.pivot_of(self, change: Edit) -> Int? {
  match change {
    :twist((a, b), _) => if @link_to(a) == (b, a) { a } else { b }
    :set_twist(node, _) | :set_bend(node, _) | :set_length(node, _) | :set_twist_alone(node, _) =>
      (try @link_to(node)).0
    :set_rotation(nodes, _) => nodes.2
  }
}

// Whether an edit swings or sets the step to a node.
pub spec fn Chain.is_changed(self, change: Edit, node: Int) -> Bool {
  @link_to(node) is some((parent, _)) and match change {
    :twist(_, _) | :set_twist(_, _) | :set_rotation(_, _) => @pivot_of(change) == parent
    :set_bend(target, _) | :set_length(target, _) | :set_twist_alone(target, _) => node == target
  }
}

// Whether it changes any of the steps that lead from the root to a node.
pub spec fn Chain.is_moved(self, change: Edit, node: Int) -> Bool {
  require 0 <= node < @points.size
  decreases @skeleton.ranks[node]

  @skeleton.parents[node] is some(parent)
    and (@is_changed(change, node) or @is_moved(change, parent))
}

// The length, bend and twist that an edit gives the step to a node.
spec fn Chain.joint_after(self, change: Edit, node: Int) -> Joint {
  require 0 <= node < @points.size

  joint = @joints[node]
  if not @is_changed(change, node) {
    (parent, _) = @link_to(node) else return joint
    swung = @swung_by(change, parent) else return joint
    return Joint { ..joint, twist: wrapped(joint.twist + swung.roll) }
  }

  match change {
    :twist(_, angle) => Joint { ..joint, twist: wrapped(joint.twist + wrapped(angle)) }
    :set_twist(target, angle) if node == target => Joint { ..joint, twist: wrapped(angle) }
    :set_twist(target, angle) => {
      Joint { ..joint, twist: wrapped(wrapped(angle) + (joint.twist - @joints[target].twist)) }
    }
    :set_bend(_, bend) => Joint { ..joint, bend }
    :set_length(_, length) => Joint { ..joint, length }
    :set_rotation(_, _) => @swung_by(change, node)?.joint else joint
    :set_twist_alone(_, angle) => Joint { ..joint, twist: wrapped(angle) }
  }
}

// Where those steps lead, from the part of the chain that isn't moved.
spec fn Chain.place_after(self, change: Edit, node: Int) -> Place {
  require 0 <= node < @points.size
  decreases @skeleton.ranks[node]

  if @skeleton.parents[node] is some(parent) and @is_moved(change, node) {
    next_place(@place_after(change, parent), @joint_after(change, node))
  } else {
    Place { frame: @frames[node], point: @points[node] }
  }
}

// Whether each step is as an edit asks, and each node that it moves is where its steps now lead.
pub spec fn Chain.carries_out(self, before: Chain, change: Edit) -> Bool {
  @points.size == before.points.size and every node, point in before.points {
    place = before.place_after(change, node)
    identical(@joints[node], before.joint_after(change, node))
      and identical(@frames[node], place.frame)
      and identical(
        @points[node],
        if before.is_moved(change, node) { within_range(place.point) } else { point },
      )
  }
}

// What an edit guarantees if it isn't refused: the links are the same, no other length or bend has
// changed, its hinge wasn't in a ring, and the root and its side of the hinge haven't moved.
pub spec fn Chain.is_edit_of(self, before: Chain, change: Edit) -> Bool {
  identical(@skeleton, before.skeleton)
    and (every node, joint in before.joints {
      before.keeps_size(change, node, @joints[node], joint)
    })
    and identical(@points[@root()], before.points[@root()])
    and if before.hinge_of(change) is some(link) {
      not before.is_in_ring(link) and every node, point in before.points {
        if before.is_on_roots_side(node, link) { identical(@points[node], point) }
      }
    } else {
      true
    }
}

// Whether each branch of the root is exactly where it was, apart from the one that an edit is made
// in. A branch is a node whose step is from the root, and all that hangs from it.
pub spec fn Chain.keeps_other_branches(self, before: Chain, change: Edit) -> Bool {
  @points.size == before.points.size and every top, above in before.skeleton.parents {
    if above == before.root() and not before.is_made_in(change, top) {
      every node, point in before.points {
        if before.skeleton.hangs_from(node, top) { identical(@points[node], point) }
      }
    }
  }
}

// Whether the step to `top` has a twist, all else about the steps is exactly as it was, and so is
// each point outside that step's branch.
pub spec fn Chain.has_twisted_alone(self, before: Chain, top: Int, angle: F64) -> Bool {
  @points.size == before.points.size and every node, joint in before.joints {
    identical(
      @joints[node],
      if node == top { Joint { ..joint, twist: wrapped(angle) } } else { joint },
    ) and (before.skeleton.hangs_from(node, top) or identical(@points[node], before.points[node]))
  }
}

// Whether an edit names a node of the branch that starts at `top`.
spec fn Chain.is_made_in(self, change: Edit, top: Int) -> Bool {
  match change {
    :twist((a, b), _) => @skeleton.hangs_from(a, top) or @skeleton.hangs_from(b, top)
    :set_twist(node, _) | :set_bend(node, _) | :set_length(node, _) | :set_twist_alone(node, _) => {
      @skeleton.hangs_from(node, top)
    }
    :set_rotation(nodes, _) => @skeleton.hangs_from(nodes.2, top)
  }
}

// A node's length and its bend each stay exactly as they were, unless the edit sets it. A rotation
// may also change the bends at its third node, since its line needn't be the hinge's.
spec fn Chain.keeps_size(self, change: Edit, node: Int, after: Joint, before: Joint) -> Bool {
  (identical(after.length, before.length) or (change is :set_length(target, _) and target == node))
    and (identical(after.bend, before.bend)
      or (change is :set_bend(target, _) and target == node)
      or (change is :set_rotation(nodes, _) and @link_to(node) == (nodes.2, node)))
}
