// Shows that an edit moves each node that hangs from a changed step once, and none on the root's
// side.

part of chains

spec fn Chain.has_hinge_in_no_ring(self, change: Edit) -> Bool {
  if @outward_hinge(change) is some((near, far)) { @skeleton.is_only_way(near, far) } else { true }
}

spec fn has_move(moves: [Move], node: Int) -> Bool {
  any move in moves { move.node == node }
}

// Whether each move is one that an edit calls for, and no node has two.
spec fn Chain.are_planned(self, change: Edit, moves: [Move]) -> Bool {
  moves.all_distinct(move => move.node) and every move in moves {
    0 <= move.node < @points.size
      and @is_moved(change, move.node)
      and identical(move.joint, @joint_after(change, move.node))
      and identical(move.place, @place_after(change, move.node))
      and does_fit(move.place)
  }
}

// Whether there are moves for just the changed steps, and the children of the first `done` moves.
spec fn Chain.has_moves_up_to(self, change: Edit, moves: [Move], done: Int) -> Bool {
  0 <= done <= moves.size and every node, above in @skeleton.parents {
    has_move(moves, node)
      == (@is_changed(change, node) or (above is some(parent) and has_move(moves[..done], parent)))
  }
}

// Whether the children of each move from `done` on keep their joints.
spec fn Chain.keep_later_joints(self, change: Edit, moves: [Move], done: Int) -> Bool {
  every i, move in moves { i < done or @swung_by(change, move.node) is none }
}

spec fn Chain.are_first_moves(self, change: Edit, first: FirstMoves) -> Bool {
  @are_planned(change, first.moves)
    and @has_moves_up_to(change, first.moves, first.done)
    and @keep_later_joints(change, first.moves, first.done)
}

proof fn moved_nodes_rank_after_pivot(chain: Chain, change: Edit, node: Int) {
  require 0 <= node < chain.points.size, chain.is_moved(change, node)
  decreases chain.skeleton.ranks[node]
  claim chain.pivot_of(change) is some(pivot)
    and 0 <= pivot < chain.points.size
    and chain.skeleton.ranks[pivot] < chain.skeleton.ranks[node]

  if chain.skeleton.parents[node] is some(parent) and not chain.is_changed(change, node) {
    moved_nodes_rank_after_pivot(chain, change, parent)
  }
}

proof fn pivot_is_not_moved(chain: Chain, change: Edit) {
  require chain.has_target(change)
  claim chain.pivot_of(change) is some(pivot)
    and 0 <= pivot < chain.points.size
    and not chain.is_moved(change, pivot)

  if chain.pivot_of(change) is some(pivot) and chain.is_moved(change, pivot) {
    moved_nodes_rank_after_pivot(chain, change, pivot)
  }
}

proof fn changed_steps_start_from_pivot(chain: Chain, change: Edit) {
  require chain.has_target(change)
  claim every node, above in chain.skeleton.parents {
    if above is some(parent) and chain.is_changed(change, node) {
      chain.is_moved(change, node)
        and identical(
          chain.place_after(change, node),
          next_place(chain.current_place(parent), chain.joint_after(change, node)),
        )
    }
  }

  pivot_is_not_moved(chain, change)
}

// Adding the children of the next move gives no node a second one.
proof fn children_are_added(chain: Chain, change: Edit, before: [Move], after: [Move], done: Int) {
  require chain.has_target(change), chain.are_planned(change, before)
  require chain.has_moves_up_to(change, before, done), done < before.size <= after.size
  require identical(after[..before.size], before),
    after[before.size..].all_distinct(move => move.node)
  require every move in after[before.size..] {
    chain.link_to(move.node) == (before[done].node, move.node)
  }

  require every node, above in chain.skeleton.parents {
    if above == before[done].node { has_move(after[before.size..], node) }
  }

  claim after.all_distinct(move => move.node) and chain.has_moves_up_to(change, after, done + 1)
  claim every move in after[before.size..] { not chain.is_changed(change, move.node) }

  pivot_is_not_moved(chain, change)
}

proof fn is_listed_if_moved(chain: Chain, change: Edit, moves: [Move], node: Int) {
  require chain.has_moves_up_to(change, moves, moves.size)
  require 0 <= node < chain.points.size, chain.is_moved(change, node)
  decreases chain.skeleton.ranks[node]
  claim has_move(moves, node)

  if chain.skeleton.parents[node] is some(parent) and not chain.is_changed(change, node) {
    is_listed_if_moved(chain, change, moves, parent)
  }
}

proof fn moved_nodes_are_beyond(chain: Chain, change: Edit, hinge: Link, node: Int) {
  require chain.outward_hinge(change) == hinge
  require 0 <= node < chain.points.size, chain.is_moved(change, node)
  decreases chain.skeleton.ranks[node]
  claim chain.skeleton.hangs_from(node, hinge.1)

  if chain.skeleton.parents[node] is some(parent) and not chain.is_changed(change, node) {
    moved_nodes_are_beyond(chain, change, hinge, parent)
  }
}

proof fn root_side_is_not_moved(chain: Chain, change: Edit) {
  require chain.has_hinge_in_no_ring(change)
  claim every node in 0..chain.points.size {
    if chain.hinge_of(change) is some(link) and chain.is_on_roots_side(node, link) {
      not chain.is_moved(change, node)
    }
  }

  if chain.outward_hinge(change) is some(hinge) {
    prove every node in 0..chain.points.size {
      if chain.is_moved(change, node) { chain.skeleton.hangs_from(node, hinge.1) }
    } by {
      moved_nodes_are_beyond(chain, change, hinge, node)
    }

    prove every way: List<Int>, node: Int {
      if is_way(way, chain.skeleton.root, node, chain.skeleton.links, hinge) {
        not chain.skeleton.hangs_from(node, hinge.1)
      }
    } by {
      way_stays_by_branch(chain.skeleton, hinge.0, hinge.1, way, way.size - 1)
    }
  }
}

proof fn other_branches_are_not_moved(chain: Chain, change: Edit) {
  require chain.has_target(change), not chain.sets_twist_at_fork(change)
  require chain.has_hinge_in_no_ring(change)
  claim every top, above in chain.skeleton.parents {
    if above == chain.root() and not chain.is_made_in(change, top) {
      every node in 0..chain.points.size {
        if chain.skeleton.hangs_from(node, top) { not chain.is_moved(change, node) }
      }
    }
  }

  prove every top in 0..chain.points.size, node in 0..chain.points.size {
    if chain.skeleton.parents[top] == chain.root()
        and chain.skeleton.hangs_from(node, top)
        and chain.is_moved(change, node) {
      chain.is_made_in(change, top)
    }
  } by {
    moved_branch_is_named(chain, change, top, node)
  }
}

proof fn moved_branch_is_named(chain: Chain, change: Edit, top: Int, node: Int) {
  require chain.has_target(change), not chain.sets_twist_at_fork(change)
  require if change is :twist(_, _) { chain.pivot_of(change) != chain.root() }
  require chain.link_to(top) == (chain.root(), top), 0 <= node < chain.points.size
  require chain.skeleton.hangs_from(node, top), chain.is_moved(change, node)
  decreases chain.skeleton.ranks[node]
  claim chain.is_made_in(change, top)

  if chain.skeleton.parents[node] is some(parent) and not chain.is_changed(change, node) {
    moved_branch_is_named(chain, change, top, parent)
  }
}

proof fn lone_twist_moves_only_its_branch(chain: Chain, change: Edit) {
  claim if change is :set_twist_alone(top, _) {
    every node in 0..chain.points.size {
      if chain.is_moved(change, node) { chain.skeleton.hangs_from(node, top) }
    }
  }

  if change is :set_twist_alone(top, angle) {
    prove every node in 0..chain.points.size {
      if chain.is_moved(change, node) { chain.skeleton.hangs_from(node, top) }
    } by {
      moved_node_hangs_from_lone_twist(chain, top, angle, node)
    }
  }
}

proof fn moved_node_hangs_from_lone_twist(chain: Chain, top: Int, angle: F64, node: Int) {
  require 0 <= node < chain.points.size, chain.is_moved(:set_twist_alone(top, angle), node)
  decreases chain.skeleton.ranks[node]
  claim chain.skeleton.hangs_from(node, top)

  if chain.skeleton.parents[node] is some(parent) and node != top {
    moved_node_hangs_from_lone_twist(chain, top, angle, parent)
  }
}
