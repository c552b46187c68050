// Shows that an edit only moves nodes that are beyond its hinge.

part of chains

spec fn Chain.outward_hinge(self, change: Edit) -> Link? {
  (a, b) = try @hinge_of(change)
  if @link_to(a) == (b, a) { (b, a) } else { (a, b) }
}

// Whether an edit may move a node.
spec fn Chain.is_loose(self, change: Edit, node: Int) -> Bool {
  @link_to(node) is not none
    and if @outward_hinge(change) is some(hinge) { @skeleton.is_beyond(hinge, node) } else { true }
}

spec fn Chain.allows(self, change: Edit, move: Move) -> Bool {
  @is_loose(change, move.node) and keeps_size(change, move.node, move.joint, @joints[move.node])
}

// Whether any edit that allows all of the first moves allows all of the second.
spec fn Chain.allows_too(self, first: [Move], second: [Move]) -> Bool {
  every change: Edit {
    if every move in first { @allows(change, move) } {
      every move in second { @allows(change, move) }
    }
  }
}

// Whether an edit may move whatever hangs from its hinge, or from a node that it may move.
spec fn Chain.passes_down(self, change: Edit) -> Bool {
  every child, parent in @skeleton.parents {
    if parent is some(above)
        and (@is_loose(change, above)
          or (@outward_hinge(change) is some(hinge) and hinge.1 == above)) {
      @is_loose(change, child)
    }
  }
}

proof fn children_are_loose(chain: Chain, change: Edit) { claim chain.passes_down(change) }

proof fn root_side_is_not_loose(chain: Chain, change: Edit) {
  require if chain.outward_hinge(change) is some(hinge) {
    joins(chain.skeleton.links, hinge.0, hinge.1) and not chain.skeleton.is_beyond(hinge, hinge.0)
  }

  claim every node in 0..chain.points.size {
    if chain.hinge_of(change) is some(link) and chain.is_on_roots_side(node, link) {
      not chain.is_loose(change, node)
    }
  }

  if chain.outward_hinge(change) is some(hinge) {
    prove every way: List<Int>, node: Int {
      if is_way(way, chain.skeleton.root, node, chain.skeleton.links, hinge) {
        not chain.skeleton.is_beyond(hinge, node)
      }
    } by {
      root_side_is_not_beyond(chain.skeleton, hinge, way, node)
    }
  }
}
