// Lemmas about ways through a skeleton, and about the two sides of a link.

part of skeleton

// Whether a search recorded only real links, and not the hinge.
spec fn leads_back(came_from: Map<Int, Int>, links: [Link], hinge: Link) -> Bool {
  every node, previous in came_from { node == hinge.1 or is_hop(links, node, previous, hinge) }
}

// A way that avoids the hinge is all inside a closed group, or all outside it.
proof fn stays_on_one_side(way: [Int], group: [Int], links: [Link], hinge: Link) {
  require is_closed(group, links, hinge)
  claim if every i in 1..way.size { is_hop(links, way[i - 1], way[i], hinge) } {
    every i in 0..way.size { group.has(way[i]) == group.has(way[0]) }
  }
}

// If a hinge isn't in a ring, nothing that can be reached from the root without it is beyond it.
pub proof fn root_side_is_not_beyond(skeleton: Skeleton, hinge: Link, way: [Int], node: Int) {
  require joins(skeleton.links, hinge.0, hinge.1), skeleton.parents[hinge.0] != hinge.1
  require not skeleton.is_beyond(hinge, hinge.0)
  claim if is_way(way, skeleton.root, node, skeleton.links, hinge) {
    not skeleton.is_beyond(hinge, node)
  }

  root_is_not_beyond(skeleton, hinge, hinge.0)
  prove every group: List<Int> {
    if is_closed(group, skeleton.links, hinge)
        and is_way(way, skeleton.root, node, skeleton.links, hinge) {
      group.has(node) == group.has(skeleton.root)
    }
  } by {
    stays_on_one_side(way, group, skeleton.links, hinge)
  }
}

// Climbing from a node that isn't beyond a hinge never crosses it.
proof fn root_is_not_beyond(skeleton: Skeleton, hinge: Link, node: Int) {
  require joins(skeleton.links, hinge.0, hinge.1), skeleton.parents[hinge.0] != hinge.1
  require 0 <= node < skeleton.parents.size, not skeleton.is_beyond(hinge, node)
  decreases skeleton.ranks[node]
  claim not skeleton.is_beyond(hinge, skeleton.root)

  if skeleton.parents[node] is some(parent) { root_is_not_beyond(skeleton, hinge, parent) }
}
