// Lemmas about ways through a skeleton, and about the two sides of a link.

part of skeleton

// A way that avoids the hinge is all inside a closed group, or all outside it.
proof fn stays_on_one_side(way: [Int], group: [Int], links: [Link], hinge: Link) {
  require is_closed(group, links, hinge)
  claim if every i in 1..way.size { is_hop(links, way[i - 1], way[i], hinge) } {
    every i in 0..way.size { group.has(way[i]) == group.has(way[0]) }
  }
}

// If a hinge isn't in a ring, nothing that can be reached from the root without it is beyond it.
pub proof fn root_side_is_not_beyond(skeleton: Skeleton, hinge: Link, way: [Int], node: Int) {
  require joins(skeleton.links, hinge.0, hinge.1), skeleton.parents[hinge.0] != hinge.1
  require not skeleton.is_beyond(hinge, hinge.0)
  claim if is_way(way, skeleton.root, node, skeleton.links, hinge) {
    not skeleton.is_beyond(hinge, node)
  }

  root_is_not_beyond(skeleton, hinge, hinge.0)
  prove every group: List<Int> {
    if is_closed(group, skeleton.links, hinge)
        and is_way(way, skeleton.root, node, skeleton.links, hinge) {
      group.has(node) == group.has(skeleton.root)
    }
  } by {
    stays_on_one_side(way, group, skeleton.links, hinge)
  }
}

// Climbing from a node that isn't beyond a hinge never crosses it.
proof fn root_is_not_beyond(skeleton: Skeleton, hinge: Link, node: Int) {
  require joins(skeleton.links, hinge.0, hinge.1), skeleton.parents[hinge.0] != hinge.1
  require 0 <= node < skeleton.parents.size, not skeleton.is_beyond(hinge, node)
  decreases skeleton.ranks[node]
  claim not skeleton.is_beyond(hinge, skeleton.root)

  if skeleton.parents[node] is some(parent) { root_is_not_beyond(skeleton, hinge, parent) }
}

// If a hinge isn't in a ring, what's beyond it is just what hangs from its far end.
pub proof fn only_hinge_leads_beyond(skeleton: Skeleton, hinge: Link) {
  require joins(skeleton.links, hinge.0, hinge.1), skeleton.parents[hinge.0] != hinge.1
  require not skeleton.is_beyond(hinge, hinge.0)
  claim skeleton.is_only_way(hinge.0, hinge.1)

  root_is_not_beyond(skeleton, hinge, hinge.0)
  prove every node in 0..skeleton.parents.size {
    skeleton.hangs_from(node, hinge.1) == skeleton.is_beyond(hinge, node)
  } by {
    hangs_if_beyond(skeleton, hinge, node)
  }
}

proof fn hangs_if_beyond(skeleton: Skeleton, hinge: Link, node: Int) {
  require joins(skeleton.links, hinge.0, hinge.1), skeleton.parents[hinge.0] != hinge.1
  require 0 <= node < skeleton.parents.size, not skeleton.is_beyond(hinge, skeleton.root)
  decreases skeleton.ranks[node]
  claim skeleton.hangs_from(node, hinge.1) == skeleton.is_beyond(hinge, node)

  if skeleton.parents[node] is some(parent) { hangs_if_beyond(skeleton, hinge, parent) }
}

// Whether a search from the root has recorded each node that it reached just once, after its
// parent.
spec fn is_tree_so_far(
  parents: [Int?],
  order: [Int],
  ranks: [Int],
  root: Int,
  neighbors: [List<Int>],
) -> Bool {
  parents.size == neighbors.size
    and 0 <= root < parents.size
    and parents[root] is none
    and is_ranked(parents, ranks)
    and order.size == 1 + parents.count(parent => parent is not none)
    and order.size <= parents.size
    and order[0] == root
    and (every at, node in order {
      0 <= node < parents.size and ranks[node] == at and (node == root or parents[node] is not none)
    })
    and every node, parent in parents {
      if parent is some(above) {
        ranks[node] < order.size
          and order[ranks[node]] == node
          and neighbors[above].has(node)
          and (above == root or parents[above] is not none)
      }
    }
}

proof fn is_cut_off(group: [Int], links: [Link], root: Int, node: Int) {
  require is_closed(group, links, no_link), group.has(root), not group.has(node)
  claim not is_connected(links, root, node)
}

proof fn parents_lead_to_root(parents: [Int?], ranks: [Int], links: [Link], root: Int, node: Int) {
  require is_ranked(parents, ranks), 0 <= node < parents.size <= 1 << 48, ranks[node] < parents.size
  require every n, parent in parents {
    if parent is some(above) { joins(links, n, above) } else { n == root }
  }

  claim is_connected(links, root, node)

  way_down_is_way(parents, ranks, links, root, node)
}

// The nodes from the root down to a node, by their parents.
spec fn way_down(parents: [Int?], ranks: [Int], node: Int) -> [Int] {
  require is_ranked(parents, ranks), 0 <= node < parents.size
  decreases ranks[node]
  claim 1 <= result.size <= ranks[node] + 1 and result[result.size - 1] == node
  claim every n in result { 0 <= n < parents.size }

  if parents[node] is some(parent) { way_down(parents, ranks, parent) + [node] } else { [node] }
}

proof fn way_down_is_way(parents: [Int?], ranks: [Int], links: [Link], root: Int, node: Int) {
  require is_ranked(parents, ranks), 0 <= node < parents.size
  require every n, parent in parents {
    if parent is some(above) { joins(links, n, above) } else { n == root }
  }

  decreases ranks[node]
  claim is_way(way_down(parents, ranks, node), root, node, links, no_link)

  if parents[node] is some(parent) { way_down_is_way(parents, ranks, links, root, parent) }
}

// Any links that join each node to its parent connect them all.
pub proof fn is_network_of_parents(skeleton: Skeleton, links: [Link]) {
  require are_links(links, skeleton.parents.size)
  require every node, above in skeleton.parents {
    if above is some(parent) { joins(links, node, parent) }
  }

  claim is_network(skeleton.parents.size, skeleton.root, links)

  prove every node in 0..skeleton.parents.size { is_connected(links, skeleton.root, node) } by {
    parents_lead_to_root(skeleton.parents, skeleton.ranks, links, skeleton.root, node)
  }
}
