// Lemmas about ways through a skeleton, and about the two sides of a link.

part of skeleton

proof fn ranks_after_top(skeleton: Skeleton, node: Int, top: Int) {
  require 0 <= node < skeleton.parents.size, 0 <= top < skeleton.parents.size
  decreases skeleton.ranks[node]
  claim if skeleton.hangs_from(node, top) { skeleton.ranks[node] >= skeleton.ranks[top] }

  if skeleton.parents[node] is some(parent) { ranks_after_top(skeleton, parent, top) }
}

// A way that avoids the only way to a branch can't get into it or out of it.
pub proof fn way_stays_by_branch(skeleton: Skeleton, near: Int, far: Int, way: [Int], at: Int) {
  require skeleton.is_only_way(near, far), 0 <= at < way.size
  require every i in 1..way.size { is_hop(skeleton.links, way[i - 1], way[i], (near, far)) }
  decreases at
  claim skeleton.hangs_from(way[at], far) == skeleton.hangs_from(way[0], far)

  if at > 0 { way_stays_by_branch(skeleton, near, far, way, at - 1) }
}

pub proof fn only_way_has_no_way_round(skeleton: Skeleton, near: Int, far: Int) {
  require skeleton.is_only_way(near, far)
  claim every way: List<Int> {
    not is_way(way, near, far, skeleton.links, (near, far))
      and not is_way(way, far, near, skeleton.links, (near, far))
  }

  ranks_after_top(skeleton, near, far)
  prove every way: List<Int> {
    if is_way(way, near, far, skeleton.links, (near, far))
        or is_way(way, far, near, skeleton.links, (near, far)) {
      skeleton.hangs_from(near, far)
    }
  } by {
    way_stays_by_branch(skeleton, near, far, way, way.size - 1)
  }
}

// If only one link leads out of a group, and it leads toward the root, the group is its branch.
proof fn closed_group_shows_only_way(skeleton: Skeleton, group: [Int], near: Int, far: Int) {
  require joins(skeleton.links, near, far), skeleton.parents[near] != far
  require group.has(far), not group.has(near), is_closed(group, skeleton.links, (near, far))
  claim skeleton.is_only_way(near, far)

  prove every node in 0..skeleton.parents.size {
    (group.has(node) != group.has(skeleton.root))
      == (skeleton.parents[far] == near and skeleton.hangs_from(node, far))
  } by {
    climb_crosses_from_branch(skeleton, group, near, far, node)
  }
}

// A climb to the root can only cross that link from the branch that hangs by it.
proof fn climb_crosses_from_branch(
  skeleton: Skeleton,
  group: [Int],
  near: Int,
  far: Int,
  node: Int,
) {
  require joins(skeleton.links, near, far), skeleton.parents[near] != far
  require group.has(far), not group.has(near), is_closed(group, skeleton.links, (near, far))
  require 0 <= node < skeleton.parents.size
  decreases skeleton.ranks[node]
  claim (group.has(node) != group.has(skeleton.root))
    == (skeleton.parents[far] == near and skeleton.hangs_from(node, far))

  ranks_after_top(skeleton, near, far)
  if skeleton.parents[node] is some(parent) {
    climb_crosses_from_branch(skeleton, group, near, far, parent)
  }
}

// Whether a search from the root has recorded each node that it reached just once, after its
// parent.
spec fn is_tree_so_far(
  parents: [Int?],
  order: [Int],
  ranks: [Int],
  root: Int,
  neighbors: [List<Int>],
) -> Bool {
  parents.size == neighbors.size
    and 0 <= root < parents.size
    and parents[root] is none
    and is_ranked(parents, ranks)
    and order.size == 1 + parents.count(parent => parent is not none)
    and order.size <= parents.size
    and order[0] == root
    and (every at, node in order {
      0 <= node < parents.size and ranks[node] == at and (node == root or parents[node] is not none)
    })
    and every node, parent in parents {
      if parent is some(above) {
        ranks[node] < order.size
          and order[ranks[node]] == node
          and neighbors[above].has(node)
          and (above == root or parents[above] is not none)
      }
    }
}

proof fn is_cut_off(group: [Int], links: [Link], root: Int, node: Int) {
  require is_closed(group, links, no_link), group.has(root), not group.has(node)
  claim not is_connected(links, root, node)
}

proof fn parents_lead_to_root(parents: [Int?], ranks: [Int], links: [Link], root: Int, node: Int) {
  require is_ranked(parents, ranks), 0 <= node < parents.size <= 1 << 48, ranks[node] < parents.size
  require every n, parent in parents {
    if parent is some(above) { joins(links, n, above) } else { n == root }
  }

  claim is_connected(links, root, node)

  way_down_is_way(parents, ranks, links, root, node)
}

// The nodes from the root down to a node, by their parents.
spec fn way_down(parents: [Int?], ranks: [Int], node: Int) -> [Int] {
  require is_ranked(parents, ranks), 0 <= node < parents.size
  decreases ranks[node]
  claim 1 <= result.size <= ranks[node] + 1 and result[result.size - 1] == node
  claim every n in result { 0 <= n < parents.size }

  if parents[node] is some(parent) { way_down(parents, ranks, parent) + [node] } else { [node] }
}

proof fn way_down_is_way(parents: [Int?], ranks: [Int], links: [Link], root: Int, node: Int) {
  require is_ranked(parents, ranks), 0 <= node < parents.size
  require every n, parent in parents {
    if parent is some(above) { joins(links, n, above) } else { n == root }
  }

  decreases ranks[node]
  claim is_way(way_down(parents, ranks, node), root, node, links, no_link)

  if parents[node] is some(parent) { way_down_is_way(parents, ranks, links, root, parent) }
}

// Any links that join each node to its parent connect them all.
pub proof fn is_network_of_parents(skeleton: Skeleton, links: [Link]) {
  require are_links(links, skeleton.parents.size)
  require every node, above in skeleton.parents {
    if above is some(parent) { joins(links, node, parent) }
  }

  claim is_network(skeleton.parents.size, skeleton.root, links)

  prove every node in 0..skeleton.parents.size { is_connected(links, skeleton.root, node) } by {
    parents_lead_to_root(skeleton.parents, skeleton.ranks, links, skeleton.root, node)
  }
}
