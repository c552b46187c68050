// Shows that no ring is missed, and that the search for one finds a smallest.

part of skeleton

// Whether each node's shortcut leads up to a node that it's together with.
spec fn Skeleton.are_shortcuts(self, shortcuts: [Int]) -> Bool {
  shortcuts.size == @parents.size and every node, top in shortcuts {
    0 <= top < @parents.size and @ranks[top] <= @ranks[node] and @are_together(shortcuts, node, top)
  }
}

// Whether two nodes are on the same side of each link that isn't known to be in a ring.
spec fn Skeleton.are_together(self, shortcuts: [Int], a: Int, b: Int) -> Bool {
  every node, top in shortcuts {
    if top == node { @hangs_from(a, node) == @hangs_from(b, node) }
  }
}

proof fn only_way_is_no_ring(skeleton: Skeleton, near: Int, far: Int) {
  require 0 <= far < skeleton.parents.size, skeleton.parents[far] == near
  require skeleton.is_only_way(near, far)
  claim not skeleton.is_beyond((near, far), near) and has_no_way_round(skeleton.links, (near, far))

  group = range_list(0, skeleton.parents.size).filter(node => skeleton.hangs_from(node, far))
  ranks_after_top(skeleton, near, far)
  prove group.has(far) and not group.has(near) and is_closed(group, skeleton.links, (near, far))
  closed_group_has_no_ring(skeleton, group, (near, far))
}

proof fn ranks_after_top(skeleton: Skeleton, node: Int, top: Int) {
  require 0 <= node < skeleton.parents.size, 0 <= top < skeleton.parents.size
  decreases skeleton.ranks[node]
  claim if skeleton.hangs_from(node, top) { skeleton.ranks[node] >= skeleton.ranks[top] }

  if skeleton.parents[node] is some(parent) { ranks_after_top(skeleton, parent, top) }
}

proof fn closed_group_has_no_ring(skeleton: Skeleton, group: [Int], hinge: Link) {
  require group.has(hinge.1), not group.has(hinge.0), is_closed(group, skeleton.links, hinge)
  require group.size <= skeleton.parents.size,
    every node in group { 0 <= node < skeleton.parents.size }
  claim not skeleton.is_beyond(hinge, hinge.0) and has_no_way_round(skeleton.links, hinge)

  prove every way: List<Int> {
    not is_way(way, hinge.0, hinge.1, skeleton.links, hinge)
      and not is_way(way, hinge.1, hinge.0, skeleton.links, hinge)
  } by {
    stays_on_one_side(way, group, skeleton.links, hinge)
  }
}

// Whether each node that a search reached is one link deeper than the one that it came from.
spec fn descends(came_from: Map<Int, Int>, depths: [Int], start: Int) -> Bool {
  came_from.has(start) and every node, previous in came_from {
    0 <= node < depths.size
      and 0 <= previous < depths.size
      and came_from.has(previous)
      and 0 <= depths[node] < came_from.size
      and depths[node] == if node == start { 0 } else { depths[previous] + 1 }
  }
}

// Whether it also recorded only real links, and not the hinge.
spec fn leads_back(came_from: Map<Int, Int>, depths: [Int], links: [Link], hinge: Link) -> Bool {
  descends(came_from, depths, hinge.1) and every node, previous in came_from {
    node == hinge.1 or is_hop(links, node, previous, hinge)
  }
}

// Whether a queue has each node that was reached once, by depth, and its rest spans two depths at
// most.
spec fn Skeleton.is_queue_of(
  self,
  came_from: Map<Int, Int>,
  queue: [Int],
  depths: [Int],
  done: Int,
) -> Bool {
  depths.size == @neighbors.size
    and (every node in queue { 0 <= node < depths.size })
    and (every node: Int { came_from.has(node) == queue.has(node) })
    and queue.all_distinct(node => node)
    and every j, later in queue {
      every i in 0..j {
        depths[queue[i]] <= depths[later] and (i < done or depths[later] <= depths[queue[i]] + 1)
      }
    }
}

// Whether a search has reached these neighbors of a node, no more than one link deeper than it.
spec fn are_reached(
  neighbors: [Int],
  node: Int,
  came_from: Map<Int, Int>,
  depths: [Int],
  hinge: Link,
) -> Bool {
  every next in neighbors {
    (node, next) == (hinge.1, hinge.0)
      or (came_from.has(next)
        and 0 <= next < depths.size
        and 0 <= node < depths.size
        and depths[next] <= depths[node] + 1)
  }
}

// Whether a search has followed every link, but the hinge, from each node that's above a depth.
spec fn is_searched_to(
  depth: Int,
  group: [Int],
  depths: [Int],
  links: [Link],
  hinge: Link,
) -> Bool {
  (every node in group { 0 <= node < depths.size })
    and group.has(hinge.1)
    and depths[hinge.1] == 0
    and every a: Int, b: Int {
      if group.has(a) and depths[a] < depth and is_hop(links, a, b, hinge) {
        group.has(b) and depths[b] <= depths[a] + 1
      }
    }
}

// A way round that was shorter would have led the search to the near end already.
proof fn none_is_shorter(
  skeleton: Skeleton,
  came_from: Map<Int, Int>,
  queue: [Int],
  depths: [Int],
  done: Int,
  hinge: Link,
) {
  require 0 <= done < queue.size, not came_from.has(hinge.0), descends(came_from, depths, hinge.1)
  require skeleton.is_queue_of(came_from, queue, depths, done)
  require every n in queue[..done] {
    are_reached(skeleton.neighbors[n], n, came_from, depths, hinge)
  }

  claim no_way_is_shorter(depths[queue[done]] + 2, skeleton.links, hinge)

  (depth, links) = (depths[queue[done]], skeleton.links)
  prove every way: List<Int> {
    if is_way(way, hinge.1, hinge.0, links, hinge) { way.size >= depth + 2 }
  } by {
    reaches_along(way, way.size - 1, depth, queue, depths, links, hinge)
  }

  prove every way: List<Int> {
    if is_way(way, hinge.0, hinge.1, links, hinge) { way.size >= depth + 2 }
  } by {
    reaches_along(way.reversed(), way.size - 1, depth, queue, depths, links, hinge)
  }
}

proof fn reaches_along(
  way: [Int],
  at: Int,
  depth: Int,
  group: [Int],
  depths: [Int],
  links: [Link],
  hinge: Link,
) {
  require is_searched_to(depth, group, depths, links, hinge)
  require is_way(way, hinge.1, hinge.0, links, hinge), 0 <= at < way.size
  require every node in way { Int.min_value() <= node <= Int.max_value() }
  decreases at
  claim if at <= depth { group.has(way[at]) and depths[way[at]] <= at }

  if at > 0 {
    reaches_along(way, at - 1, depth, group, depths, links, hinge)
  }
}
