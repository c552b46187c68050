// Shows that no ring is missed, and that the search for one finds a smallest.

part of skeleton

// Whether each node's shortcut leads up to a node that it's together with.
spec fn Tree.are_shortcuts(self, shortcuts: [Int]) -> Bool {
  shortcuts.size == @parents.size and every node, top in shortcuts {
    0 <= top < @parents.size and @ranks[top] <= @ranks[node] and @are_together(shortcuts, node, top)
  }
}

// Whether two nodes are on the same side of each link that isn't known to be in a ring.
spec fn Tree.are_together(self, shortcuts: [Int], a: Int, b: Int) -> Bool {
  every node, top in shortcuts {
    if top == node { @hangs_from(a, node) == @hangs_from(b, node) }
  }
}

// Whether each node that a search reached is one link deeper than the one that it came from.
spec fn descends(visits: Map<Int, Visit>, start: Int) -> Bool {
  visits.has(start) and every node, visit in visits {
    visits.has(visit.from)
      and 0 <= visit.depth < visits.size
      and visit.depth == if node == start { 0 } else { visits[visit.from].depth + 1 }
  }
}

// Whether a search has only come by real links, and has missed none of those that it has tried.
spec fn Skeleton.is_sound(self, search: RingSearch) -> Bool {
  RingSearch { hinge, visits, queue, done, tried, .. } = search
  descends(visits, hinge.1)
    and (every node, visit in visits { node == hinge.1 or is_hop(@links, node, visit.from, hinge) })
    and (every node in queue { 0 <= node < @parents.size })
    and search.is_queued_by_depth()
    and (every node in queue[..done] { search.has_tried(@neighbors[node], node) })
    and 0 <= tried
    and if done < queue.size {
      tried <= @neighbors[queue[done]].size
        and search.has_tried(@neighbors[queue[done]][..tried], queue[done])
    } else {
      tried == 0
    }
}

// Whether the queue has each node that was reached once, by depth, and none is more than one link
// deeper than one that the search has yet to go on from.
spec fn RingSearch.is_queued_by_depth(self) -> Bool {
  0 <= @done <= @queue.size
    and (every node: Int { @visits.has(node) == @queue.has(node) })
    and @queue.all_distinct(node => node)
    and every j, later in @queue {
      every i in 0..j {
        @depth(@queue[i]) <= @depth(later) and (i < @done or @depth(later) <= @depth(@queue[i]) + 1)
      }
    }
}

spec fn RingSearch.depth(self, node: Int) -> Int { @visits.get(node)?.depth else 0 }

// Whether a search has tried the links from a node to these neighbors. Unless it's the hinge, each
// then leads to a node that's been reached, no more than one link deeper.
spec fn RingSearch.has_tried(self, neighbors: [Int], node: Int) -> Bool {
  every next in neighbors {
    (next, node) == @hinge
      or (node, next) == @hinge
      or (@visits.has(next) and @depth(next) <= @depth(node) + 1)
  }
}

spec fn RingSearch.is_ahead_of(self, earlier: RingSearch) -> Bool {
  @done > earlier.done or (@done == earlier.done and @tried > earlier.tried)
}

// Whether each of these nodes is the one that a search came from to the one before.
spec fn RingSearch.goes_back_along(self, nodes: [Int]) -> Bool {
  every i, node in nodes {
    @visits.has(node)
      and @depth(node) == @depth(nodes[0]) - i
      and (i == 0 or @visits.get(nodes[i - 1])?.from == node)
  }
}

spec fn RingSearch.is_trail(self, nodes: [Int], end: Int) -> Bool {
  nodes.size > 0
    and nodes[0] == end
    and nodes[nodes.size - 1] == @hinge.1
    and @goes_back_along(nodes)
}

// Whether a place in one search's queue is the first whose node the other has settled.
spec fn Skeleton.is_meeting(self, out: RingSearch, back: RingSearch, at: Int) -> Bool {
  @is_sound(out)
    and @is_sound(back)
    and back.hinge == (out.hinge.1, out.hinge.0)
    and out.hinge.0 != out.hinge.1
    and 0 <= at < out.queue.size
    and back.has_settled(out.queue[at])
    and every node in out.queue[..at] { not back.has_settled(node) }
}

proof fn spent_search_shows_only_way(skeleton: Skeleton, search: RingSearch) {
  require skeleton.is_sound(search), search.done == search.queue.size
  require joins(skeleton.links, search.hinge.0, search.hinge.1)
  require skeleton.parents[search.hinge.0] != search.hinge.1, not search.visits.has(search.hinge.0)
  claim skeleton.is_only_way(search.hinge.0, search.hinge.1)

  closed_group_shows_only_way(skeleton, search.queue, search.hinge.0, search.hinge.1)
}

// The two trails only share the meeting, or the searches would have met sooner.
proof fn trails_make_a_ring(
  skeleton: Skeleton,
  out: RingSearch,
  back: RingSearch,
  at: Int,
  to_near: [Int],
  to_far: [Int],
  ring: [Int],
) {
  require skeleton.is_meeting(out, back, at)
  require back.is_trail(to_near, out.queue[at]), out.is_trail(to_far, out.queue[at])
  require ring == to_near.reversed() + to_far[1..]
  claim is_way(ring, out.hinge.0, out.hinge.1, skeleton.links, out.hinge)
  claim ring.size == out.depth(out.queue[at]) + back.depth(out.queue[at]) + 1 and ring.size >= 3
  claim ring.all_distinct(node => node)

  prove every node in to_near { back.has_settled(node) }
  prove every node in to_far[1..] { not back.has_settled(node) }
}

// So would they on a way round that was shorter.
proof fn none_is_shorter(skeleton: Skeleton, out: RingSearch, back: RingSearch, at: Int) {
  require skeleton.is_meeting(out, back, at)

  spec size = out.depth(out.queue[at]) + back.depth(out.queue[at]) + 1
  claim no_way_is_shorter(size, skeleton.links, out.hinge)

  (near, far) = out.hinge
  prove every way: List<Int> {
    if is_way(way, far, near, skeleton.links, out.hinge) { way.size >= size }
  } by {
    way_is_no_shorter(skeleton, out, back, at, way, way.reversed())
  }

  prove every way: List<Int> {
    if is_way(way, near, far, skeleton.links, out.hinge) { way.size >= size }
  } by {
    way_is_no_shorter(skeleton, out, back, at, way.reversed(), way)
  }
}

proof fn way_is_no_shorter(
  skeleton: Skeleton,
  out: RingSearch,
  back: RingSearch,
  at: Int,
  way: [Int],
  way_back: [Int],
) {
  require skeleton.is_meeting(out, back, at)
  require is_way(way, out.hinge.1, out.hinge.0, skeleton.links, out.hinge)
  require is_way(way_back, out.hinge.0, out.hinge.1, skeleton.links, back.hinge)
  require way.size == way_back.size, every i, node in way { way_back[way.size - 1 - i] == node }
  claim way.size >= out.depth(out.queue[at]) + back.depth(out.queue[at]) + 1

  (out_depth, back_depth) = (out.depth(out.queue[at]), back.depth(out.queue[at]))
  i = max(min(out_depth, way.size) - 1, 0)
  if way.size <= out_depth + back_depth {
    reaches_along(skeleton, out, way, i)
    reaches_along(skeleton, back, way_back, way.size - 1 - i)
  }
}

// A search has reached the start of any way, as far as the depth that it's going on from.
proof fn reaches_along(skeleton: Skeleton, search: RingSearch, way: [Int], at: Int) {
  require skeleton.is_sound(search), 0 <= at < way.size
  require is_way(way, search.hinge.1, search.hinge.0, skeleton.links, search.hinge)
  require every node in way { Int.min_value() <= node <= Int.max_value() }
  require search.done == search.queue.size or at <= search.depth(search.queue[search.done])
  decreases at
  claim search.visits.has(way[at]) and search.depth(way[at]) <= at

  if at > 0 {
    reaches_along(skeleton, search, way, at - 1)
    prove search.queue[..search.done].has(way[at - 1])
    prove skeleton.neighbors[way[at - 1]].has(way[at])
  }
}
