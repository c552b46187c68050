// Tells which links are distant from one link, without walking farther from it than that takes.

part of skeleton

// A search that spreads out from a link, nearest first, to the nodes that are fewer than `hops`
// links from either end. It stops when it has an answer, and goes on from there for the next.
pub type Walk {
  pub readonly link: Link,
  pub readonly hops: Int,
  // Each node that it has reached, and how many nodes the way there has.
  queue: List<(Int, Int)>,
  // How many of those it has gone on from.
  done: Int,
  is_reached: List<Bool>,
}

// Makes a walk that has yet to be started.
pub fn Skeleton.new_walk(self, hops: Int) -> Walk {
  claim @can_walk(result) and result.hops == hops

  Walk { link: no_link, hops, queue: [], done: 0, is_reached: List.filled(@parents.size, false) }
}

// Starts a walk afresh. That only takes time in proportion to what it had reached.
pub fn Skeleton.start_walk(self, edit walk: Walk, link: Link) {
  proved require @can_walk(walk) and walk.hops >= 1 and is_link(link, @parents.size)
  claim @can_walk(walk) and @is_under_way(walk) and walk.link == link and walk.hops == old walk.hops

  for at, (node, _) in walk.queue {
    invariant every n, is_reached in walk.is_reached {
      if is_reached {
        any entry in walk.queue[at..] { entry.0 == n }
      }
    }

    walk.is_reached[node] = false
  }

  walk.link = link
  walk.done = 0
  walk.queue.clear()
  walk.queue.extend([(link.0, 1), (link.1, 1)])
  walk.is_reached[link.0] = true
  walk.is_reached[link.1] = true
  proof ends_are_within(@links, link)
}

// Whether a walk has already shown that a link isn't distant.
pub fn Skeleton.has_reached(self, walk: Walk, other: Link) -> Bool {
  proved require @can_walk(walk) and @is_under_way(walk) and is_link(other, @parents.size)
  claim if result { not are_distant(@links, walk.link, other, walk.hops) }

  walk.is_reached[other.0] or walk.is_reached[other.1]
}

// Whether there are at least `hops` links between a walk's link and another.
pub fn Skeleton.is_distant(self, edit walk: Walk, other: Link) -> Bool {
  proved require @can_walk(walk) and @is_under_way(walk) and is_link(other, @parents.size)
  claim @can_walk(walk) and @is_under_way(walk)
  claim walk.link == old walk.link and walk.hops == old walk.hops
  claim result == are_distant(@links, walk.link, other, walk.hops)

  // Going at least twice as far each time lets `has_reached` answer for most of the near links.
  enough = 2 * walk.queue.size
  for done in walk.done..@parents.size {
    invariant walk.done == done and @can_walk(walk) and @is_under_way(walk)

    if walk.queue.size >= enough and @has_reached(walk, other) { return false }
    (node, hops) = walk.queue.get(done) else break
    if hops >= walk.hops { break }

    for at, next in @neighbors[node] {
      invariant done < walk.queue.size and walk.queue[done] == (node, hops)
      invariant @can_walk(walk) and @is_under_way(walk)
      invariant every seen in @neighbors[node][..at] { is_queued(walk.queue, seen, hops + 1) }

      if not walk.is_reached[next] {
        proof one_link_further(@links, walk.link, hops, node, next)
        walk.is_reached[next] = true
        walk.queue.push((next, hops + 1))
      }
    }

    walk.done += 1
  }

  proof pigeonhole_in_range(walk.queue, entry => entry.0, 0, @parents.size)
  proof queue_has_all_within(self, walk.queue, walk.done, walk.link, walk.hops)
  not @has_reached(walk, other)
}

// The claims are written in terms of these definitions, which are never compiled.

// Whether a walk is for this many nodes, and has marked just those in its queue.
pub spec fn Skeleton.can_walk(self, walk: Walk) -> Bool {
  walk.is_reached.size == @parents.size
    and (every entry in walk.queue { 0 <= entry.0 < @parents.size })
    and every node, is_reached in walk.is_reached {
      is_reached == any entry in walk.queue { entry.0 == node }
    }
}

pub spec fn Skeleton.is_under_way(self, walk: Walk) -> Bool {
  0 <= walk.done <= walk.queue.size and @is_spread(walk.queue, walk.done, walk.link, walk.hops)
}
