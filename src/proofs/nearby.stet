// Shows that a search reaches just the nodes that are near its link.

part of skeleton

spec fn is_queued(queue: [(Int, Int)], node: Int, hops: Int) -> Bool {
  any entry in queue { entry.0 == node and entry.1 <= hops }
}

// Whether a queue has spread out from a link, nearest first, past each of its first `done` nodes.
spec fn Skeleton.is_nearby_queue(
  self,
  queue: [(Int, Int)],
  done: Int,
  link: Link,
  hops: Int,
) -> Bool {
  queue.size >= 2
    and is_queued(queue, link.0, 1)
    and is_queued(queue, link.1, 1)
    and queue.all_distinct(entry => entry.0)
    and (every at, entry in queue {
      0 <= entry.0 < @parents.size
        and 1 <= entry.1 <= hops
        and entry.1 <= max(at, 1)
        and is_within(@links, link, entry.1, entry.0)
        and if at < done {
          every next in @neighbors[entry.0] { is_queued(queue, next, entry.1 + 1) }
        } else {
          true
        }
    })
    and every j, later in queue {
      every i in 0..j {
        queue[i].1 <= later.1 and (i < done or later.1 <= queue[i].1 + 1)
      }
    }
}

proof fn ends_are_within(links: [Link], link: Link) {
  claim is_within(links, link, 1, link.0) and is_within(links, link, 1, link.1)

  way_shows_within([link.0], links, link, 1)
  way_shows_within([link.1], links, link, 1)
}

proof fn way_shows_within(way: [Int], links: [Link], link: Link, hops: Int) {
  require 0 < way.size <= hops, way.size <= 1 << 48, way[0] == link.0 or way[0] == link.1
  require every node in way { Int.min_value() <= node <= Int.max_value() }
  require is_way(way, way[0], way[way.size - 1], links, no_link)
  claim is_within(links, link, hops, way[way.size - 1])
}

proof fn one_link_further(links: [Link], link: Link, hops: Int, node: Int, next: Int) {
  require is_within(links, link, hops, node), is_hop(links, node, next, no_link)
  require hops < 1 << 48, Int.min_value() <= next <= Int.max_value()
  claim is_within(links, link, hops + 1, next)

  prove every way: List<Int> {
    if 0 < way.size <= hops
        and (way[0] == link.0 or way[0] == link.1)
        and is_way(way, way[0], node, links, no_link) {
      is_within(links, link, hops + 1, next)
    }
  } by {
    way_shows_within(way + [next], links, link, hops + 1)
  }
}

proof fn queue_has_all_within(
  skeleton: Skeleton,
  queue: [(Int, Int)],
  done: Int,
  link: Link,
  hops: Int,
) {
  require skeleton.is_nearby_queue(queue, done, link, hops)
  require 0 <= done <= queue.size, done == queue.size or queue[done].1 >= hops
  claim every node in 0..skeleton.parents.size {
    is_within(skeleton.links, link, hops, node) == any entry in queue { entry.0 == node }
  }

  prove every way: List<Int>, node: Int {
    if 0 < way.size <= hops
        and (way[0] == link.0 or way[0] == link.1)
        and is_way(way, way[0], node, skeleton.links, no_link) {
      is_queued(queue, node, way.size)
    }
  } by {
    queued_along(way, way.size - 1, skeleton, queue, done, link, hops)
  }
}

proof fn queued_along(
  way: [Int],
  at: Int,
  skeleton: Skeleton,
  queue: [(Int, Int)],
  done: Int,
  link: Link,
  hops: Int,
) {
  require skeleton.is_nearby_queue(queue, done, link, hops)
  require 0 <= done <= queue.size, done == queue.size or queue[done].1 >= hops
  require 0 <= at < way.size <= hops, way[0] == link.0 or way[0] == link.1
  require every i in 1..way.size { is_hop(skeleton.links, way[i - 1], way[i], no_link) }
  require every node in way { Int.min_value() <= node <= Int.max_value() }
  decreases at
  claim is_queued(queue, way[at], at + 1)

  if at > 0 { queued_along(way, at - 1, skeleton, queue, done, link, hops) }
}

// It makes no difference which of two links the ways start from.
pub proof fn distance_is_mutual(links: [Link], first: Link, second: Link, count: Int) {
  claim are_distant(links, first, second, count) == are_distant(links, second, first, count)

  way_back(links, first, second, count)
  way_back(links, second, first, count)  // The other direction.
}

proof fn way_back(links: [Link], first: Link, second: Link, count: Int) {
  claim if are_distant(links, second, first, count) { are_distant(links, first, second, count) }

  prove every way: List<Int> {
    if 0 < way.size <= count
        and (way[0] == first.0 or way[0] == first.1)
        and (is_way(way, way[0], second.0, links, no_link)
          or is_way(way, way[0], second.1, links, no_link)) {
      is_within(links, second, count, way[0])
    }
  } by {
    way_shows_within(way.reversed(), links, second, count)
  }
}
