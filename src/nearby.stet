// Tells which links are distant from one link, without searching farther from it than that takes.

part of skeleton

// A search that spreads out from a link, nearest first, to the nodes that are fewer than `hops`
// links from either end. It stops when it has an answer, and goes on from there for the next.
pub type NearbySearch {
  pub readonly link: Link,
  pub readonly hops: Int,
  // Each node that it has reached, and how many nodes the way there has.
  queue: List<(Int, Int)>,
  // How many of those it has gone on from.
  done: Int,
  is_reached: List<Bool>,
}

// Makes a search that has yet to be started.
pub fn Skeleton.new_nearby_search(self, hops: Int) -> NearbySearch {
  claim @has_marks_for(result) and result.hops == hops

  NearbySearch {
    link: no_link,
    hops,
    queue: [],
    done: 0,
    is_reached: List.filled(@parents.size, false),
  }
}

// Starts a search afresh. That only takes time in proportion to what it had reached.
pub fn Skeleton.start_nearby_search(self, edit search: NearbySearch, link: Link) {
  proved require @has_marks_for(search) and search.hops >= 1 and is_link(link, @parents.size)
  claim @has_marks_for(search)
    and @is_under_way(search)
    and search.link == link
    and search.hops == old search.hops

  for at, (node, _) in search.queue {
    invariant every n, is_reached in search.is_reached {
      if is_reached {
        any entry in search.queue[at..] { entry.0 == n }
      }
    }

    search.is_reached[node] = false
  }

  search.link = link
  search.done = 0
  search.queue.clear()
  search.queue.extend([(link.0, 1), (link.1, 1)])
  search.is_reached[link.0] = true
  search.is_reached[link.1] = true
  proof ends_are_within(@links, link)
}

// Whether a search has already shown that a link isn't distant.
pub fn Skeleton.is_known_near(self, search: NearbySearch, other: Link) -> Bool {
  proved require @has_marks_for(search) and @is_under_way(search) and is_link(other, @parents.size)
  claim if result { not are_distant(@links, search.link, other, search.hops) }

  search.is_reached[other.0] or search.is_reached[other.1]
}

// Whether there are at least `hops` links between a search's link and another.
pub fn Skeleton.is_distant(self, edit search: NearbySearch, other: Link) -> Bool {
  proved require @has_marks_for(search) and @is_under_way(search) and is_link(other, @parents.size)
  claim @has_marks_for(search) and @is_under_way(search)
  claim search.link == old search.link and search.hops == old search.hops
  claim result == are_distant(@links, search.link, other, search.hops)

  // Going at least twice as far each time lets `is_known_near` answer for most of the near links.
  enough = 2 * search.queue.size

  // It goes on from each node once at most, so the number of nodes never cuts it short.
  for done in search.done..@parents.size {
    invariant search.done == done and @has_marks_for(search) and @is_under_way(search)

    if search.queue.size >= enough and @is_known_near(search, other) { return false }
    (node, hops) = search.queue.get(done) else break
    if hops >= search.hops { break }

    for at, next in @neighbors[node] {
      invariant done < search.queue.size and search.queue[done] == (node, hops)
      invariant @has_marks_for(search) and @is_under_way(search)
      invariant every seen in @neighbors[node][..at] { is_queued(search.queue, seen, hops + 1) }

      if not search.is_reached[next] {
        proof one_link_further(@links, search.link, hops, node, next)
        search.is_reached[next] = true
        search.queue.push((next, hops + 1))
      }
    }

    search.done += 1
  }

  proof pigeonhole_in_range(search.queue, entry => entry.0, 0, @parents.size)
  proof queue_has_all_within(self, search.queue, search.done, search.link, search.hops)
  not @is_known_near(search, other)
}

// The claims are written in terms of these definitions, which are never compiled.

// Whether a search is for this many nodes, and has marked just those in its queue.
pub spec fn Skeleton.has_marks_for(self, search: NearbySearch) -> Bool {
  search.is_reached.size == @parents.size
    and (every entry in search.queue { 0 <= entry.0 < @parents.size })
    and every node, is_reached in search.is_reached {
      is_reached == any entry in search.queue { entry.0 == node }
    }
}

pub spec fn Skeleton.is_under_way(self, search: NearbySearch) -> Bool {
  0 <= search.done <= search.queue.size
    and @is_nearby_queue(search.queue, search.done, search.link, search.hops)
}
