// Finds which links are in rings, and a smallest ring through one.

part of skeleton

// Where each link that's in a ring is in `links`. A key has its lower node first.
type RingLinks = Map<Link, Int>

fn key_of(a: Int, b: Int) -> Link { (min(a, b), max(a, b)) }

// Lists the links that are in rings. A closure's ring takes in the links from each of its ends up
// to where those ways meet.
fn Tree.ring_links(self, links: [Link]) -> RingLinks {
  proved require @spans(links)
  claim @has_rings_only_at(links, result)

  var ranks = List.filled(@parents.size, 0)
  for at, node in @order {
    invariant ranks.size == @parents.size and every n, rank in @ranks {
      if rank < at { ranks[n] == rank }
    }

    ranks[node] = at
  }

  // Each node has a shortcut up past links that are in rings. It's to itself if its own link isn't.
  var shortcuts = List.filled_by(@parents.size, node => node)
  closures = closures_among(links, @parents)
  for at, (a, b) in closures {
    invariant every link in closures[..at] { @are_together(shortcuts, link.0, link.1) }

    // The end that ranks later can't be above the other, so the ring goes on up from it.
    var low = a, high = b
    while low != high {
      invariant 0 <= low < @parents.size and 0 <= high < @parents.size and @are_shortcuts(shortcuts)
      invariant every link in closures[..at] { @are_together(shortcuts, link.0, link.1) }
      invariant (@are_together(shortcuts, a, low) and @are_together(shortcuts, b, high))
        or (@are_together(shortcuts, a, high) and @are_together(shortcuts, b, low))
      decreases @ranks[low] + @ranks[high]

      if ranks[low] < ranks[high] { swap(edit low, edit high) }
      parent = @parents[low] else panic("the root ranks below any other node")
      next = if shortcuts[low] == low { parent } else { shortcuts[low] }
      shortcuts[low] = shortcuts[next]  // That also shortens the climb for later closures.
      low = next
    }
  }

  var found = RingLinks()
  for at, (a, b) in links {
    invariant every node, parent in @parents {
      if parent is some(above) and shortcuts[node] != node and joins(links[..at], above, node) {
        found.has(key_of(above, node))
      }
    }

    is_free = (@parents[a] == b and shortcuts[a] == a) or (@parents[b] == a and shortcuts[b] == b)
    if not is_free { found[key_of(a, b)] = at }
  }

  // Both ends of every closure are on the same side of a link that no climb has passed.
  prove every node, parent in @parents {
    if parent is some(above) and shortcuts[node] == node { @is_only_way(links, above, node) }
  }

  found
}

// Returns the nodes of a smallest ring that a link is in, from `near` the long way round to `far`.
// The link's end that's nearer the root has to come first, as `outward` gives it.
// Of several rings, it's the one that leaves each node by the earliest link, going from `far`.
//
// A search spreads out from each end at the same pace, so one that comes to a hub needn't try all
// of its spokes before the other meets it there.
pub fn Skeleton.ring_through(self, near: Int, far: Int) -> List<Int>? {
  proved require 0 <= near < @parents.size and 0 <= far < @parents.size
  proved require joins(@links, near, far) and @parents[near] != far
  claim if result is some(ring) {
    is_way(ring, near, far, @links, (near, far))
      and ring.size >= 3
      and ring.all_distinct(node => node)
      and no_way_is_shorter(ring.size, @links, (near, far))
  }

  claim if result is none { @is_only_way(near, far) }

  if @parents[far] == near and not @ring_links.has(key_of(near, far)) {
    prove @is_only_way(near, far) by { unfold @tree().has_rings_only_at(@links, @ring_links) }
    return none
  }

  // The ring follows the search from `near` backward, so that one has to compare links itself.
  var out = RingSearch.new((near, far), ties: :first_found)
  var back = RingSearch.new((far, near), ties: :earliest_link)
  loop {
    invariant @is_sound(out) and @is_sound(back)
    invariant out.hinge == (near, far) and back.hinge == (far, near)
    decreases (@parents.size - out.done, Int.max_value() - out.tried)

    proof pigeonhole_in_range(out.queue, node => node, 0, @parents.size)
    if out.queue.find_where(node => back.has_settled(node)) is some(at) {
      (to_near, to_far) = (back.trail(out.queue[at]), out.trail(out.queue[at]))
      ring = to_near.reversed() + to_far[1..]
      proof none_is_shorter(self, out, back, at)
      proof trails_make_a_ring(self, out, back, at, to_near, to_far, ring)
      return ring
    }

    if out.done == out.queue.size {
      proof spent_search_shows_only_way(self, out)
      return none
    }

    // The rounds get longer, since looking for a meeting takes as long as the queue.
    tries = 2 * out.queue.size + 2
    @advance(edit out, tries)
    @advance(edit back, tries)
    proof pigeonhole_in_range(out.queue, node => node, 0, @parents.size)
  }
}

// A search for a way round a hinge. It spreads out from the second end, nearest first.
data RingSearch {
  hinge: Link,
  ties: Ties,
  visits: Map<Int, Visit>,
  queue: List<Int>,
  // How many nodes of the queue it has gone on from, and how many links of the next it has tried.
  done: Int = 0,
  tried: Int = 0,
}

// The node that a search came from, and how many links it took from its start.
data Visit { from: Int, depth: Int }

// Which way a search keeps, of two to the same node that are as short.
type Ties = first_found | earliest_link

fn RingSearch.new(hinge: Link, ties: Ties) -> RingSearch {
  start = hinge.1
  RingSearch {
    hinge,
    ties,
    visits: Map.of_pairs([(start, Visit { from: start, depth: 0 })]),
    queue: [start],
  }
}

// Lets a search try up to so many more links.
fn Skeleton.advance(self, edit search: RingSearch, tries: Int) {
  proved require @is_sound(search) and tries > 0
  claim @is_sound(search) and search.hinge == old search.hinge
  claim if old search.done < old search.queue.size { search.is_ahead_of(old search) }

  for count in 0..tries {
    invariant if count == 0 {
      identical(search, old search)
    } else {
      search.is_ahead_of(old search)
    }

    if search.done == search.queue.size { break }
    @try_link(edit search)
  }
}

fn Skeleton.try_link(self, edit search: RingSearch) {
  proved require @is_sound(search) and search.done < search.queue.size
  claim @is_sound(search) and search.hinge == old search.hinge and search.is_ahead_of(old search)

  node = search.queue[search.done]
  next = @neighbors[node].get(search.tried) else {
    search.done += 1
    search.tried = 0
    return
  }

  search.tried += 1
  if (next, node) == search.hinge or (node, next) == search.hinge { return }

  visit = Visit { from: node, depth: search.visits[node].depth + 1 }
  if search.visits.get(next) is some(earlier) {
    if search.ties is :earliest_link
        and earlier.depth == visit.depth
        and @ring_links.get(key_of(next, node)) is some(new_link)
        and @ring_links.get(key_of(next, earlier.from)) is some(old_link)
        and new_link < old_link {
      search.visits[next] = visit
    }
  } else {
    search.visits[next] = visit
    search.queue.push(next)
  }
}

// Whether a search has found every shortest way to a node.
fn RingSearch.has_settled(self, node: Int) -> Bool {
  proved require 0 <= @done and every queued in @queue { @visits.has(queued) }

  visit = @visits.get(node) else return false
  @done >= @queue.size or visit.depth <= @visits[@queue[@done]].depth
}

// Follows a search back from a node to where it began.
fn RingSearch.trail(self, end: Int) -> List<Int> {
  proved require descends(@visits, @hinge.1) and @visits.has(end)
  claim @is_trail(result, end)

  var nodes: List<Int> = [end], node = end
  while node != @hinge.1 {
    invariant nodes.size > 0 and nodes[0] == end and nodes[nodes.size - 1] == node
    invariant @goes_back_along(nodes)
    decreases @visits[node].depth

    node = @visits[node].from
    nodes.push(node)
  }

  nodes
}

// The claims are written in terms of these definitions, which are never compiled.

// Whether each link that a node hangs by is one of `ring_links`, or is the only way to its branch.
spec fn Tree.has_rings_only_at(self, links: [Link], ring_links: RingLinks) -> Bool {
  opaque
  every node, parent in @parents {
    if parent is some(above) {
      ring_links.has(key_of(above, node)) or @is_only_way(links, above, node)
    }
  }
}

// Whether a tree has reached every node of some links, and each but the first hangs by one of them.
spec fn Tree.spans(self, links: [Link]) -> Bool {
  are_links(links, @parents.size)
    and @order.size == @parents.size
    and (every at, node in @order { 0 <= node < @parents.size and @ranks[node] == at })
    and every node, rank in @ranks {
      rank < @order.size
        and @order[rank] == node
        and if @parents[node] is some(parent) { joins(links, node, parent) } else { rank == 0 }
    }
}
