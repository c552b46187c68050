// Which nodes are linked, and which node each one hangs from. It knows nothing of positions.

import ./problem { Problem }

// The numbers of a link's two nodes, in either order.
pub type Link = (Int, Int)

// The parents make a tree that reaches every node. Each link that's left out of it closes a ring.
pub type Skeleton {
  pub readonly root: Int,
  pub readonly links: List<Link>,
  pub readonly parents: List<Int?>,
  // Every node, with each parent before its children.
  pub readonly order: List<Int>,
  pub readonly neighbors: List<List<Int>>,
}

// Hangs each node from a neighbor that's on a shortest route to the root. A link that's given
// twice counts once, since connection tables often list it from both ends.
pub fn Skeleton.new(size: Size, root: Int, links: [Link]) -> Skeleton {
  if not 0 <= root < size { fail Problem.no_such_node(root) }

  var neighbors = List.filled(size, List<Int>()), distinct = List<Link>()
  for link in links {
    if connect(edit neighbors, link) { distinct.push(link) }
  }

  var parents = List<Int?>.filled(size, none), order: List<Int> = [root], done = 0
  while done < order.size {
    node = order[done]
    for next in neighbors[node] {
      if next != root and parents[next] is none {
        parents[next] = node
        order.push(next)
      }
    }

    done += 1
  }

  for node, parent in parents {
    if parent is none and node != root { fail Problem.not_connected(node) }
  }

  Skeleton { root, links: distinct, parents, order, neighbors }
}

// Adds links that close rings, and leaves every node's parent as it is.
pub fn Skeleton.close_rings(edit self, closures: [Link]) {
  for link in closures {
    if connect(edit @neighbors, link) { @links.push(link) }
  }
}

// The links that no node hangs by.
pub fn Skeleton.closures(self) -> List<Link> {
  @links.filter(((a, b)) => @parents[a] != b and @parents[b] != a)
}

pub fn Skeleton.parent(self, node: Int) -> Int {
  if not 0 <= node < @parents.size { fail Problem.no_such_node(node) }
  @parents[node] else fail Problem.is_root(node)
}

// Returns a link with the end that's nearer the root first. Either end of a closure may come first.
pub fn Skeleton.outward(self, link: Link) -> Link {
  (a, b) = link
  if not 0 <= a < @neighbors.size { fail Problem.no_such_node(a) }
  if not 0 <= b < @neighbors.size { fail Problem.no_such_node(b) }
  if not are_linked(@neighbors, a, b) { fail Problem.no_such_link(link) }
  if @parents[a] == b { (b, a) } else { (a, b) }
}

// Returns the nodes of a smallest ring that a link is in, from `near` the long way round to `far`.
// The search spreads out from `far`, so if there's no ring it only visits what's beyond the link.
pub fn Skeleton.ring_through(self, near: Int, far: Int) -> List<Int>? {
  var came_from = Map.of_pairs([(far, far)]), queue: List<Int> = [far], done = 0
  while done < queue.size {
    node = queue[done]
    for next in @neighbors[node] {
      if (node == far and next == near) or came_from.has(next) { continue }
      came_from[next] = node
      if next == near { return trail(came_from, near, far) }
      queue.push(next)
    }

    done += 1
  }

  none
}

// Follows a search back to where it began.
fn trail(came_from: Map<Int, Int>, end: Int, start: Int) -> List<Int> {
  var nodes: List<Int> = [end], node = end
  while node != start {
    node = came_from.get(node) else panic("the search reached each node from another")
    nodes.push(node)
  }

  nodes
}

// Says for each node whether it's `top` or hangs from it.
pub fn Skeleton.branch(self, top: Int) -> List<Bool> {
  var is_in = List.filled(@parents.size, false)
  for node in @order {
    is_in[node] = node == top or (@parents[node] is some(parent) and is_in[parent])
  }

  is_in
}

// Sets `marks` to `mark` at each node that's fewer than `hops` links from either end of a link.
// Giving each call a mark of its own saves clearing the list in between.
pub fn Skeleton.mark_around(self, link: Link, hops: Int, edit marks: [Int], mark: Int) {
  marks[link.0] = mark
  marks[link.1] = mark
  var queue: List<(Int, Int)> = [(link.0, 1), (link.1, 1)], done = 0
  while queue.get(done) is some((node, next_hops)) and next_hops < hops {
    for next in @neighbors[node] {
      if marks[next] != mark {
        marks[next] = mark
        queue.push((next, next_hops + 1))
      }
    }

    done += 1
  }
}

// Returns false if the two nodes were linked already.
fn connect(edit neighbors: List<List<Int>>, link: Link) -> Bool {
  (a, b) = link
  if not 0 <= a < neighbors.size { fail Problem.no_such_node(a) }
  if not 0 <= b < neighbors.size { fail Problem.no_such_node(b) }
  if a == b { fail Problem.linked_to_itself(a) }
  if are_linked(neighbors, a, b) { return false }

  neighbors[a].push(b)
  neighbors[b].push(a)
  true
}

// Searches the shorter list, so that a hub with many spokes stays cheap.
fn are_linked(neighbors: [List<Int>], a: Int, b: Int) -> Bool {
  if neighbors[a].size <= neighbors[b].size { neighbors[a].has(b) } else { neighbors[b].has(a) }
}
