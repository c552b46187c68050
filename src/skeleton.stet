// Which nodes are linked, and which node each one hangs from. It knows nothing of positions.

import ./problem { Problem }

// The numbers of a link's two nodes, in either order.
pub type Link = (Int, Int)

// The parents make a tree that reaches every node. Each link that's left out of it closes a ring.
pub type Skeleton {
  pub readonly root: Int,
  pub readonly links: List<Link>,
  pub readonly parents: List<Int?>,
  // Every node, with each parent before its children.
  pub readonly order: List<Int>,
  neighbors: List<List<Int>>,
}

// Hangs each node from a neighbor that's on a shortest route to the root. A link that's given
// twice counts once, since connection tables often list it from both ends.
pub fn Skeleton.new(size: Size, root: Int, links: [Link]) -> Skeleton {
  if not 0 <= root < size { fail Problem.no_such_node(root) }

  var neighbors = List.filled(size, List<Int>()), distinct = List<Link>()
  for link in links {
    if connect(edit neighbors, link) { distinct.push(link) }
  }

  var parents = List<Int?>.filled(size, none), order: List<Int> = [root], done = 0
  while done < order.size {
    node = order[done]
    for next in neighbors[node] {
      if next != root and parents[next] is none {
        parents[next] = node
        order.push(next)
      }
    }

    done += 1
  }

  for node, parent in parents {
    if parent is none and node != root { fail Problem.not_connected(node) }
  }

  Skeleton { root, links: distinct, parents, order, neighbors }
}

// Adds links that close rings, and leaves every node's parent as it is.
pub fn Skeleton.close_rings(edit self, closures: [Link]) {
  for link in closures {
    if connect(edit @neighbors, link) { @links.push(link) }
  }
}

// The links that no node hangs by.
pub fn Skeleton.closures(self) -> List<Link> {
  @links.filter(((a, b)) => @parents[a] != b and @parents[b] != a)
}

// Returns false if the two nodes were linked already.
fn connect(edit neighbors: List<List<Int>>, link: Link) -> Bool {
  (a, b) = link
  if not 0 <= a < neighbors.size { fail Problem.no_such_node(a) }
  if not 0 <= b < neighbors.size { fail Problem.no_such_node(b) }
  if a == b { fail Problem.linked_to_itself(a) }
  if are_linked(neighbors, a, b) { return false }

  neighbors[a].push(b)
  neighbors[b].push(a)
  true
}

// Searches the shorter list, so that a hub with many spokes stays cheap.
fn are_linked(neighbors: [List<Int>], a: Int, b: Int) -> Bool {
  if neighbors[a].size <= neighbors[b].size { neighbors[a].has(b) } else { neighbors[b].has(a) }
}
