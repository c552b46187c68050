// Finds which links are in rings, and a smallest ring through one.

part of skeleton

// Where each link that's in a ring is in `links`. A key has its lower node first.
pub type RingLinks = Map<Link, Int>

fn key_of(a: Int, b: Int) -> Link { (min(a, b), max(a, b)) }

// A closure's ring takes in the links from each of its ends up to where those ways meet.
pub fn Skeleton.ring_links(self) -> RingLinks {
  claim @has_rings_only_at(result)

  var ranks = List.filled(@parents.size, 0)
  for at, node in @order {
    invariant ranks.size == @parents.size and every n, rank in @ranks {
      if rank < at { ranks[n] == rank }
    }

    ranks[node] = at
  }

  // Each node has a shortcut up past links that are in rings. It's to itself if its own link isn't.
  var shortcuts = List.filled_by(@parents.size, node => node)
  closures = @closures()
  for at, (a, b) in closures {
    invariant @are_shortcuts(shortcuts)
    invariant every link in closures[..at] { @are_together(shortcuts, link.0, link.1) }

    var low = a, high = b
    while low != high {
      invariant 0 <= low < @parents.size and 0 <= high < @parents.size and @are_shortcuts(shortcuts)
      invariant every link in closures[..at] { @are_together(shortcuts, link.0, link.1) }
      invariant (@are_together(shortcuts, a, low) and @are_together(shortcuts, b, high))
        or (@are_together(shortcuts, a, high) and @are_together(shortcuts, b, low))
      decreases @ranks[low] + @ranks[high]

      if ranks[low] < ranks[high] { swap(edit low, edit high) }
      parent = @parents[low] else panic("the root ranks below any other node")
      next = if shortcuts[low] == low { parent } else { shortcuts[low] }
      shortcuts[low] = shortcuts[next]
      low = next
    }
  }

  var found = RingLinks()
  for at, (a, b) in @links {
    invariant every node, parent in @parents {
      if parent is some(above) and shortcuts[node] != node and joins(@links[..at], above, node) {
        found.has(key_of(above, node))
      }
    }

    is_free = (@parents[a] == b and shortcuts[a] == a) or (@parents[b] == a and shortcuts[b] == b)
    if not is_free { found[key_of(a, b)] = at }
  }

  prove every node, parent in @parents {
    if parent is some(above) and shortcuts[node] == node { @is_only_way(above, node) }
  }

  found
}

// The claims are written in terms of these definitions, which are never compiled.

// Whether each link that a node hangs by is one of these, or is the only way to its branch.
pub spec fn Skeleton.has_rings_only_at(self, ring_links: RingLinks) -> Bool {
  opaque
  every node, parent in @parents {
    if parent is some(above) {
      ring_links.has(key_of(above, node)) or @is_only_way(above, node)
    }
  }
}
