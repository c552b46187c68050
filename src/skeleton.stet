// Which nodes are linked, and which node each one hangs from. It knows nothing of positions.
//
// It has three searches along the links, each of which takes the nearest nodes first:
// - `tree_from`, below, spreads out from the root to give each node its parent.
// - A `RingSearch`, in rings.stet, looks for a way round a link.
// - A `NearbySearch`, in nearby.stet, finds the links that are too near along the chain to clash.

part nearby, proofs/nearby, proofs/rings, proofs/ways, rings

import ./problem { Problem }

// The numbers of a link's two nodes, in either order.
pub type Link = (Int, Int)

// The parents make a tree that reaches every node. Each link that's left out of it closes a ring.
pub type Skeleton {
  pub readonly root: Int,
  pub readonly links: List<Link>,
  pub readonly parents: List<Int?>,
  // Every node, with each parent before its children.
  pub readonly order: List<Int>,
  pub readonly neighbors: List<List<Int>>,
  // Where each node is in `order`. It shows that following parents ends at the root.
  pub readonly ranks: ProofOnly<List<Int>>,
  // These are found once, so that a link that's in no ring needs no search.
  ring_links: RingLinks,
}
  claim @parents.size == @neighbors.size and 0 <= @root < @parents.size
  claim agree(@neighbors, @links) and has_no_repeats(@neighbors, @links)
  claim every node, parent in @parents {
    if parent is some(above) { joins(@links, node, above) } else { node == @root }
  }
  claim @parents[@root] is none and is_ranked(@parents, @ranks)
  claim @order.size == @parents.size and @order[0] == @root
  claim every at, node in @order { 0 <= node < @parents.size and @ranks[node] == at }
  claim every node, rank in @ranks { 0 <= rank < @order.size and @order[rank] == node }
  claim Tree { parents: @parents, order: @order, ranks: @ranks }.has_rings_only_at(
    @links, @ring_links,
  )

// Hangs each node from a neighbor that's on a shortest route to the root. A link that's given
// twice counts once, since connection tables often list it from both ends. Any `closures` are added
// afterward, so they give no node a nearer parent.
pub fn Skeleton.new(size: Size, root: Int, links: [Link], closures: [Link] = []) -> Skeleton {
  claim succeeds == (is_network(size, root, links) and are_links(closures, size))
  claim if succeeds { result.root == root and result.parents.size == size }
  claim if succeeds {
    every a: Int, b: Int {
      joins(result.links, a, b) == (joins(links, a, b) or joins(closures, a, b))
    }
  }

  claim if succeeds {
    every node, above in result.parents {
      if above is some(parent) { joins(links, node, parent) }
    }
  }

  if not 0 <= root < size { fail Problem.no_such_node(root) }

  var neighbors = List.filled(size, List<Int>()), distinct = List<Link>()
  connect_all(edit neighbors, edit distinct, links)
  tree = tree_from(root, neighbors)
  for node, parent in tree.parents {
    if parent is none and node != root {
      prove not is_connected(links, root, node) by { is_cut_off(tree.order, links, root, node) }
      fail Problem.not_connected(node)
    }
  }

  prove every node in 0..size { is_connected(links, root, node) } by {
    parents_lead_to_root(tree.parents, tree.ranks, links, root, node)
  }

  connect_all(edit neighbors, edit distinct, closures)
  ring_links = tree.ring_links(distinct)
  Tree { parents, order, ranks } = take tree
  Skeleton { root, links: distinct, parents, order, neighbors, ranks, ring_links }
}

// The nodes that can be reached from the root. Any other has no parent, and isn't in `order`.
// A skeleton is made from one, and takes over its fields.
type Tree { parents: List<Int?>, order: List<Int>, ranks: ProofOnly<List<Int>> }
  claim is_ranked(@parents, @ranks)

// This goes on from each node once at most, so its loop counts up to the number of nodes. The
// claims show that this never cuts it short.
fn tree_from(root: Int, neighbors: [List<Int>]) -> Tree {
  proved require 0 <= root < neighbors.size
  proved require every near in neighbors {
    every node in near { 0 <= node < neighbors.size }
  }

  claim is_tree_so_far(result.parents, result.order, result.ranks, root, neighbors)
  claim every node in result.order {
    every next in neighbors[node] { next == root or result.parents[next] is not none }
  }

  size = neighbors.size
  var parents = List<Int?>.filled(size, none), order: List<Int> = [root]
  var ranks: ProofOnly<List<Int>> = proof_only(range_list(0, size).map(_ => 0))
  for done in 0..size {
    invariant is_tree_so_far(parents, order, ranks, root, neighbors) and 0 <= done <= order.size

    // The search has reached every neighbor of the nodes that it's done with.
    invariant every n in order[..done] {
      every m in neighbors[n] { m == root or parents[m] is not none }
    }

    node = order.get(done) else break
    for at, next in neighbors[node] {
      invariant is_tree_so_far(parents, order, ranks, root, neighbors)

      invariant every m in neighbors[node][..at] { m == root or parents[m] is not none }

      if next != root and parents[next] is none {
        parents[next] = node
        ranks = proof_only(ranks.with_item_at(next, order.size))
        order.push(next)
      }
    }
  }

  Tree { parents, order, ranks }
}

// The links that no node hangs by.
pub fn Skeleton.closures(self) -> List<Link> {
  claim are_links(result, @parents.size)
  claim every a: Int, b: Int {
    joins(result, a, b) == (joins(@links, a, b) and @parents[a] != b and @parents[b] != a)
  }

  closures_among(@links, @parents)
}

fn closures_among(links: [Link], parents: [Int?]) -> List<Link> {
  proved require are_links(links, parents.size)

  links.filter(((a, b)) => parents[a] != b and parents[b] != a)
}

pub fn Skeleton.parent(self, node: Int) -> Int {
  if not 0 <= node < @parents.size { fail Problem.no_such_node(node) }
  @parents[node] else fail Problem.is_root(node)
}

// Fails unless each of these is a node, and each is beyond the one before.
pub fn Skeleton.check_in_order(self, nodes: [Int]) {
  claim succeeds == @are_in_order(nodes)
  claim (fails Problem.no_such_node(_)) == any node in nodes { not 0 <= node < @parents.size }
  claim if fails {
    (fails Problem.no_such_node(_)) or (fails Problem.out_of_order(_, _))
  }

  for node in nodes {
    if not 0 <= node < @parents.size { fail Problem.no_such_node(node) }
  }

  for i in 1..nodes.size {
    (near, far) = (nodes[i - 1], nodes[i])
    if near == far or not @climbs_to(far, near) { fail Problem.out_of_order(near, far) }
  }
}

fn Skeleton.climbs_to(self, start: Int, top: Int) -> Bool {
  proved require 0 <= start < @parents.size
  claim result == @hangs_from(start, top)

  var node = start
  while node != top {
    invariant 0 <= node < @parents.size and @hangs_from(node, top) == @hangs_from(start, top)
    decreases @ranks[node]

    node = @parents[node] else return false
  }

  true
}

// Returns the nodes that steps lead through, from `start` out to `end`.
pub fn Skeleton.way_out(self, start: Int, end: Int) -> List<Int> {
  proved require 0 <= end < @parents.size and @hangs_from(end, start)
  claim @is_way_out(result, start, end)

  var nodes: List<Int> = [end], node = end
  while node != start and @parents[node] is some(parent) {
    invariant nodes[0] == end and nodes[nodes.size - 1] == node
    invariant every i in 1..nodes.size { @parents[nodes[i - 1]] == nodes[i] }
    decreases @ranks[node]

    node = parent
    nodes.push(node)
  }

  nodes.reversed()
}

// Returns a link with the end that's nearer the root first. Either end of a closure may come first.
pub fn Skeleton.outward(self, link: Link) -> Link {
  claim fails == not joins(@links, link.0, link.1)
  claim if succeeds {
    result == if @parents[link.0] == link.1 { (link.1, link.0) } else { link }
  }

  (a, b) = link
  if not 0 <= a < @neighbors.size { fail Problem.no_such_node(a) }
  if not 0 <= b < @neighbors.size { fail Problem.no_such_node(b) }
  if not are_linked(@neighbors, a, b) { fail Problem.no_such_link(link) }
  if @parents[a] == b { (b, a) } else { (a, b) }
}

// Says for each node whether it's `top` or hangs from it.
pub fn Skeleton.branch(self, top: Int) -> List<Bool> {
  claim result.size == @parents.size
    and every node, is_in in result { is_in == @hangs_from(node, top) }

  var is_in = List.filled(@parents.size, false)
  for at, node in @order {
    invariant every n, rank in @ranks {
      if rank < at { is_in[n] == @hangs_from(n, top) }
    }

    is_in[node] = node == top or (@parents[node] is some(parent) and is_in[parent])
  }

  is_in
}

fn connect_all(edit neighbors: List<List<Int>>, edit links: List<Link>, added: [Link]) {
  proved require agree(neighbors, links) and has_no_repeats(neighbors, links)
  claim neighbors.size == old neighbors.size
  claim agree(neighbors, links) and has_no_repeats(neighbors, links)
  claim succeeds == are_links(added, neighbors.size)
  claim if succeeds {
    every a: Int, b: Int {
      joins(links, a, b) == (joins(old links, a, b) or joins(added, a, b))
    }
  }

  for link in added { connect(edit neighbors, edit links, link) }
}

// Adds a link, unless its two nodes are linked already.
fn connect(edit neighbors: List<List<Int>>, edit links: List<Link>, link: Link) {
  proved require agree(neighbors, links) and has_no_repeats(neighbors, links)
  claim neighbors.size == old neighbors.size
  claim agree(neighbors, links) and has_no_repeats(neighbors, links)
  claim succeeds == is_link(link, neighbors.size)
  claim links
    == if fails or joins(old links, link.0, link.1) { old links } else { old links + [link] }

  (a, b) = link
  if not 0 <= a < neighbors.size { fail Problem.no_such_node(a) }
  if not 0 <= b < neighbors.size { fail Problem.no_such_node(b) }
  if a == b { fail Problem.linked_to_itself(a) }
  if are_linked(neighbors, a, b) { return }

  neighbors[a].push(b)
  neighbors[b].push(a)
  links.push(link)
}

// Searches the shorter list, so that a hub with many spokes stays cheap.
fn are_linked(neighbors: [List<Int>], a: Int, b: Int) -> Bool {
  proved require 0 <= a < neighbors.size and 0 <= b < neighbors.size

  if neighbors[a].size <= neighbors[b].size { neighbors[a].has(b) } else { neighbors[b].has(a) }
}

// The claims are written in terms of these definitions, which are never compiled.

pub spec fn joins(links: [Link], a: Int, b: Int) -> Bool { links.has((a, b)) or links.has((b, a)) }

// Whether one can go from `a` to `b` by a link other than `avoided`.
pub spec fn is_hop(links: [Link], a: Int, b: Int, avoided: Link) -> Bool {
  joins(links, a, b) and (a, b) != avoided and (b, a) != avoided
}

// No link joins a node to itself, so a way that avoids this one may use any.
pub const no_link: Link = (0, 0)

// Whether some nodes lead from `start` to `end` along links, without using `avoided`.
pub spec fn is_way(nodes: [Int], start: Int, end: Int, links: [Link], avoided: Link) -> Bool {
  nodes.size > 0
    and nodes[0] == start
    and nodes[nodes.size - 1] == end
    and every i in 1..nodes.size { is_hop(links, nodes[i - 1], nodes[i], avoided) }
}

// Whether every way round a link, from either end to the other, has at least this many nodes.
pub spec fn no_way_is_shorter(size: Int, links: [Link], link: Link) -> Bool {
  every way: List<Int> {
    if is_way(way, link.0, link.1, links, link) or is_way(way, link.1, link.0, links, link) {
      way.size >= size
    }
  }
}

// Whether a way of fewer than `hops` links leads from either end of a link to a node.
pub spec fn is_within(links: [Link], link: Link, hops: Int, node: Int) -> Bool {
  any way: List<Int> {
    0 < way.size <= hops
      and (way[0] == link.0 or way[0] == link.1)
      and is_way(way, way[0], node, links, no_link)
  }
}

// Whether every way from one link to another has at least `count` links.
pub spec fn are_distant(links: [Link], first: Link, second: Link, count: Int) -> Bool {
  not is_within(links, first, count, second.0) and not is_within(links, first, count, second.1)
}

// Whether `hinge` is the only link that may lead out of a group of nodes.
pub spec fn is_closed(group: [Int], links: [Link], hinge: Link) -> Bool {
  every a: Int, b: Int {
    if group.has(a) and is_hop(links, a, b, hinge) { group.has(b) }
  }
}

// The rings are found before there's a skeleton, so the terms that they need are defined on a tree.
spec fn Skeleton.tree(self) -> Tree { Tree { parents: @parents, order: @order, ranks: @ranks } }

// Whether a node is `top`, or its parents lead there. If they do, README.md calls it "beyond"
// `top`.
pub spec fn Skeleton.hangs_from(self, node: Int, top: Int) -> Bool { @tree().hangs_from(node, top) }

spec fn Tree.hangs_from(self, node: Int, top: Int) -> Bool {
  decreases @ranks.get(node) else 0

  node == top
    or (0 <= node < @parents.size and @parents[node] is some(parent) and @hangs_from(parent, top))
}

// Whether each of these is a node, and hangs from the one before without being that one.
pub spec fn Skeleton.are_in_order(self, nodes: [Int]) -> Bool {
  (every node in nodes { 0 <= node < @parents.size }) and every i in 1..nodes.size {
    nodes[i] != nodes[i - 1] and @hangs_from(nodes[i], nodes[i - 1])
  }
}

// Whether some nodes lead from `start` to `end`, and each is the parent of the next.
pub spec fn Skeleton.is_way_out(self, nodes: [Int], start: Int, end: Int) -> Bool {
  nodes.size > 0
    and nodes[0] == start
    and nodes[nodes.size - 1] == end
    and (every node in nodes { 0 <= node < @parents.size })
    and every i in 1..nodes.size { @parents[nodes[i]] == nodes[i - 1] }
}

// Whether `far` hangs from `near`, and no other link joins its branch to the rest. This is how the
// skeleton says that a link is in no ring. A user is told that no way leads round the link, which
// follows by `only_way_has_no_way_round`.
pub spec fn Skeleton.is_only_way(self, near: Int, far: Int) -> Bool {
  @tree().is_only_way(@links, near, far)
}

spec fn Tree.is_only_way(self, links: [Link], near: Int, far: Int) -> Bool {
  0 <= far < @parents.size and @parents[far] == near and every link in links {
    if @hangs_from(link.0, far) != @hangs_from(link.1, far) {
      link == (near, far) or link == (far, near)
    }
  }
}

// Whether a link joins two different nodes.
pub spec fn is_link(link: Link, size: Int) -> Bool {
  0 <= link.0 < size and 0 <= link.1 < size and link.0 != link.1
}

pub spec fn are_links(links: [Link], size: Int) -> Bool {
  every link in links { is_link(link, size) }
}

pub spec fn is_connected(links: [Link], root: Int, node: Int) -> Bool {
  any way: List<Int> { is_way(way, root, node, links, no_link) }
}

// Whether some links join a number of nodes into one piece, and the root is one of those nodes.
pub spec fn is_network(size: Int, root: Int, links: [Link]) -> Bool {
  0 <= root < size
    and are_links(links, size)
    and every node in 0..size { is_connected(links, root, node) }
}

// Whether each link is there only once, either way round, and so is each of a node's neighbors.
pub spec fn has_no_repeats(neighbors: [List<Int>], links: [Link]) -> Bool {
  (every near in neighbors { near.all_distinct(node => node) }) and every j, link in links {
    every i in 0..j { links[i] != link and links[i] != (link.1, link.0) }
  }
}

// Whether two lists describe the same links, each of which joins two different nodes.
pub spec fn agree(neighbors: [List<Int>], links: [Link]) -> Bool {
  are_links(links, neighbors.size) and every a in 0..neighbors.size {
    every b: Int { neighbors[a].has(b) == joins(links, a, b) }
  }
}

// Whether each parent is a node that ranks below its children.
pub spec fn is_ranked(parents: [Int?], ranks: [Int]) -> Bool {
  ranks.size == parents.size and every node, parent in parents {
    ranks[node] >= 0
      and if parent is some(above) {
        0 <= above < parents.size and ranks[above] < ranks[node]
      } else {
        true
      }
  }
}
