import chains { Chain, Link }
import random
import vectors { vec3 }
import ./helpers/samples { any_shape, hops_from, sample, tangle }

test "a ring is listed just when a link has a way round, and it's a shortest one" (seed: u32) {
  given = sample(seed, max_rings: 4)
  chain = given.chain()
  for (a, b) in given.links {
    found = chain.ring_through((a, b))
    expect found.map(ring => ring.size - 1) == given.hops_without((a, b), a)[b]

    ring = found else continue
    expect Set.of([ring[0], ring[ring.size - 1]]) == Set.of([a, b])
    for i in 1..ring.size {
      expect given.links.has((ring[i - 1], ring[i])) or given.links.has((ring[i], ring[i - 1]))
    }
  }
}

// Spreads out from a link's far end, by the links in their order, until it gets to the near end.
fn plain_ring(chain: Chain, link: Link) -> List<Int>? {
  (near, far) = if chain.step(link.0)?.from == link.1 { (link.1, link.0) } else { link }
  var ways: List<List<Int>> = [[far]], seen = Set.of([far])
  for done in 0..chain.points.size {
    way = copy try ways.get(done)
    for (a, b) in chain.links() {
      next = if a == way[0] { b } else if b == way[0] { a } else { continue }
      if (way[0] == far and next == near) or seen.has(next) { continue }
      if next == near { return [near] + way }
      seen.add(next)
      ways.push([next] + way)
    }
  }

  none
}

fn expect_plain_rings(chain: Chain) {
  for (a, b) in chain.links() {
    for link in [(a, b), (b, a)] { expect chain.ring_through(link) == plain_ring(chain, link) }
  }
}

// Makes a net of squares with gaps, hubs and other links, where many rings tie for smallest.
fn any_net(edit rng: random.Rng) -> Chain {
  (size, width, hub) = (rng.between(2, 48), rng.between(2, 7), rng.below(2))
  (rungs, spokes, others) = (rng.float(), rng.float().powi(3), rng.float().powi(6))
  var links = List<Link>()
  for node in 1..size {
    links.push((node, if node % width == 0 { node - width } else { node - 1 }))
    if node >= width and rng.chance(rungs) { links.push((node - width, node)) }
    if node > hub and rng.chance(spokes) { links.push((hub, node)) }
    if rng.chance(others) { links.push((rng.below(node), node)) }
  }

  rng.shuffle(edit links)
  Chain.from_points(List.filled(size, vec3(0.0, 0.0, 0.0)), links, rng.below(size))
}

test "of the smallest rings, it's the one that a plain search finds first" (seed: u32) {
  var rng = random.new(seed)
  expect_plain_rings(any_net(edit rng))
  expect_plain_rings(Chain.from_shape(any_shape(edit rng)))
}

test "where points form rings, each step is on a shortest way from the root" (seed: u32) {
  given = if each(true, false) { tangle(seed, 120) } else { sample(seed, max_rings: 4) }
  hops = hops_from(given.root, given.links, given.points.size, given.points.size)
  for step in given.chain().shape().steps {
    expect hops[step.from].map(count => count + 1) == hops[step.to]
  }
}

// Two squares that share the link (1, 2), and a tail.
fn domino() -> Chain {
  links = [(0, 1), (1, 2), (2, 3), (3, 0), (1, 4), (4, 5), (5, 2), (5, 6)]
  Chain.from_points(List.filled(7, vec3(0.0, 0.0, 0.0)), links)
}

expect domino().ring_through((4, 1)) == [1, 2, 5, 4]
expect domino().ring_through((5, 6)) is none
expect domino().ring_through((0, 2)) fails :no_such_link((0, 2))
expect domino().ring_through((3, 3)) fails :no_such_link((3, 3))
expect domino().ring_through((0, 7)) fails :no_such_node(7)
expect domino().ring_through((-1, 0)) fails :no_such_node(-1)
