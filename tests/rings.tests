import chains { Chain }
import vectors { vec3 }
import ./helpers { hops_from, sample, tangle }

test "a ring is listed just when a link has a way round, and it's a shortest one" (seed: u32) {
  given = sample(seed, max_rings: 4)
  chain = given.chain()
  for (a, b) in given.links {
    found = chain.ring_through((a, b))
    expect found.map(ring => ring.size - 1) == given.hops_without((a, b), a)[b]

    ring = found else continue
    expect Set.of([ring[0], ring[ring.size - 1]]) == Set.of([a, b])
    for i in 1..ring.size {
      expect given.links.has((ring[i - 1], ring[i])) or given.links.has((ring[i], ring[i - 1]))
    }
  }
}

test "where points form rings, each step is on a shortest way from the root" (seed: u32) {
  given = if each(true, false) { tangle(seed, 120) } else { sample(seed, max_rings: 4) }
  hops = hops_from(given.root, given.links, given.points.size, given.points.size)
  for step in given.chain().shape().steps {
    expect hops[step.from].map(count => count + 1) == hops[step.to]
  }
}

// Two squares that share the link (1, 2), and a tail.
fn domino() -> Chain {
  links = [(0, 1), (1, 2), (2, 3), (3, 0), (1, 4), (4, 5), (5, 2), (5, 6)]
  Chain.from_points(List.filled(7, vec3(0.0, 0.0, 0.0)), links)
}

expect domino().ring_through((4, 1)) == [1, 2, 5, 4]
expect domino().ring_through((5, 6)) is none
expect domino().ring_through((0, 2)) fails :no_such_link((0, 2))
expect domino().ring_through((3, 3)) fails :no_such_link((3, 3))
expect domino().ring_through((0, 7)) fails :no_such_node(7)
expect domino().ring_through((-1, 0)) fails :no_such_node(-1)
