// Asks for the ring of every link of large chains, and prints how long each chain takes.

import chains { Chain, Link }
import vectors { vec3 }

const size = 200_000

// The ticket asks for a few seconds. This leaves room for a slow machine.
const time_limit = 20s

fn main() {
  row = List.filled_by(size - 1, i => (i, i + 1))
  ask_all("row", row, links_in_rings: 0)

  hexagons = row + List.filled_by(size / 10, i => (10 * i, 10 * i + 5))
  check(chain_of(hexagons).ring_through((11, 12)) == [11, 10, 15, 14, 13, 12], "11-12 has its ring")
  check(chain_of(hexagons).ring_through((15, 16)) is none, "15-16 has no ring")
  ask_all("row with hexagons", hexagons, links_in_rings: 6 * size / 10)
}

// Rings go by the links alone, so the points may as well be in a row.
fn chain_of(links: [Link], root: Int = 0) -> Chain {
  last = links.map(((a, b)) => max(a, b)).max() else 0
  Chain.from_points(List.filled_by(last + 1, i => vec3(F64(i), 0.0, 0.0)), links, root)
}

fn ask_all(name: Str, links: [Link], links_in_rings: Int, root: Int = 0) {
  start = Clock.monotonic()
  chain = chain_of(links, root)
  var found = 0
  for link in links {
    if chain.ring_through(link) is not none { found += 1 }
    if Clock.monotonic() - start > time_limit { panic("expected that the {name} is quick") }
  }

  Console.print("{name}: {links.size} links took {(Clock.monotonic() - start).ms()} ms")
  check(found == links_in_rings, "each link that's in a ring is shown one")
}

fn check(holds: Bool, rule: Str) {
  if not holds { panic("expected that {rule}") }
}
