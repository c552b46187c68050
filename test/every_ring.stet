// Asks for the ring of every link of large chains, and prints how long each chain takes.

import chains { Chain, Link }
import random
import vectors { vec3 }
import ../tests/helpers/rows { in_a_row }
import ./checks { check, time_limit }

const size = 200_000

fn main() {
  row = in_a_row(size)
  ask_all("row", row, links_in_rings: 0)

  hexagons = row + List.filled_by(size / 10, i => (10 * i, 10 * i + 5))
  check(chain_of(hexagons).ring_through((11, 12)) == [11, 10, 15, 14, 13, 12], "11-12 has its ring")
  check(chain_of(hexagons).ring_through((15, 16)) is none, "15-16 has no ring")
  ask_all("row with hexagons", hexagons, links_in_rings: 6 * size / 10)

  net = row.filter(((_, b)) => b % 500 != 0) + List.filled_by(size - 500, i => (i, i + 500))
  ask_all("net", net, links_in_rings: net.size)

  // The search from one end of a link has to get past the hub without trying all of its spokes.
  for spacing in [1, 3] {
    wheel = row[1..] + List.filled_by((size - 2) / spacing + 1, i => (1 + spacing * i, 0))
    ask_all("wheel with spokes {spacing} apart", wheel + [(size - 1, 1)], wheel.size + 1, root: 7)
  }

  var book: List<Link> = [(0, 1)]
  for page in 2..size { book.extend([(0, page), (1, page)]) }
  ask_all("book of triangles", book, links_in_rings: book.size)

  var rng = random.new(0)
  for place in Place.all {
    for ring_share in [0.0, 0.2, 1.0] { ask_all_of_drawn(edit rng, place, ring_share) }
  }
}

// Where each new part of a drawn chain is joined on.
type Place = tip | anywhere | hub

// Each part is one link, or a ring of 3 to 12.
fn ask_all_of_drawn(edit rng: random.Rng, place: Place, ring_share: F64) {
  var links = List<Link>(), last = 0, links_in_rings = 0
  while last < size {
    base = match place {
      :tip => last
      :anywhere => rng.below(last + 1)
      :hub => 0
    }

    added = if rng.chance(ring_share) { rng.between(2, 11) } else { 1 }
    for i in 0..added {
      links.push((if i == 0 { base } else { last + i }, last + i + 1))
    }

    last += added
    if added > 1 {
      links.push((last, base))
      links_in_rings += added + 1
    }
  }

  rng.shuffle(edit links)
  name = "chain drawn with place {place.name} and ring share {ring_share}"
  ask_all(name, links, links_in_rings, root: rng.below(size))
}

// Rings go by the links alone, so the points may as well be in a row.
fn chain_of(links: [Link], root: Int = 0) -> Chain {
  last = links.map(((a, b)) => max(a, b)).max() else 0
  Chain.from_points(List.filled_by(last + 1, i => vec3(F64(i), 0.0, 0.0)), links, root)
}

fn ask_all(name: Str, links: [Link], links_in_rings: Int, root: Int = 0) {
  start = Clock.monotonic()
  chain = chain_of(links, root)
  var found = 0
  for link in links {
    if chain.ring_through(link) is not none { found += 1 }
    if Clock.monotonic() - start > time_limit { panic("expected that the {name} is quick") }
  }

  Console.print("{name}: {links.size} links took {(Clock.monotonic() - start).ms()} ms")
  check(found == links_in_rings, "each link that's in a ring is shown one")
}
