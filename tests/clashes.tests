import chains { Chain, Clash, Clearance, Link }
import math { pi }
import vectors { vec3 }
import ../src/segment { Segment }
import ./helpers { chain_of, hops_from, in_a_row, sample, wire }

type Between = Int where 1 <= it <= 4

// Tries every pair of links. The distance between two has its own tests, in src/segment.tests.
fn plain_clashes(chain: Chain, clearance: Clearance) -> List<Clash> {
  links = chain.links()
  hops = List.filled_by(chain.points.size, node => hops_from(node, links, chain.points.size))
  var clashes = List<Clash>()
  for i, first in links {
    for second in links[i + 1..] {
      is_distant = [first.0, first.1].all(a => {
        [second.0, second.1].all(
          b => hops[a][b] is some(count) and count >= clearance.links_between
        )
      })

      distance = segment_of(chain, first).distance_to(segment_of(chain, second))
      if is_distant and distance < clearance.gap { clashes.push(Clash { first, second, distance }) }
    }
  }

  clashes.sorted_by(clash => (clash.distance, clash.first, clash.second))
}

fn segment_of(chain: Chain, link: Link) -> Segment {
  Segment { start: chain.points[link.0], end: chain.points[link.1] }
}

test "the clashes are those that trying every pair finds" (seed: u32, links_between: Between) {
  chain = sample(seed).chain()
  clearance = Clearance { gap: each(0.1, 1.5, F64.infinity()), links_between }
  expect chain.clashes(clearance) == plain_clashes(chain, clearance)
}

// Its first and last links cross at their middles, 0.25 apart, with two links between them.
fn crossing() -> Chain {
  points = [
    vec3(-8.0, 0.0, 0.0),
    vec3(8.0, 0.0, 0.0),
    vec3(8.0, 8.0, 0.0),
    vec3(0.0, 8.0, 0.25),
    vec3(0.0, -8.0, 0.25),
  ]
  Chain.from_points(points, in_a_row(5))
}

test "links clash even when all their ends are far apart" {
  expect crossing().clashes(Clearance { gap: 0.3, links_between: each(1, 2) })
    == [Clash { first: (0, 1), second: (3, 4), distance: 0.25 }]
}

test "links don't clash at exactly the gap, or when they're too near along the chain" {
  expect crossing().clashes(Clearance { gap: each(0.0, 0.25), links_between: 1 }).is_empty()
  expect crossing()
    .clashes(Clearance { gap: 0.3, links_between: each(3, Int.max_value()) })
    .is_empty()
}

test "a clearance that makes no sense is refused" {
  expect crossing()
    .clashes(Clearance { gap: each(-1.0, F64.nan()), links_between: 1 }) fails :bad_clearance
  expect crossing().clashes(Clearance { gap: 1.0, links_between: 0 }) fails :bad_clearance
}

expect chain_of([]).clashes(Clearance { gap: 1.0, links_between: 1 }).is_empty()
