import chains { Chain, Clash, Clearance, Edit, Link }
import math { pi }
import vectors { vec3 }
import ../src/segment { Segment }
import ./helpers { chain_of, hops_from, in_a_row, sample, wire }

type Between = Int where 1 <= it <= 4

// Tries every pair of links. The distance between two has its own tests, in src/segment.tests.
fn plain_clashes(chain: Chain, clearance: Clearance) -> List<Clash> {
  links = chain.links()
  hops = List.filled_by(chain.points.size, node => hops_from(node, links, chain.points.size))
  var clashes = List<Clash>()
  for i, first in links {
    for second in links[i + 1..] {
      is_distant = [first.0, first.1].all(a => {
        [second.0, second.1].all(
          b => hops[a][b] is some(count) and count >= clearance.links_between
        )
      })

      distance = segment_of(chain, first).distance_to(segment_of(chain, second))
      if is_distant and distance < clearance.gap { clashes.push(Clash { first, second, distance }) }
    }
  }

  clashes.sorted_by(clash => (clash.distance, clash.first, clash.second))
}

fn segment_of(chain: Chain, link: Link) -> Segment {
  Segment { start: chain.points[link.0], end: chain.points[link.1] }
}

test "the clashes are those that trying every pair finds" (seed: u32, links_between: Between) {
  chain = sample(seed).chain()
  clearance = Clearance { gap: each(0.1, 1.5, F64.infinity()), links_between }
  expect chain.clashes(clearance) == plain_clashes(chain, clearance)
}

// Its first and last links cross at their middles, 0.25 apart, with two links between them.
fn crossing() -> Chain {
  points = [
    vec3(-8.0, 0.0, 0.0),
    vec3(8.0, 0.0, 0.0),
    vec3(8.0, 8.0, 0.0),
    vec3(0.0, 8.0, 0.25),
    vec3(0.0, -8.0, 0.25),
  ]
  Chain.from_points(points, in_a_row(5))
}

test "links clash even when all their ends are far apart" {
  expect crossing().clashes(Clearance { gap: 0.3, links_between: each(1, 2) })
    == [Clash { first: (0, 1), second: (3, 4), distance: 0.25 }]
}

test "links don't clash at exactly the gap, or when they're too near along the chain" {
  expect crossing().clashes(Clearance { gap: each(0.0, 0.25), links_between: 1 }).is_empty()
  expect crossing()
    .clashes(Clearance { gap: 0.3, links_between: each(3, Int.max_value()) })
    .is_empty()
}

test "a clearance that makes no sense is refused" {
  expect crossing()
    .clashes(Clearance { gap: each(-1.0, F64.nan()), links_between: 1 }) fails :bad_clearance
  expect crossing().clashes(Clearance { gap: 1.0, links_between: 0 }) fails :bad_clearance
}

expect chain_of([]).clashes(Clearance { gap: 1.0, links_between: 1 }).is_empty()

test "an edit reports the clashes across its hinge, which include every new one" (
  seed: u32,
  links_between: Between,
) {
  given = sample(seed)
  clearance = Clearance { gap: 0.8, links_between }
  var chain = given.chain()
  for step in chain.shape().steps {
    hinge = (step.from, step.to)
    if chain.ring_through(hinge) is not none { continue }

    change: Edit = match (Int(seed) + step.to) % 3 {
      0 => :twist(hinge, 2.0)
      1 => :set_bend(step.to, 2.5)
      else => :set_length(step.to, 0.3)
    }

    before = plain_clashes(chain, clearance)
    reported = chain.apply(change, clearance)
    after = plain_clashes(chain, clearance)
    hops = given.hops_without(hinge, given.root)
    expect reported == after.filter(clash => {
      ends = [clash.first.0, clash.first.1, clash.second.0, clash.second.1]
      ends.any(node => hops[node] is none) and ends.any(node => hops[node] is not none)
    })

    for clash in after.filter(clash => not reported.has(clash)) {
      expect before.any(earlier => {
        (earlier.first, earlier.second) == (clash.first, clash.second)
          and earlier.distance.is_near(clash.distance, 1e-7)
      })
    }
  }
}

test "a twist that swings the end onto the start is reported until it's clear again" {
  corner = (pi / 2.0, 0.0)
  var chain = chain_of(wire([(0.0, 0.0), corner, (pi / 2.0, pi), corner]))
  clearance = Clearance { gap: 0.2, links_between: 2 }
  expect chain.clashes(clearance).is_empty()
  for angle in [0.0, 0.1] {
    expect chain.apply(:set_twist(3, angle), clearance).map(clash => (clash.first, clash.second))
      == [((0, 1), (3, 4))]
  }

  expect chain.apply(:set_twist(3, 1.0), clearance).is_empty()
}

test "turning the whole chain brings nothing closer" {
  var chain = crossing()
  expect chain.apply(:set_twist(1, 1.0), Clearance { gap: 0.3, links_between: 1 }).is_empty()
}

test "an edit with a bad clearance isn't made" {
  var chain = crossing()
  expect chain.apply(:twist((1, 2), 1.0), Clearance {
    gap: -1.0,
    links_between: 1,
  }) fails :bad_clearance

  expect chain.points == crossing().points
}
