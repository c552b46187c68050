import chains { Chain, Clash, Clearance, Edit }
import math { pi }
import vectors { vec3 }
import ./helpers/all_pairs { expect_report, plain_clashes }
import ./helpers/refusals { expect_refusal }
import ./helpers/rows { chain_through, coil_of, in_a_row }
import ./helpers/samples { Sample, chain_of, sample, tangle, wire }

type Between = Int where 1 <= it <= 4

test "the clashes are those that trying every pair finds" (seed: u32, links_between: Between) {
  chain = sample(seed).chain()
  clearance = Clearance { gap: each(0.1, 1.5, F64.infinity()), links_between }
  expect chain.clashes(clearance) == plain_clashes(chain, clearance)
}

test "the clashes of a tangle are those that trying every pair finds, at any scale" (
  seed: u32,
  links_between: Between,
) {
  set_time_limit(120s)
  given = tangle(seed, 200)
  (scale, shift) = [(1.0, 0.0), (1e-300, 0.0), (2e299, 0.0), (1.0, 1e15)][Int(seed) / 4 % 4]
  points = given.points.map(point => point * scale + vec3(shift, 0.0, -shift))
  chain = Sample { ..given, points }.chain()
  clearance = Clearance { gap: [0.05, 0.4, 1.0, 2.0][Int(seed) % 4] * scale, links_between }
  expect chain.clashes(clearance) == plain_clashes(chain, clearance)
}

test "the clashes of a tangle of 2,000 nodes are those that trying every pair finds" {
  set_time_limit(120s)
  chain = tangle(each(1, 2), 2_000).chain()
  clearance = Clearance { gap: 0.25, links_between: 7 }
  clashes = chain.clashes(clearance)
  expect clashes.size > 1_000 and clashes == plain_clashes(chain, clearance)
}

// Its first and last links cross at their middles, 0.25 apart, with two links between them.
fn crossing() -> Chain {
  points = [
    vec3(-8.0, 0.0, 0.0),
    vec3(8.0, 0.0, 0.0),
    vec3(8.0, 8.0, 0.0),
    vec3(0.0, 8.0, 0.25),
    vec3(0.0, -8.0, 0.25),
  ]
  Chain.from_points(points, in_a_row(5))
}

test "links clash even when all their ends are far apart" {
  expect crossing().clashes(Clearance { gap: 0.3, links_between: each(1, 2) })
    == [Clash { first: (0, 1), second: (3, 4), distance: 0.25 }]
}

test "links don't clash at exactly the gap, or when they're too near along the chain" {
  expect crossing().clashes(Clearance { gap: each(0.0, 0.25), links_between: 1 }).is_empty()
  expect crossing()
    .clashes(Clearance { gap: 0.3, links_between: each(3, Int.max_value()) })
    .is_empty()
}

test "a clearance that makes no sense is refused" {
  expect crossing()
    .clashes(Clearance { gap: each(-1.0, F64.nan()), links_between: 1 }) fails :bad_clearance
  expect crossing().clashes(Clearance { gap: 1.0, links_between: 0 }) fails :bad_clearance
}

expect chain_of([]).clashes(Clearance { gap: 1.0, links_between: 1 }).is_empty()

test "an edit reports the clashes across its hinge, which include every new one" (
  seed: u32,
  links_between: Between,
) {
  given = sample(seed)
  clearance = Clearance { gap: 0.8, links_between }
  var chain = given.chain()
  for step in chain.shape().steps {
    hinge = (step.from, step.to)
    if chain.ring_through(hinge) is not none { continue }

    change: Edit = match (Int(seed) + step.to) % 3 {
      0 => :twist(hinge, 2.0)
      1 => :set_bend(step.to, 2.5)
      else => :set_length(step.to, 0.3)
    }

    before = plain_clashes(chain, clearance)
    reported = chain.apply(change, clearance)
    after = plain_clashes(chain, clearance)
    expect_report(reported, before, after, given.hops_without(hinge, given.root))
  }
}

test "edits of a large tangle report the clashes across their hinges" (
  seed: u32,
  links_between: Between,
) {
  set_time_limit(120s)
  given = tangle(seed, 150)
  clearance = Clearance { gap: 0.3, links_between }
  var chain = given.chain(), before = plain_clashes(chain, clearance)

  // Steps come nearest the root first, so these swing most of the chain, about half and a little.
  free = chain.shape().steps.filter(step => chain.ring_through((step.from, step.to)) is none)
  for step in [free[0], free[free.size / 8], free[free.size / 2]] {
    hinge = (step.from, step.to)
    reported = chain.apply(
      if step.to % 2 == 0 { :twist(hinge, 2.0) } else { :set_bend(step.to, 1.0) },
      clearance,
    )
    after = plain_clashes(chain, clearance)
    expect_report(reported, before, after, given.hops_without(hinge, given.root))
    before = after
  }
}

test "a twist that swings the end onto the start is reported until it's clear again" {
  corner = (pi / 2.0, 0.0)
  var chain = chain_of(wire([(0.0, 0.0), corner, (pi / 2.0, pi), corner]))
  clearance = Clearance { gap: 0.2, links_between: 2 }
  expect chain.clashes(clearance).is_empty()
  for angle in [0.0, 0.1] {
    expect chain.apply(:set_twist(3, angle), clearance).map(clash => (clash.first, clash.second))
      == [((0, 1), (3, 4))]
  }

  expect chain.apply(:set_twist(3, 1.0), clearance).is_empty()
}

test "turning the whole chain brings nothing closer" {
  var chain = crossing()
  expect chain.apply(:set_twist(1, 1.0), Clearance { gap: 0.3, links_between: 1 }).is_empty()
}

test "an edit with a bad clearance isn't made" {
  clearance = Clearance { gap: -1.0, links_between: 1 }
  expect_refusal(crossing(), :twist((1, 2), 1.0), :bad_clearance, clearance)
}

test "a wire that's folded to just the gap doesn't clash" {
  right = pi / 2.0
  folded = chain_of(wire([(0.0, 0.0), (right, 0.0), (right, 0.0), (right, pi), (right, 0.0)]))
  expect folded.clashes(Clearance { gap: 1.0, links_between: 1 }) == []
}

test "slanting links that are exactly the gap apart don't clash" {
  points = [
    vec3(42.0, 56.0, 0.0),
    vec3(0.0, 0.0, 0.0),
    vec3(-12.0, 9.0, 0.0),
    vec3(11.0, 23.0, 0.0),
  ]
  chain = Chain.from_points(points, in_a_row(4))
  expect chain.clashes(Clearance { gap: 5.0, links_between: 1 }) == []
}

// This runs into the test's limit if the search walks the whole coil from each link.
test "a large links_between doesn't slow the search of a clear coil" {
  size = 50_000
  chain = chain_through(coil_of(size))
  expect chain.clashes(Clearance { gap: 0.4, links_between: size / 2 }) == []
}
