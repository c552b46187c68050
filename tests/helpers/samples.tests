// Fixed and drawn chains for the tests, and a plain count of the links between their nodes.

import chains { Chain, Link, Point, Shape, Step }
import math { pi }
import random
import vectors { vec3 }
import ./rows { in_a_row }

// The steps of an unbranched chain with links of length 1, from each link's bend and twist.
pub fn wire(turns: [(F64, F64)]) -> List<Step> {
  List.filled_by(turns.size, i => Step {
    from: i,
    to: i + 1,
    length: 1.0,
    bend: turns[i].0,
    twist: turns[i].1,
  })
}

pub fn chain_of(steps: [Step]) -> Chain { Chain.from_shape(Shape { steps }) }

pub data Sample { points: List<Point>, links: List<Link>, root: Int }

pub fn Sample.chain(self) -> Chain { Chain.from_points(@points, @links, @root) }

// Nodes 0 and 1 are the carbons.
pub fn ethane(root: Int) -> Chain {
  points = [
    vec3(0.0, 0.0, 0.0),
    vec3(1.0, 1.0, 1.0),
    vec3(1.0, -1.0, -1.0),
    vec3(-1.0, 1.0, -1.0),
    vec3(-1.0, -1.0, 1.0),
    vec3(0.0, 2.0, 2.0),
    vec3(2.0, 0.0, 2.0),
    vec3(2.0, 2.0, 0.0),
  ]
  Chain.from_points(points, [(0, 1), (0, 2), (0, 3), (0, 4), (1, 5), (1, 6), (1, 7)], root)
}

pub fn letter_u(root: Int) -> Chain {
  points = [vec3(0.0, 1.0, 0.0), vec3(0.0, 0.0, 0.0), vec3(2.0, 0.0, 0.0), vec3(2.0, 1.0, 0.0)]
  Chain.from_points(points, in_a_row(4), root)
}

pub fn square() -> Chain {
  points = [vec3(0.0, 0.0, 0.0), vec3(1.0, 0.0, 0.0), vec3(1.0, 1.0, 0.0), vec3(0.0, 1.0, 0.0)]
  Chain.from_points(points, in_a_row(4) + [(3, 0)])
}

// Makes a branching chain with up to `max_rings` rings and a root anywhere. Many of its links run
// straight on or very nearly so, double back, or have no length.
pub fn sample(seed: u32, max_rings: Int = 2) -> Sample {
  var rng = random.new(seed)
  size = rng.between(2, 16)
  var points: List<Point> = [any_vector(edit rng)], arrivals: List<Point> = [any_vector(edit rng)]
  var links = List<Link>()
  for node in 1..size {
    parent = if rng.chance(0.7) { node - 1 } else { rng.below(node) }
    offset = match rng.below(12) {
      0..=2 => arrivals[parent]
      3 => arrivals[parent] + any_vector(edit rng) * 10.0.powi(-rng.between(7, 12))
      4 => arrivals[parent] * -0.5
      5 => vec3(0.0, 0.0, 0.0)
      else => any_vector(edit rng)
    }

    points.push(points[parent] + offset)
    arrivals.push(offset)
    links.push(if rng.chance(0.5) { (parent, node) } else { (node, parent) })
  }

  for _ in 0..rng.below(max_rings + 1) {
    (a, b) = (rng.below(size), rng.below(size))
    if a != b and not links.has((a, b)) and not links.has((b, a)) { links.push((a, b)) }
  }

  rng.shuffle(edit links)
  Sample { points, links, root: rng.below(size) }
}

pub fn any_vector(edit rng: random.Rng) -> Point { vec3(rng.normal(), rng.normal(), rng.normal()) }

// Makes a branching shape whose nodes are numbered, and whose steps are listed, in any order. Many
// of its links have no length, or are straight or doubled back with a twist of their own.
pub fn any_shape(edit rng: random.Rng) -> Shape {
  size = rng.between(2, 24)
  var nodes = List.filled_by(size, i => i), steps = List<Step>(), closures = List<Link>()
  rng.shuffle(edit nodes)
  for i in 1..size {
    steps.push(Step {
      from: nodes[if rng.chance(0.7) { i - 1 } else { rng.below(i) }],
      to: nodes[i],
      length: any_length(edit rng),
      bend: any_bend(edit rng),
      twist: any_twist(edit rng),
    })
  }

  for _ in 0..rng.below(3) {
    (a, b) = (rng.below(size), rng.below(size))
    if a != b { closures.push((a, b)) }
  }

  rng.shuffle(edit steps)
  (origin, heading, side) = (any_vector(edit rng), any_vector(edit rng), any_vector(edit rng))
  Shape { steps, closures, root: nodes[0], origin, heading, side }
}

// Makes a test run twice: with a chain that's measured from points, and with one from a shape.
pub fn measured_or_drawn(seed: u32, edit rng: random.Rng) -> Chain {
  if each(true, false) { sample(seed).chain() } else { Chain.from_shape(any_shape(edit rng)) }
}

pub fn any_length(edit rng: random.Rng) -> F64 {
  if rng.chance(0.1) { 0.0 } else { 3.0 * rng.float() }
}

pub fn any_bend(edit rng: random.Rng) -> F64 {
  if rng.chance(0.4) { [0.0, 0.0, 1e-10, pi][rng.below(4)] } else { pi * rng.float() }
}

pub fn any_twist(edit rng: random.Rng) -> F64 {
  if rng.chance(0.3) { [0.0, pi, -pi][rng.below(3)] } else { 5.0 * rng.normal() }
}

// Picks four of the nodes that lead from the root to one of them.
pub fn any_four(edit rng: random.Rng, chain: Chain) -> (Int, Int, Int, Int)? {
  var way: List<Int> = [rng.below(chain.points.size)]
  while chain.step(way[0]) is some(step) { way.insert(0, step.from) }
  while way.size > 4 { _ = way.remove(rng.below(way.size)) }
  [a, b, c, d] = way else return none
  (a, b, c, d)
}

// Makes a chain that's packed into a cube 8 wide, so that its links cross everywhere. It has rings,
// a hub, and links that span the cube. Half the seeds put it on a grid, where many distances are
// equal.
pub fn tangle(seed: u32, size: Int) -> Sample {
  var rng = random.new(seed)
  is_on_grid = rng.chance(0.5)
  var points: List<Point> = [vec3(0.0, 0.0, 0.0)], links = List<Link>()
  for node in 1..size {
    parent = match rng.below(20) {
      0 => 0
      1 | 2 => rng.below(node)
      else => node - 1
    }

    point = points[parent] + any_vector(edit rng) * if rng.chance(0.03) { 5.0 } else { 0.6 }
    points.push(point.map(x => (if is_on_grid { x.round() } else { x }).clamp(-4.0, 4.0)))
    links.push(if rng.chance(0.5) { (parent, node) } else { (node, parent) })
  }

  for _ in 0..size / 40 {
    a = rng.below(size)
    b = if rng.chance(0.2) { rng.below(size) } else { (a + rng.between(2, 6)) % size }
    if a != b and not links.has((a, b)) and not links.has((b, a)) { links.push((a, b)) }
  }

  rng.shuffle(edit links)
  Sample { points, links, root: rng.below(size) }
}

// Returns the fewest links from `start` to each node, or none where `limit` links aren't enough.
pub fn hops_from(start: Int, links: [Link], size: Int, limit: Int) -> List<Int?> {
  var hops = List<Int?>.filled(size, none)
  hops[start] = 0
  for count in 0..limit {
    for (a, b) in links {
      if hops[a] == count and hops[b] is none { hops[b] = count + 1 }
      if hops[b] == count and hops[a] is none { hops[a] = count + 1 }
    }
  }

  hops
}

// The same, with no limit, in a sample that has had one link cut.
pub fn Sample.hops_without(self, cut: Link, start: Int) -> List<Int?> {
  kept = @links.filter(link => link != cut and link != (cut.1, cut.0))
  hops_from(start, kept, @points.size, @points.size)
}
