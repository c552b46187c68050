// Samples and plain geometry for the tests. Nothing here uses the package's own arithmetic.

import chains { Chain, Link, Point, Shape, Step }
import random
import vectors { vec3 }

pub fn are_near(actual: [Point], expected: [Point], tolerance: F64 = 1e-12) -> Bool {
  actual.size == expected.size
    and List
      .filled_by(actual.size, i => (actual[i] - expected[i]).length())
      .all(gap => gap <= tolerance)
}

// The steps of an unbranched chain with links of length 1, from each link's bend and twist.
pub fn wire(turns: [(F64, F64)]) -> List<Step> {
  List.filled_by(turns.size, i => Step {
    from: i,
    to: i + 1,
    length: 1.0,
    bend: turns[i].0,
    twist: turns[i].1,
  })
}

pub fn chain_of(steps: [Step]) -> Chain { Chain.from_shape(Shape { steps }) }

// The links that join points 0 to size - 1 in a row.
pub fn in_a_row(size: Int) -> List<Link> { List.filled_by(size - 1, i => (i, i + 1)) }

pub data Sample { points: List<Point>, links: List<Link>, root: Int }

pub fn Sample.chain(self) -> Chain { Chain.from_points(@points, @links, @root) }

// Makes a branching chain with up to `max_rings` rings and a root anywhere. Many of its links run
// straight on or very nearly so, double back, or have no length.
pub fn sample(seed: u32, max_rings: Int = 2) -> Sample {
  var rng = random.new(seed)
  size = rng.between(2, 16)
  var points: List<Point> = [any_vector(edit rng)], arrivals: List<Point> = [any_vector(edit rng)]
  var links = List<Link>()
  for node in 1..size {
    parent = if rng.chance(0.7) { node - 1 } else { rng.below(node) }
    offset = match rng.below(12) {
      0..=2 => arrivals[parent]
      3 => arrivals[parent] + any_vector(edit rng) * 10.0.powi(-rng.between(7, 12))
      4 => arrivals[parent] * -0.5
      5 => vec3(0.0, 0.0, 0.0)
      else => any_vector(edit rng)
    }

    points.push(points[parent] + offset)
    arrivals.push(offset)
    links.push(if rng.chance(0.5) { (parent, node) } else { (node, parent) })
  }

  for _ in 0..rng.below(max_rings + 1) {
    (a, b) = (rng.below(size), rng.below(size))
    if a != b and not links.has((a, b)) and not links.has((b, a)) { links.push((a, b)) }
  }

  rng.shuffle(edit links)
  Sample { points, links, root: rng.below(size) }
}

pub fn any_vector(edit rng: random.Rng) -> Point { vec3(rng.normal(), rng.normal(), rng.normal()) }

// Returns the fewest links from `start` to each node, or none where there's no way.
pub fn hops_from(start: Int, links: [Link], size: Int) -> List<Int?> {
  var hops = List<Int?>.filled(size, none)
  hops[start] = 0
  for count in 0..size {
    for (a, b) in links {
      if hops[a] == count and hops[b] is none { hops[b] = count + 1 }
      if hops[b] == count and hops[a] is none { hops[a] = count + 1 }
    }
  }

  hops
}

// The same, in a sample that has had one link cut.
pub fn Sample.hops_without(self, cut: Link, start: Int) -> List<Int?> {
  hops_from(start, @links.filter(link => link != cut and link != (cut.1, cut.0)), @points.size)
}
