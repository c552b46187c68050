// Where no far-off parts are close, a search should take about as long however large
// `links_between` is.

import chains { Chain, Clearance, Link, Point }
import vectors { vec3 }
import ../tests/helpers/rows { coil_of, in_a_row }
import ./checks { check }

const size = 200_000

fn main() {
  row = in_a_row(size)
  coil = coil_of(size)
  compare("coil", coil, row, Clearance { gap: 0.4, links_between: 2 })

  // These links are shorter than the gap, so each is close to several that it doesn't touch.
  compare("thick coil", coil, row, Clearance { gap: 3.0, links_between: 30 })

  radius = F64(size) / 6.283
  circle = List.filled_by(size, i => vec3((F64(i) / radius).cos(), (F64(i) / radius).sin(), 0.0))
  compare("ring", circle, row + [(0, size - 1)], Clearance { gap: 2.5 / radius, links_between: 4 })

  // Each node has two branches, which run along the axes in turn and get shorter.
  var tree: List<Point> = [vec3(0.0, 0.0, 0.0)], depths: List<Int> = [0]
  axes = [vec3(1.0, 0.0, 0.0), vec3(0.0, 1.0, 0.0), vec3(0.0, 0.0, 1.0)]
  for node in 1..size {
    parent = (node - 1) / 2
    depth = depths[parent]
    length = 2.0.powi(7 - depth / 3) * if node % 2 == 0 { 1.0 } else { -1.0 }
    tree.push(tree[parent] + axes[depth % 3] * length)
    depths.push(depth + 1)
  }

  branches = List.filled_by(size - 1, i => (i / 2, i + 1))
  compare("tree", tree, branches, Clearance { gap: 0.4, links_between: 2 })
}

fn compare(name: Str, points: [Point], links: [Link], clear: Clearance) {
  chain = Chain.from_points(points, links)
  usual = time_searches(chain, clear)
  for links_between in [30, 3_000, Int.max_value()] {
    taken = time_searches(chain, Clearance { ..clear, links_between })
    report = "{name}: {taken.ms()} ms with {links_between} links between, against {usual.ms()} ms"
    Console.print(report)
    if taken > usual * 5 + 2s { panic("a search slowed down. {report}") }
  }
}

// Times a search of the whole chain, and one across its middle link.
fn time_searches(chain: Chain, clearance: Clearance) -> Duration {
  var edited = copy chain
  middle = chain.links()[size / 2]
  start = Clock.monotonic()
  var found = chain.clashes(clearance)
  if chain.ring_through(middle) is none { found += edited.apply(:twist(middle, 0.0), clearance) }
  check(found.is_empty(), "nothing clashes")
  Clock.monotonic() - start
}
