// Runs every call on chains of a million nodes, and prints how long each takes.

import chains { Chain, Clearance, Link, Point }
import vectors { vec3 }
import ../tests/helpers/rows { coil_of, in_a_row }
import ./checks { check }

const size = 1_000_000
const middle = size / 2

// No two links of these chains are this close until they're edited.
const clearance = Clearance { gap: 0.4, links_between: 2 }

fn main() {
  row = in_a_row(size)
  coil = coil_of(size)
  exercise("coil", coil, row, (middle, middle + 1))

  rod = List.filled_by(size, i => vec3(0.3, 0.5, 0.7) * F64(i))
  exercise("rod", rod, row, (middle, middle + 1))

  // A thousand teeth of a thousand nodes each, side by side.
  comb = List.filled_by(size, i => vec3(F64(i / 1000), F64(i % 1000), 0.0))
  teeth = List.filled_by(size - 1, i => (if (i + 1) % 1000 == 0 { i + 1 - 1000 } else { i }, i + 1))
  exercise("comb", comb, teeth, (middle, middle + 1000))

  ring = Chain.from_points(coil, row + [(0, size - 1)]).ring_through((middle, middle + 1))
  check(ring?.size == size, "a ring through every node is listed")

  var hub = Chain.from_points(coil, List.filled_by(size - 1, i => (0, i + 1)))
  var lap = Clock.monotonic()
  named = hub.references().count(chosen => chosen?.twist_from.node == 2)
  print_lap(edit lap, "hub: references")
  check(named == size - 3, "the later spokes have their twist from the second")

  for spoke in 1..size { hub.apply_ignoring_clashes(:set_twist_alone(spoke, 1.0)) }
  print_lap(edit lap, "hub: each spoke's twist set alone, ignoring clashes")
  check(hub.shape().steps.all(step => step.twist == 1.0), "each spoke keeps the twist that was set")
}

fn exercise(name: Str, points: [Point], links: [Link], hinge: Link) {
  var lap = Clock.monotonic()
  var chain = Chain.from_points(points, links)
  print_lap(edit lap, "{name}: from_points")

  rebuilt = Chain.from_shape(chain.shape())
  print_lap(edit lap, "{name}: shape and from_shape")
  var worst = 0.0
  for node, point in points { worst = max(worst, (rebuilt.points[node] - point).length()) }
  Console.print("{name}: the round trip is off by {worst}")
  check(worst <= 1e-5, "the round trip restores the points")

  check(chain.references().size == size, "every node has its references")
  print_lap(edit lap, "{name}: references")

  check(chain.clashes(clearance).is_empty(), "nothing clashes")
  print_lap(edit lap, "{name}: clashes")

  check(chain.apply(:twist(hinge, 0.1), clearance).is_empty(), "a slight twist leaves it clear")
  print_lap(edit lap, "{name}: a twist in the middle, with its clashes")
  check(chain.points[..hinge.1 + 1] == points[..hinge.1 + 1], "the root's side stays still")

  twist = chain.step(hinge.1)?.twist else panic("the hinge is a step")
  check(chain.apply(:set_twist_alone(hinge.1, twist + 0.1), clearance).is_empty(), "it's clear")
  print_lap(edit lap, "{name}: a twist set alone in the middle, with its clashes")
  check(chain.points[..hinge.1] == points[..hinge.1], "what's outside the branch stays still")

  for i in 0..10_000 { chain.apply_ignoring_clashes(:set_twist(size - 5, F64(i))) }
  print_lap(edit lap, "{name}: 10,000 twists near the tip, ignoring clashes")
}

fn print_lap(edit since: MonotonicTime, what: Str) {
  now = Clock.monotonic()
  Console.print("{what} took {(now - since).ms()} ms")
  since = now
}
