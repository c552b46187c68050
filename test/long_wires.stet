// Makes the tables of wires of a million nodes, and prints how long each takes.

import chains { Chain, Clearance, Point }
import random
import vectors { vec3 }
import ../tests/helpers/rows { chain_through, coil_of, to_three_decimals }
import ./checks { check, time_limit }

const size = 1_000_000
const tolerance = 0.01

fn main() {
  rod = List.filled_by(size, i => vec3(0.3, 0.5, 0.7) * F64(i))
  check(bends_of("rod", to_three_decimals(rod)) == 0, "a rod has no bends")
  check(bends_of("hooked rod", rod + [vec3(0.0, 9e5, 0.0)]) == 1, "a hooked rod has one bend")

  coil = coil_of(size)
  check(bends_of("coil", coil) == size - 2, "a coarse coil bends at each node")
  for step in [1e-2, 1e-5] { _ = bends_of("coil in steps of {step}", coil_of(size, step)) }

  for leg in [1, 1_000] {
    zigzag = List.filled_by(size, i => vec3(F64(i), F64((i % (2 * leg) - leg).abs()), 0.0))
    bends = bends_of("zigzag with legs of {leg}", zigzag)
    check(bends == (size - 2) / leg, "a zigzag bends at each turn")
  }

  // Whether these runs are straight depends on just where they end, so joining takes many passes.
  var rng = random.new(0)
  for width in [1.02, 1.1, 1.3, 1.6, 2.0] {
    wobbly = List.filled_by(size, i => vec3(F64(i), rng.float() * width * tolerance, 0.0))
    _ = bends_of("wobble of {width} tolerances", wobbly + [vec3(F64(size), 9.0, 0.0)])
  }

  wave = List.filled_by(size, i => vec3(F64(i), [0.0, 0.0, 0.009, 0.0, -0.009][i % 5], 0.0))
  _ = bends_of("wave", wave + [vec3(F64(size), 9.0, 0.0)])

  // No two of these links make a straight run, but one from the middle of the zigzag can take in
  // hundreds or all of them, one after another.
  for width in [1.001, 1.000_000_1] {
    narrow = List.filled_by(size, i => vec3(F64(i), (F64(i % 2) - 0.5) * width * tolerance, 0.0))
    hooked = narrow + [vec3(F64(size), 0.0, 0.0), vec3(F64(size), 9.0, 0.0)]
    _ = bends_of("zigzag of {width} tolerances", hooked)
    _ = bends_of("the same in reverse", hooked.reversed())
  }

  set_rotations(coil)
}

// Makes a wire's table and the chain from it, and returns how many bends there are.
fn bends_of(name: Str, points: [Point]) -> Int {
  chain = chain_through(points)
  start = Clock.monotonic()
  measured = chain.bend_table(0, points.size - 1, tolerance, 0.1)
  taken = Clock.monotonic() - start
  rebuilt = Chain.from_table(measured)
  back = Clock.monotonic() - start - taken

  var worst = 0.0
  for i, node in measured.bends.filter_map(bend => bend.node) + [points.size - 1] {
    worst = max(worst, (rebuilt.points[i + 1] - points[node]).length())
  }

  Console.print(
    "{name}: {measured.bends.size} bends took {taken.ms()} ms, and their chain {back.ms()} ms"
  )

  check(taken < time_limit, "the table is quick")
  check(worst <= 1e-8 * measured.cut_length(), "the table's chain has the corners")
  measured.bends.size
}

fn set_rotations(coil: [Point]) {
  var chain = chain_through(coil)
  var start = Clock.monotonic()
  clearance = Clearance { gap: 0.4, links_between: 2 }
  _ = chain.apply(:set_rotation((0, 2, 5, size - 1), 1.0), clearance)
  Console.print("coil: a rotation, with its clashes, took {(Clock.monotonic() - start).ms()} ms")
  check(chain.points[..6] == coil[..6], "the root's side stays still")

  rebuilt = Chain.from_shape(chain.shape())
  check((rebuilt.points[size - 1] - chain.points[size - 1]).length() <= 1e-5, "it round trips")

  var hub = Chain.from_points(coil, List.filled_by(size - 1, i => (min(i, 3), i + 1)))
  start = Clock.monotonic()
  hub.apply_ignoring_clashes(:set_rotation((0, 1, 3, 4), 1.0))
  Console.print("hub: a rotation took {(Clock.monotonic() - start).ms()} ms")
}
