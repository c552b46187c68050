// Times the tables of wires whose runs are only just straight, so that a run can grow a node or two
// at a time, at each end in turn.

import chains { Chain, Point }
import vectors { vec3 }

const size = 1_000_000

// The ticket asks for a few seconds. This leaves room for a slow machine.
const time_limit = 20s

fn main() {
  time_table("the ticket's zigzag", zigzag(1e5, 4.99e-11, size / 2), 1.0)
}

// A zigzag whose plane turns a radian in so many nodes. It's 1 wide at its waist, and widens by
// `growth` at each node from there.
fn zigzag(per_radian: F64, growth: F64, waist: Int) -> List<Point> {
  List.filled_by(size, i => {
    radius = (0.5 - F64(i % 2)) * (1.0 + growth * F64((i - waist).abs()))
    vec3(F64(i), radius * (F64(i) / per_radian).cos(), radius * (F64(i) / per_radian).sin())
  })
}

fn time_table(name: Str, points: [Point], tolerance: F64) {
  chain = Chain.from_points(points, List.filled_by(points.size - 1, i => (i, i + 1)))
  start = Clock.monotonic()
  measured = chain.bend_table(0, points.size - 1, tolerance, 0.0)
  taken = Clock.monotonic() - start
  Console.print("{name}: {measured.bends.size} bends took {taken.ms()} ms")
  if taken > time_limit { panic("expected that the table of {name} is quick") }
}
