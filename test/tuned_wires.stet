// Times the tables of wires whose runs are only just straight, so that a run can grow a node or two
// at a time, at each end in turn.

import chains { Chain, Point }
import random
import vectors { vec3 }
import ../tests/helpers/rows { chain_through }
import ./checks { check, time_limit }

const size = 1_000_000

fn main() {
  // With no budget for joining runs, this one takes minutes.
  time_table("a finely tuned zigzag", zigzag(1e5, 4.99e-11, size / 2), 1.0)

  // A zigzag is slowest to join if it widens almost as fast as its turning narrows it.
  var rng = random.new(0)
  for _ in 0..6 {
    per_radian = 10.0.pow(3.5 + 2.0 * rng.float())
    growth = (1.0 - 10.0.pow(-1.5 - 2.5 * rng.float())) * 0.5 / (per_radian * per_radian)
    tolerance = 10.0.pow(6.0 * rng.float() - 3.0)
    drawn = zigzag(per_radian, growth, rng.between(size / 4, size / 2)).map(at => at * tolerance)
    name = "a zigzag that turns a radian in {per_radian.round()} nodes"
    time_table(name, if rng.chance(0.5) { drawn } else { drawn.reversed() }, tolerance)
  }
}

// A zigzag whose plane turns a radian in so many nodes. It's 1 wide at its waist, and widens by
// `growth` at each node from there.
fn zigzag(per_radian: F64, growth: F64, waist: Int) -> List<Point> {
  List.filled_by(size, i => {
    radius = (0.5 - F64(i % 2)) * (1.0 + growth * F64((i - waist).abs()))
    vec3(F64(i), radius * (F64(i) / per_radian).cos(), radius * (F64(i) / per_radian).sin())
  })
}

fn time_table(name: Str, points: [Point], tolerance: F64) {
  chain = chain_through(points)
  start = Clock.monotonic()
  measured = chain.bend_table(0, points.size - 1, tolerance, 0.0)
  taken = Clock.monotonic() - start
  Console.print("{name}: {measured.bends.size} bends took {taken.ms()} ms")
  check(taken <= time_limit, "the table of {name} is quick")
}
