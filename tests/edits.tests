import chains { Chain, Clearance, Edit, Link, Point, Shape, Step }
import math { pi }
import vectors { vec3 }
import ./helpers/geometry { are_near, rotated }
import ./helpers/refusals { expect_refusal }
import ./helpers/samples { Sample, chain_of, sample, square, wire }

// Makes an edit at a link, and compares it with the spec: it's refused if the link has a way round,
// and otherwise the root's side stays exactly as it is and the rest goes where `move` takes it.
fn expect_edit(given: Sample, change: Edit, link: Link, move: fn(Point) -> Point) {
  var chain = given.chain()
  if given.hops_without(link, link.0)[link.1] is not none {
    ring = chain.ring_through(link) else panic("the link has a way round")
    expect_refusal(chain, change, :in_ring(ring))
    return
  }

  chain.apply_ignoring_clashes(change)
  for node, hops in given.hops_without(link, given.root) {
    if hops is none {
      expect (chain.points[node] - move(given.points[node])).length() <= 1e-7
    } else {
      expect chain.points[node] == given.points[node]
    }
  }

  expect are_near(Chain.from_shape(chain.shape()).points, chain.points, 1e-7)
}

// Returns a link's direction. It's none if the link is too short for its points to show that.
fn Sample.direction(self, from: Int, to: Int) -> Point? {
  offset = @points[to] - @points[from]
  if offset.length() < 1e-4 { none } else { offset.normalize() }
}

test "twisting a link rotates just what's beyond it" (seed: u32, tenths: i8) {
  given = sample(seed)
  angle = F64(tenths) / 10.0
  for (a, b) in given.links {
    (near, far) = if given.hops_without((a, b), given.root)[a] is none { (b, a) } else { (a, b) }
    axis = given.direction(near, far) else continue
    expect_edit(
      given,
      :twist((a, b), angle),
      (a, b),
      p => rotated(p, given.points[far], axis, angle),
    )
  }
}

test "setting a twist twists the link before it" (seed: u32, tenths: i8) {
  given = sample(seed)
  angle = F64(tenths) / 10.0
  chain = given.chain()
  for step in chain.shape().steps {
    previous = chain.step(step.from) else continue
    axis = given.direction(previous.from, previous.to) else continue
    expect_edit(given, :set_twist(step.to, angle), (previous.from, previous.to), p => {
      rotated(p, given.points[step.from], axis, angle - step.twist)
    })
  }
}

test "setting a twist alone rotates just that branch about the link before" (
  seed: u32,
  tenths: i8,
) {
  given = sample(seed)
  angle = F64(tenths) / 10.0
  chain = given.chain()
  for step in chain.shape().steps {
    axis = if chain.step(step.from) is some(previous) {
      given.direction(previous.from, previous.to) else continue
    } else {
      chain.shape().heading
    }

    expect_edit(given, :set_twist_alone(step.to, angle), (step.from, step.to), p => {
      rotated(p, given.points[step.from], axis, angle - step.twist)
    })
  }
}

test "a twist that's set reads back exactly, and no other step changes" {
  var steps = wire([(0.0, 0.0), (1.0, 0.3), (1.2, -2.9), (0.4, 1.0)])
  var chain = chain_of(steps)
  chain.apply_ignoring_clashes(:set_twist(3, 0.1))
  steps[2].twist = 0.1
  expect chain.shape().steps == steps
}

test "setting the twist of the root's only link turns the whole chain about its heading" {
  var chain = chain_of([
    Step { from: 0, to: 1, length: 1.0, bend: pi / 2.0 },
    Step { from: 1, to: 2, length: 3.0, bend: pi },
  ])
  chain.apply_ignoring_clashes(:set_twist(1, pi / 2.0))
  expect are_near(chain.points, [vec3(0.0, 0.0, 0.0), vec3(0.0, 0.0, 1.0), vec3(0.0, 0.0, -2.0)])
}

test "a link with no length is twisted about the direction of the one before" {
  var steps = wire([(0.0, 0.0), (0.0, 0.0), (pi / 2.0, 0.0)])
  steps[1].length = 0.0
  var chain = chain_of(steps)
  chain.apply_ignoring_clashes(:twist((1, 2), pi / 2.0))
  expect are_near(chain.points[3..], [vec3(1.0, 0.0, 1.0)])
}

test "a twist inside a straight run stays on the straight step, so 0 at the next bend is no U" {
  corner = (pi / 2.0, 0.0)
  var chain = chain_of(wire([(0.0, 0.0), corner, (0.0, 0.0), corner]))
  expect are_near(chain.points[4..], [vec3(0.0, 2.0, 0.0)])
  chain.apply_ignoring_clashes(:twist((1, 2), pi / 2.0))
  expect chain.shape().steps.map(step => step.twist) == [0.0, 0.0, pi / 2.0, 0.0]
  chain.apply_ignoring_clashes(:set_twist(4, 0.0))
  expect are_near(chain.points[4..], [vec3(1.0, 2.0, 1.0)])
}

test "twisting a link of a ring is refused, and the ring is listed" {
  corner = (pi / 2.0, 0.0)
  var chain =
    Chain.from_shape(Shape { steps: wire([corner, corner, corner, corner]), closures: [(4, 1)] })
  expect chain.apply_ignoring_clashes(:twist((2, 3), 1.0)) fails :in_ring([2, 1, 4, 3])
  expect chain.apply_ignoring_clashes(:twist((4, 1), 1.0)) fails :in_ring([4, 3, 2, 1])
  expect chain.apply_ignoring_clashes(:twist((2, 3), F64.nan())) fails :in_ring([2, 1, 4, 3])
  expect "{chains.Problem.in_ring([2, 1, 4, 3])}"
    == "the link is part of the closed ring [2, 1, 4, 3]"
}

test "a repeated link counts once, and a bad clearance comes before a ring and a bad length" {
  chain = Chain.from_points(square().points, [(0, 1), (1, 2), (2, 1), (2, 3), (3, 0), (0, 1)])
  expect chain.links() == [(0, 1), (1, 2), (2, 3), (3, 0)]

  change: Edit = :set_length(2, -1.0)
  expect_refusal(chain, change, :bad_clearance, Clearance { gap: -1.0, links_between: 1 })
  expect_refusal(chain, change, :in_ring([1, 0, 3, 2]), Clearance { gap: 0.5, links_between: 1 })
}

test "many twists don't wear a chain out of shape" {
  start = chain_of(wire(List.filled(6, (1.0, 2.0))))
  var chain = copy start
  for i in 0..2_000 { chain.apply_ignoring_clashes(:set_twist(2 + i % 5, F64(i))) }
  for node in 2..=6 { chain.apply_ignoring_clashes(:set_twist(node, 2.0)) }
  expect chain.points == start.points
}

test "a twist that makes no sense is refused" {
  var chain = chain_of(wire([(0.0, 0.0), (1.0, 0.0)]))
  bad = each(F64.nan(), F64.infinity())
  expect chain.apply_ignoring_clashes(:twist((0, 1), bad)) fails :bad_twist(1)
  expect chain.apply_ignoring_clashes(:set_twist(2, bad)) fails :bad_twist(2)
  expect chain.apply_ignoring_clashes(:twist((0, 2), 1.0)) fails :no_such_link((0, 2))
  expect chain.apply_ignoring_clashes(:set_twist(0, 1.0)) fails :is_root(0)
  expect chain.apply_ignoring_clashes(:set_twist(3, 1.0)) fails :no_such_node(3)
}

test "setting a length slides what's beyond the link along it" (seed: u32, tenths: u8) {
  given = sample(seed)
  length = F64(tenths) / 10.0
  for step in given.chain().shape().steps {
    direction = given.direction(step.from, step.to) else continue
    expect_edit(given, :set_length(step.to, length), (step.from, step.to), p => {
      p + direction * (length - step.length)
    })
  }
}

test "setting a bend folds the link and what's beyond it, in the bend's plane" (
  seed: u32,
  part: u8,
) {
  given = sample(seed)
  bend = pi * (F64(part) / 255.0)
  chain = given.chain()
  for step in chain.shape().steps {
    previous = chain.step(step.from) else continue
    incoming = given.direction(previous.from, previous.to) else continue
    outgoing = given.direction(step.from, step.to) else continue

    // The points of a straight run don't show a plane. The next test has that case.
    normal = incoming.cross(outgoing)
    if normal.length() < 0.1 { continue }
    expect_edit(given, :set_bend(step.to, bend), (step.from, step.to), p => {
      rotated(p, given.points[step.from], normal / normal.length(), bend - step.bend)
    })
  }
}

test "a link that's straightened, doubled back or shrunk to nothing remembers its twist" {
  start = chain_of(wire([(0.0, 0.0), (1.0, 0.3), (1.2, -2.9), (0.4, 1.0)]))
  var chain = copy start
  chain.apply_ignoring_clashes(each(:set_bend(3, 0.0), :set_bend(3, pi), :set_length(3, 0.0)))
  chain.apply_ignoring_clashes(:set_bend(3, 1.2))
  chain.apply_ignoring_clashes(:set_length(3, 1.0))
  expect chain.points == start.points
}

test "a length or a bend that makes no sense is refused" {
  var chain = chain_of(wire([(0.0, 0.0), (1.0, 0.0)]))
  expect chain.apply_ignoring_clashes(:set_length(2, each(-1.0, F64.nan()))) fails :bad_length(2)
  expect chain.apply_ignoring_clashes(:set_bend(2, each(-0.1, 90.0))) fails :bad_bend(2)
  expect chain.apply_ignoring_clashes(:set_length(0, 1.0)) fails :is_root(0)
  expect chain.apply_ignoring_clashes(:set_bend(-1, 1.0)) fails :no_such_node(-1)
}

test "an edit that would push a later point out of range changes nothing" {
  chain = chain_of([Step { from: 0, to: 1, length: 1.0 }, Step { from: 1, to: 2, length: 6e299 }])
  expect_refusal(chain, :set_length(1, 6e299), :out_of_range(2))
}

test "an edit that leaves a point on the edge of the range is accepted" {
  points = [vec3(0.0, 0.0, 0.0), vec3(1.0, 0.0, 0.0), vec3(1e300, 1e300, 1e300)]
  var chain = Chain.from_points(points, [(0, 1), (1, 2)])
  chain.apply_ignoring_clashes(each(:set_length(1, 2.0), :twist((0, 1), pi / 2.0)))
  corner = chain.points[2].abs()
  expect corner.max_abs_component() <= 1e300 and are_near([corner / 1e300], [vec3(1.0, 1.0, 1.0)])
}
