import chains { Chain, Point, References, Shape, Step }
import math { pi }
import random
import vectors { vec3 }
import ./helpers/geometry { are_near }
import ./helpers/samples { Sample, any_shape, any_vector, chain_of, ethane, letter_u, sample, wire }
import ./helpers/z_matrix { expect_usable_references }

// Returns the three reference nodes of the last node, with -1 for a stand-in.
fn last_references(turns: [(F64, F64)]) -> [Int; 3] {
  chosen = chain_of(wire(turns)).references()[turns.size] else panic("this isn't the root")
  [chosen.length_from.node else -1, chosen.bend_from.node else -1, chosen.twist_from.node else -1]
}

// Returns each node's references for length, bend and twist, with * for a stand-in and - for the
// root.
fn rows(chain: Chain) -> Text {
  chain.references()
    .map(chosen => {
      three = chosen else return "-"
      [three.length_from, three.bend_from, three.twist_from]
        .map(reference => if reference.node is some(node) { "{node}" } else { "*" })
        .join("")
    })
    .join(" ")
}

test "every measured node can be placed from its references" (seed: u32) {
  expect_usable_references(sample(seed).chain())
}

test "every node can be placed from its references, at any scale and however far out" (seed: u32) {
  var rng = random.stream(seed, 1)
  given = sample(seed)
  exponent = if rng.chance(0.2) { rng.between(-323, -305) } else { rng.between(-305, 270) }
  scale = 10.0.pow(F64(exponent))
  shift = any_vector(edit rng).map(x => max(x, 0.0)) * (scale * 10.0.powi(rng.below(24)))
  points = given.points.map(point => point * scale + shift)
  expect_usable_references(Sample { ..given, points }.chain())
}

test "every node of a drawn shape can be placed from its references" (seed: u32) {
  var rng = random.new(seed)
  expect_usable_references(Chain.from_shape(any_shape(edit rng)))
}

test "references hold after straight or doubled links with a twist of their own" {
  turn = (each(0.0, 1e-6, 1.0, pi), each(0.0, 0.7, pi))
  expect_usable_references(chain_of(wire([(0.3, 0.1), (1.0, 2.0), turn, turn, (1.0, -1.0)])))
}

test "references are the nearest ancestors, past any straight run" {
  straight = (0.0, 0.0)
  bent = (1.0, 2.0)
  expect last_references([straight, bent, bent, bent]) == [3, 2, 1]
  expect last_references([straight, bent, straight, straight, bent]) == [4, 3, 0]
}

test "stand-ins are used where no ancestor would serve" {
  bent = (1.0, 2.0)
  expect last_references([bent]) == [0, -1, -1]
  expect last_references([bent, bent]) == [1, 0, -1]
  expect last_references([bent, bent, each((0.0, 0.5), (1e-6, 0.0)), bent]) == [3, 2, -1]
}

test "a point that's all but on top of another reference isn't one" {
  expect_usable_references(sample(3519996816).chain())

  var steps = wire([(0.0, 0.0), (1.0, 2.0), (1.0, 2.0), (1.0, 2.0)])
  steps[1].length = 1e-5
  expect chain_of(steps).references()[4] is some(chosen) and chosen.twist_from.node is none
}

test "the stand-ins of a very short link aren't lost in rounding" {
  expect_usable_references(sample(180).chain())

  var steps = wire([(1.0, 2.0), (1.0, 2.0)])
  steps[1].length = 1e-17
  expect_usable_references(chain_of(steps))
}

test "the stand-ins of a chain that's far from the origin aren't lost in rounding" {
  points = [vec3(0.0, 1e17, 1e17), vec3(each(1.0, 0.0), 1e17, 1e17)]
  expect_usable_references(Chain.from_points(points, [(0, 1)]))
}

test "ethane's references make a Z-matrix, after a round trip or a twist too" {
  var chain = ethane(0)
  expect rows(chain) == "- 0** 01* 012 012 102 102 102"
  expect rows(Chain.from_shape(chain.shape())) == rows(ethane(0))
  chain.apply_ignoring_clashes(:twist((0, 1), 1.0))
  expect rows(chain) == rows(ethane(0))
}

test "so do those of ethane that's rooted at a hydrogen" {
  expect rows(ethane(2)) == "2** 02* - 021 021 102 102 102"
}

test "the first step's node is a reference only while it's where the angles are measured from" {
  var chain = letter_u(1)
  expect rows(chain) == "1** - 10* 210"
  chain.apply_ignoring_clashes(:set_bend(0, pi / 2.0))
  expect are_near(chain.points[..1], [vec3(-1.0, 0.0, 0.0)])
  expect rows(chain) == "1** - 1** 21*"
}

test "the second step's node stops being a reference when its twist is set alone" {
  var chain = ethane(0)
  chain.apply_ignoring_clashes(:set_twist_alone(2, 1.0))
  expect rows(chain) == "- 0** 01* 01* 01* 10* 10* 10*"
  expect_usable_references(chain)
}

test "the first two steps' nodes are found past a straight run from the root" {
  points = [
    vec3(0.0, 0.0, 0.0),
    vec3(1.0, 0.0, 0.0),
    vec3(0.0, 1.0, 0.0),
    vec3(2.0, 0.0, 0.0),
    vec3(0.0, 2.0, 0.0),
    vec3(2.0, 0.0, 1.0),
    vec3(0.0, 2.0, 1.0),
  ]
  chain = Chain.from_points(points, [(0, 1), (0, 2), (1, 3), (2, 4), (3, 5), (4, 6)])
  expect rows(chain) == "- 0** 01* 102 201 312 421"
}

test "a twist may still be from the first step's node when the bend before it isn't" {
  var chain = letter_u(1)
  chain.apply_ignoring_clashes(:set_bend(0, 3.0))
  expect rows(chain) == "1** - 1** 210"
}

test "a root in a straight run has stand-ins for the twists beyond it" {
  points = [
    vec3(0.0, 0.0, 0.0),
    vec3(-1.0, 0.0, 0.0),
    vec3(0.0, 1.0, 0.0),
    vec3(1.0, 0.0, 0.0),
    vec3(1.0, 0.0, 1.0),
  ]
  expect rows(Chain.from_points(points, [(0, 1), (0, 2), (0, 3), (3, 4)])) == "- 0** 01* 012 30*"
}

test "the first two steps are those that `shape` lists, however they were given" {
  Shape { steps, origin, heading, side, .. } = ethane(0).shape()
  reordered = steps[..1] + steps[4..] + steps[1..4]
  expect rows(Chain.from_shape(Shape { steps: reordered, origin, heading, side }))
    == rows(ethane(0))
}
