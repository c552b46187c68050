import chains { Chain, Link, Point }
import math { pi }
import vectors { vec3 }
import ./helpers/geometry { are_near }
import ./helpers/rows { in_a_row }
import ./helpers/samples { Sample, sample, square }

// Expects each point back within 1e-8 of its distance from the root along the chain.
fn expect_round_trip(given: Sample) {
  chain = given.chain()
  expect chain.points == given.points

  shape = chain.shape()
  rebuilt = Chain.from_shape(shape)
  expect rebuilt.links().size == given.links.size
  expect rebuilt.links().all(((a, b)) => given.links.has((a, b)) or given.links.has((b, a)))
  expect rebuilt.points[given.root] == given.points[given.root]
  expect rebuilt.points.all(point => point.max_abs_component() <= 1e300)

  // These distances add up the axes, since squares wouldn't fit a float at the extreme scales.
  var along = List.filled(given.points.size, 0.0)
  for step in shape.steps {
    along[step.to] = along[step.from] + step.length
    miss = (rebuilt.points[step.to] - given.points[step.to]).abs()
    expect miss.x + miss.y + miss.z <= 1e-8 * along[step.to]
  }
}

fn row_of(points: [Point]) -> Sample { Sample { points, links: in_a_row(points.size), root: 0 } }

test "a round trip restores the points" (seed: u32) { expect_round_trip(sample(seed)) }

test "a round trip works at any scale, and far from the origin" (seed: u32) {
  given = sample(seed)
  (scale, shift) = each((1e-290, 0.0), (1e290, 0.0), (1.0, 1e7), (1.0, -1e15))
  points = given.points.map(point => point * scale + vec3(shift, shift, 0.0))
  expect_round_trip(Sample { ..given, points })
}

test "a curve that's too gentle to count as bent isn't flattened" {
  expect_round_trip(row_of(List.filled_by(2_000, i => vec3(F64(i), 2e-10 * F64(i * i), 0.0))))
}

test "a chain with no bend, or no length, makes the round trip" {
  direction =
    each(vec3(1.0, 0.0, 0.0), vec3(0.0, -1.0, 0.0), vec3(0.1, 0.2, 0.3), vec3(0.0, 0.0, 0.0))
  expect_round_trip(row_of(List.filled_by(each(1, 2, 9), i => direction * F64(i))))
}

test "a twist is measured across a straight run, from the bend before it" {
  points = [
    vec3(0.0, 1.0, 0.0),
    vec3(0.0, 0.0, 0.0),
    vec3(1.0, 0.0, 0.0),
    vec3(3.0, 0.0, 0.0),
    vec3(3.0, 0.0, 1.0),
  ]
  steps = row_of(points).chain().shape().steps
  expect steps[2].length == 2.0 and steps[2].bend == 0.0 and steps[2].twist == 0.0
  expect steps[3].bend.is_near(pi / 2.0, 1e-15) and steps[3].twist.is_near(pi / 2.0, 1e-15)
}

test "the angles don't depend on how the chain lies in space" {
  points = [
    vec3(0.0, 0.0, 0.0),
    vec3(1.0, 2.0, 3.0),
    vec3(2.0, 4.0, 6.0),
    vec3(2.0, 5.0, 1.0),
    vec3(7.0, 1.0, 1.0),
  ]
  turned = points.map(p => vec3(p.y + 4.0, p.z, p.x - 1.0))
  expect are_near(measurements(turned), measurements(points))
}

fn measurements(points: [Point]) -> List<Point> {
  row_of(points).chain().shape().steps.map(step => vec3(step.length, step.bend, step.twist))
}

test "a point that isn't a usable number is refused" {
  points = [vec3(0.0, 0.0, 0.0), vec3(0.0, 0.0, each(F64.nan(), F64.infinity(), -1e301))]
  expect Chain.from_points(points, [(0, 1)]) fails :out_of_range(1)
}

// Returns the message that the corners of a square are refused with, if they're given these links.
fn message_for(links: [Link]) -> Text? {
  _ = Chain.from_points(square().points, links) catch problem { return "{problem}" }
  none
}

expect message_for([(0, 1), (2, 3)]) == "node 2 isn't connected to the root"
expect message_for(in_a_row(4) + [(2, 2)]) == "node 2 is linked to itself"
expect Chain.from_points([], []) fails :no_such_node(0)

const edge = 1e300

test "a link to the corner of the range makes the round trip" {
  expect_round_trip(row_of([vec3(0.0, 0.0, 0.0), vec3(edge, edge, edge)]))
}

test "a round trip works with points on the edge of the range" (seed: u32) {
  given = sample(seed)
  points = given.points.map(point => (point * edge).map(x => x.clamp(-edge, edge)))
  expect_round_trip(Sample { ..given, points })
}

// These links count as doubling back, so the rebuilt chain doesn't sink as the real one does. It's
// then too high by far more than one link's tolerance, when the last link rises to the edge.
test "an error that has built up along the chain doesn't put a point out of range" {
  var points: List<Point> = [vec3(0.0, 0.0, 0.0)]
  for i in 0..100 {
    points.push(vec3(if i % 2 == 0 { edge } else { 0.0 }, F64(i) * -9e290, 0.0))
  }

  points.push(vec3(0.0, edge, 0.0))
  expect_round_trip(row_of(points))
}

test "a round trip works with the smallest numbers that there are" (seed: u32) {
  given = sample(seed)
  scale = each(5e-324, 1e-320, 1e-316, 1e-315, 1e-308)
  expect_round_trip(Sample { ..given, points: given.points.map(point => point * scale) })
}
