// Converts branching chains in space between coordinates and lengths, bends and twists, so that
// changing one twist swings everything beyond it.
//
// Nodes are numbered from 0, and angles are in radians.

pub module

must only panic explicitly
must terminate

part src/clashes
part src/edit_rules
part src/edits
part src/proofs/moves
part src/proofs/steps
part src/references
part src/shape_rules
part src/tables

import math { pi }
import vectors { vec3 }
import extra/space { Bounds }
import extra/space/bvh
import ./src/corners { are_runs, corners_of, has_none_partway, has_none_spare }
import ./src/frame { Frame, Joint, wrapped }
import ./src/place { Place, does_fit, is_in_range, next_place, within_range }
import ./src/problem
import ./src/segment { Segment }
import ./src/skeleton {
  Skeleton, are_distant, are_links, distance_is_mutual, is_link, is_network, is_network_of_parents,
  is_way, joins, only_way_has_no_way_round, way_stays_by_branch,
}
import ./src/turn { Swung, Turn, are_in_line }

pub type Point = vectors.Vec3<F64>
pub type Link = skeleton.Link
pub type Problem = problem.Problem

// A link, described by how it leaves the previous link, which is the one that leads to `from`.
pub data Step {
  from: Int,
  to: Int,
  length: F64,
  // How far it turns from the previous link's direction: 0 runs straight on, and pi doubles back.
  bend: F64 = 0.0,
  // Which way it turns, as a right-handed angle about the previous link. At 0 it bends the same way
  // as the previous link did, as in a U, and at pi the other way, as in a Z. A straight link's
  // twist is carried on to the next bend.
  twist: F64 = 0.0,
}

// A whole chain, by its lengths, bends and twists.
pub data Shape {
  // One step to each node but the root, in any order.
  steps: List<Step>,
  // The links that close rings. Their lengths and angles follow from the steps.
  closures: List<Link> = [],
  root: Int = 0,
  // Where the root is.
  origin: Point = vec3(0.0, 0.0, 0.0),
  // No link leads to the root, so these stand in for one. A step from the root runs along `heading`
  // if it's straight, and bends toward `side` if its twist is 0.
  heading: Point = vec3(1.0, 0.0, 0.0),
  side: Point = vec3(0.0, 1.0, 0.0),
}

// A chain in both of its forms. Each list has an item for each node, and a node's joint and frame
// are those of the link that leads to it.
pub type Chain {
  skeleton: Skeleton,
  joints: List<Joint>,
  frames: List<Frame>,
  pub readonly points: List<Point>,
}
  claim @joints.size == @frames.size == @points.size == @skeleton.parents.size

// The root's joint, which only fills its place in the list.
const no_joint = Joint { length: 0.0, bend: 0.0, twist: 0.0 }

// Measures connected points. The links may come in any order and either way round, and may close
// rings. Edits hold the root's side still.
pub fn Chain.from_points(points: [Point], links: [Link], root: Int = 0) -> Chain fails Problem {
  claim never panics except [Frame.fitting]
  claim succeeds
    == (is_network(points.size, root, links) and every point in points { is_in_range(point) })
  claim if succeeds {
    identical(result.points[..], points) and result.root() == root
  }

  claim if succeeds {
    every a: Int, b: Int { joins(result.links(), a, b) == joins(links, a, b) }
  }

  skeleton = Skeleton.new(points.size, root, links)
  for node, point in points {
    if not is_in_range(point) { fail Problem.out_of_range(node) }
  }

  offsets = skeleton.order.filter_map(node => points[node] - points[try skeleton.parents[node]])
  start = Frame.fitting(offsets, is_fork: skeleton.neighbors[root].size > 1)
  var joints = List.filled(points.size, no_joint), frames = List.filled(points.size, start)
  for node in skeleton.order {
    parent = skeleton.parents[node] else continue
    joints[node] = frames[parent].measure(points[node] - points[parent])

    // The frame comes from the angles and not from the points, just as it will on the way back. So
    // each link makes up for any error in the direction of the one before.
    frames[node] = frames[parent].after(joints[node])
  }

  Chain { skeleton, joints, frames, points }
}

// Works out where each node of a shape is.
pub fn Chain.from_shape(shape: Shape) -> Chain fails Problem {
  claim never panics
  claim if succeeds { shape.is_valid() and result.keeps(shape) }
  claim if succeeds {
    any places: List<Place> { shape.leads_to(places) and result.is_at(places) }
  }

  claim if shape.is_valid() {
    every places: List<Place> {
      if shape.leads_to(places) {
        succeeds == all_fit(places, shape.root) and if succeeds { result.is_at(places) }
      }
    }
  }

  skeleton = Skeleton.new(shape.steps.size + 1, shape.root, shape.step_links(), shape.closures)
  proof steps_lead_from_parents(shape, skeleton)
  joints = shape.joints(skeleton.parents)
  frame = Frame.of(shape.heading, shape.side) else fail Problem.bad_directions
  if not is_in_range(shape.origin) { fail Problem.out_of_range(shape.root) }

  start = Place { frame, point: shape.origin }
  Chain.laid_out(skeleton, joints, start)
}

fn Shape.step_links(self) -> List<Link> { @steps.map(step => (step.from, step.to)) }

// Checks each step, and lists them by the nodes that they lead to.
fn Shape.joints(self, parents: [Int?]) -> List<Joint> {
  proved require every step in @steps { 0 <= step.to < parents.size }
  claim succeeds == every step in @steps { parents[step.to] == step.from and step.is_valid() }
  claim if succeeds { result.size == parents.size }
  claim if succeeds and @steps.all_distinct(step => step.to) {
    every step in @steps { identical(result[step.to], step.joint()) }
  }

  var joints = List.filled(parents.size, no_joint)
  for step in @steps {
    if parents[step.to] != step.from { fail Problem.toward_root(step.to) }
    joints[step.to] = Joint {
      length: checked_length(step.to, step.length),
      bend: checked_bend(step.to, step.bend),
      twist: checked_twist(step.to, step.twist),
    }
  }

  joints
}

// Places every node from its parent, starting with the root.
fn Chain.laid_out(take skeleton: Skeleton, take joints: List<Joint>, start: Place) -> Chain {
  proved require joints.size == skeleton.parents.size
  claim if succeeds {
    identical(result.skeleton, old skeleton)
      and identical(result.joints, old joints)
      and identical(result.points[result.root()], start.point)
  }

  claim if succeeds {
    any places: List<Place> { is_layout(places, old skeleton, old joints, start) }
  }

  claim every places: List<Place> {
    if is_layout(places, old skeleton, old joints, start) {
      succeeds == all_fit(places, (old skeleton).root) and if succeeds { result.is_at(places) }
    }
  }

  size = joints.size
  var frames = List.filled(size, start.frame), points = List.filled(size, start.point)
  var leeways = List.filled(size, start.leeway)
  spec var reached = skeleton.ranks.map(_ => start)
  for at, node in skeleton.order {
    invariant frames.size == points.size == leeways.size == reached.size == size
    invariant every n, place in reached {
      identical(place, Place { frame: frames[n], point: points[n], leeway: leeways[n] })
    }

    // The nodes so far are where their joints put them.
    invariant is_layout_up_to(at, reached, skeleton, joints, start)

    parent = skeleton.parents[node] else continue
    from = Place { frame: frames[parent], point: points[parent], leeway: leeways[parent] }
    prove every places: List<Place> {
      if is_layout(places, skeleton, joints, start) {
        identical(places[node], next_place(from, joints[node]))
      }
    } by {
      layouts_agree(at, reached, places, skeleton, joints, start, parent)
    }

    place = checked_place(node, from, joints[node])
    frames[node] = place.frame
    points[node] = place.point
    leeways[node] = place.leeway
    spec reached = reached.with_item_at(node, place)
  }

  proof is_only_layout(reached, skeleton, joints, start)
  for node in 0..size {
    if node != skeleton.root { points[node] = within_range(points[node]) }
  }

  Chain { skeleton, joints, frames, points }
}

// Returns the chain by its lengths, bends and twists. Each step comes after the one that it leaves.
pub fn Chain.shape(self) -> Shape {
  claim never panics
  claim result.is_tree() and are_links(result.closures, @points.size) and @is_described_by(result)
  claim every at, step in result.steps {
    step.from == @root() or result.steps[..at].any(earlier => earlier.to == step.from)
  }

  // The claim that references name only earlier nodes goes by these ranks.
  claim every at, step in result.steps { @skeleton.ranks[step.to] == at + 1 }

  root = @root()
  shape = Shape {
    steps: @skeleton.order[1..].filter_map(node => @step(node)),
    closures: @skeleton.closures(),
    root,
    origin: @points[root],
    heading: @frames[root].heading,
    side: @frames[root].side,
  }

  proof steps_in_order_make_a_tree(self, shape)
  shape
}

// Returns the step that leads to a node, or none for the root or a number that isn't a node.
pub fn Chain.step(self, node: Int) -> Step? {
  claim never panics
  claim (result is not none) == (0 <= node < @points.size and node != @root())
  claim if result is some(step) {
    Joint { length, bend, twist } = @joints[node]
    @link_to(node) is some((from, to)) and identical(step, Step { from, to, length, bend, twist })
  }

  parent = try @skeleton.parents.get(node)
  Joint { length, bend, twist } = @joints[node]
  Step { from: try parent, to: node, length, bend, twist }
}

pub fn Chain.root(self) -> Int { @skeleton.root }

// Returns each link once, including those that close rings.
pub fn Chain.links(self) -> [Link] { @skeleton.links }

// Returns the nodes of a smallest ring that a link is in, or none if it isn't in one. They run from
// one end of the link the long way round to the other.
pub fn Chain.ring_through(self, link: Link) -> List<Int>? fails Problem {
  claim never panics
  claim fails == not joins(@links(), link.0, link.1)
  claim if succeeds {
    if result is some(ring) { @is_smallest_ring(ring, link) } else { not @is_in_ring(link) }
  }

  (near, far) = @skeleton.outward(link)
  found = @skeleton.ring_through(near, far)
  prove if found is none { not @is_in_ring(link) } by {
    only_way_has_no_way_round(@skeleton, near, far)
  }

  found
}

fn checked_length(node: Int, length: F64) -> F64 {
  if not (length.is_finite() and length >= 0.0) { fail Problem.bad_length(node) }
  length
}

// A bend outside this range is most likely in degrees.
fn checked_bend(node: Int, bend: F64) -> F64 {
  if not 0.0 <= bend <= pi { fail Problem.bad_bend(node) }
  bend
}

fn checked_twist(node: Int, twist: F64) -> F64 {
  if not twist.is_finite() { fail Problem.bad_twist(node) }
  wrapped(twist)
}

// Places a node, given the place of its parent.
fn checked_place(node: Int, parent: Place, joint: Joint) -> Place {
  claim succeeds == does_fit(next_place(parent, joint))
  claim if succeeds { identical(result, next_place(parent, joint)) }

  place = parent.after(joint)
  if not place.fits() { fail Problem.out_of_range(node) }
  place
}

// The claims are written in terms of these definitions, which are never compiled.

// Whether some nodes lead from one end of a link to the other, by other links.
pub spec fn Chain.is_ring(self, nodes: [Int], link: Link) -> Bool {
  is_way(nodes, link.0, link.1, @skeleton.links, link)
    or is_way(nodes, link.1, link.0, @skeleton.links, link)
}

// Whether they also name each node only once, and no ring through that link has fewer.
pub spec fn Chain.is_smallest_ring(self, nodes: [Int], link: Link) -> Bool {
  @is_ring(nodes, link)
    and nodes.size >= 3
    and nodes.all_distinct(node => node)
    and every other: List<Int> {
      if @is_ring(other, link) { nodes.size <= other.size }
    }
}

pub spec fn Chain.is_in_ring(self, link: Link) -> Bool {
  any nodes: List<Int> { @is_ring(nodes, link) }
}

// Whether a node can be reached from the root without using a link.
pub spec fn Chain.is_on_roots_side(self, node: Int, link: Link) -> Bool {
  any way: List<Int> { is_way(way, @skeleton.root, node, @skeleton.links, link) }
}
