// Names the three points that each node is measured from, as the rows of a Z-matrix do.

part of chains

// Where the nodes of a shape's first two steps are in the skeleton's order, which starts at the
// root.
const first_step = 1
const second_step = 2

// `node` is none for a stand-in, which is a point that's made up where no node would serve.
pub data Reference { node: Int?, point: Point }

// A node's length is its distance from `length_from`. Its bend is the turn at that point, coming
// from `bend_from`. Its twist is the dihedral angle of `twist_from`, `bend_from`, `length_from` and
// the node itself.
pub data References { length_from: Reference, bend_from: Reference, twist_from: Reference }

// Returns the references of each node, or none for the root. They're the node's three nearest
// ancestors, except that `twist_from` goes back past a straight run to the last point off its line.
// Next to the root, where ancestors run out, the nodes of the shape's first two steps take over.
//
// A node is only named if the step's angle really is measured from it. Otherwise there's a
// stand-in. The first two steps always need some, since too few nodes come before them. Others may
// be needed:
// - after an edit, or for a shape with its own heading
// - after a link that has no length, or a straight one that has been twisted
// - where the three points are too nearly in line to measure a twist from
// - where they're so far from the origin that rounding has moved them
pub fn Chain.references(self) -> List<References?> {
  claim never panics
  claim result.size == @points.size and every node, chosen in result {
    if @link_to(node) is some((parent, _)) {
      chosen is some(three) and @are_references_after(three, parent) and @come_before(three, node)
    } else {
      chosen is none
    }
  }

  // Stand-ins are as far off as the longest link. A node's own link may be so short that they'd be
  // lost in the rounding of its coordinates.
  longest = @joints.max_by(joint => joint.length) else panic("a chain has a root")
  least_reach = if longest.length > 0.0 { longest.length } else { 1.0 }
  var references = List<References?>.filled(@points.size, none)

  // What `last_off_line` gave for each node so far.
  var off_line = List<Int?>.filled(@points.size, none)
  for at, node in @skeleton.order {
    invariant every candidate in off_line { @is_among_first(at, candidate) }
    invariant every n, chosen in references {
      if @link_to(n) is some((parent, _)) and @skeleton.ranks[n] < at {
        chosen is some(three) and @are_references_after(three, parent) and @come_before(three, n)
      } else {
        chosen is none
      }
    }

    parent = @skeleton.parents[node] else continue
    chosen = @reused_from_sibling(at, parent, references) else {
      (behind, beside) = @candidates(at, parent, off_line[parent])
      @references_from(parent, behind, beside, least_reach)
    }

    off_line[node] = @last_off_line(node, chosen, off_line[parent])
    references[node] = chosen
  }

  references
}

// Returns the references of the step just before this place in order, if it's from the same node.
// After the first two steps, those are the same, so this only saves time. It makes a hub with many
// spokes over ten times as quick.
fn Chain.reused_from_sibling(self, at: Int, parent: Int, references: [References?]) -> References? {
  proved require first_step <= at < @points.size and references.size == @points.size

  previous_at = at - 1
  if previous_at <= second_step { return none }
  previous = @skeleton.order[previous_at]
  if @skeleton.parents[previous] == parent { references[previous] } else { none }
}

// Returns the last node that's off the line of the link to `node`, which the next steps' twists are
// from. A straight link hands on its parent's, or if there's none, the one that its own twist is
// from. For a step from the root, `candidates` uses the first two steps' nodes instead.
fn Chain.last_off_line(self, node: Int, own: References, parents_off_line: Int?) -> Int? {
  proved require 0 <= node < @points.size

  if @skeleton.parents[node] == @root() { return none }
  if @joints[node].is_bent() { return own.bend_from.node }
  parents_off_line else own.twist_from.node
}

// Returns the nodes that a step's bend and twist should be from, given its node's place in order.
// Measured points start in a frame that lies along the first step and faces the second, so those
// steps' nodes take over where ancestors run out.
fn Chain.candidates(self, at: Int, parent: Int, off_line: Int?) -> (Int?, Int?) {
  proved require first_step <= at < @points.size and 0 <= parent < @points.size

  if at == first_step { return (none, none) }
  (first, second) = (@skeleton.order[first_step], @skeleton.order[second_step])
  behind = @skeleton.parents[parent] else first
  if at == second_step { return (behind, none) }
  if parent == @root() or parent == first { return (behind, second) }
  (behind, if behind == @root() { first } else { off_line })
}

// Names `behind` for the bend and `beside` for the twist, each only if it serves.
fn Chain.references_from(
  self,
  parent: Int,
  behind: Int?,
  beside: Int?,
  least_reach: F64,
) -> References {
  proved require 0 <= parent < @points.size
    and @is_node_or_none(behind)
    and @is_node_or_none(beside)
  claim @are_references_after(result, parent)
  claim result.bend_from.node is none or result.bend_from.node == behind
  claim result.twist_from.node is none or result.twist_from.node == beside

  (frame, corner) = (@frames[parent], @points[parent])

  // Even the longest link may leave a stand-in few digits, far from the origin or below 1e-308.
  reach = max(least_reach, max(1e-8 * corner.max_abs_component(), 1e-300))
  bend_from = if behind is some(node) and frame.has_behind(@points[node] - corner) {
    @reference_to(node)
  } else {
    Reference { node: none, point: corner - frame.heading * reach }
  }

  twist_from = if beside is some(node)
      and [corner, bend_from.point].all(on_line => frame.has_beside(@points[node] - on_line)) {
    @reference_to(node)
  } else {
    Reference { node: none, point: bend_from.point + frame.side * reach }
  }

  References { length_from: @reference_to(parent), bend_from, twist_from }
}

fn Chain.reference_to(self, node: Int) -> Reference {
  proved require 0 <= node < @points.size

  Reference { node, point: @points[node] }
}

// The claims are written in terms of these definitions, which are never compiled.

// Whether lengths are measured from `parent`, and each reference that names a node has its point.
pub spec fn Chain.are_references_after(self, three: References, parent: Int) -> Bool {
  three.length_from.node == parent
    and @is_real(three.length_from)
    and @is_real(three.bend_from)
    and @is_real(three.twist_from)
}

// Whether references name only the root, and nodes whose steps `shape` lists before a node's own.
pub spec fn Chain.come_before(self, three: References, node: Int) -> Bool {
  require 0 <= node < @points.size

  count = @skeleton.ranks[node]
  @is_among_first(count, three.length_from.node)
    and @is_among_first(count, three.bend_from.node)
    and @is_among_first(count, three.twist_from.node)
}

spec fn Chain.is_among_first(self, count: Int, node: Int?) -> Bool {
  if node is some(number) {
    0 <= number < @points.size and @skeleton.ranks[number] < count
  } else {
    true
  }
}

spec fn Chain.is_real(self, reference: Reference) -> Bool {
  if reference.node is some(node) {
    0 <= node < @points.size and identical(reference.point, @points[node])
  } else {
    true
  }
}

spec fn Chain.is_node_or_none(self, node: Int?) -> Bool {
  if node is some(number) { 0 <= number < @points.size } else { true }
}
