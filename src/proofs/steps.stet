// Shows that a shape's steps make a tree just when each leads from a node's parent to that node,
// and that they then lead to just one place for each node.

part of chains

spec fn is_layout(places: [Place], skeleton: Skeleton, joints: [Joint], start: Place) -> Bool {
  places.size == joints.size == skeleton.parents.size
    and identical(places[skeleton.root], start)
    and every node, above in skeleton.parents {
      if above is some(parent) {
        identical(places[node], next_place(places[parent], joints[node]))
      }
    }
}

// Whether the first `count` nodes in order are in their places, and those fit.
spec fn is_layout_up_to(
  count: Int,
  places: [Place],
  skeleton: Skeleton,
  joints: [Joint],
  start: Place,
) -> Bool {
  places.size == joints.size == skeleton.parents.size
    and identical(places[skeleton.root], start)
    and every node, above in skeleton.parents {
      if above is some(parent) and skeleton.ranks[node] < count {
        identical(places[node], next_place(places[parent], joints[node])) and does_fit(places[node])
      }
    }
}

proof fn layouts_agree(
  count: Int,
  part: [Place],
  whole: [Place],
  skeleton: Skeleton,
  joints: [Joint],
  start: Place,
  node: Int,
) {
  require is_layout_up_to(count, part, skeleton, joints, start),
    is_layout(whole, skeleton, joints, start)
  require 0 <= node < part.size, skeleton.ranks[node] < count
  decreases skeleton.ranks[node]
  claim identical(part[node], whole[node])

  if skeleton.parents[node] is some(parent) {
    layouts_agree(count, part, whole, skeleton, joints, start, parent)
  }
}

proof fn is_only_layout(reached: [Place], skeleton: Skeleton, joints: [Joint], start: Place) {
  require is_layout_up_to(joints.size, reached, skeleton, joints, start)
  claim any places: List<Place> { is_layout(places, skeleton, joints, start) }
  claim every places: List<Place> {
    if is_layout(places, skeleton, joints, start) {
      every node, place in places { identical(place, reached[node]) }
    }
  }

  prove every places: List<Place>, node: Int {
    if is_layout(places, skeleton, joints, start) and 0 <= node < places.size {
      identical(places[node], reached[node])
    }
  } by {
    layouts_agree(joints.size, reached, places, skeleton, joints, start, node)
  }
}

spec fn Shape.has_step(self, from: Int, to: Int) -> Bool {
  any step in @steps { step.from == from and step.to == to }
}

// Whether a skeleton's parents come from a shape's steps alone.
spec fn Shape.makes(self, tree: Skeleton) -> Bool {
  is_network(@steps.size + 1, @root, @steps.map(step => (step.from, step.to)))
    and tree.root == @root
    and tree.parents.size == @steps.size + 1
    and (every step in @steps { is_link((step.from, step.to), tree.parents.size) })
    and every node, above in tree.parents {
      if above is some(parent) { @has_step(parent, node) or @has_step(node, parent) }
    }
}

proof fn steps_lead_from_parents(shape: Shape, tree: Skeleton) {
  require shape.makes(tree)
  claim shape.is_tree() == every step in shape.steps { tree.parents[step.to] == step.from }
  claim if shape.is_tree() {
    every node, above in tree.parents {
      if above is some(parent) { shape.has_step(parent, node) }
    }
  }

  if shape.is_tree() {
    prove every node, above in tree.parents {
      if above is some(parent) { shape.has_step(parent, node) }
    } by {
      parent_has_step(shape, tree, node)
    }
  } else if every step in shape.steps { tree.parents[step.to] == step.from } {
    // There's a step to each node but the root, and there are no more steps than that.
    ends = shape.steps.map(step => step.to)
    prove every node in tree.order[1..] { ends.has(node) }
    pigeonhole(tree.order[1..], node => node, ends)
  }
}

// If a node's step led up to its parent, two steps would lead there, or one to the root.
proof fn parent_has_step(shape: Shape, tree: Skeleton, node: Int) {
  require shape.makes(tree), shape.is_tree(), 0 <= node < tree.parents.size
  decreases tree.ranks[node]
  claim if tree.parents[node] is some(parent) { shape.has_step(parent, node) }

  if tree.parents[node] is some(parent) { parent_has_step(shape, tree, parent) }
}

proof fn steps_in_order_make_a_tree(chain: Chain, shape: Shape) {
  require shape.root == chain.root(), shape.steps.size == chain.points.size - 1
  require every at, step in shape.steps {
    step.to == chain.skeleton.order[at + 1] and chain.skeleton.parents[step.to] == step.from
  }

  claim shape.is_tree()
  claim every a: Int, b: Int {
    shape.steps.map(step => (step.from, step.to)).has((a, b)) == (chain.link_to(b) == (a, b))
  }

  claim every at, step in shape.steps {
    step.from == shape.root or shape.steps[..at].any(earlier => earlier.to == step.from)
  }

  (skeleton, links) = (chain.skeleton, shape.steps.map(step => (step.from, step.to)))

  prove every at, step in shape.steps {
    step.from == shape.root
      or (1 <= skeleton.ranks[step.from] <= at
        and shape.steps[skeleton.ranks[step.from] - 1].to == step.from)
  }

  is_network_of_parents(skeleton, links)
}
