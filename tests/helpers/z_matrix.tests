// Checks a chain's references, by placing each node from them as a reader of a Z-matrix would.

import chains { Chain, Point, References, Step }
import ./geometry { length_of }

// Dividing first keeps the squares within a float's range at any scale.
fn direction(from: Point, to: Point) -> Point {
  size = (to - from).max_abs_component()
  (to - from).map(x => x / size).normalize() else panic("two references coincide")
}

// The textbook way to place a point from three others.
fn placed_from(references: References, step: Step) -> Point {
  (a, b, c) =
    (references.twist_from.point, references.bend_from.point, references.length_from.point)
  axis = direction(b, c)
  normal = direction(a, b).cross(axis).normalize() else panic("the references are in line")
  outward = normal.cross(axis) * step.twist.cos() + normal * step.twist.sin()
  c + (axis * step.bend.cos() + outward * step.bend.sin()) * step.length
}

pub fn expect_usable_references(chain: Chain) {
  references = chain.references()
  expect references.size == chain.points.size and references[chain.root()] is none
  var earlier = Set.of([chain.root()])
  for step in chain.shape().steps {
    chosen = references[step.to] else panic("only the root has no references")
    point = chain.points[step.to]
    rounding = 8.0 * F64.epsilon() * length_of(point) + 1e-323
    expect length_of(placed_from(chosen, step) - point) <= 1e-5 * step.length + rounding
    for reference in [chosen.length_from, chosen.bend_from, chosen.twist_from] {
      if reference.node is some(node) {
        expect earlier.has(node) and reference.point == chain.points[node]
      }
    }

    _ = earlier.add(step.to)
  }
}
