// Samples and plain geometry for the tests. Nothing here uses the package's own arithmetic.

import chains { Chain, Point, Shape, Step }

pub fn are_near(actual: [Point], expected: [Point], tolerance: F64 = 1e-12) -> Bool {
  actual.size == expected.size
    and List
      .filled_by(actual.size, i => (actual[i] - expected[i]).length())
      .all(gap => gap <= tolerance)
}

// The steps of an unbranched chain with links of length 1, from each link's bend and twist.
pub fn wire(turns: [(F64, F64)]) -> List<Step> {
  List.filled_by(turns.size, i => Step {
    from: i,
    to: i + 1,
    length: 1.0,
    bend: turns[i].0,
    twist: turns[i].1,
  })
}

pub fn chain_of(steps: [Step]) -> Chain { Chain.from_shape(Shape { steps }) }
