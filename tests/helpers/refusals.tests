// Checks that an edit is refused, and changes nothing.

import chains { Chain, Clearance, Edit, Problem }

pub fn expect_refusal(before: Chain, change: Edit, problem: Problem) {
  var chain = copy before
  expect chain.apply(change, Clearance { gap: 0.83, links_between: 2 }) fails problem
  expect chain.apply_ignoring_clashes(change) fails problem
  expect chain.points == before.points and chain.shape() == before.shape()
}
