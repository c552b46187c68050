// Checks that an edit is refused, and changes nothing.

import chains { Chain, Clearance, Edit, Problem }

// No search for clashes is made, so any valid one would do.
const usual_clearance = Clearance { gap: 0.83, links_between: 2 }

// Tries an edit by both calls, or by `apply` alone if it's the clearance that's at fault.
pub fn expect_refusal(
  before: Chain,
  change: Edit,
  problem: Problem,
  clearance: Clearance = usual_clearance,
) {
  var chain = copy before
  expect_refusal_in_place(edit chain, change, problem, clearance)
}

// The same, for a test that goes on to edit the chain that refused.
pub fn expect_refusal_in_place(
  edit chain: Chain,
  change: Edit,
  problem: Problem,
  clearance: Clearance,
) {
  before = copy chain
  expect chain.apply(change, clearance) fails problem
  if problem is not :bad_clearance { expect chain.apply_ignoring_clashes(change) fails problem }
  expect chain.points == before.points and chain.shape() == before.shape()
}
