# Notes

## Open questions about the spec
- **At a root in a straight run, should the far side's twists name B?** A and B are the nodes of the
  first two steps. If another of the root's links is in line with A, the twists of the steps that
  leave it may really be measured from B. Their rule names only A, so they get a stand-in.

## Rules that must always hold
1. My points come back from a round trip within tolerance, even through straight runs.
2. An edit leaves every point on the root's side exactly where it was.
3. Everything beyond an edit moves as one piece, by the amount that I asked for.
4. No edit pulls a ring apart. It's refused, and I'm shown a real ring through that link.
5. A refused edit changes nothing.
6. Within tolerance, I'm told of every distant pair of links that an edit brings too close, and
   never of a pair that is clear.
7. No twist edit moves a branch of the root other than the one that it's made in.
8. A node's references name only the root and nodes whose steps come before its own, and I can place
   it from them with its step's numbers.

## Other rules
- A step's twist is about the link before it, as a chemist's dihedral angle is. Setting it twists
  that link, and every branch from the same node swings along.
- "Within tolerance" is 1e-8 of a point's distance from the root, measured along the chain.
- The parts that can clash are whole links. The caller gives the gap, and how many links apart
  counts as distant.
- An edit reports a pair that was already too close if it's made between the two, so that an edit
  that leaves a clash in place doesn't look like a cure.
- Bending or stretching a ring's link is refused, just as twisting it is.
- A twist inside a straight run stays on the straight step, and changes no later step's twist.
- What's beyond an edit is placed afresh, so it's rigid only within tolerance. Even a twist of 0 may
  shift a measured point by 1e-9 of its distance along the chain. A pair there that was clear by
  less than that can come to clash, and `apply` won't report it.
- A search for clashes may be slow in the cases that README.md lists.
- A link that's given twice, either way round, counts once. A link from a node to itself is refused,
  and so is a node that isn't connected to the root.
- Where points form a ring, each node's step comes from a neighbor on a shortest way to the root.
  A shape keeps the steps that it was given, even if a closure offers a shorter way.
- A measured link that doubles back gets a twist of pi, and one that's straight or has no length
  gets 0. Each of those hands the last bend's direction on unchanged.
- A link with no length is twisted about the direction that its step would have, which is that of
  the link before unless the step was given a bend.
- A bend outside 0 to pi is refused. Any finite twist is accepted, and kept as one from -pi to pi.
- A link that's straightened keeps its twist, so bending it again restores the chain.
- A twist that would be from the first or second step's node is still from it past a straight run.
- Links that share a node never clash. Nor do links that are exactly the gap apart, unless rounding
  has moved them by more than 1e-8 of the gap, as it can millions of gaps from the origin.
- A point that a shape or an edit would put out of range by no more than the tolerance is put on the
  range's edge. A point or an origin that's given has to be in range.
- An edit that's refused with a ring or with `:no_link_before` gets that even if its number is bad
  too, but a bad clearance comes first.
