# Notes

## Open questions about the spec
- **Which link is a twist about?** "Its twist about that link" is read as the previous link, which
  makes it a chemist's dihedral angle. Setting a link's twist therefore twists the link before it,
  and every branch from the same node swings along.
- **What is "within tolerance"?** It's taken as 1e-8 of a point's distance from the root, measured
  along the chain.
- **What are "distant parts" and "too close"?** The parts are whole links, since two wires can cross
  far from their ends. The caller gives the gap, and how many links apart counts as distant.
- **Does "now come too close" include a pair that already was?** It does if the edit was made
  between the two. Otherwise a second edit that left a clash in place would look like a cure.
- **May a ring's link be bent or stretched?** The spec only refuses twists. The other two edits
  would pull the ring apart as well, so they're refused in the same way.
- **Should a twist inside a straight run show at the next bend?** It's kept on the straight step, so
  the next bend's twist is then no longer the dihedral that the points show, and setting that to 0
  doesn't make a U. Handing it on would fix that, but would change steps that weren't edited.
- **Is it enough that what's beyond an edit is rigid within tolerance?** Those points are placed
  afresh, so even a twist of 0 may shift a measured one by 1e-9 of its distance along the chain. A
  pair among them that was clear by less than that can come to clash, and `apply` won't report it.
- **Do the slow searches that README.md lists matter?** They're left as they are. Hubs and long
  slanting links would need something other than a box around each link.

## Rules that must always hold
1. My points come back from a round trip within tolerance, even through straight runs.
2. An edit leaves every point on the root's side exactly where it was.
3. Everything beyond an edit moves as one piece, by the amount that I asked for.
4. No edit pulls a ring apart. It's refused, and I'm shown a real ring through that link.
5. A refused edit changes nothing.
6. Within tolerance, I'm told of every distant pair of links that an edit brings too close, and
   never of a pair that is clear.
7. No twist edit moves a branch of the root other than the one that it's made in.
8. A node's references name only the root and nodes whose steps come before its own, and I can place
   it from them with its step's numbers.

## Other rules
- A link that's given twice, either way round, counts once. A link from a node to itself is refused,
  and so is a node that isn't connected to the root.
- Where points form a ring, each node's step comes from a neighbor on a shortest way to the root.
  A shape keeps the steps that it was given, even if a closure offers a shorter way.
- A measured link that doubles back gets a twist of pi, and one that's straight or has no length
  gets 0. Each of those hands the last bend's direction on unchanged.
- A link with no length is twisted about the direction that its step would have, which is that of
  the link before unless the step was given a bend.
- A bend outside 0 to pi is refused. Any finite twist is accepted, and kept as one from -pi to pi.
- A link that's straightened keeps its twist, so bending it again restores the chain.
- A twist that would be from the first or second step's node is still from it past a straight run.
- Links that share a node never clash. Nor do links that are exactly the gap apart, unless rounding
  has moved them by more than 1e-8 of the gap, as it can millions of gaps from the origin.
- A point that a shape or an edit would put out of range by no more than the tolerance is put on the
  range's edge. A point or an origin that's given has to be in range.
- An edit that's refused with a ring or with `:no_link_before` gets that even if its number is bad
  too, but a bad clearance comes first.
