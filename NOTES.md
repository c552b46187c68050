# Notes

## Rules that must always hold
"Within tolerance" is 1e-8 of a point's distance from the root, measured along the chain. Setting a
rotation is an edit, and keeps every rule of one.

1. My points come back from a round trip within tolerance, even through straight runs, and after I
   set a rotation.
2. An edit leaves every point on the root's side exactly where it was. No twist edit moves a branch
   of the root other than the one that it's made in, and a twist that's set alone moves no node
   outside its step's branch.
3. Everything beyond an edit moves as one piece, by the amount that I asked for. A step whose twist
   is set alone gets that twist, and no other step's length, bend or twist changes.
4. I'm shown a smallest ring through a link just when there is one. An edit at that link is refused
   with such a ring, so no edit pulls a ring apart.
5. A refused edit changes nothing.
6. Within tolerance, I'm told of every distant pair of links that an edit brings too close, and
   never of a pair that is clear.
7. A node's references name only the root and nodes whose steps come before its own, and I can place
   it from them with its step's numbers.
8. Every node of my wire is within my table's tolerance of its run. No corner is spare, or partway
   along an exact straight that counts as a run.
9. A chain from my wire's table has its corners, within tolerance plus whatever was added to make
   straights 0.

## Other rules
Points and shapes:
- A link that's given twice, either way round, counts once.
- A measured link that doubles back gets a twist of pi, and one that's straight or has no length
  gets 0. Each of those hands the last bend's direction on unchanged.
- A point that a shape or an edit would put out of range by no more than the tolerance is put on the
  range's edge. A point or an origin that's given has to be in range.

Edits, rings and clashes:
- What's beyond an edit is placed afresh, so it's rigid only within tolerance. Even a twist of 0 may
  shift a measured point by 1e-9 of its distance along the chain. A pair there that was clear by
  less than that can come to clash, and `apply` won't report it.
- A link with no length is twisted about the direction that its step would have, which is that of
  the link before unless the step was given a bend.
- A link that's straightened keeps its twist, so bending it again restores the chain.
- When a rotation is set, two nodes at the same point are in line with any third.
- An edit that's refused with a ring or with `:no_link_before` gets that even if its number is bad
  too, but a bad clearance comes first.
- Of several smallest rings, I'm shown the one that leaves each node by the link that was given
  first, going back from the last node of its list.
- Links that share a node never clash. Nor do links that are exactly the gap apart, unless rounding
  has moved them by more than 1e-8 of the gap, as it can millions of gaps from the origin.

References:
- A twist that would be from the first or second step's node is still from it past a straight run.
- If another of the root's links is in line with the first step, the twists of the steps that leave
  it get a stand-in, even where they're really measured from the second step's node.

Tables:
- A wire that's straight from end to end has no bends, whatever other corners would do.
- An exact straight goes as far as its links do. A link with no length doesn't end it, so where a
  bend's point is repeated, the corner is the last of those nodes.
- Nothing falls back along a run whose two corners are at the same point. Such a run keeps the
  direction of the one before, or of the one after if it's the first.
- A corner whose runs are in line, within 1e-9 radians, has an angle and a rotation of 0. The next
  rotation is measured from the bend before it.
- A measured bend that's over 179 degrees by no more than 1e-12 radians is given as 179 degrees, so
  that rounding doesn't refuse the chain of a table that was accepted.
- A chain from a table ignores the rows' nodes. Its refusals number the corners as the chain would,
  and name a straight by the corner that it leads to.
- A typed rotation at a bend of 0 adds to the next bend's.
