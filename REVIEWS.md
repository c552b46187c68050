# Reviews

## 2027-01-09, at 3efc5bd
**No bug was found.**

### What was tried
All of it went through the public calls, and was checked against geometry that was written apart
from the package.

- About 13,000 drawn chains and shapes, with any root, rings, straight runs, doubled-back links and
  links with no length, at scales from 1e-181 to 1e200. They took about 90,000 mixed edits of all
  six kinds. After each came a check of its refusal, what moved and by how much, the round trip,
  the references, and the clashes by exact fractions.
- About 120,000 wires that were built from known tables, turned in space and sampled, with and
  without rounding and repeated points.
- Nearly parallel links that cross, angles up to 1.7e308, an infinite gap, one node or none, bad
  shapes, and edits at the edge of the range.
- Times, at 200,000 nodes, of searches at other scales and with other values of `links_between`,
  and of the tables of wires that are only just straight. The slowest of thousands of drawn wires
  were run again at 400,000 nodes, and took under a second.
- README.md's two examples, in a new project that added the package.

### For the owner to decide
None of these breaks a rule, but each could hurt a user.

1. **A wire with room to spare may be refused as `:too_short`.** Take (0,0,0), (46,0.08,0),
   (48,-0.08,0), (50,0,0), (50,50,0), with a tolerance of 0.1 and a radius of 5. The corners 0, 3
   and 4 meet every rule, and give one right angle between two straights of 45. The program makes
   every node a corner, and refuses the run from node 2 to node 3. You accepted that a table doesn't
   try other corners, but README.md only warns of that for a wire that's "near its limit", and this
   one isn't. Of drawn wires with straights of 10 or more and a node every 0.1, none was refused
   with noise of up to 0.49 of the tolerance, 68 of 235 were at 0.7, and 250 of 255 at 0.9. Is it
   enough to tell users to give a tolerance of at least twice their noise?
2. **A shallow bend may be put well past its real place, with no warning.** Take an exact wire with
   a node every 1, which runs for 100, bends by 1 degree, runs for 100 more and then turns a right
   angle. With a tolerance of 0.1, the table has that bend at node 106 and not 100, as 0.94 degrees.
   The ticket allows it, but README.md says "a little past".
3. **Asking `ring_through` about every link takes quadratic time,** even where there's no ring. A
   row of 20,000 nodes took 3 s. That's the plain way to find which links can be twisted, and
   README.md gives only the time of one call.

The other gaps that README.md and NOTES.md name were as they describe:

- A twist set alone is refused in a ring that closes on the line of the swing, which is the open
  question in NOTES.md.
- After a twist inside a straight run, the next bend's twist isn't the dihedral that the points
  show.
- A twist of 0 made a clash of a pair that was clear by 5e-7, a distance of 1,000 along the chain,
  and `apply` didn't report it.
- A search at a hub with 20,000 spokes took 9 s.

### What's called proved
In a scratch copy, `wrapped` was made to halve a large angle, and `from_points` to store the root's
directions at every node. All 178 claims were still proved. So README.md now says that wrapping a
twist, and the directions that an edit of measured points starts from, are only tested.

## 2027-01-09, a second review, at 32baa81
**No bug was found.** Item 4 below does break a ticket's time limit, but only on a wire that was
tuned to do so.

### What was tried
It went through the public calls, and looked where the first review didn't.

- Calls that feed each other: 2,200 wires were measured, had a rotation set at their table's
  corners, and were measured again. 1,500 branching chains were turned into others by setting each
  length, bend and lone twist in a shuffled order.
- 1,500 molecules with rings, at three decimals and far from the origin. Their twists were those of
  the atoms that their references named. Mirroring and renumbering them, and giving each link twice,
  changed only the twists' signs.
- 100,000 edits in a row, of each kind but `:set_length`. The moved part, which had rings, kept its
  distances to 6e-11.
- 150,000 tables of scribbles on a grid, and of wires that bend by about 1e-9 radians. The chain
  from each accepted table had its corners, even with runs that have no length.
- Exact wires that mix shallow and sharp bends, wires with sampled arcs, and a closed frame.
- Times of searches on rods along an axis, far outliers, spirals, nets and uneven combs, and a
  search that kept changing a coil or a zigzag to make its table slower.
- The demo, and `stet release` in a scratch copy, which passed.

### For the owner to decide
1. **An exact wire with room to spare may be refused as `:too_short`.** Take (0,0,0), (100,0,0),
   (106,0.09,0), (110,0.15,0), (110,0.15,50), with a tolerance of 0.1 and a radius of 5. Node 2 is
   on the line from node 1 to node 3, and without it the table has a middle straight of 4.96. With
   it, the run from node 2 to node 3 is refused, though tolerances of 0.01 and 0.2 both pass. Of
   drawn exact wires with a node every 0.5, that befell 43 of 500 that had a bend of 0.5 to 3
   degrees, and none of 1,000 whose bends were all larger. You accepted that a table doesn't try
   other corners. But there's no noise here, so the advice in the first review's item 1 wouldn't be
   enough. Should a corner be moved to the real bend? That would bear on the next item too.
2. **Setting one rotation can change the rest of the table.** Take the Z (0,20,0), (0,0,0),
   (20,0,0), (20,-20,0), with a node every 0.1, a tolerance of 0.5 and a radius of 5. Its right
   angles are given as 87.1 and 88.5 degrees, at nodes 205 and 405. Set the rotation of 0, 205, 405
   and 600 to 0, and measure again. The second corner is now node 410, the angles are 88.6 and 87.1,
   and the length to cut has gone from 55.09 to 54.61. The real wire needs 55.71. On drawn wires,
   the new table's rotation was up to 4.9 degrees from the one that was set, or 1.3 with a tolerance
   of 0.1. Each call keeps its rules, but README.md suggests this way of working with no warning.
3. **A closed frame gets the table of the short way round.** Take (0,0,0), (50,0,0), (100,0,0),
   (100,60,0), (0,60,0), (0,20,0), linked in a row and from node 5 back to node 0, with a tolerance
   of 0.01 and a radius of 5. The table from 0 to 5 has no bends, and 20 to cut. Without the last
   link it has three, and 293.56. That follows from NOTES.md, but no start and end give the whole
   frame. Should README.md say to leave the closing link out?
4. **A tuned zigzag's table takes a minute and a half or more.** For i from 0 to 999,999, put node i
   at (i, r cos(i / 1e5), r sin(i / 1e5)), where r is (-1)^i × 0.5 × (1 + 4.99e-11 × |i - 500,000|).
   With a tolerance of 1 and a radius of 0, it took 95 s and 119 s in two runs. The ticket asks for
   a few seconds, and README.md reports about one, even for zigzags that are "only just straight".
   It isn't counted as a bug, since no measured wire would be like it: with a tolerance of 0.999 or
   1.001, or rounded to nine decimals, it took under half a second. It matters if strangers can
   supply the wires.
5. **Two slow searches aren't in README.md's list.** Both need extreme proportions. A comb of
   500,000 teeth, 1 apart and along an axis, took 11 s when their lengths varied from 1,000 to 1e6,
   and 0.9 s when all were 1e6. A flat spiral of 300,000 nodes took 14 s when its radius grew from 1
   to 1e100, and was stopped after 40 s when it grew to 1e260.
