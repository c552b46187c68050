# Reviews

## 2027-01-09, at 3efc5bd
**No bug was found.**

### What was tried
All of it went through the public calls, and was checked against geometry that was written apart
from the package.

- About 13,000 drawn chains and shapes, with any root, rings, straight runs, doubled-back links and
  links with no length, at scales from 1e-181 to 1e200. They took about 90,000 mixed edits of all
  six kinds. After each came a check of its refusal, what moved and by how much, the round trip,
  the references, and the clashes by exact fractions.
- About 120,000 wires that were built from known tables, turned in space and sampled, with and
  without rounding and repeated points.
- Nearly parallel links that cross, angles up to 1.7e308, an infinite gap, one node or none, bad
  shapes, and edits at the edge of the range.
- Times, at 200,000 nodes, of searches at other scales and with other values of `links_between`,
  and of the tables of wires that are only just straight. The slowest of thousands of drawn wires
  were run again at 400,000 nodes, and took under a second.
- README.md's two examples, in a new project that added the package.

### For the owner to decide
None of these breaks a rule, but each could hurt a user.

1. **A wire with room to spare may be refused as `:too_short`.** Take (0,0,0), (46,0.08,0),
   (48,-0.08,0), (50,0,0), (50,50,0), with a tolerance of 0.1 and a radius of 5. The corners 0, 3
   and 4 meet every rule, and give one right angle between two straights of 45. The program makes
   every node a corner, and refuses the run from node 2 to node 3. You accepted that a table doesn't
   try other corners, but README.md only warns of that for a wire that's "near its limit", and this
   one isn't. Of drawn wires with straights of 10 or more and a node every 0.1, none was refused
   with noise of up to 0.49 of the tolerance, 68 of 235 were at 0.7, and 250 of 255 at 0.9. Is it
   enough to tell users to give a tolerance of at least twice their noise?
2. **A shallow bend may be put well past its real place, with no warning.** Take an exact wire with
   a node every 1, which runs for 100, bends by 1 degree, runs for 100 more and then turns a right
   angle. With a tolerance of 0.1, the table has that bend at node 106 and not 100, as 0.94 degrees.
   The ticket allows it, but README.md says "a little past".
3. **Asking `ring_through` about every link takes quadratic time,** even where there's no ring. A
   row of 20,000 nodes took 3 s. That's the plain way to find which links can be twisted, and
   README.md gives only the time of one call.

The other gaps that README.md and NOTES.md name were as they describe:

- A twist set alone is refused in a ring that closes on the line of the swing, which is the open
  question in NOTES.md.
- After a twist inside a straight run, the next bend's twist isn't the dihedral that the points
  show.
- A twist of 0 made a clash of a pair that was clear by 5e-7, a distance of 1,000 along the chain,
  and `apply` didn't report it.
- A search at a hub with 20,000 spokes took 9 s.

### What's called proved
In a scratch copy, `wrapped` was made to halve a large angle, and `from_points` to store the root's
directions at every node. All 178 claims were still proved. So README.md now says that wrapping a
twist, and the directions that an edit of measured points starts from, are only tested.
