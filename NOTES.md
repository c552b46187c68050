# Notes

## Open questions about the spec
- **Which link is a twist about?** "Its twist about that link" is read as the previous link, which
  makes it a chemist's dihedral angle. Setting a link's twist therefore twists the link before it,
  and every branch from the same node swings along.
- **What is "within tolerance"?** It's taken as 1e-8 of a point's distance from the root, measured
  along the chain.
- **What are "distant parts" and "too close"?** The parts are whole links, since two wires can cross
  far from their ends. The caller gives the gap, and how many links apart counts as distant.
- **Does "now come too close" include a pair that already was?** It does if the edit was made
  between the two. Otherwise a second edit that left a clash in place would look like a cure.
- **May a ring's link be bent or stretched?** The spec only refuses twists. The other two edits
  would pull the ring apart as well, so they're refused in the same way.

## Rules that must always hold
1. My points come back from a round trip within tolerance, even through straight runs.
2. An edit leaves every point on the root's side exactly where it was.
3. Everything beyond an edit moves as one piece, by the amount that I asked for.
4. No edit pulls a ring apart. It's refused, and I'm shown a real ring through that link.
5. A refused edit changes nothing.
6. I'm told of every distant pair of links that an edit brings too close, and never of a pair that
   is clear.
