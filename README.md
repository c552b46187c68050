# chains
Converts branching chains in space between coordinates and lengths, bends and twists, so that
changing one twist swings everything beyond it. It suits bent wire, molecular sketches and
branching models.

Add it to your project with `stet add PATH/TO/THIS/FOLDER geometry/chains`. It uses `extra/space`.

```stet
import geometry/chains { Chain, Clearance }
import math { pi }
import vectors { vec3 }

fn main() {
  // A wire that's bent into a Z, with a hook at its end.
  points = [
    vec3(0.0, 0.0, 0.0),
    vec3(4.0, 0.0, 0.0),
    vec3(4.0, 2.0, 0.0),
    vec3(6.0, 2.0, 0.0),
    vec3(6.0, -1.0, 0.0),
  ]
  var wire = Chain.from_points(points, [(0, 1), (1, 2), (2, 3), (3, 4)])
  for step in wire.shape().steps {
    Console.print("to {step.to}: length {step.length}, bend {step.bend.to_degrees().round()}")
  }

  // Half a turn of the second link swings the hook through the first.
  for clash in wire.apply(:twist((1, 2), pi), Clearance { gap: 0.2, links_between: 1 }) {
    Console.print("{clash.first} hits {clash.second}")  // (0, 1) hits (3, 4)
  }

  Console.print("the end is at x = {wire.points[4].x.round()}")  // 2
}
```

demo/main.stet builds a wire from its angles, and twists a molecule that has a ring.

## Lengths, bends and twists
Nodes are numbered from 0, a link is a pair of nodes, and angles are in radians. One node is the
root. A `Step` leads to each other node, and describes its link as seen from the link before:

- `length` may be 0.
- `bend` is from 0, which runs straight on, to pi, which doubles back. A bond angle is pi minus this.
- `twist` is the dihedral angle about the link before, from -pi to pi. It's right-handed, with 0 for
  a U and pi for a Z.

A straight link has no twist to measure, so the direction of the last bend is carried through it,
and the next bend is measured from that. If you give a straight link a twist, it adds to the next
bend's. A link counts as straight within 1e-9 radians.

A `Shape` has the steps, the links that close rings, and where the chain starts: an `origin`, and a
`heading` and `side` that stand in for a link before the root. `from_points` takes those from the
first link and the first bend.

| Call | What it does |
|-|-|
| `Chain.from_points(points, links, root = 0)` | Measures connected points. |
| `Chain.from_shape(shape)` | Places points from lengths, bends and twists. |
| `points`, `links()`, `root()` | The chain as coordinates. |
| `shape()`, `step(node)` | The chain as steps. |
| `references()` | The three points that each node is measured from, as in a Z-matrix. |
| `ring_through(link)` | A smallest ring that a link is in, or none. |
| `clashes(clearance)` | Every pair of distant links that's too close, closest first. |
| `apply(edit, clearance)` | Makes an edit, and returns the clashes across it. |
| `apply_ignoring_clashes(edit)` | Just makes the edit, which is quicker. |

## Edits
Each edit is made at one link, its hinge. The root's side stays still, and the rest moves as one
piece.

| Edit | Its hinge | What it does |
|-|-|-|
| `:twist(link, angle)` | That link | Swings what's beyond it by the angle. |
| `:set_twist(node, angle)` | The link before the node's step | Swings what's beyond it until the step has that twist. A step from the root has no link before it, so the whole chain turns about its heading. |
| `:set_bend(node, angle)` | The node's step | Sets its bend. |
| `:set_length(node, length)` | The node's step | Sets its length. |

If the hinge is in a ring, the edit fails with `:in_ring(nodes)`, which lists the ring in order.
Every failure is a `Problem`. Coordinates have to stay within 1e300 of 0.

Two links clash if they come nearer than the clearance's `gap` anywhere along their lengths, and
have at least `links_between` links between them. `apply` returns each clash whose links aren't both
on the same side of the hinge, even one that was there before. A clash doesn't stop the edit.

On a chain of a million nodes, each call took under half a second. A search for clashes slows down
if many links crowd one place, as the spokes of a large hub do, since it then tries each pair.

## What's proved
These hold for every chain and every call that returns:
- An edit leaves the root, and every point that can be reached from it without using the hinge,
  exactly unchanged.
- An edit whose hinge is in a ring never succeeds. A list in `:in_ring` leads from one end of the
  hinge to the other by other links, and `ring_through` finds such a list just when there is one.
- A refused edit changes nothing.
- An edit keeps the links, and changes no step's length or bend but the one that it sets.
- `from_points` keeps exactly the points, links and root that it was given.

## What's only tested
- A round trip restores each point to within 1e-8 of its distance from the root along the chain,
  through straight runs too. With a million links of about 1, the worst miss was 2.5e-6.
- A valid edit is accepted, and what's beyond it moves as one piece by the right amount.
- A listed ring is a smallest one.
- Each node can be placed from its references.
- The clashes are those that trying every pair finds, and an edit reports every new one.
- `from_shape` keeps the steps and closures that it was given, and bad input is refused.

Indexes are checked at run time where they aren't proved, and nothing proves that a call ends.
