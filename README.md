# chains
This Stet package lets you edit a branching chain in space by its angles. You give it connected
points, and it measures each link's length, bend and twist. Change one twist, and everything beyond
it swings round. The package tells you which parts now come too close, and refuses an edit that
would pull a closed ring apart. It also works the other way, from the angles to the points.

It suits bent wire, molecular sketches and branching models. For wire, it can also make the table of
bends that a bending machine takes.

## Measuring a chain and twisting it
A chain's points are its *nodes*, which are numbered from 0, and a *link* joins two of them. One
node is the *root*, which edits never move. Going out from the root, a *step* leads along a link to
each other node. It gives that link's *length*, its *bend* away from the link before, and its
*twist* about the link before. Angles are in radians. The steps together make the chain's *shape*.
Two links *clash* if they're far apart along the chain, but too close in space.

Run `stet add PATH/TO/THIS/FOLDER geometry/chains` in your project, or in a new one that
`stet new DIR tool empty` has made. The first time, that may take a minute or so, while Stet proves
that the package's indexes are safe. The package uses Stet's `extra/space`. Then put this in
src/main.stet, and run it with `stet run`:

```stet
import geometry/chains { Chain, Clearance }
import math { pi }
import vectors { vec3 }

fn main() {
  // Measure a wire that's bent into a Z, with a hook at its end. Its root is node 0.
  points = [
    vec3(0.0, 0.0, 0.0),
    vec3(4.0, 0.0, 0.0),
    vec3(4.0, 2.0, 0.0),
    vec3(6.0, 2.0, 0.0),
    vec3(6.0, -1.0, 0.0),
  ]
  var wire = Chain.from_points(points, [(0, 1), (1, 2), (2, 3), (3, 4)])
  for step in wire.shape().steps {
    (bend, twist) = (step.bend.to_degrees().round(), step.twist.to_degrees().round())
    Console.print("to {step.to}: length {step.length}, bend {bend}, twist {twist}")
  }

  // The shape is enough to get the points back. This is called a round trip.
  rebuilt = Chain.from_shape(wire.shape())
  Console.print("the end is at x = {rebuilt.points[4].x.round()}")

  // Half a turn of the second link swings the hook through the first. Ask about any two links that
  // come within 0.2 of each other, and have at least one link between them.
  for clash in wire.apply(:twist((1, 2), pi), Clearance { gap: 0.2, links_between: 1 }) {
    Console.print("{clash.first} hits {clash.second}")
  }

  Console.print("now the end is at x = {wire.points[4].x.round()}")
}
```

It prints this:

```text
to 1: length 4, bend 0, twist 0
to 2: length 2, bend 90, twist 0
to 3: length 2, bend 90, twist 180
to 4: length 3, bend 90, twist 0
the end is at x = 6
(0, 1) hits (3, 4)
now the end is at x = 2
```

These are the main calls. One that's refused fails with a `Problem`, which prints as a message.

| Call | What it does |
|-|-|
| `Chain.from_points(points, links, root = 0)` | Measures connected points. |
| `Chain.from_shape(shape)` | Places points from lengths, bends and twists. |
| `points`, `links()`, `root()` | Give the chain as coordinates. |
| `shape()`, `step(node)` | Give the chain as steps. |
| `apply(edit, clearance)` | Makes an [edit](#edits), and returns the clashes across it. |
| `apply_ignoring_clashes(edit)` | Just makes the edit, which is quicker. |
| `clashes(clearance)` | Lists every [clash](#clashes), closest first. |
| `ring_through(link)` | Gives a smallest closed ring that a link is in, or none. |
| `bend_table(start, end, tolerance, radius)` | Gives a wire's [table of bends](#tables-of-bends). |
| `Chain.from_table(table)` | Makes a chain from such a table. |
| `references()` | Gives the [three points](#references) that each node is measured from. |

## What you can rely on
Stet's prover has checked these for every input:

- An edit leaves every point on the root's side exactly where it was.
- An edit at a link of a closed ring is refused. A smallest such ring is listed, unless the edit
  was already refused for a bad `Clearance`.
- A refused edit changes nothing.
- Each clash that's reported is between distant links whose computed distance is too small.

The geometry is only tested. That includes that a round trip restores the points, that an edit
swings the rest as one piece by the right angle, and that computed distances are the true ones.
[What's proved](#whats-proved) and [What's only tested](#whats-only-tested) have the full lists, and
[Speed](#speed) has the cases that are slow.

## Running the demo and the tests
Run these in this folder.

| Command | What it does |
|-|-|
| `stet run demo/main.stet` | Runs the demo, which builds a wire from its angles and twists a molecule that has a ring. |
| `stet test` | Runs the tests, which are in tests/ and beside the code. |
| `stet test --scripts` | Also runs the timing scripts in test/, which try chains of up to a million nodes. That takes about a minute. |
| `stet build test/large.stet && tmp/large` | Builds one timing script with optimization, and shows its times. The others run the same way. |
| `stet prove` | Checks the proofs. |

A change has to pass `stet prove --thorough`, and then `stet test --thorough --scripts`.

## Lengths, bends and twists
A `Step` leads `from` one node `to` another, and describes its link as seen from the link before:

- `length` may be 0.
- `bend` is from 0, which runs straight on, to pi, which doubles back. A chemist's bond angle is pi
  minus this.
- `twist` is the *dihedral angle* about the link before: the angle between the plane of this bend
  and the plane of the one before. It's from -pi to pi and right-handed, with 0 for a U and pi for a
  Z.

One node is *beyond* another if steps lead out to it from there, and the other is then its
*ancestor*. The ancestor that its own step leaves is its *parent*. A step's *branch* is the node
that it leads to and all that's beyond that node.

A *ring* is a closed loop of links. Steps never form one, so a ring has a link that isn't a step,
which is called a *closure*. A closure doesn't make one node beyond another. Where points form a
ring, `from_points` gives each node a step on a shortest way from the root. A shape keeps the steps
that it was given, even if a closure offers a shorter way.

A `Shape` has the `steps`, the `closures`, the `root`, and the `origin` where the root is. No link
leads to the root, so two directions stand in for one. A step from the root runs along `heading` if
it's straight, and bends toward `side` if its twist is 0. `from_points` takes those from the first
link and the first bend. If the root has several links, the heading arrives along the first of them,
so the others get their real angles from it. That link's own step then has a bend of pi.

A coordinate is *in range* if it's within 1e300 of 0, and every coordinate has to be.

### Straight links
A straight link has no twist to measure, so the direction of the last bend is carried through it,
and the next bend is measured from that. If you give a straight link a twist, it adds to the next
bend's. A link counts as straight within 1e-9 radians.

A twist that's made partway along a row of straight links stays on the straight step. The next
bend's twist is then not the dihedral that the points show, and setting it to 0 won't make a U. The
points show the sum of that twist and those of the straight steps before it. Rounded coordinates
have the same trouble, since their links never measure as straight. For both, use a table of bends
and the edit `:set_rotation`, which are described below.

## Edits
Each edit is made at one link, its *hinge*. The root's side stays still, and the rest moves as one
piece. If the hinge is in a ring, the edit fails with `:in_ring(nodes)`, which lists the ring in
order.

| Edit | Its hinge | What it does |
|-|-|-|
| `:twist(link, angle)` | That link | Swings what's beyond it by the angle. |
| `:set_twist(node, angle)` | The link before the node's step | Swings what's beyond it until the step has that twist. |
| `:set_twist_alone(node, angle)` | The node's step | Swings just that step and what's beyond it, about the line of the link before, until it has that twist. |
| `:set_bend(node, angle)` | The node's step | Sets its bend. |
| `:set_length(node, length)` | The node's step | Sets its length. |
| `:set_rotation((a, b, c, d), angle)` | The step to `c` | Swings what's beyond `c` about the line from `b` to `c`, until the four points have that dihedral angle. |

A step from the root has no link before it. If it's the root's only link, `:set_twist` turns the
whole chain about its heading. If the root has others, counting any that close rings, it fails with
`:no_link_before(node)`, so twist one of the root's links instead.

`:set_twist_alone` moves one prong of a fork, or one side group of a molecule. The other steps from
the same node stay still, and no other step's length, bend or twist changes. The link before may be
in a ring, but the step's own link may not, even where the ring would survive. A step from the root
swings about the shape's heading, however many links the root has. A straight step's branch spins
about the step's own line.

The four nodes of `:set_rotation` must each be beyond the one before, as four bends along a wire
are. Its line needn't be the hinge's, so it may change the bends and twists of the steps from `c`,
and the twists of the steps that leave those. It refuses a missing node or `:out_of_order` first,
then a ring, then an angle that isn't finite, as `:bad_twist(c)`, and then three in a row that are
`:in_line`, within 1e-9 radians.

## Clashes
A `Clearance` says what counts as a clash. Two links clash if they come nearer than its `gap`
anywhere along their lengths, and have at least `links_between` links between them. They have to be
nearer by more than 1e-8 of the gap, so that rounding doesn't make a clash of two that just touch.

`apply` returns each clash whose links aren't both on the same side of the hinge, even one that was
there before. So an edit that leaves a clash in place doesn't look like a cure. A clash doesn't stop
the edit.

## Tables of bends
A bending machine feeds a straight length of wire, rotates the wire, and bends it round a tool of
some *radius*. A table of bends has a row for each bend, with its feed, rotation and angle.

`bend_table` measures the *wire* that steps lead along, from a start node out to an end node. Other
branches and closures are ignored. You give it the radius, and a *tolerance*, which is how far a
node may stray from a line and still count as on it. `Chain.from_table` goes the other way.

```stet
import geometry/chains { Bend, BendTable, Chain }
import math { pi }

fn main() {
  typed = BendTable {
    radius: 10.0,
    bends: [
      Bend { straight: 20.0, rotation: 0.0, angle: pi / 3.0 },
      Bend { straight: 30.0, rotation: pi, angle: pi / 2.0 },
    ],
    last_straight: 15.0,
  }

  // Turn the Z into a U, and measure it for a tighter radius.
  var wire = Chain.from_table(typed)
  wire.apply_ignoring_clashes(:set_rotation((0, 1, 2, 3), 0.0))
  measured = wire.bend_table(0, 3, tolerance: 0.01, radius: 5.0)
  for bend in measured.bends {
    feed = bend.straight.to_fixed(1)
    (rotation, angle) = (bend.rotation.to_degrees(), bend.angle.to_degrees())
    Console.print("feed {feed}, rotate {rotation.round()}, bend {angle.round()}")
  }

  Console.print("cut {measured.cut_length().to_fixed(1)}")
}
```

It prints this:

```text
feed 22.9, rotate 0, bend 60
feed 37.9, rotate 0, bend 90
cut 93.9
```

### Corners and rows
A wire's *corners* are the nodes, including both ends, that cut it into straight *runs*. A run is
straight if each of its nodes is within the tolerance of the segment between its corners, and none
falls back along that segment by more than the tolerance from an earlier one. No corner is *spare*:
without it, the joined run wouldn't be straight. Where several choices would do, the same wire
always gets the same one.

Each inner corner has a row, a `Bend`, whose numbers all come from the corners' points:

- `node` is the corner.
- `straight` is the length of the run before it, less `radius * tan(angle / 2)` for the bend at each
  end of that run. One that's negative by no more than the tolerance is given as 0.
- `rotation` is the dihedral angle about that run, signed as a twist is. The first bend's is 0.
- `angle` is how far the wire turns there.

The `BendTable` also has the `last_straight`, the `radius`, an `origin`, `heading` and `side` like a
shape's, and `cut_length()`, which is all the straights and arcs.

### Choosing a tolerance
A wire's *noise* is the farthest that a node may be from its true place. For coordinates with three
decimals, that's under 0.001.

**Choose a tolerance of about ten times the noise, and never less than twice.** For three decimals,
use 0.01. Don't go far higher than you need to, since a bend that stays within the tolerance may be
left out.

| The tolerance | What to expect |
|-|-|
| Under twice the noise | A straight may not count as a run, since its ends are off too. It then gets false corners, which are often too close together for the radius. |
| From twice | Each straight is a run, but a corner may be past its bend, by about `tolerance / sin(angle)`. That's far for a shallow bend, and may leave the next straight too short. |
| From ten times | Corners are at the real bends, as nearly as the noise shows them, if every straight is over 500 times as long as the noise. |
| From 130 times | Corners are at the real bends in the same way, even with shorter straights. |

So find the shortest distance from one bend to the next, or to an end of the wire. If it's more than
500 times the noise, use a tolerance of 10 times the noise. If it isn't, use 130 times. For example:

| Your points are good to | The shortest straight is | Use a tolerance of |
|-|-|-|
| 0.001 mm | Over 0.5 mm | 0.01 mm |
| 0.001 mm | 0.5 mm or less | 0.13 mm |
| 0.01 mm | Over 5 mm | 0.1 mm |
| 0.01 mm | 5 mm or less | 1.3 mm |

If that tolerance would hide a bend that you need, measure the wire more finely.

Going under twice the noise does real harm. We tried 1,000 random wires with bends of 10 to 120
degrees, straights of 20 or more, a node every 0.1, a tolerance of 0.1 and a radius of 5. None was
refused with noise of 0.049, and 987 were with 0.07.

### Where the corners fall
An *exact straight* is a row of links that each run straight on from the one before, within 1e-9
radians. No corner is partway along one, so an exact wire's corners are at its real bends. The only
exception is a tolerance so fine that the whole straight isn't a run. Rounding that's far below the
tolerance doesn't move a corner either, unless the bend is so slight that the next node is still in
line but for rounding.

**A sampled arc gives several small bends,** and not one large one. To get one, give the wire a
single node where the two straights' lines meet.

**A closed frame's table goes the short way round,** since `from_points` gives each node a step on a
shortest way from the root. To get the whole frame, leave out the link that closes it. If you need
that link, add it afterward as a closure of the chain's shape.

### Refusals
`bend_table` makes its refusals in this order:

| Problem | When |
|-|-|
| `:no_such_node(node)` | The start or the end is missing. |
| `:out_of_order(start, end)` | The end isn't beyond the start. |
| `:bad_tolerance` | It isn't finite and above 0. |
| `:bad_radius` | It isn't finite and at least 0. |
| `:too_sharp(corner)` | The first bend that's over 179 degrees. |
| `:too_short(corner, corner)` | The first straight that's negative by more than the tolerance. |

**A table doesn't try other corners before it refuses.** So any wire whose nodes leave a choice of
corners may be `:too_sharp` or `:too_short`, even though another choice would pass. **A noisy wire
can be refused however much room it has.** (0,0,0), (46,0.08,0), (48,-0.08,0), (50,0,0), (50,50,0)
is refused with a tolerance of 0.1 and a radius of 5, though one right angle at node 3 would do.

`Chain.from_table` makes a chain with a node for each corner, numbered from its root, 0. A typed
table starts and faces as a shape does by default, and its first rotation is measured from the side.
It's refused with `:bad_radius`, `:bad_length` for a straight, `:bad_angle` outside 0 to 179
degrees, `:bad_twist` for a rotation that isn't finite, `:bad_directions` or `:out_of_range`.

## References
A node's *references* are the three points that its length, bend and twist are measured from, as in
the rows of a chemist's Z-matrix. They're its three nearest ancestors, except that the twist goes
back past any straight links to the last point off their line. Ancestors run out next to the root.
There, call the nodes of the first two steps that `shape()` lists A and B:

- The root's other steps have their bend from A. The steps that leave those other branches' first
  nodes have their twist from A.
- The steps from the root or from A, other than those to A and B, have their twist from B.

A node is only named if the angle really is measured from it. Otherwise the reference is a
*stand-in*, which is a made-up point whose `node` is none. As in any Z-matrix, A's bend and twist
and B's twist have no node to come from. There may be more stand-ins after an edit, for a shape with
its own heading, and for links that are nearly in line or have no length.

## Speed
On a chain of a million nodes, each call took about a second or less, except as follows.

A table took up to 2 s for a zigzag that's tuned so that its runs are only just straight. The
slowest wire that a long search could find took 3 s, and was a rod that ends in such a zigzag. No
limit on the time is proved.

Asking `ring_through` about every link of 200,000 nodes took about a second or less, with no rings
or with many small ones, even if they all share a *hub*, which is a node with many links. In two
cases, the time grows as the square of the size:

- A ring is large, since each of its links lists all of it. One of 4,000 nodes took 1 s.
- Many rings pass through the same two hubs. With 20,000 nodes that are each linked to both, it took
  about 40 s.

A search for clashes puts a *box* round each link, with its edges along the axes. It tries each pair
of links whose boxes are within the gap, and is slower in these cases:

- Many links crowd one place. A hub with 40,000 spokes took 30 s.
- Long links lie side by side, aslant the axes. A zigzag of 100,000 links, whose runs are 1,000 long
  and 1 apart, took 3 s that way, and 0.1 s along an axis.
- The gap spans many links. A million, with a gap of 110 links, took 7 s.
- Many links come close to a far-off part, and `links_between` is large, since the search walks up
  to that far along the chain from each. A hairpin of 100,000 links took over 10 s with 10,000.
- Long links of very different lengths lie side by side. A comb of 500,000 teeth, 1 apart along an
  axis, took 12 s with teeth from 1,000 to 1e6 long, and 1 s when all were 1e6.
- The links' sizes span many powers of ten. A flat spiral of 300,000 nodes, whose radius grows from
  1 to 1e100, took 20 s.

## What's proved
The statements below hold for every chain and every call that returns. The proofs are about which
nodes and links are chosen, and about how steps are followed from the root. The geometry that they
rest on is only tested:

- The arithmetic of one link, or of one pair of links.
- *Wrapping* a twist, which gives the same turn as an angle from -pi to pi.
- The lengths, angles and directions that `from_points` measures. An edit places what it moves from
  those, so for measured points, only tests show that it lands in the right place.

Any finite twist or rotation is *usable*. So is a finite length, straight or radius that isn't
negative, a bend from 0 to pi, and a table's angle from 0 to 179 degrees. A heading and a side are
usable if they aren't in line. A clearance is *valid* if its gap is at least 0 and its
`links_between` is at least 1.

**Points and shapes**
- `from_points` succeeds just when the links join the nodes into one piece, none leads from a node
  to itself or to no node, the root is a node and the points are in range. It keeps exactly those
  points, links and root. A chain has each link once.
- `from_shape` succeeds just when the steps make a tree from the root, the closures join two nodes
  each, the numbers and directions are usable and every node lands in range. It keeps each step's
  nodes, length and bend exactly, and wraps its twist. It keeps the root and the origin, has no
  links but the steps and closures, and puts each node where its steps lead.
- `shape` returns exactly the chain's steps, as a tree with each step after the one that it leaves.
  With its closures, they're all of the chain's links.
- Each node but the root has references, and its length is from its parent. A reference that names
  a node has that node's point, and it's the root or a node whose step `shape` lists earlier.

**Tables**
- A table's rows name the inner corners of the wire from the start to the end, in order. Going by
  the computed distances from a run's segment and along it, each node between two corners is within
  the tolerance of their run, none falls back by more, and no corner is spare.
- No corner is partway along an exact straight that counts as a run. Whether one link runs straight
  on from another is computed too, and that arithmetic is only tested.
- It has the radius that was given, starts at the start's point, and has no negative straight.
- `bend_table` refuses a missing node, an end that isn't beyond the start, a bad tolerance and a bad
  radius, each just when it should and in that order. It can otherwise only fail with `:too_sharp`
  or `:too_short`. When it does so is only tested.
- `from_table` refuses a table whose radius, straights, rotations or angles aren't usable. Its chain
  starts at the table's origin and has a node for each corner. A step leads from each to the next,
  with the table's angle and rotation. Its lengths, and that it accepts a good table, are only
  tested.

**Edits**
- An edit is accepted just when all of these hold:
  - It names a link, a step or four nodes in order, and its number is usable.
  - Its hinge isn't in a ring.
  - It isn't a `:set_twist` of a step from a root that has several links.
  - For a rotation, no three nodes in a row are found to be in line.
  - What it moves lands in range.
  - For `apply`, the clearance is valid.
- An edit fails with `:no_link_before` just when it's such a `:set_twist`, unless the clearance is
  bad.
- An edit at a ring's link fails with `:in_ring`, unless the clearance is bad. The list leads from
  one end of the hinge to the other by other links, names each node once, and no ring through that
  link is smaller. `ring_through` finds such a list just when there is one. Which it finds, of
  several that are as small, is only tested.
- A refused edit changes nothing.
- An accepted edit leaves the root, and every point that can be reached from it without using the
  hinge, exactly unchanged. No other link joins the two sides.
- It moves no branch of the root other than the one that it's made in.
- It changes no link, and no length, bend or twist but these. Each new twist is wrapped.
  - `:set_length` and `:set_bend` give the step the number that was asked for.
  - `:twist` adds its angle to the twist of each step that leaves the link's far end.
  - `:set_twist` gives the step its twist, and adds the same turn to the other steps from the same
    node.
  - `:set_twist_alone` gives the step its twist. Every point outside that step's branch stays
    exactly where it was.
  - `:set_rotation` may change the bends and twists of the steps from its third node, and the twists
    of the steps that leave those. The third node stays exactly where it was. That the four points
    get the angle that was asked for is only tested.
- Each node in the branch of a changed step is placed afresh, by following its steps from the part
  that stays still.

**Clashes**
- `clashes` succeeds just when the clearance is valid.
- Each reported pair has at least `links_between` links between them by every way, and a computed
  distance that's less than the gap by more than 1e-8 of it. They come closest first.
- No such pair is left out, if the boxes that are computed for the two links are within the gap of
  each other. That close links have close boxes is only tested.
- `apply` reports just those pairs that aren't both on the same side of the hinge.

**Panics and loops**
- Every call ends, and no index is out of range. That covers the six loops that `stet add` says may
  not end.
- `stet add` also counts five calls of `panic`, of which four are proved never to be reached. The
  fifth is checked at run time: `from_points` and `bend_table` assume that a unit vector has a
  perpendicular.
- This doesn't cover running out of memory, or out of stack while a clash search builds its tree of
  boxes. It relies on the claims of Stet's own libraries.

## What's only tested
Many tests use *drawn* chains and wires, which are made at random. Some compare the package with a
*rigid model*, which slides and rotates the points as a hand would.

- A round trip restores each point to within 1e-8 of its distance from the root along the chain,
  through straight runs too, and from the smallest floats to the edge of the range. With a million
  links of about 1, the worst miss was 2.5e-6. That includes the steps and directions that
  `from_points` measures, and that `from_shape` accepts the numbers that `shape` gives.
- The bends and twists that `from_points` measures are the textbook angles, wherever the root is.
- Following a step goes the right way by the right amount, and a twist is wrapped to the same turn.
  So what's beyond an edit moves as one piece, within the tolerance of a round trip. Drawn shapes
  and measured chains are compared with the rigid model through up to 1,000 mixed edits in a row.
  That includes the line that a branch swings about when its twist is set alone.
- Setting a rotation gives the four points that dihedral, and what's beyond swings as one piece, as
  in the rigid model. The chain then survives a round trip, and further edits. Which nodes count as
  in line is tested too.
- A node's computed distances from a run's segment and along it are the true ones, but for rounding.
  The corners of drawn wires are checked against plain geometry.
- The corners of drawn wires are at their real bends, both when they're exact and when they're
  rounded to three decimals, with a tolerance of ten times that noise or more.
- A table's straights, rotations, angles and length to cut are the textbook ones for its corners.
  With coordinates at three decimals, the rotation after a straight run was within 0.01 degrees in
  each of 500 attitudes.
- A chain from a wire's table has the wire's corners, within the tolerance of a round trip plus
  whatever was added to make straights 0.
- "In range" means within 1e300, and a heading and a side are usable if they aren't in line. A
  table's angles are usable up to 179 degrees.
- The computed distance between two links is the true one, but for rounding in proportion to their
  lengths and how far apart they are.
- The clashes are those that trying every pair finds, each once, on tangles of up to 2,000 nodes.
  On square wires, where many links are exactly the gap apart, they're those that whole-number
  arithmetic finds.
- Each clash that an edit doesn't report was there before, or was clear by less than the tolerance
  of a round trip.
- A large `links_between` doesn't slow the search where no far-off parts are close.
- Where points form a ring, each step is on a shortest way from the root.
- Each node can be placed from its references, at any scale, to within 1e-5 of its link's length and
  the rounding of its coordinates, after edits too.
- Which nodes the bends and twists name: only those that they're measured from, and A and B wherever
  the rules above call for them.
- Which `Problem` a refusal gives, apart from those that are listed as proved, and which nodes it
  names.
