// The table that a bending machine takes: a wire as its straights, rotations and angles.

part of chains

// A bend takes `radius * tan(angle / 2)` from each of its runs, which has no limit at 180 degrees.
const max_angle = 179.0.to_radians()

// A bend of exactly 179 degrees may measure this much more, and mustn't be refused for it.
const angle_rounding = 1e-12

// A row of a table: feed the straight, turn the wire by the rotation, and bend it by the angle.
pub data Bend {
  // The bend's corner, in the chain that was measured. A typed table doesn't need it.
  node: Int? = none,
  // The straight before the bend, which ends where the bend's arc begins.
  straight: F64,
  // The dihedral angle about that straight, signed as a twist is: 0 for a U, and pi for a Z.
  rotation: F64,
  // How far the wire turns, from 0 to 179 degrees, in radians.
  angle: F64,
}

pub data BendTable {
  radius: F64,
  bends: List<Bend>,
  last_straight: F64,
  // The wire starts at `origin` and runs along `heading`. Its first bend is toward `side` if that
  // bend's rotation is 0.
  origin: Point = vec3(0.0, 0.0, 0.0),
  heading: Point = vec3(1.0, 0.0, 0.0),
  side: Point = vec3(0.0, 1.0, 0.0),
}

// Returns the length of wire to cut, which is all the straights and arcs.
pub fn BendTable.cut_length(self) -> F64 {
  claim never panics

  var length = @last_straight
  for bend in @bends { length += bend.straight + @radius * bend.angle }
  length
}

// Measures the wire that steps lead along from `start` out to `end`. It's cut at corners into runs
// that are straight within the tolerance, and each inner corner is a bend of the given radius.
pub fn Chain.bend_table(self, start: Int, end: Int, tolerance: F64, radius: F64) -> BendTable
    fails Problem {
  spec has_wire = @skeleton.are_in_order([start, end])
  spec has_tolerance = tolerance.is_finite() and tolerance > 0.0
  spec has_radius = radius.is_finite() and radius >= 0.0

  claim never panics except [Frame.fitting]
  claim (fails Problem.no_such_node(_))
    == not (0 <= start < @points.size and 0 <= end < @points.size)
  claim ((fails Problem.no_such_node(_)) or (fails Problem.out_of_order(_, _))) == not has_wire
  claim (fails Problem.bad_tolerance) == (has_wire and not has_tolerance)
  claim (fails Problem.bad_radius) == (has_wire and has_tolerance and not has_radius)
  claim (succeeds or (fails Problem.too_sharp(_)) or (fails Problem.too_short(_, _)))
    == (has_wire and has_tolerance and has_radius)
  claim if succeeds {
    identical((result.radius, result.origin), (radius, @points[start]))
      and result.has_no_negative_straight()
  }

  claim if succeeds {
    any wire: List<Int>, corners: List<Int> {
      @skeleton.is_way_out(wire, start, end) and @is_cut_by(result, wire, corners, tolerance)
    }
  }

  @skeleton.check_in_order([start, end])
  if not (tolerance.is_finite() and tolerance > 0.0) { fail Problem.bad_tolerance }
  check_radius(radius)

  wire = @skeleton.way_out(start, end)
  corners = corners_of(wire.map(node => @points[node]), tolerance)
  measured = @table_at(corners.map(at => wire[at]), tolerance, radius)
  prove @is_cut_by(measured, wire, corners, tolerance)
  measured
}

fn Chain.table_at(self, corners: [Int], tolerance: F64, radius: F64) -> BendTable {
  proved require corners.size >= 2 and every corner in corners { 0 <= corner < @points.size }
  claim if fails {
    (fails Problem.too_sharp(_)) or (fails Problem.too_short(_, _))
  }

  claim if succeeds {
    identical((result.radius, result.origin), (radius, @points[corners[0]]))
      and result.has_no_negative_straight()
      and result.bends.size == corners.size - 2
      and every i, bend in result.bends { bend.node == corners[i + 1] }
  }

  offsets = List.filled_by(corners.size - 1, i => @points[corners[i + 1]] - @points[corners[i]])
  start = Frame.fitting(offsets, is_fork: false)
  runs = measured_runs(start, offsets, corners)

  var bends = List<Bend>(), straight = 0.0
  for i, run in runs {
    invariant straight >= 0.0 and bends.size == max(i - 1, 0)

    if i > 0 {
      bends.push(Bend { node: corners[i], straight, rotation: run.twist, angle: run.bend })
    }

    next_angle = runs.get(i + 1)?.bend else 0.0
    left = run.length - setback(radius, run.bend) - setback(radius, next_angle)
    if not left >= -tolerance { fail Problem.too_short(corners[i], corners[i + 1]) }
    straight = if left > 0.0 { left } else { 0.0 }
  }

  BendTable {
    radius,
    bends,
    last_straight: straight,
    origin: @points[corners[0]],
    heading: start.heading,
    side: start.side,
  }
}

// Describes each run as seen from the one before. As in `from_points`, each frame comes from the
// angles that are given, just as it will on the way back.
fn measured_runs(start: Frame, offsets: [Point], corners: [Int]) -> List<Joint> {
  proved require corners.size == offsets.size + 1
  claim if succeeds { result.size == offsets.size } else { fails Problem.too_sharp(_) }

  var runs = List<Joint>(), frame = start
  for i, offset in offsets {
    Joint { length, bend, twist } = frame.measure(offset)
    if bend > max_angle + angle_rounding { fail Problem.too_sharp(corners[i]) }

    // The start faces the first bend, so any twist up to there is only rounding.
    run = Joint { length, bend: min(bend, max_angle), twist: if i <= 1 { 0.0 } else { twist } }
    frame = frame.after(run)
    runs.push(run)
  }

  runs
}

// Makes a chain with a node for each of a table's corners, numbered from its root, 0.
pub fn Chain.from_table(bend_table: BendTable) -> Chain fails Problem {
  claim never panics
  claim if succeeds { bend_table.is_valid() and result.has_bends_of(bend_table) }

  Chain.from_shape(bend_table.shape())
}

// Checks a table's numbers, and gives it a step for each run.
fn BendTable.shape(self) -> Shape {
  claim if succeeds {
    @is_valid()
      and result.root == 0
      and result.closures.is_empty()
      and identical(result.origin, @origin)
      and result.steps.size == @bends.size + 1
      and every i, step in result.steps { identical(step, @step(i)) }
  }

  check_radius(@radius)
  for i in 0..=@bends.size { _ = checked_length(i + 1, @straight(i)) }
  for i, bend in @bends {
    if not 0.0 <= bend.angle <= max_angle { fail Problem.bad_angle(i + 1) }
    if not bend.rotation.is_finite() { fail Problem.bad_twist(i + 1) }
  }

  steps = List.filled_by(@bends.size + 1, i => @step(i))
  for step in steps {
    if not step.length.is_finite() { fail Problem.out_of_range(step.to) }
  }

  Shape { steps, origin: @origin, heading: @heading, side: @side }
}

// The run from a corner to the next.
fn BendTable.step(self, from: Int) -> Step {
  proved require 0 <= from <= @bends.size

  (bend, next_angle) = (@bends.get(from - 1)?.angle else 0.0, @bends.get(from)?.angle else 0.0)
  Step {
    from,
    to: from + 1,
    length: @straight(from) + setback(@radius, bend) + setback(@radius, next_angle),
    bend,
    twist: @bends.get(from - 1)?.rotation else 0.0,
  }
}

// The straight that follows a corner.
fn BendTable.straight(self, from: Int) -> F64 { @bends.get(from)?.straight else @last_straight }

// How far from its corner a bend's arc begins and ends.
fn setback(radius: F64, angle: F64) -> F64 { radius * (angle / 2.0).tan() }

fn check_radius(radius: F64) {
  if not (radius.is_finite() and radius >= 0.0) { fail Problem.bad_radius }
}

// The claims are written in terms of these definitions, which are never compiled.

// Whether corners, which are positions in `wire`, cut it into straight runs with none to spare and
// none partway along an exact straight, and a table has a row for each inner one.
pub spec fn Chain.is_cut_by(
  self,
  measured: BendTable,
  wire: [Int],
  corners: [Int],
  tolerance: F64,
) -> Bool {
  (every node in wire { 0 <= node < @points.size })
    and are_runs(wire.map(node => @points[node]), corners, tolerance)
    and has_none_spare(wire.map(node => @points[node]), corners, tolerance)
    and has_none_partway(wire.map(node => @points[node]), corners, tolerance)
    and measured.bends.size == corners.size - 2
    and every i, bend in measured.bends { bend.node == wire.get(corners[i + 1]) }
}

pub spec fn BendTable.has_no_negative_straight(self) -> Bool {
  @last_straight >= 0.0 and every bend in @bends { bend.straight >= 0.0 }
}

pub spec fn BendTable.is_valid(self) -> Bool {
  @radius.is_finite()
    and @radius >= 0.0
    and @has_no_negative_straight()
    and @last_straight.is_finite()
    and every bend in @bends {
      bend.straight.is_finite() and bend.rotation.is_finite() and 0.0 <= bend.angle <= max_angle
    }
}

// Whether a chain is a row of nodes from a table's origin, and turns at each as the table says.
pub spec fn Chain.has_bends_of(self, bend_table: BendTable) -> Bool {
  @points.size == bend_table.bends.size + 2
    and @root() == 0
    and identical(@points[0], bend_table.origin)
    and (every node in 1..@points.size { @link_to(node) == (node - 1, node) })
    and every i, bend in bend_table.bends {
      @step(i + 2) is some(step)
        and identical((step.bend, step.twist), (bend.angle, wrapped(bend.rotation)))
    }
}
