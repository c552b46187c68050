// A chain as a set of rigid parts, for the tests to compare with. The package places what an edit
// moves afresh from its angles, but this slides and rotates it, as a hand would.

import chains { Edit, Link, Point, Shape, Step }
import vectors { vec3 }
import ./geometry { dihedral_angle, rotated }
import ./samples { Sample }

// A node, with the direction of the link that leads to it and the side that a twist of 0 bends to.
pub data Pose { point: Point, heading: Point, side: Point }

// `steps` is by the node that each leads to.
pub data Model { root: Int, links: List<Link>, steps: Map<Int, Step>, poses: List<Pose> }

// Starts with every node at the origin, and then edits each step into place.
pub fn Model.of(shape: Shape) -> Model {
  heading = shape.heading / shape.heading.length()
  side = heading.cross(shape.side).cross(heading)
  start = Pose { point: shape.origin, heading, side: side / side.length() }
  var model = Model {
    root: shape.root,
    links: shape.steps.map(step => (step.from, step.to)) + shape.closures,
    steps: Map.of(
      shape.steps,
      step => (step.to, Step { from: step.from, to: step.to, length: 0.0 }),
    ),
    poses: List.filled(shape.steps.size + 1, start),
  }

  for step in shape.steps {
    model.turn(step.to, step.twist)
    model.apply(:set_bend(step.to, step.bend))
    model.apply(:set_length(step.to, step.length))
  }

  model
}

// Returns none for `:set_twist` of a step from the root.
pub fn Model.hinge(self, change: Edit) -> Link? {
  match change {
    :twist(link, _) => link
    :set_twist(node, _) => @steps.get(@step(node).from).map(step => (step.from, step.to))
    :set_bend(node, _) | :set_length(node, _) | :set_twist_alone(node, _) =>
      (@step(node).from, node)
    :set_rotation(nodes, _) => (@step(nodes.2).from, nodes.2)
  }
}

pub fn Model.has_fork_at_root(self) -> Bool {
  at_root = @links.filter(((a, b)) => a == @root or b == @root)
  Set.of(at_root.map(((a, b)) => if a == @root { b } else { a })).size > 1
}

pub fn Model.sample(self) -> Sample {
  Sample { points: @poses.map(pose => pose.point), links: @links, root: @root }
}

// Makes an edit whose hinge isn't in a ring. Setting a rotation moves the poses, but leaves the
// steps' angles out of date.
pub fn Model.apply(edit self, change: Edit) {
  match change {
    :twist((a, b), angle) => @swing(if @hangs_from(a, b) { a } else { b }, angle)
    :set_twist(node, angle) => @swing(@step(node).from, angle - @step(node).twist)
    :set_bend(node, angle) => {
      (step, pose) = (@step(node), @poses[node])
      @rotate(node, @poses[step.from].point, pose.heading.cross(pose.side), angle - step.bend)
      @steps[node] = Step { ..step, bend: angle }
    }
    :set_length(node, length) => {
      (step, heading) = (@step(node), @poses[node].heading)
      for moved in @branch(node) { @poses[moved].point += heading * (length - step.length) }
      @steps[node] = Step { ..step, length }
    }
    :set_rotation((a, b, c, d), angle) => {
      at = [a, b, c, d].map(node => @poses[node].point)
      turn = angle - dihedral_angle(at[0], at[1], at[2], at[3])
      for step in @steps.values().filter(step => step.from == c) {
        @rotate(step.to, at[2], at[2] - at[1], turn)
      }
    }
    :set_twist_alone(node, angle) => @turn(node, angle - @step(node).twist)
  }
}

fn Model.swing(edit self, pivot: Int, angle: F64) {
  for step in @steps.values().filter(step => step.from == pivot) { @turn(step.to, angle) }
}

// Turns one step about the link before it.
fn Model.turn(edit self, node: Int, angle: F64) {
  step = @step(node)
  @rotate(node, @poses[step.from].point, @poses[step.from].heading, angle)
  @steps[node] = Step { ..step, twist: step.twist + angle }
}

fn Model.rotate(edit self, top: Int, center: Point, axis: Point, angle: F64) {
  (zero, unit) = (vec3(0.0, 0.0, 0.0), axis / axis.length())
  for node in @branch(top) {
    Pose { point, heading, side } = @poses[node]
    @poses[node] = Pose {
      point: rotated(point, center, unit, angle),
      heading: rotated(heading, zero, unit, angle),
      side: rotated(side, zero, unit, angle),
    }
  }
}

fn Model.branch(self, top: Int) -> List<Int> {
  @steps.keys().filter(node => @hangs_from(node, top))
}

fn Model.hangs_from(self, node: Int, top: Int) -> Bool {
  node == top or (node != @root and @hangs_from(@step(node).from, top))
}

fn Model.step(self, node: Int) -> Step { @steps.get(node) else panic("no step leads to {node}") }
