// Bends a wire by its angles, and then measures and twists a molecule that's given by its points.

import chains { Chain, Clash, Clearance, Point, Shape, Step }
import vectors { vec3 }

fn main() {
  bend_wire()
  twist_molecule()
}

fn bend_wire() {
  right = 90.0.to_radians()
  var wire = Chain.from_shape(Shape {
    steps: [
      Step { from: 0, to: 1, length: 40.0 },
      Step { from: 1, to: 2, length: 20.0, bend: right },
      Step { from: 2, to: 3, length: 20.0, bend: right, twist: 2.0 * right },
      Step { from: 3, to: 4, length: 30.0, bend: right },
    ],
  })

  Console.print("A wire that's 2 mm thick ends at {shown(wire.points[4])}.")

  for degrees in [90.0, 3.0] {
    clashes =
      wire.apply(:set_twist(3, degrees.to_radians()), Clearance { gap: 2.0, links_between: 1 })
    Console.print("With a twist of {degrees} degrees, it ends at {shown(wire.points[4])}.")
    print_clashes(clashes)
  }
}

// The carbons of propylcyclobutane, roughly: a ring of four, and a tail of three.
fn twist_molecule() {
  points = [
    vec3(0.0, 0.0, 0.0),
    vec3(1.1, 1.1, 0.0),
    vec3(2.2, 0.0, 0.0),
    vec3(1.1, -1.1, 0.0),
    vec3(3.1, 0.0, 1.2),
    vec3(4.6, 0.0, 0.9),
    vec3(5.4, 0.0, 2.2),
  ]
  var molecule = Chain.from_points(points, [(0, 1), (1, 2), (2, 3), (3, 0), (2, 4), (4, 5), (5, 6)])
  Console.print("\nA molecule has these links:")
  for step in molecule.shape().steps {
    (bend, twist) = (step.bend.to_degrees().to_fixed(0), step.twist.to_degrees().to_fixed(0))
    Console.print(
      "  {step.from} to {step.to}: length {step.length.to_fixed(2)}, bend {bend}, twist {twist}"
    )
  }

  for link in [(4, 5), (1, 2)] {
    change: chains.Edit = :twist(link, 120.0.to_radians())
    clashes = molecule.apply(change, Clearance { gap: 2.5, links_between: 3 }) catch problem {
      Console.print("Twisting {link} is refused: {problem}.")
      continue
    }

    Console.print("Twisting {link} swings the tail to {shown(molecule.points[6])}.")
    print_clashes(clashes)
  }
}

fn print_clashes(clashes: [Clash]) {
  for clash in clashes {
    Console.print(
      "  Links {clash.first} and {clash.second} are only {clash.distance.to_fixed(1)} apart."
    )
  }
}

fn shown(point: Point) -> Text {
  "({point.x.to_fixed(1)}, {point.y.to_fixed(1)}, {point.z.to_fixed(1)})"
}
