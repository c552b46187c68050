// Unbranched chains. This isn't a .tests file, so that the scripts in test/ can import it too.

import chains { Chain, Link, Point }
import vectors { vec3 }

// The links that join points 0 to size - 1 in a row.
pub fn in_a_row(size: Int) -> List<Link> { List.filled_by(size - 1, i => (i, i + 1)) }

pub fn chain_through(points: [Point]) -> Chain { Chain.from_points(points, in_a_row(points.size)) }

// A coil with a radius of 1, which turns by so many radians from each point to the next.
pub fn coil_of(size: Size, step: F64 = 1.0) -> List<Point> {
  List.filled_by(size, i => {
    angle = F64(i) * step
    vec3(angle.cos(), angle.sin(), 0.2 * angle)
  })
}

pub fn to_three_decimals(points: [Point]) -> List<Point> {
  points.map(point => point.map(x => (x * 1000.0).round() / 1000.0))
}
