import vectors { Vec2 }
import ./problem { Problem, max_distance }

// A place or a direction, in pixels, with y going down. The top left pixel is the square from
// (0, 0) to (1, 1).
pub type Point = Vec2<F64>

pub fn check_all(points: [Point]) fails Problem {
  if points.find_where(point => not is_in_range(point)) is some(index) {
    fail Problem.bad_point(index)
  }
}

// A NaN isn't in range, since it fails every comparison.
fn is_in_range(point: Point) -> Bool {
  point.x.abs() <= max_distance and point.y.abs() <= max_distance
}
