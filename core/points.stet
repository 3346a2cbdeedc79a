import vectors { Vec2 }
import ./problem { Problem, max_distance }

// A place or a direction, in pixels, with y going down. The top left pixel is the square from
// (0, 0) to (1, 1).
pub type Point = Vec2<F64>

pub fn check_all(points: [Point]) fails Problem {
  if points.find_where(point => not is_in_range(point)) is some(index) {
    fail Problem.bad_point(index)
  }
}

// A NaN isn't in range, since it fails every comparison.
fn is_in_range(point: Point) -> Bool {
  point.x.abs() <= max_distance and point.y.abs() <= max_distance
}

// Two lengths that differ by less than this many pixels are the same but for rounding.
pub const same_within = 1e-8

// How far the points get from the first of them.
pub fn extent(points: [Point]) -> F64 {
  points.map(point => (point - points[0]).length()).max() else 0.0
}

// How far each point is from the first, along the line through them.
pub fn distances_along(line: [Point]) -> List<F64> {
  var distances = List.filled(line.size, 0.0)
  for at in 1..line.size {
    distances[at] = distances[at - 1] + (line[at] - line[at - 1]).length()
  }

  distances
}

// The angle between two directions, from 0 to pi.
pub fn angle_between(a: Point, b: Point) -> F64 { a.cross(b).abs().atan2(a.dot(b)) }

pub data Circle { center: Point, radius: F64 }

pub fn Circle.has(self, point: Point) -> Bool {
  (point - @center).length_squared() < @radius * @radius
}

// Where a straight line from a point inside the circle to one that isn't leaves it.
pub fn Circle.exit(self, inside: Point, outside: Point) -> Point {
  direction = (outside - inside).normalize_or_zero()
  offset = inside - @center
  ahead = offset.dot(direction)
  slack = @radius * @radius - offset.length_squared()
  inside + direction * ((ahead * ahead + slack).sqrt() - ahead)
}
