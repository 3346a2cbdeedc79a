// Tells a point that's on a straight leg from one that's at a bend.
//
// A turn is measured over a reach on each side. So a point on a straight leg seems to turn too, if
// a real bend is within its reach, and between two it may seem to turn more than either.
import ./points { Point, same_within }

// `back` and `ahead` each follow the line from the same point to where it leaves the reach. If that
// point is on a straight leg, this returns how many steps ahead the leg's nearer end is, which is
// negative if it's behind. What sticks out by no more than `rounding` is no bend.
pub fn steps_to_end(back: [Point], ahead: [Point], rounding: F64) -> Int? {
  most = max(bulge(back)?.depth else 0.0, bulge(ahead)?.depth else 0.0)
  if most <= rounding { return none }

  slack = max(most / 2.0, rounding)
  (here, from, to) = (back[0], first_bend(back, slack), first_bend(ahead, slack))

  // On an even curve, the point sticks out just as far as the bulges on each side of it do.
  if distance_to_leg(here, back[from], ahead[to]) >= most * 2.0 / 3.0 { return none }
  if (back[from] - here).length() < (ahead[to] - here).length() { -from } else { to }
}

// Where a line bulges most, or some earlier place if it strays by more than `slack` on the way.
fn first_bend(line: [Point], slack: F64) -> Size {
  var end = bulge(line)?.index else (line.size - 1)
  while bulge(line[..end + 1]) is some(earlier) and earlier.depth > slack {
    decreases end

    end = earlier.index
  }

  end
}

data Bulge { index: Size, depth: F64 }

// The point that's farthest from the straight way between a line's ends, unless it's straight.
fn bulge(line: [Point]) -> Bulge? {
  claim if result is some(found) { found.index < line.size - 1 }

  var deepest: Bulge? = none
  for index in 1..line.size - 1 {
    depth = distance_to_leg(line[index], line[0], line[line.size - 1])
    if depth > (deepest?.depth else same_within) { deepest = Bulge { index, depth } }
  }

  deepest
}

fn distance_to_leg(point: Point, from: Point, to: Point) -> F64 {
  way = (to - from).normalize_or_zero()
  along = (point - from).dot(way).clamp(0.0, (to - from).length())
  (from + way * along - point).length()
}
