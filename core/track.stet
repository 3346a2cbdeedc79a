// The line that a band follows, and the ways to walk along it.
import ./mouse
import ./overrun { Miss }
import ./points { Circle, Point }

// No point is the same as the one before it, and `distances` says how far along each is. A closed
// track goes on from its last point to its first, or to the place where it misses that.
pub type Track {
  pub readonly points: List<Point>,
  pub readonly distances: List<F64>,
  pub readonly is_closed: Bool,
  pub readonly miss: Miss?,
} where points.size >= 2, distances.size == points.size

pub fn Track.open(take line: List<Point>) -> Track {
  distances = points.distances_along(line)
  Track { points: line, distances, is_closed: false, miss: none }
}

pub fn Track.closed(take line: List<Point>, miss: Miss? = none) -> Track {
  distances = points.distances_along(line)
  Track { points: line, distances, is_closed: true, miss }
}

// Each lap of a line that misses its start begins where the last one ended. So the miss is part of
// no bend, and every bend is measured as it was drawn.
pub fn Track.point(self, index: Int) -> Point {
  if 0 <= index < @points.size { return @points[index] }
  point = @points[index.floor_mod(@points.size)]
  if @miss is some(miss) { point + miss.offset * F64(index.floor_div(@points.size)) } else { point }
}

// The moves that arrive at a point and leave it.
pub fn Track.legs_at(self, index: Int) -> (Point, Point) {
  (@point(index) - @point(index - 1), @point(index + 1) - @point(index))
}

// Whether there's a stair step anywhere, even at the join of a closed line.
pub fn Track.has_mouse_steps(self) -> Bool {
  mouse.has_steps(@points)
    or (@is_closed and [0, @points.size - 1].any(index => {
      (arriving, leaving) = @legs_at(index)
      mouse.is_stair_step(arriving, leaving)
    }))
}

// Follows the line forward or back, and returns its last index in the circle and where it leaves.
pub fn Track.leave(self, circle: Circle, start: Int, step: Int) -> (Int, Point)? {
  last = @points.size - 1
  most = if @is_closed { last } else if step > 0 { last - start } else { start }
  var taken = 0
  while taken < most {
    decreases most - taken

    index = start + taken * step
    next = @point(index + step)
    if not circle.has(next) { return (index, circle.exit(@point(index), next)) }

    // The line can't leave before it has gone as far as the circle's edge is, which saves looking
    // at most of the points where they're dense.
    room = circle.radius - (next - circle.center).length()
    taken += 1 + @steps_within(index + step, step, room)
  }

  none
}

// More, in pixels, than rounding adds to a distance along a line.
const rounding_margin = 1e-3

// Some number of steps from a point that together are shorter than `room`. They stop at the ends of
// the list, even on a closed line.
fn Track.steps_within(self, start: Int, step: Int, room: F64) -> Size {
  require step == 1 or step == -1

  from = start.floor_mod(@points.size)
  var steps = 0, stride = 1
  while @distances.get(from + stride * step) is some(distance)
      and (distance - @distances[from]).abs() < room - rounding_margin {
    decreases @points.size - stride

    (steps, stride) = (stride, 2 * stride)
  }

  steps
}

// Cuts the line at its corners. Each stretch has the points at both of its ends, and a closed line
// with no corner is one stretch that comes back to its start. Any miss is closed.
pub fn Track.stretches(self, corners: [Int]) -> List<List<Point>> {
  claim result.size == if @is_closed { max(corners.size, 1) } else { corners.size + 1 }

  var ends = copy corners
  if not @is_closed or ends.is_empty() { ends.insert(0, 0) }
  ends.push(if @is_closed { ends[0] + @points.size } else { @points.size - 1 })
  List.filled_by(ends.size - 1, at => {
    stretch = List.filled_by(ends[at + 1] - ends[at] + 1, offset => @point(ends[at] + offset))
    if @miss is some(miss) { miss.close(stretch, start: @distances[ends[at]]) } else { stretch }
  })
}
