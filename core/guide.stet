// A drawn line.
import ./overrun { Miss }
import ./points { Circle, Point, same_within }
import ./problem { Problem }
import ./rests

// A line through some points. No point is the same as the one before it, and the last point of a
// closed line isn't its first. Only a line that's been cut by `without_overrun` has a `miss`.
pub type Guide {
  pub readonly points: List<Point>,
  pub readonly is_closed: Bool,
  pub readonly is_filled: Bool = false,
  internal readonly distances: List<F64>,
  was_ended_on_start: Bool = false,
  internal miss: Miss? = none,
} where points.size >= 2, distances.size == points.size

pub fn Guide.open(drawn: [Point]) -> Guide fails Problem {
  Guide.through(without_repeats(drawn), is_closed: false)
}

// A line whose last point is joined to its first. If it's drawn past its start, a band closes where
// it passes, so repeat the first point to keep all of it.
pub fn Guide.closed(drawn: [Point]) -> Guide fails Problem {
  var ring = without_repeats(drawn)
  was_ended_on_start = ring.last() == ring.first()
  if was_ended_on_start { _ = ring.pop() }
  Guide { ..Guide.through(ring, is_closed: true), was_ended_on_start }
}

// A closed line whose band also hides the lower levels in all that the line winds round.
pub fn Guide.filled(drawn: [Point]) -> Guide fails Problem {
  Guide { ..Guide.closed(drawn), is_filled: true }
}

internal fn Guide.through(take line: List<Point>, is_closed: Bool) -> Guide {
  distances = points.distances_along(line)
  Guide { points: line, is_closed, distances }
}

fn without_repeats(drawn: [Point]) -> List<Point> fails Problem {
  points.check_all(drawn)

  // A tap of the pen has no direction for a band to follow.
  if points.extent(drawn) < 1.0 { fail Problem.guide_too_short }
  var distinct = copy drawn
  distinct.dedup()
  distinct
}

// Drops the shakes of a pen that has rested within `length` of an end.
internal fn Guide.without_rests(self, length: F64) -> Guide {
  drawn = @points + @points[..Int(@was_ended_on_start)]
  var kept = rests.drop_near_ends(drawn, length)
  if kept.size == drawn.size { return self }

  // A line that comes to rest on its first point has been ended there.
  is_at_start = @was_ended_on_start or not rests.is_beyond_shake(kept[kept.size - 1], kept[0])
  if @is_closed and is_at_start { kept.push(copy kept[0]) }

  // A line that's hardly more than a rest may be too short without it.
  (if @is_closed { Guide.closed(kept) } else { Guide.open(kept) }) catch _ { self }
}

// Drops what a closed line has past its start.
internal fn Guide.without_overrun(self, band_width: F64) -> Guide {
  if @was_ended_on_start { return self }
  join = overrun.find_join(@points, @distances, band_width) else return self
  kept = @points[..@distances.partition_point(distance => distance < join.along - same_within)]
  offset = join.place - @points[0]

  // A line that hardly comes back would collapse if its ends were drawn together.
  if offset.length() > join.along / 2.0 {
    return Guide.through(kept + [join.place], is_closed: true)
  }

  Guide { ..Guide.through(kept, is_closed: true), miss: Miss.new(offset, join.along, band_width) }
}

// Whole pixels that are at least this far apart are taken to be vertices, and not a mouse's steps.
const shortest_exact_leg = 12.0

// Whether the line has a stair step anywhere, as one that's been rounded to whole pixels does.
internal fn Guide.has_mouse_steps(self) -> Bool {
  skipped = Int(not @is_closed)
  for index in skipped..@points.size - skipped {
    (arriving, leaving) = @legs_at(index)
    if is_stair_step(arriving, leaving) { return true }
  }

  false
}

fn is_stair_step(arriving: Point, leaving: Point) -> Bool {
  [arriving, leaving].all(is_whole_pixels)
    and min(arriving.length(), leaving.length()) < shortest_exact_leg
    and points.angle_between(arriving, leaving) > 0.0
}

internal fn is_whole_pixels(leg: Point) -> Bool { leg == leg.map(x => x.round()) }

// Follows the line forward or back, and returns its last index in the circle and where it leaves.
internal fn Guide.leave(self, circle: Circle, start: Int, step: Int) -> (Int, Point)? {
  last = @points.size - 1
  most = if @is_closed { last } else if step > 0 { last - start } else { start }
  var taken = 0
  while taken < most {
    decreases most - taken

    index = start + taken * step
    next = @point(index + step)
    if not circle.has(next) { return (index, circle.exit(@point(index), next)) }

    // The line can't leave before it has gone as far as the circle's edge is, which saves looking
    // at most of the points where they're dense.
    room = circle.radius - (next - circle.center).length()
    taken += 1 + @steps_within(index + step, step, room)
  }

  none
}

// More, in pixels, than rounding adds to a distance along a line.
const rounding_margin = 1e-3

// Some number of steps from a point that together are shorter than `room`. They stop at the ends of
// the list, even on a closed line.
fn Guide.steps_within(self, start: Int, step: Int, room: F64) -> Size {
  require step == 1 or step == -1

  from = start.floor_mod(@points.size)
  var steps = 0, stride = 1
  while @distances.get(from + stride * step) is some(distance)
      and (distance - @distances[from]).abs() < room - rounding_margin {
    decreases @points.size - stride

    (steps, stride) = (stride, 2 * stride)
  }

  steps
}

// Each lap of a line that misses its start begins where the last one ended. So the miss is part of
// no bend, and every bend is measured as it was drawn.
internal fn Guide.point(self, index: Int) -> Point {
  if 0 <= index < @points.size { return @points[index] }
  point = @points[index.floor_mod(@points.size)]
  if @miss is some(miss) { point + miss.offset * F64(index.floor_div(@points.size)) } else { point }
}

// The moves that arrive at a point and leave it.
internal fn Guide.legs_at(self, index: Int) -> (Point, Point) {
  (@point(index) - @point(index - 1), @point(index + 1) - @point(index))
}

// Cuts the line at its corners. Each stretch has the points at both of its ends, and a closed line
// with no corner is one stretch that comes back to its start. Any miss is closed.
internal fn Guide.stretches(self, corners: [Int]) -> List<List<Point>> {
  claim result.size == if @is_closed { max(corners.size, 1) } else { corners.size + 1 }

  var ends = copy corners
  if not @is_closed or ends.is_empty() { ends.insert(0, 0) }
  ends.push(if @is_closed { ends[0] + @points.size } else { @points.size - 1 })
  List.filled_by(ends.size - 1, at => {
    stretch = List.filled_by(ends[at + 1] - ends[at] + 1, offset => @point(ends[at] + offset))
    if @miss is some(miss) { miss.close(stretch, start: @distances[ends[at]]) } else { stretch }
  })
}
