// Decides which part of a drawn line is kept, which is the part that the artist meant.
//
// A pen's rests near either end go first, so that they add no length to anything. Then an open line
// loses its hooks, and a closed one loses what it has past its start.
import ./guide { Guide }
import ./hooks
import ./mouse
import ./overrun { Miss }
import ./points { Point, same_within }
import ./reach { Reach }
import ./rests
import ./track { Track }

pub fn part_of(drawn: Guide, band_width: F64) -> Track {
  claim result.is_closed == drawn.is_closed

  if drawn.is_closed {
    return without_overrun(without_rests(drawn, overrun.widths_near_join * band_width), band_width)
  }

  // Along a mouse's stair steps, a hook can be longer than the reach.
  steady = without_rests(drawn, 2.0 * reach_along(drawn.points, band_width))
  reach = reach_along(steady, band_width)
  hooks.drop(Track.open(steady), reach)
}

fn reach_along(open_line: [Point], band_width: F64) -> F64 {
  Reach.new(band_width, () => mouse.has_steps(open_line)).pixels
}

// Returns the points as they'd have been drawn if the pen hadn't rested within `length` of an end.
fn without_rests(drawn: Guide, length: F64) -> List<Point> {
  whole = drawn.as_drawn()
  var steady = rests.drop_near_ends(whole, length)
  if steady.size == whole.size { return whole }

  // A line that comes to rest on its first point has been ended there.
  rests_at_start = not rests.is_beyond_shake(steady[steady.size - 1], steady[0])
  if drawn.is_closed and (is_ended_on_start(whole) or rests_at_start) {
    steady.push(copy steady[0])
  }

  // A line that's hardly more than a rest may be too short without it.
  guide.without_repeats(steady) catch _ { whole }
}

fn is_ended_on_start(line: [Point]) -> Bool { line.last() == line.first() }

// Closes a line where it passes its start. One that's ended on its first point is kept whole.
fn without_overrun(take line: List<Point>, band_width: F64) -> Track {
  if is_ended_on_start(line) {
    _ = line.pop()
    return Track.closed(line)
  }

  whole = Track.closed(line)
  join = overrun.find_join(whole.points, whole.distances, band_width) else return whole
  end = whole.distances.partition_point(distance => distance < join.along - same_within)
  (lap, offset) = (whole.points[..end], join.place - whole.points[0])

  // A line that hardly comes back would collapse if its ends were drawn together.
  if offset.length() > join.along / 2.0 { return Track.closed(lap + [join.place]) }
  Track.closed(lap, Miss.new(offset, join.along, band_width))
}
