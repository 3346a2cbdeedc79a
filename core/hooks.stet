// A pen flicks back as it lands and lifts, which leaves a hook at each end of an open line.
import math { pi }
import ./bend { Bend }
import ./mouse
import ./points { Circle, same_within }
import ./rests
import ./track { Track }

// Returns an open line without the hook that each end may have.
pub fn drop(line: Track, reach: F64) -> Track {
  last = line.points.size - 1
  (from, to) =
    (turn_of_hook(line, 0, 1, reach) else 0, turn_of_hook(line, last, -1, reach) else last)
  Track.open(line.points[from..to + 1])
}

// Returns the index where the longest hook at one end turns. `inward` is the step from that end.
fn turn_of_hook(line: Track, end: Int, inward: Int, reach: F64) -> Int? {
  quarter = line.distances[line.points.size - 1] / 4.0
  for taken in reverse 1..=most_steps_in_hook(line, end, inward, reach, quarter) {
    index = end + taken * inward

    // A short line may not go on as far as the reach.
    near = Circle { center: line.points[index], radius: min(reach, quarter) }
    (inmost, approach) = line.leave(near, index, inward) else continue
    arriving = (near.center - approach).normalize_or_zero()
    leaving = (line.points[end] - near.center).normalize_or_zero()
    bend = Bend.new(index, arriving, leaving, first: min(inmost, end), last: max(inmost, end))

    // The points on each side of a tip seem to turn too, even on a leg that's too long for a hook.
    if bend.is_sharper_than(pi / 2.0) and is_at_tip(line, bend) { return index }
  }

  none
}

// Stair steps would make a mouse's hook longer than a pen's. So it's measured in strides of at
// least this many pixels, which cut across them.
const mouse_stride = 3.0

// How many steps from an end are together shorter than both the reach and a quarter of the line.
fn most_steps_in_hook(line: Track, end: Int, inward: Int, reach: F64, quarter: F64) -> Int {
  var steps = 0, measured = 0.0, measured_to = line.points[end]
  for taken in 1..line.points.size {
    index = end + taken * inward
    stride = line.points[index] - measured_to
    length = measured + stride.length()
    if length > reach - same_within { break }
    if (line.distances[index] - line.distances[end]).abs() > quarter - same_within { break }
    steps = taken
    if mouse.is_whole_pixels(stride) and stride.length() < mouse_stride { continue }

    // A shake or two are too few to be dropped as a rest, but they add no length either.
    if not rests.is_beyond_shake(line.points[index], measured_to) { continue }
    (measured, measured_to) = (length, line.points[index])
  }

  steps
}

// Whether no point of a bend sticks out farther than its own. Trying the nearest first rules most
// bends out at once, where finding each one's `tip` would take time by the square of the points.
fn is_at_tip(line: Track, bend: Bend) -> Bool {
  for offset in 1..=bend.last - bend.first {
    for index in [max(bend.index - offset, bend.first), min(bend.index + offset, bend.last)] {
      if (line.points[index] - line.points[bend.index]).dot(bend.outward) > 0.0 { return false }
    }
  }

  true
}
