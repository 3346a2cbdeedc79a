// A drawn line, and where its corners are.
import math { pi }
import ./leg
import ./overrun { Miss }
import ./points { Circle, Point, same_within }
import ./problem { Problem }
import ./rests

// A line through some points. No point is the same as the one before it, and the last point of a
// closed line isn't its first. Only a line that's been cut by `without_overrun` has a `miss`.
pub type Guide {
  pub readonly points: List<Point>,
  pub readonly is_closed: Bool,
  pub readonly is_filled: Bool = false,
  distances: List<F64>,
  was_ended_on_start: Bool = false,
  internal miss: Miss? = none,
} where points.size >= 2, distances.size == points.size

pub fn Guide.open(drawn: [Point]) -> Guide fails Problem {
  Guide.through(without_repeats(drawn), is_closed: false)
}

// A line whose last point is joined to its first. If it's drawn past its start, a band closes where
// it passes, so repeat the first point to keep all of it.
pub fn Guide.closed(drawn: [Point]) -> Guide fails Problem {
  var ring = without_repeats(drawn)
  was_ended_on_start = ring.last() == ring.first()
  if was_ended_on_start { _ = ring.pop() }
  Guide { ..Guide.through(ring, is_closed: true), was_ended_on_start }
}

// A closed line whose band also hides the lower levels in all that the line winds round.
pub fn Guide.filled(drawn: [Point]) -> Guide fails Problem {
  Guide { ..Guide.closed(drawn), is_filled: true }
}

fn Guide.through(take line: List<Point>, is_closed: Bool) -> Guide {
  distances = points.distances_along(line)
  Guide { points: line, is_closed, distances }
}

fn without_repeats(drawn: [Point]) -> List<Point> fails Problem {
  points.check_all(drawn)

  // A tap of the pen has no direction for a band to follow.
  if points.extent(drawn) < 1.0 { fail Problem.guide_too_short }
  var distinct = copy drawn
  distinct.dedup()
  distinct
}

// Drops the shakes of a pen that has rested within `length` of an end.
internal fn Guide.without_rests(self, length: F64) -> Guide {
  drawn = @points + @points[..Int(@was_ended_on_start)]
  var kept = rests.drop_near_ends(drawn, length)
  if kept.size == drawn.size { return self }

  // A line that comes to rest on its first point has been ended there.
  is_at_start = @was_ended_on_start or not rests.is_beyond_shake(kept[kept.size - 1], kept[0])
  if @is_closed and is_at_start { kept.push(copy kept[0]) }

  // A line that's hardly more than a rest may be too short without it.
  (if @is_closed { Guide.closed(kept) } else { Guide.open(kept) }) catch _ { self }
}

// Drops what a closed line has past its start.
internal fn Guide.without_overrun(self, band_width: F64) -> Guide {
  if @was_ended_on_start { return self }
  join = overrun.find_join(@points, @distances, band_width) else return self
  kept = @points[..@distances.partition_point(distance => distance < join.along - same_within)]
  offset = join.place - @points[0]

  // A line that hardly comes back would collapse if its ends were drawn together.
  if offset.length() > join.along / 2.0 {
    return Guide.through(kept + [join.place], is_closed: true)
  }

  Guide { ..Guide.through(kept, is_closed: true), miss: Miss.new(offset, join.along, band_width) }
}

// Whole pixels that are at least this far apart are taken to be vertices, and not a mouse's steps.
const shortest_exact_leg = 12.0

// Whether the line has a stair step anywhere, as one that's been rounded to whole pixels does.
internal fn Guide.has_mouse_steps(self) -> Bool {
  skipped = Int(not @is_closed)
  for index in skipped..@points.size - skipped {
    (arriving, leaving) = (@point(index) - @point(index - 1), @point(index + 1) - @point(index))
    if is_stair_step(arriving, leaving) { return true }
  }

  false
}

fn is_stair_step(arriving: Point, leaving: Point) -> Bool {
  [arriving, leaving].all(is_whole_pixels)
    and min(arriving.length(), leaving.length()) < shortest_exact_leg
    and points.angle_between(arriving, leaving) > 0.0
}

fn is_whole_pixels(leg: Point) -> Bool { leg == leg.map(x => x.round()) }

// A bend at exactly the chosen angle isn't sharper than it, whichever way its arithmetic rounds.
const angle_tolerance = 1e-6

// A mouse's miss is measured between two rounded places, which can put a step in the line at the
// join, even if they're the same pixel. Discounting this many pixels keeps a bend there about as
// true as one anywhere else.
const step_at_join = 0.3

// Rounding to whole pixels makes a straight line bulge by up to about this many.
const step_height = 1.4

// More, in pixels, than rounding adds to a distance along a line.
const rounding_margin = 1e-3

// How far the line turns at a point, and the points around it that are part of the same bend. On a
// closed line, those may be counted from before its start or past its end.
data Bend { index: Int, turn: F64, outward: Point, first: Int, last: Int }

fn Bend.is_sharper_than(self, angle: F64) -> Bool { @turn > angle + angle_tolerance }

fn Bend.mark(self, edit is_taken: [Bool]) {
  for index in @first..=@last { is_taken[index.floor_mod(is_taken.size)] = true }
}

// Returns, in order, the index of each point where the line turns by more than `angle` radians.
//
// A pen records a corner as many small turns, and shakes between corners. So a turn is measured
// between the places where the line comes within `reach` of the point and leaves again, and of the
// points that are that close together, only one is a corner. A point on a straight leg never is,
// though a bend within its reach makes it seem to turn.
internal fn Guide.corners(self, angle: F64, reach: F64) -> List<Int> {
  has_steps = @has_mouse_steps()
  join_error = if @miss is not none and has_steps { step_at_join / reach } else { 0.0 }
  rounding = if has_steps { step_height } else { 0.0 }
  var sharp = List<Bend>()
  for index in 0..@points.size {
    if @bend_at(index, reach, join_error) is some(bend) and bend.is_sharper_than(angle) {
      sharp.push(bend)
    }
  }

  sharp.sort_by(bend => -bend.turn)
  var is_taken = List.filled(@points.size, false), found = List<Int>()
  for bend in sharp {
    if is_taken[bend.index] { continue }
    corner = if @real_tip(bend, reach, rounding) is some(index)
        and @bend_at(index, reach, join_error) is some(tip)
        and tip.is_sharper_than(angle)
        and not is_taken[tip.index] {
      tip
    } else if @is_on_leg(bend.index, reach, rounding) {
      // On a dense line, trying all its closest neighbors too would take time by their square.
      (@bend_at(bend.index, reach / 64.0) else bend).mark(edit is_taken)
      continue
    } else {
      bend
    }

    found.push(corner.index)
    corner.mark(edit is_taken)
  }

  found.sorted()
}

// There's no bend close to either end, where a pen hooks as it lands and lifts. One that
// reaches across a closed line's join is taken to turn `join_error` radians less than it seems to.
fn Guide.bend_at(self, index: Int, reach: F64, join_error: F64 = 0.0) -> Bend? {
  near = Circle { center: @points[index], radius: reach }
  (first, before) = try @leave(near, index, -1)
  (last, after) = try @leave(near, index, 1)
  (arriving, leaving) = (near.center - before, after - near.center)
  is_at_join = first <= 0 or last >= @points.size
  turn = points.angle_between(arriving, leaving) - if is_at_join { join_error } else { 0.0 }
  Bend { index, turn, outward: arriving - leaving, first, last }
}

// The point of a bend that sticks out farthest. Its turn doesn't show which that is, since where a
// line doubles back, it turns as much at all the points near the tip.
fn Guide.tip(self, bend: Bend) -> Int {
  var tip = bend.index
  for index in bend.first..=bend.last {
    if (@point(index) - @point(tip)).dot(bend.outward) > 0.0 { tip = index }
  }

  tip.floor_mod(@points.size)
}

// The tip of the real bend that makes a point seem to turn, if that's within the point's reach.
// Between two bends that turn the same way, all of the leg sticks out as far as they do, so this
// goes on to its nearer end.
fn Guide.real_tip(self, bend: Bend, reach: F64, rounding: F64) -> Int? {
  var tip = @settled_tip(bend.index, reach)
  if @end_of_leg(tip, reach, rounding) is some(end) { tip = @settled_tip(end, reach) }
  is_near = (tip - bend.first).floor_mod(@points.size) <= bend.last - bend.first
  if is_near { tip } else { none }
}

// A second bend skews the first look for a tip, but not a look from closer to it. A tightening curl
// has no tip to settle on, so there are only this many looks.
const looks_for_tip = 3

fn Guide.settled_tip(self, start: Int, reach: F64) -> Int {
  var index = start
  for _ in 0..looks_for_tip {
    tip = @tip(@bend_at(index, reach) else break)
    if tip == index { break }
    index = tip
  }

  index
}

fn Guide.is_on_leg(self, index: Int, reach: F64, rounding: F64) -> Bool {
  (arriving, leaving) = (@point(index) - @point(index - 1), @point(index + 1) - @point(index))

  // A mouse's line may go straight through a pixel that's at a bend.
  goes_straight = points.angle_between(arriving, leaving) < angle_tolerance
  if goes_straight and rounding == 0.0 { return true }

  // Among bends that are close together, a wide look can take a tip for part of a leg, or miss the
  // bend where a leg ends. So this looks from half as far too.
  close = @bend_at(index, reach / 2.0) else return false
  if not goes_straight and close.is_sharper_than(pi / 2.0) and @tip(close) == index { return false }
  [reach / 2.0, reach].any(radius => @end_of_leg(index, radius, rounding) is not none)
}

// If a point is on a straight leg that ends within its reach, returns the index of the nearer end.
fn Guide.end_of_leg(self, index: Int, reach: F64, rounding: F64) -> Int? {
  (back, ahead) = (try @arm(index, -1, reach), try @arm(index, 1, reach))
  (index + try leg.steps_to_end(back, ahead, rounding)).floor_mod(@points.size)
}

// The line from a point, forward or back, up to where it leaves the reach.
fn Guide.arm(self, start: Int, step: Int, reach: F64) -> List<Point>? {
  (last, exit) = try @leave(Circle { center: @points[start], radius: reach }, start, step)
  List.filled_by((last - start).abs() + 1, taken => @point(start + taken * step)) + [exit]
}

// Follows the line forward or back, and returns its last index in the circle and where it leaves.
fn Guide.leave(self, circle: Circle, start: Int, step: Int) -> (Int, Point)? {
  last = @points.size - 1
  most = if @is_closed { last } else if step > 0 { last - start } else { start }
  var taken = 0
  while taken < most {
    decreases most - taken

    index = start + taken * step
    next = @point(index + step)
    if not circle.has(next) { return (index, circle.exit(@point(index), next)) }

    // The line can't leave before it has gone as far as the circle's edge is, which saves looking
    // at most of the points where they're dense.
    room = circle.radius - (next - circle.center).length()
    taken += 1 + @steps_within(index + step, step, room)
  }

  none
}

// Some number of steps from a point that together are shorter than `room`. They stop at the ends of
// the list, even on a closed line.
fn Guide.steps_within(self, start: Int, step: Int, room: F64) -> Size {
  require step == 1 or step == -1

  from = start.floor_mod(@points.size)
  var steps = 0, stride = 1
  while @distances.get(from + stride * step) is some(distance)
      and (distance - @distances[from]).abs() < room - rounding_margin {
    decreases @points.size - stride

    (steps, stride) = (stride, 2 * stride)
  }

  steps
}

// Each lap of a line that misses its start begins where the last one ended. So the miss is part of
// no bend, and every bend is measured as it was drawn.
fn Guide.point(self, index: Int) -> Point {
  if 0 <= index < @points.size { return @points[index] }
  point = @points[index.floor_mod(@points.size)]
  if @miss is some(miss) { point + miss.offset * F64(index.floor_div(@points.size)) } else { point }
}

// Drops the flick that a pen may have left at each end of an open line, as it landed and lifted.
internal fn Guide.without_hooks(self, reach: F64) -> Guide {
  last = @points.size - 1
  (from, to) = (@turn_of_hook(0, 1, reach) else 0, @turn_of_hook(last, -1, reach) else last)
  Guide.through(@points[from..to + 1], is_closed: false)
}

// Returns the index where the longest hook at one end turns. `inward` is the step from that end.
fn Guide.turn_of_hook(self, end: Int, inward: Int, reach: F64) -> Int? {
  quarter = @distances[@points.size - 1] / 4.0
  for taken in reverse 1..=@most_steps_in_hook(end, inward, reach, quarter) {
    index = end + taken * inward

    // The rest of a short line may not go as far as the reach.
    near = Circle { center: @points[index], radius: min(reach, quarter) }
    (inmost, rest) = @leave(near, index, inward) else continue
    arriving = (near.center - rest).normalize_or_zero()
    leaving = (@points[end] - near.center).normalize_or_zero()
    bend = Bend {
      index,
      turn: points.angle_between(arriving, leaving),
      outward: arriving - leaving,
      first: min(inmost, end),
      last: max(inmost, end),
    }

    // The points on each side of a tip seem to turn too, even on a leg that's too long for a hook.
    if bend.is_sharper_than(pi / 2.0) and @is_at_tip(bend) { return index }
  }

  none
}

// Stair steps would make a mouse's hook longer than a pen's. So it's measured in strides of at
// least this many pixels, which cut across them.
const mouse_stride = 3.0

// How many steps from an end are together shorter than both the reach and a quarter of the line.
fn Guide.most_steps_in_hook(self, end: Int, inward: Int, reach: F64, quarter: F64) -> Int {
  var steps = 0, measured = 0.0, measured_to = @points[end]
  for taken in 1..@points.size {
    index = end + taken * inward
    stride = @points[index] - measured_to
    length = measured + stride.length()
    if length > reach - same_within { break }
    if (@distances[index] - @distances[end]).abs() > quarter - same_within { break }
    steps = taken
    if is_whole_pixels(stride) and stride.length() < mouse_stride { continue }

    // A shake or two are too few to be dropped as a rest, but they add no length either.
    if not rests.is_beyond_shake(@points[index], measured_to) { continue }
    (measured, measured_to) = (length, @points[index])
  }

  steps
}

// Whether no point of a bend sticks out farther than its own. Trying the nearest first rules most
// bends out at once, where finding each one's `tip` would take time by the square of the points.
fn Guide.is_at_tip(self, bend: Bend) -> Bool {
  for offset in 1..=bend.last - bend.first {
    for index in [max(bend.index - offset, bend.first), min(bend.index + offset, bend.last)] {
      if (@points[index] - @points[bend.index]).dot(bend.outward) > 0.0 { return false }
    }
  }

  true
}

// Cuts the line at its corners. Each stretch has the points at both of its ends, and a closed line
// with no corner is one stretch that comes back to its start. Any miss is closed.
internal fn Guide.stretches(self, corners: [Int]) -> List<List<Point>> {
  claim result.size == if @is_closed { max(corners.size, 1) } else { corners.size + 1 }

  var ends = copy corners
  if not @is_closed or ends.is_empty() { ends.insert(0, 0) }
  ends.push(if @is_closed { ends[0] + @points.size } else { @points.size - 1 })
  List.filled_by(ends.size - 1, at => {
    stretch = List.filled_by(ends[at + 1] - ends[at] + 1, offset => @point(ends[at] + offset))
    if @miss is some(miss) { miss.close(stretch, start: @distances[ends[at]]) } else { stretch }
  })
}
