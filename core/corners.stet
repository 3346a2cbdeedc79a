// Finds the points of a line that get a corner piece.
//
// A pen records a corner as many small turns, and shakes between corners. So a turn is measured
// between the places where the line comes within the reach of a point and leaves again. That makes
// all the points near a real bend seem to turn, even those on a straight leg, and only one of them
// can be its corner. So the points that seem sharp enough are taken sharpest first, and for each:
//
// 1. `sharp_tip` looks for the tip of the real bend that makes it seem to turn. If that's sharp
//    enough itself, and no other corner has taken it, it's the corner.
// 2. Otherwise, if `is_on_leg` finds that the point is on a straight leg, there's no corner. The
//    real bend is too gentle or too near an end, or it has a piece already.
// 3. Otherwise the point is on a curve that has no such tip, so it's the corner itself.
//
// A corner takes all the points within its reach, and none of those is tried again.
import math { pi }
import ./bend { Bend, angle_tolerance }
import ./leg
import ./points { Circle, Point }
import ./track { Track }

// Returns, in order, the index of each point where the line turns by more than `angle` radians.
pub fn find(line: Track, angle: F64, reach: F64) -> List<Int> {
  finder = Finder { line, angle, reach, has_mouse_steps: line.has_mouse_steps() }
  var sharp = List<Bend>()
  for index in 0..line.points.size {
    if finder.sharp_bend_at(index) is some(seeming) { sharp.push(seeming) }
  }

  sharp.sort_by(seeming => -seeming.turn)
  var is_taken = List.filled(line.points.size, false), found = List<Int>()
  for seeming in sharp {
    if is_taken[seeming.index] { continue }
    corner = if finder.sharp_tip(seeming) is some(tip) and not is_taken[tip.index] {
      tip
    } else if finder.is_on_leg(seeming.index) {
      mark(edit is_taken, finder.bend_at(seeming.index, reach * passed_over_share) else seeming)
      continue
    } else {
      seeming
    }

    found.push(corner.index)
    mark(edit is_taken, corner)
  }

  found.sorted()
}

// A point on a leg is passed over together with its neighbors, up to this share of the reach away.
// On a dense line, trying each of them would take time by their square.
const passed_over_share = 1.0 / 64.0

fn mark(edit is_taken: [Bool], taken: Bend) {
  for index in taken.first..=taken.last { is_taken[index.floor_mod(is_taken.size)] = true }
}

type Finder { line: read Track, angle: F64, reach: F64, has_mouse_steps: Bool }

// There's no bend close to either end, where a pen hooks as it lands and lifts.
fn Finder.bend_at(self, index: Int, radius: F64) -> Bend? {
  near = Circle { center: @line.points[index], radius }
  (first, before) = try @line.leave(near, index, -1)
  (last, after) = try @line.leave(near, index, 1)
  Bend.new(index, arriving: near.center - before, leaving: after - near.center, first, last)
}

// A mouse's miss is measured between two rounded places, which can put a step in the line at the
// join, even if they're the same pixel. Discounting this many pixels keeps a bend there about as
// true as one anywhere else.
const step_at_join = 0.3

// The bend at a point, measured over the reach, if it's sharper than the angle.
fn Finder.sharp_bend_at(self, index: Int) -> Bend? {
  var found = try @bend_at(index, @reach)
  is_at_join = found.first <= 0 or found.last >= @line.points.size
  if is_at_join and @has_mouse_steps and @line.miss is not none {
    found.turn -= step_at_join / @reach
  }

  if found.is_sharper_than(@angle) { found } else { none }
}

// The real bend that makes a point seem to turn, if its tip is within the point's reach and is
// sharp enough. Between two bends that turn the same way, all of the leg sticks out as far as they
// do, so this goes on to its nearer end.
fn Finder.sharp_tip(self, seeming: Bend) -> Bend? {
  var tip = @settled_tip(seeming.index)
  if @end_of_leg(tip, @reach) is some(end) { tip = @settled_tip(end) }
  is_near = (tip - seeming.first).floor_mod(@line.points.size) <= seeming.last - seeming.first
  if is_near { @sharp_bend_at(tip) } else { none }
}

// A second bend skews the first look for a tip, but not a look from closer to it. A tightening curl
// has no tip to settle on, so there are only this many looks.
const looks_for_tip = 3

fn Finder.settled_tip(self, start: Int) -> Int {
  var index = start
  for _ in 0..looks_for_tip {
    tip = @tip(@bend_at(index, @reach) else break)
    if tip == index { break }
    index = tip
  }

  index
}

// The point of a bend that sticks out farthest. Its turn doesn't show which that is, since where a
// line doubles back, it turns as much at all the points near the tip.
fn Finder.tip(self, whole: Bend) -> Int {
  var tip = whole.index
  for index in whole.first..=whole.last {
    if (@line.point(index) - @line.point(tip)).dot(whole.outward) > 0.0 { tip = index }
  }

  tip.floor_mod(@line.points.size)
}

fn Finder.is_on_leg(self, index: Int) -> Bool {
  (arriving, leaving) = @line.legs_at(index)

  // A mouse's line may go straight through a pixel that's at a bend.
  goes_straight = points.angle_between(arriving, leaving) < angle_tolerance
  if goes_straight and not @has_mouse_steps { return true }

  // Among bends that are close together, a wide look can take a tip for part of a leg, or miss the
  // bend where a leg ends. So this looks from half as far too.
  close = @bend_at(index, @reach / 2.0) else return false
  if not goes_straight and close.is_sharper_than(pi / 2.0) and @tip(close) == index { return false }
  [@reach / 2.0, @reach].any(radius => @end_of_leg(index, radius) is not none)
}

// Rounding to whole pixels makes a straight line bulge by up to about this many.
const step_height = 1.4

// If a point is on a straight leg that ends within `radius`, returns the index of the nearer end.
fn Finder.end_of_leg(self, index: Int, radius: F64) -> Int? {
  (back, ahead) = (try @arm(index, -1, radius), try @arm(index, 1, radius))
  rounding = if @has_mouse_steps { step_height } else { 0.0 }
  (index + try leg.steps_to_end(back, ahead, rounding)).floor_mod(@line.points.size)
}

// The line from a point, forward or back, up to where it's `radius` away.
fn Finder.arm(self, start: Int, step: Int, radius: F64) -> List<Point>? {
  (last, exit) = try @line.leave(Circle { center: @line.points[start], radius }, start, step)
  List.filled_by((last - start).abs() + 1, taken => @line.point(start + taken * step)) + [exit]
}
