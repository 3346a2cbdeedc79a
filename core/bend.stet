// How a line turns at one of its points. Both corners and hooks are found by measuring that.
import ./points { Point }

// `turn` is in radians, and `outward` is the way that the bend sticks out. The points from `first`
// to `last` are part of the same bend. On a closed line, those may be counted from before its start
// or past its end.
pub data Bend { index: Int, turn: F64, outward: Point, first: Int, last: Int }

pub fn Bend.new(index: Int, arriving: Point, leaving: Point, first: Int, last: Int) -> Bend {
  turn = points.angle_between(arriving, leaving)
  Bend { index, turn, outward: arriving - leaving, first, last }
}

// A bend at exactly the chosen angle isn't sharper than it, whichever way its arithmetic rounds.
pub const angle_tolerance = 1e-6

pub fn Bend.is_sharper_than(self, angle: F64) -> Bool { @turn > angle + angle_tolerance }
