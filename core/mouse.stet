// A mouse's points are on whole pixels, so its lines have stair steps.
import ./points { Point }

// Whole pixels that are at least this far apart are taken to be vertices, and not a mouse's steps.
const shortest_exact_leg = 12.0

// Whether an open line has a stair step anywhere.
pub fn has_steps(line: [Point]) -> Bool {
  for at in 1..line.size - 1 {
    if is_stair_step(line[at] - line[at - 1], line[at + 1] - line[at]) { return true }
  }

  false
}

pub fn is_stair_step(arriving: Point, leaving: Point) -> Bool {
  [arriving, leaving].all(is_whole_pixels)
    and min(arriving.length(), leaving.length()) < shortest_exact_leg
    and points.angle_between(arriving, leaving) > 0.0
}

pub fn is_whole_pixels(leg: Point) -> Bool { leg == leg.map(x => x.round()) }
