// Marks the places where lines are too close together to pipe.
import ./bitmap { Bitmap }
import ./notches { Notches }
import ./pinches { Pair }
import ./pixels { Pixel, is_covered }
import ./pockets
import ./points { Point }

// `marks` is 255 on the bare skin of each gap that's too narrow, and 0 elsewhere. There's a spot
// for each connected patch of marks, and the narrowest comes first.
pub data Crowding { marks: Bitmap, spots: List<Spot> }

// Where a patch of marks is narrowest, and how many pixels wide the gap is there.
pub data Spot { at: Point, gap: F64 }

// A pinch's mark goes this many pixels past its circle. That bridges the stair steps of a slanted
// gap, where no two pixels face each other, and is too little to cross even the thinnest line.
const mark_margin = 0.9

// Lines that join are meant to touch. So the notch between them is only crowded if it's too narrow
// for longer than twice the least gap. An exact wedge is, if they meet at less than 28°, where it
// widens by one pixel in two. But pixels blunt its tip, so at 20° only some are found to be.
//
// That alone would let a coarse cone pass any slot, so a notch can't be much deeper than its own
// gap either. Pixels can take nearly 4 off the depth of a slot that's 2 by 10, which has to be
// crowded. They also add to that of a wedge's tip, so no gap counts as less than 2.
fn deepest_notch(gap: F64, least_gap: F64) -> F64 { min(2.0 * least_gap, 3.0 * max(gap, 2.0)) }

// A mark starts as a candidate. It's kept once its patch is known to be more than a notch, and
// finished once that patch has its spot.
const candidate: u8 = 1
const kept: u8 = 2
const finished: u8 = 255

// A pinch or a hole, and one of the pixels that it has marked.
data Finding { spot: Spot, pixel: Pixel, pair: Pair? = none }

spec fn are_on_bare_skin(marks: [u8], paste: [u8], skin: Bitmap) -> Bool {
  every at, mark in marks { mark == 0 or pinches.is_bare_skin(paste, skin, at) }
}

pub fn find(paste: [u8], skin: Bitmap, least_gap: F64) -> Crowding {
  require paste.size == skin.pixels.size

  claim result.marks.width == skin.width and result.marks.height == skin.height
  claim every mark in result.marks.pixels { mark == 0 or mark == 255 }
  claim are_on_bare_skin(result.marks.pixels, paste, skin)
  claim every spot in result.spots { spot.gap < least_gap }
  claim every at in 1..result.spots.size { result.spots[at - 1].gap <= result.spots[at].gap }

  var marks = List.filled(paste.size, u8(0))
  findings = mark_candidates(edit marks, paste, skin, least_gap)

  var notches = Notches.new(paste, skin)
  for finding in findings.sorted_by(finding => finding.pair?.span() else 0.0) {
    if marks[finding.pixel.y * skin.width + finding.pixel.x] != candidate { continue }
    depth = deepest_notch(finding.spot.gap, least_gap)
    if finding.pair is some(pair) and notches.has(pair, depth) { continue }
    change_patch(edit marks, skin, finding.pixel, from: candidate, to: kept)
  }

  // A patch that's kept may be narrowest in a notch, as a long wedge is.
  var spots = List<Spot>()
  for finding in findings {
    if marks[finding.pixel.y * skin.width + finding.pixel.x] != kept { continue }
    spots.push(finding.spot)
    change_patch(edit marks, skin, finding.pixel, from: kept, to: finished)
  }

  // What's left is notches, and bits of circles that are cut off from their gaps.
  for edit mark in marks {
    mark = if mark == finished { finished } else { 0 }
  }

  Crowding { marks: bitmap.of_size(skin.width, skin.height, marks), spots }
}

// Marks every pinch and small hole, and returns them with the narrowest first.
fn mark_candidates(edit marks: [u8], paste: [u8], skin: Bitmap, least_gap: F64) -> List<Finding> {
  claim if are_on_bare_skin(old marks, paste, skin) { are_on_bare_skin(marks, paste, skin) }
  claim every finding in result { finding.spot.gap < least_gap }
  claim every at, finding in result {
    every later in result[at..] { finding.spot.gap <= later.spot.gap }
  }

  var findings = List<Finding>()
  for pinch in pinches.find(paste, skin, least_gap) {
    mark_circle(edit marks, pinch.pair, paste, skin)
    spot = Spot { at: pinch.pair.center(), gap: pinch.gap }
    findings.push(Finding { spot, pixel: pinch.pair.middle(), pair: pinch.pair })
  }

  for (hole, gap) in pockets.small_holes(paste, skin, least_gap) {
    for pixel in hole.pixels { marks[pixel.y * skin.width + pixel.x] = candidate }
    pixel = hole.middle()
    findings.push(Finding { spot: Spot { at: pixel.center(), gap }, pixel })
  }

  findings.sort_by(finding => finding.spot.gap)
  findings
}

fn mark_circle(edit marks: [u8], pair: Pair, paste: [u8], skin: Bitmap) {
  claim if are_on_bare_skin(old marks, paste, skin) { are_on_bare_skin(marks, paste, skin) }

  diameter = pair.span() + 2.0 * mark_margin
  pair.each_run((diameter * diameter).to_int_clamped(), skin, (start, end) => {
    for at in start..end {
      is_bare_skin = is_covered(skin.pixels[at]) & (not is_covered(paste[at]))
      marks[at] = if is_bare_skin { candidate } else { 0 }
    }
  })
}

// Changes a patch's marks from one stage to the next. Pixels that touch at a corner are connected.
fn change_patch(edit marks: [u8], skin: Bitmap, start: Pixel, from: u8, to: u8) {
  require from != to

  claim every at, mark in marks {
    mark == (old marks)[at]
      or (mark == to and ((old marks)[at] == from or at == start.y * skin.width + start.x))
  }

  (width, height) = (skin.width, skin.height)
  var waiting: List<Pixel> = [start]
  marks[start.y * width + start.x] = to
  while waiting.pop() is some(pixel) {
    decreases waiting.size + marks.count_of(from)

    for y in max(pixel.y - 1, 0)..min(pixel.y + 2, height) {
      for x in max(pixel.x - 1, 0)..min(pixel.x + 2, width) {
        if marks[y * width + x] == from {
          marks[y * width + x] = to
          waiting.push(Pixel { x, y })
        }
      }
    }
  }
}
