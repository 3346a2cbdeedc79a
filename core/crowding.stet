// Marks the places where lines are too close together to pipe.
import vectors { vec2 }
import ./bitmap { Bitmap }
import ./pinches { Pair, Pixel }
import ./points { Point }

// `marks` is 255 on the bare skin of each gap that's too narrow, and 0 elsewhere. There's a spot
// for each connected patch of marks, and the narrowest comes first.
pub data Crowding { marks: Bitmap, spots: List<Spot> }

// Where a patch of marks is narrowest, and how many pixels wide the gap is there.
pub data Spot { at: Point, gap: F64 }

// A pinch's mark goes this many pixels past its circle. That bridges the stair steps of a slanted
// gap, where no two pixels face each other, and is too little to cross even the thinnest line.
const mark_margin = 0.9

const marked: u8 = 255

// A mark whose patch has no spot yet.
const unlisted: u8 = 1

pub fn find(paste: [u8], skin: Bitmap, least_gap: F64) -> Crowding {
  var found = pinches.find(paste, skin, least_gap)
  var marks = List.filled(paste.size, u8(0))
  for pinch in found {
    diameter = pinch.pair.span() + 2.0 * mark_margin
    pinch.pair.each_run((diameter * diameter).to_int_clamped(), skin, (start, end) => {
      for at in start..end {
        is_bare_skin = pinches.is_covered(skin.pixels[at]) and not pinches.is_covered(paste[at])
        marks[at] = if is_bare_skin { unlisted } else { 0 }
      }
    })
  }

  found.sort_by(pinch => pinch.gap)
  var spots = List<Spot>()
  for pinch in found {
    middle = pinch.pair.middle()
    if marks[middle.y * skin.width + middle.x] != unlisted { continue }
    spots.push(Spot { at: center_of(pinch.pair), gap: pinch.gap })
    finish_patch(edit marks, skin.width, skin.height, middle)
  }

  // What's left are bits of circles that paste or the hand's edge cuts off from their gaps.
  for edit mark in marks {
    mark = if mark == marked { marked } else { 0 }
  }

  Crowding { marks: bitmap.of_size(skin.width, skin.height, marks), spots }
}

fn center_of(pair: Pair) -> Point {
  sum = vec2(F64(pair.from.x + pair.to.x), F64(pair.from.y + pair.to.y))
  sum / 2.0 + 0.5
}

// Turns a patch of unlisted marks into finished ones. Pixels that touch at a corner are connected.
fn finish_patch(edit marks: [u8], width: Int, height: Int, start: Pixel) {
  var waiting: List<Pixel> = [start]
  marks[start.y * width + start.x] = marked
  while waiting.pop() is some(pixel) {
    for y in max(pixel.y - 1, 0)..min(pixel.y + 2, height) {
      for x in max(pixel.x - 1, 0)..min(pixel.x + 2, width) {
        if marks[y * width + x] == unlisted {
          marks[y * width + x] = marked
          waiting.push(Pixel { x, y })
        }
      }
    }
  }
}
