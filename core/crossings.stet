// Finds what an outline winds round, for the skin of a hand and for the inside of a filled band.
import ./points { Point }

// Each row of pixels is measured along this many horizontal lines, in this many steps to a pixel.
pub const lines_per_row = 16
pub const steps_per_pixel = 256

// Where an outline crosses a line, in steps from the left. Going right, the number of times that it
// winds round changes there by `winding`, which is 1 or -1.
pub data Crossing { at: Int, winding: Int }

// Returns where each line goes into an outline and comes out, in order from the left. A crossing
// that's off the picture is moved to its edge.
pub fn by_line(outline: [Point], width: Size, height: Size) -> List<List<Crossing>> {
  var lines = List.filled(height * lines_per_row, List<Crossing>())
  for index, from in outline {
    to = outline[(index + 1) % outline.size]
    winding = if from.y < to.y { 1 } else { -1 }
    first = first_line_below(min(from.y, to.y), lines.size)
    for line in first..first_line_below(max(from.y, to.y), lines.size) {
      y = (F64(line) + 0.5) / F64(lines_per_row)
      x = from.x + (to.x - from.x) * ((y - from.y) / (to.y - from.y))
      at = (x * F64(steps_per_pixel)).round().to_int_clamped(0, width * steps_per_pixel)
      lines[line].push(Crossing { at, winding })
    }
  }

  for edit line in lines { keep_ins_and_outs(edit line) }
  lines
}

fn first_line_below(y: F64, line_count: Size) -> Int {
  (y * F64(lines_per_row) - 0.5).ceil().to_int_clamped(0, line_count)
}

// Puts a line's crossings in order, and keeps those where it goes in (1) or comes out (-1). A part
// that's wound round either way, or twice, is just inside.
pub fn keep_ins_and_outs(edit line: List<Crossing>) {
  line.sort_by(crossing => crossing.at)
  var winding = 0
  for edit crossing in line {
    was_inside = winding != 0
    winding += crossing.winding
    crossing.winding = Int(winding != 0) - Int(was_inside)
  }

  line.retain(crossing => crossing.winding != 0)
}
