// Turns the outline of a hand into a bitmap of its skin.
import ./bitmap { Bitmap }
import ./points { Point }
import ./problem { Problem }

// Each row of pixels is measured along this many horizontal lines, in this many steps to a pixel.
pub const lines_per_row = 16
pub const steps_per_pixel = 256

// Where the outline crosses a line, in steps from the left, and whether it goes down (1) or up
// (-1).
pub data Crossing { at: Int, winding: Int }

// Returns how much of each pixel is inside the outline, whose last point is joined to its first.
// It may run either way round, and a part that it goes round twice is inside.
pub fn fill_outline(width: Int, height: Int, outline: [Point]) -> Bitmap fails Problem {
  (columns, rows) = bitmap.checked_size(width, height)
  points.check_all(outline)
  if outline.size < 3 { fail Problem.outline_too_short }

  lines = crossings_by_line(outline, columns, rows)
  var pixels = List.filled(columns * rows, u8(0))
  for y in 0..rows {
    fill_row(edit pixels.chunk(y, columns), lines[y * lines_per_row..(y + 1) * lines_per_row])
  }

  bitmap.of_size(columns, rows, pixels)
}

// Each line's crossings are in order from the left. One that's off the picture is moved to its
// edge.
pub fn crossings_by_line(outline: [Point], width: Size, height: Size) -> List<List<Crossing>> {
  var lines = List.filled(height * lines_per_row, List<Crossing>())
  for index, from in outline {
    to = outline[(index + 1) % outline.size]
    winding = if from.y < to.y { 1 } else { -1 }
    first = first_line_below(min(from.y, to.y), lines.size)
    for line in first..first_line_below(max(from.y, to.y), lines.size) {
      y = (F64(line) + 0.5) / F64(lines_per_row)
      x = from.x + (to.x - from.x) * ((y - from.y) / (to.y - from.y))
      at = (x * F64(steps_per_pixel)).round().to_int_clamped(0, width * steps_per_pixel)
      lines[line].push(Crossing { at, winding })
    }
  }

  for edit line in lines { line.sort_by(crossing => crossing.at) }
  lines
}

fn first_line_below(y: F64, line_count: Size) -> Int {
  (y * F64(lines_per_row) - 0.5).ceil().to_int_clamped(0, line_count)
}

fn fill_row(edit row: [u8], lines: [List<Crossing>]) {
  // How many more steps of each pixel are inside than of the pixel before it.
  var changes = List.filled(row.size + 2, 0)
  for line in lines {
    var winding = 0
    for crossing in line {
      entering = Int(winding + crossing.winding != 0) - Int(winding != 0)
      winding += crossing.winding
      x = crossing.at / steps_per_pixel
      part = crossing.at % steps_per_pixel
      changes[x] += entering * (steps_per_pixel - part)
      changes[x + 1] += entering * part
    }
  }

  var inside = 0
  for x in 0..row.size {
    inside += changes[x]
    row[x] = u8(inside * 255 / (lines_per_row * steps_per_pixel))
  }
}
