// Turns the outline of a hand into a bitmap of its skin.
import ./bitmap { Bitmap }
import ./crossings { Crossing, lines_per_row, steps_per_pixel }
import ./points { Point }
import ./problem { Problem }

// Returns how much of each pixel is inside the outline, whose last point is joined to its first.
// It may run either way round, and a part that it goes round twice is inside.
pub fn fill_outline(width: Int, height: Int, outline: [Point]) -> Bitmap fails Problem {
  (columns, rows) = bitmap.checked_size(width, height)
  points.check_all(outline)
  if outline.size < 3 { fail Problem.outline_too_short }

  lines = crossings.by_line(outline, columns, rows)
  var pixels = List.filled(columns * rows, u8(0))
  for y in 0..rows {
    fill_row(edit pixels.chunk(y, columns), lines[y * lines_per_row..(y + 1) * lines_per_row])
  }

  bitmap.of_size(columns, rows, pixels)
}

fn fill_row(edit row: [u8], lines: [List<Crossing>]) {
  // How many more steps of each pixel are inside than of the pixel before it.
  var changes = List.filled(row.size + 2, 0)
  for line in lines {
    for crossing in line {
      x = crossing.at / steps_per_pixel
      part = crossing.at % steps_per_pixel
      changes[x] += crossing.winding * (steps_per_pixel - part)
      changes[x + 1] += crossing.winding * part
    }
  }

  var inside = 0
  for x in 0..row.size {
    inside += changes[x]
    row[x] = u8(inside * 255 / (lines_per_row * steps_per_pixel))
  }
}
