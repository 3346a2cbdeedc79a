// The inside of a filled band. It goes into the same samples as the band's shape, so that there's
// no crack between them.
import vectors { vec2 }
import ./crossings { Crossing, lines_per_row, steps_per_pixel }
import ./patch { Area, Samples, sample_x, sample_y, tile_side }
import ./points { Point }

// Along each of the area's horizontal lines, the crossings go in and out by turns. Each sample of a
// pixel is on one of those lines.
pub type Fill { pub readonly area: Area, lines: List<List<Crossing>> }

// Takes in all that any of the outlines winds round, within `bounds`.
pub fn Fill.new(outlines: [List<Point>], bounds: Area) -> Fill {
  // There's a pixel to spare on each side, for `seal`.
  area = bounds.around(outlines.flatten().flat_map(point => [point - 1.0, point + 1.0]))
  (width, height) = (area.right - area.left, area.bottom - area.top)
  origin = vec2(F64(area.left), F64(area.top))
  var lines = List.filled(height * lines_per_row, List<Crossing>())
  for outline in outlines {
    for at, line in crossings.by_line(outline.map(point => point - origin), width, height) {
      lines[at].extend(line)
    }
  }

  for edit line in lines { crossings.keep_ins_and_outs(edit line) }
  Fill { area, lines }
}

// Whether all of a tile is inside, as most of a large fill's are.
pub fn Fill.holds(self, left: Int, top: Int) -> Bool {
  if top < @area.top or top + tile_side > @area.bottom { return false }
  start = (left - @area.left) * steps_per_pixel
  @lines[(top - @area.top) * lines_per_row..][..tile_side * lines_per_row].all(line => {
    next = line.partition_point(crossing => crossing.at <= start)
    next % 2 == 1 and line[next].at >= start + tile_side * steps_per_pixel
  })
}

// Makes each sample that's inside solid, in the tile whose top left pixel is at `left` and `top`.
pub fn Fill.paint(self, edit tile: [Samples], left: Int, top: Int) {
  @make_solid(edit tile, left, top, least_tone: 0)
}

// Where a shape's soft edge meets the fill, it's no edge at all. So the shape is made solid within
// a pixel of the fill.
pub fn Fill.seal(self, edit tile: [Samples], left: Int, top: Int) {
  for (right, down) in [(-1, 0), (1, 0), (0, -1), (0, 1)] {
    @make_solid(edit tile, left + right, top + down, least_tone: 128)
  }
}

fn Fill.make_solid(self, edit tile: [Samples], left: Int, top: Int, least_tone: u8) {
  for k in 0..16 {
    // Where this sample is in the tile's first column, in the crossings' steps.
    start = (left - @area.left) * steps_per_pixel + sixteenths(sample_x[k], steps_per_pixel)
    for y in max(@area.top, top)..min(@area.bottom, top + tile_side) {
      line = @lines[(y - @area.top) * lines_per_row + sixteenths(sample_y[k], lines_per_row)]
      edit row = tile.chunk(y - top, tile_side)
      for span in line.partition_point(crossing => crossing.at <= start) / 2..line.size / 2 {
        first = max((line[2 * span].at - start).ceil_div(steps_per_pixel), 0)
        if first >= tile_side { break }
        end = min((line[2 * span + 1].at - start).ceil_div(steps_per_pixel), tile_side)
        for x in first..end {
          if row[x][k] >= least_tone { row[x][k] = 255 }
        }
      }
    }
  }
}

inline fn sixteenths(count: F32, whole: Int) -> Int { (count * F32(whole) / 16.0).to_int_clamped() }
