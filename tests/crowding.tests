// Marking the places that are too close for a cone, through the calls that a user makes.
import mehndi { Bitmap, Design, Guide, Ornament, Point, fill_outline }
import random
import vectors { vec2 }
import ../core/helpers { heading, path, scattered }
import ./common { any_degrees, any_line_and_style, blank, flat, solid }

// Paints a line that's 4 pixels wide.
fn draw_bar(edit design: Design, middle: Point, degrees: F64, length: F64 = 50.0) {
  half = heading(degrees) * length / 2.0
  design.draw(Guide.open([middle - half, middle + half]), solid(4.0))
}

test "parallel lines are marked all along if they're a pixel too close, and not with a pixel to spare" (
  seed: u32,
) {
  var rng = random.new(seed), design = blank(70)
  (degrees, gap) = (360.0 * rng.float(), 2.0 + 10.0 * rng.float())
  center = vec2(rng.float(), rng.float()) + 35.0
  for side in [-1.0, 1.0] {
    draw_bar(edit design, center + heading(degrees + 90.0) * side * (gap / 2.0 + 2.0), degrees)
  }

  roomy = design.crowding(gap - 1.0)
  expect roomy.spots.is_empty() and roomy.marks.pixels.all(tone => tone == 0)
  crowded = design.crowding(gap + 1.0)
  expect crowded.spots.size == 1 and crowded.spots[0].gap.is_near(gap, 1.0)
  for along in -20..=20 {
    point = center + heading(degrees) * F64(along)
    expect crowded.marks.at(point.x.to_int_clamped(), point.y.to_int_clamped()) == 255
  }
}

// A narrower gap may be split between two pixels that each have half their samples covered. Then
// the lines count as touching.
test "a hairline between two lines is one crowded place, at any slant" (seed: u32) {
  var rng = random.new(seed), design = blank(70)
  (degrees, gap) = (any_degrees(edit rng), 1.35 + 0.65 * rng.float().powi(3))
  center = vec2(rng.float(), rng.float()) + 35.0
  for side in [-1.0, 1.0] {
    draw_bar(edit design, center + heading(degrees + 90.0) * side * (gap / 2.0 + 2.0), degrees)
  }

  spots = design.crowding(3.0 + 9.0 * rng.float()).spots
  expect spots.size == 1 and spots[0].gap.is_near(gap, 1.0)
}

test "diagonal lines that all but touch are marked" {
  var design = blank(70)
  for side in [-1.0, 1.0] {
    draw_bar(edit design, vec2(35.0, 35.0) + heading(135.0) * side * 2.6, 45.0)
  }

  expect design.paste().at(35, 35) < 20 and design.crowding(6.0).marks.at(35, 35) == 255
}

test "a crossing is only marked if it's shallow enough to leave long, thin wedges" {
  degrees = F64(each(0..8)) * 11.0
  for (crossing, wedges) in [(90.0, 0), (65.0, 0), (45.0, 0), (15.0, 2)] {
    var design = blank(100)
    draw_bar(edit design, vec2(50.2, 50.4), degrees, length: 100.0)
    draw_bar(edit design, vec2(50.2, 50.4), degrees + crossing, length: 100.0)
    expect design.crowding(6.0).spots.size == wedges
  }
}

test "each crowded place has a spot, and the narrowest comes first" {
  var design = blank(70)
  for y in [10.0, 17.0, 40.0, 46.0, 60.0] { draw_bar(edit design, vec2(35.0, y), 0.0) }
  found = design.crowding(5.0)
  expect found.spots.map(spot => (spot.at.y, spot.gap)) == [(43.0, 2.0), (13.5, 3.0)]
  expect [11, 12, 13, 14, 15].map(y => found.marks.at(35, y)) == [0, 255, 255, 255, 0]
}

test "the cells of a net are marked if they're too small" {
  var design = blank(70)
  degrees = each(0.0, 20.0, 45.0)
  for way in [degrees, degrees + 90.0] {
    for offset in [-9.0, 0.0, 9.0] {
      draw_bar(edit design, vec2(35.0, 35.0) + heading(way + 90.0) * offset, way)
    }
  }

  found = design.crowding(6.0)
  for turn in [45.0, 135.0, 225.0, 315.0] {
    cell = vec2(35.0, 35.0) + heading(degrees + turn) * 6.4
    expect found.marks.at(cell.x.to_int_clamped(), cell.y.to_int_clamped()) == 255
  }

  expect design.crowding(4.0).spots.is_empty()
}

test "the ends of a small curl are marked if they nearly meet" {
  var design = blank(40)
  curl = List.filled_by(61, k => vec2(20.2, 20.4) + heading(15.0 + 5.5 * F64(k)) * 4.5)
  design.draw(Guide.open(curl), solid(3.0))
  expect design.crowding(4.0).spots.size == 1
}

// Paints one cell of a net: two pairs of lines, each with `gap` pixels of bare skin between them.
fn draw_cell(edit design: Design, middle: Point, ways: [F64; 2], gaps: [F64; 2]) {
  for at, way in ways {
    for side in [-1.0, 1.0] {
      offset = heading(way + 90.0) * side * (gaps[at] / 2.0 + 2.0)
      draw_bar(edit design, middle + offset, way, length: 200.0)
    }
  }
}

test "the cell between two rungs that are too close is marked, however long they are" {
  var design = blank(50)
  length = F64(each(24..29))
  draw_cell(edit design, vec2(10.0 + length / 2.0, 25.0), [0.0, 90.0], [2.0, length])
  expect design.crowding(6.0).marks.at(20, 25) == 255
}

test "the diamonds of a net are marked if its lines are too close" {
  var design = blank(70)
  draw_cell(edit design, vec2(35.2, 35.4), [10.0, 45.0], [each(9.5, 10.0, 10.5), 10.0])
  expect design.crowding(12.0).marks.at(35, 35) == 255
}

test "the diamonds of a net aren't marked if its lines have room" {
  var design = blank(50)
  degrees = 5.0 * F64(each(0..9))
  draw_cell(edit design, vec2(25.2, 25.4), [degrees, degrees + 45.0], [5.0, 5.0])
  expect design.crowding(4.0).spots.is_empty()
}

test "dots within one band are marked if they nearly touch" {
  dot = Bitmap.filled_by(40, 40, (x, y) => if vec2(F64(x) - 19.5, F64(y) - 19.5).length() < 16.0 {
    255
  } else {
    0
  })

  var design = blank(70)
  design.draw(Guide.open(path([5.0, 35.0, 65.0, 35.0])), Ornament.new(dot, dot, 15.0))
  expect design.crowding(5.0).spots.size == 3 and design.crowding(1.5).spots.is_empty()
}

test "lines are only crowded if they're at least half covered, and never for a least gap of 0" {
  (tone, expected) = each((u8(128), 1), (127, 0))
  var design = blank(200)
  for y in [94.0, 106.0] {
    design.draw(Guide.open(path([20.0, y, 180.0, y])), solid(10.0, tone: tone))
  }

  expect design.crowding(6.0).spots.size == expected and design.crowding(0.0).spots.is_empty()
}

// A band of twenty teeth, each with a slot after it. The last slot is open at the side.
fn comb(slot_width: Int, slot_depth: Int) -> Design {
  tooth =
    Bitmap.filled_by(8, 20, (x, y) => if x >= 8 - slot_width and y < slot_depth { 0 } else { 255 })
  var design = blank(200)
  design.draw(Guide.open(path([20.0, 100.0, 180.0, 100.0])), Ornament.new(tooth, flat(255), 20.0))
  design
}

test "each deep slot of a comb is marked, however coarse the cone" {
  design = comb(2, 10)
  expect design.crowding(2.0).spots.is_empty()
  for least_gap in [3.0, 4.0, 5.0, 6.0, 12.0, 20.0] {
    spots = design.crowding(least_gap).spots
    expect spots.map(spot => spot.at.x).sorted() == List.filled_by(19, k => 27.0 + 8.0 * F64(k))
    expect spots.all(spot => 90.0 < spot.at.y < 100.0)
  }
}

test "a comb's shallow slots are notches" {
  design = comb(4, 6)
  for least_gap in [5.0, 6.0, 12.0, 20.0] { expect design.crowding(least_gap).spots.is_empty() }
}

test "marks are only on bare skin, and each spot is on one" (seed: u32) {
  var rng = random.new(seed)
  var design = Design.new(fill_outline(37, 41, scattered(edit rng, 7, 40.0)))
  (line, style) = any_line_and_style(edit rng)
  design.draw(line, style)
  least_gap = 12.0 * rng.float()
  (found, paste) = (design.crowding(least_gap), design.paste())
  for at, tone in found.marks.pixels {
    expect tone == 0 or (tone == 255 and paste.pixels[at] < 128 and design.skin().pixels[at] >= 128)
  }

  for spot in found.spots {
    (x, y) = (spot.at.x.ceil().to_int_clamped() - 1, spot.at.y.ceil().to_int_clamped() - 1)
    expect spot.gap < least_gap and found.marks.at(x, y) == 255
  }
}
