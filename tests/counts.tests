// Choosing how many repeats a band has, through the calls that a user makes.
import mehndi { Bitmap, Design, Guide, Layer, Ornament, Piece, Problem }
import random
import vectors { vec2 }
import ../core/helpers {
  cuts, entry, heading, length_of, path, repeats, repeats_by_stretch, scattered, traced,
}
import ./common { blank, column, motif, shaken, solid, squares }

const center = vec2(100.0, 100.0)

fn triangle() -> Bitmap { motif((x, y) => x <= y) }

fn triangles() -> Ornament { Ornament.new(triangle(), triangle(), 20.0) }

fn triangles_with_ends() -> Ornament {
  Ornament.new(triangle(), triangle(), 20.0, end: Bitmap.filled_by(20, 40, (_, _) => 255))
}

// Angles go clockwise from the top.
fn ring_from_top(radius: F64, start: F64 = 0.0) -> Guide {
  Guide.closed(List.filled_by(360, at => center + heading(start + F64(at) - 90.0) * radius))
}

fn across(length: F64) -> Guide { Guide.open(path([0.0, 100.0, length, 100.0])) }

fn frame(bottom: F64) -> Guide {
  Guide.closed(path([20.0, 20.0, 180.0, 20.0, 180.0, bottom, 20.0, bottom]))
}

fn others(pieces: [Piece]) -> List<Piece> { pieces.filter(piece => piece.part is not :border) }

fn expect_lengths(pieces: [Piece], lengths: [F64]) {
  expect pieces.size == lengths.size
  for at, piece in pieces { expect length_of(piece).is_near(lengths[at], 0.1) }
}

fn expect_in_place(pieces: [Piece], expected: [Piece]) {
  expect pieces.map(piece => piece.quads.size) == expected.map(piece => piece.quads.size)
  for at, piece in pieces {
    for k, quad in piece.quads {
      for corner, place in quad.places {
        expect (place - expected[at].quads[k].places[corner]).length() < 1e-6
      }
    }
  }
}

test "a ring's repeats begin at its first point, and at equal angles from there" {
  (radius, fitting, start, count) =
    each((60.0, 19, 0.0, 12), (85.0, 27, 0.0, 24), (85.0, 27, 15.0, 12), (60.0, 19, 7.0, 1))
  expect triangles().lay_out(ring_from_top(radius, start)).size == fitting
  pieces = triangles().lay_out_counted(ring_from_top(radius, start), count)
  expect pieces.size == count and others(pieces).is_empty()
  for at, piece in pieces {
    way = (entry(piece.quads[0]) - center).normalize_or_zero()
    expect (way - heading(start + 360.0 * F64(at) / F64(count) - 90.0)).length() < 0.5.to_radians()
    expect piece.quads.all(quad => (quad.places[3] - quad.places[0]).length().is_near(20.0, 1e-6))
  }
}

test "a ring starts where it does with no count, and a multiple of its count lines up with it" {
  (radius, count, times) = each((60.0, 12, 2), (60.0, 12, 31), (160.2, 8, 125))
  few = triangles().lay_out_counted(ring_from_top(radius), count)
  many = triangles().lay_out_counted(ring_from_top(radius), count * times)
  expect entry(few[0].quads[0]) == entry(triangles().lay_out(ring_from_top(radius))[0].quads[0])
  for at, piece in few {
    expect (entry(piece.quads[0]) - entry(many[at * times].quads[0])).length() < 0.01
  }
}

test "end pieces keep their size, and the repeats fill the rest" {
  (count, each_length) = each((4, 45.0), (1, 180.0), (180, 1.0))
  pieces = triangles_with_ends().lay_out_counted(across(200.0), count)
  expect pieces[0].part is :end and pieces[count + 1].part is :end
  expect_lengths(pieces, [10.0] + List.filled(count, each_length) + [10.0])
}

test "a line that's just its two ends with no count has the repeats that it has pixels for" {
  expect repeats(triangles_with_ends().lay_out(across(24.0))).is_empty()
  expect_lengths(triangles_with_ends().lay_out_counted(across(24.0), 2), [10.0, 2.0, 2.0, 10.0])
  expect triangles_with_ends().lay_out_counted(across(each(12.0, 20.0, 20.9)), 1) fails :too_many(0)
}

test "a count is refused if it's out of range, or leaves less than a pixel for a repeat" {
  for count in [0, -1, 1001, Int.max_value(), Int.min_value()] {
    expect triangles_with_ends().lay_out_counted(across(5000.0), count) fails :out_of_range
  }

  expect repeats(triangles_with_ends().lay_out_counted(across(5000.0), 1000)).size == 1000
  expect triangles_with_ends().lay_out_counted(across(200.0), 181) fails :too_many(180)
  expect repeats(triangles().lay_out_counted(frame(180.0), 560)).size == 560
  expect triangles().lay_out_counted(frame(180.0), 561) fails :too_many(560)
}

test "a frame's sides share its count, and its corner pieces stay where they were" {
  (bottom, count, sides) = each((180.0, 8, [2, 2, 2, 2]), (110.0, 6, [2, 1, 2, 1]))
  pieces = triangles().lay_out_counted(frame(bottom), count)
  expect repeats_by_stretch(pieces).map(side => side.size) == sides.list() + [0]
  expect_lengths(repeats(pieces), List.filled(count, 70.0))
  expect others(pieces).size == 4
  expect_in_place(others(pieces), others(triangles().lay_out(frame(bottom))))
  expect repeats(triangles().lay_out(frame(180.0))).size == 28
}

test "a count that doesn't divide among the sides is still met, unless a side would have none" {
  pieces = triangles().lay_out_counted(frame(180.0), 6)
  expect_lengths(repeats(pieces).sorted_by(length_of), [70.0, 70.0, 70.0, 70.0, 140.0, 140.0])
  expect_in_place(others(pieces), others(triangles().lay_out(frame(180.0))))
  expect triangles().lay_out_counted(frame(180.0), each(1, 3)) fails :too_few(4)
}

test "a side that's just its corner pieces with no count can stay so" {
  pieces = triangles().lay_out_counted(frame(45.0), 2)
  expect_lengths(repeats(pieces), [140.0, 140.0])
  expect_in_place(others(pieces), others(triangles().lay_out(frame(45.0))))
}

fn any_scribble(edit rng: random.Rng) -> Guide {
  var line = path([0.0, 0.0, 9.0, 0.0])
  line.extend(scattered(edit rng, rng.between(1, 6), 3.0 + 150.0 * rng.float()))
  if rng.chance(0.5) { line = traced(line) }
  if rng.chance(0.5) { Guide.closed(line) } else { Guide.open(line) }
}

// Its repeats are at least 4 pixels long with no count.
fn any_style(edit rng: random.Rng) -> Ornament {
  border = Bitmap.filled_by(rng.between(2, 9), 2, (_, _) => 255)
  end = if rng.chance(0.5) { Bitmap.new(1, 2, [255, 255]) } else { none }
  Ornament.new(border, border, 4.0 + 20.0 * rng.float(), end, 180.0 * rng.float())
}

test "on any line, a band has just its count, or says the nearest that it could have" (seed: u32) {
  var rng = random.new(seed)
  (line, style) = (any_scribble(edit rng), any_style(edit rng))
  wanted = rng.between(1, [6, 60, 1000][rng.below(3)])
  var count = wanted
  _ = style.lay_out_counted(line, wanted) catch e {
    count = match e {
      :too_few(least) => least
      :too_many(most) => most
      :out_of_range => panic("it's in range")
    }
  }

  // A refusal is only for a band with a stretch that would have none, or with no pixel to spare.
  uncounted = style.lay_out(line)
  expect count <= max(wanted, repeats_by_stretch(uncounted).count(stretch => stretch.size > 0))
  expect count >= min(wanted, repeats(uncounted).count(piece => length_of(piece) >= 1.0))
  if count == 0 { return }

  pieces = style.lay_out_counted(line, count)
  expect repeats(pieces).size == count
  expect others(pieces).map(piece => piece.part) == others(uncounted).map(piece => piece.part)
}

test "on any line, the count that fits anyway changes nothing" (seed: u32) {
  var rng = random.new(seed)
  (line, style) = (any_scribble(edit rng), any_style(edit rng))
  pieces = style.lay_out(line)
  if repeats(pieces).is_empty() or repeats(pieces).any(piece => length_of(piece) < 1.0) { return }
  expect style.lay_out_counted(line, repeats(pieces).size) == pieces
}

test "on straight legs that a length divides, every repeat has that length" (seed: u32) {
  var rng = random.new(seed)
  (repeat, wanted) = (1.0 + 200.0 * rng.float().powi(3), List.filled_by(3, _ => rng.between(9, 40)))

  // Each end piece takes 10 pixels, and so does each side of a right angle.
  var line = path([0.0, 0.0]), way = 360.0 * rng.float()
  for leg, count in wanted {
    line.push(line[leg] + heading(way) * (20.02 + repeat * F64(count)))
    way += if rng.chance(0.5) { 90.0 } else { -90.0 }
  }

  pieces = triangles_with_ends().lay_out_counted(Guide.open(line), wanted.sum())
  expect repeats_by_stretch(pieces).map(stretch => stretch.size) == wanted
  expect repeats(pieces).all(piece => length_of(piece).is_near(repeat, 0.01))
  expect_lengths(pieces.filter(piece => piece.part is :end), [10.0, 10.0])
}

// How many dashes there are round a circle, which mustn't start in one.
fn dashes(paste: Bitmap, radius: F64) -> Int {
  tones =
    ring_from_top(radius).points.map(at => paste.at(at.x.to_int_clamped(), at.y.to_int_clamped()))
  cuts(tones).size / 2
}

test "one ornament is painted with a different count on each ring, and with none on another" {
  dashed = Ornament.new(motif((x, _) => 10 <= x < 30), triangle(), 20.0)
  var design = blank()
  design.draw_counted(ring_from_top(60.0), dashed, 12)
  design.draw_counted(ring_from_top(85.0), dashed, 24)
  design.draw(ring_from_top(35.0), dashed)
  expect [60.0, 85.0, 35.0].map(radius => dashes(design.paste(), radius)) == [12, 24, 11]
}

test "the count that fits anyway paints the same picture as none" {
  var counted = blank(), uncounted = blank()
  counted.draw_counted(ring_from_top(60.0), triangles(), 19)
  uncounted.draw(ring_from_top(60.0), triangles())
  expect counted.paste() == uncounted.paste()
}

test "a count that's refused leaves the design as it was" {
  var design = blank()
  design.draw_counted(ring_from_top(60.0), triangles(), 12)
  (before, layer) = (design.paste(), Layer(each(0, 1), 9.0))
  for count in [0, -1, 1001] {
    expect design.draw_counted(ring_from_top(85.0), triangles(), count, layer) fails :out_of_range
  }

  expect design.draw_counted(ring_from_top(85.0), triangles(), 1000, layer) fails :too_many(533)
  expect design.draw_counted(frame(180.0), triangles(), 3, layer) fails :too_few(4)
  expect design.paste() == before

  // Nor does a refused band hide anything later.
  var fresh = blank()
  fresh.draw_counted(ring_from_top(60.0), triangles(), 12)
  design.draw(across(200.0), triangles(), Layer(-1))
  fresh.draw(across(200.0), triangles(), Layer(-1))
  expect design.paste() == fresh.paste()
}

// This wouldn't build if drawing or laying out with no count could fail, or if Problem had another
// case.
fn draw_with_no_count(edit design: Design) -> Int fails Problem {
  line = Guide.open(path([0.0, 100.0, 200.0, 100.0])) catch e {
    match e {
      :bad_size(_, _) | :wrong_pixel_count(_, _) | :bad_point(_) | :outline_too_short => fail e
      :guide_too_short | :bad_width | :bad_angle | :bad_gap => fail e
    }
  }

  design.draw(line, triangles())
  triangles().lay_out(line).size
}

test "a program that gives no count has only a Problem to handle" {
  var design = blank()
  expect draw_with_no_count(edit design) == 10
}

test "a motif's shape stretches with it, whichever band is drawn first" {
  box = motif((x, y) => 10 <= x <= 29 and 10 <= y <= 29 and not (14 <= x <= 25 and 14 <= y <= 25))
  (post, boxes) = (Guide.open(path([80.0, 0.0, 80.0, 200.0])), Ornament.new(box, box, 40.0))
  (is_counted, is_post_first) = (each(false, true), each(false, true))
  var design = blank()
  if is_post_first { design.draw(post, solid(10.0)) }
  if is_counted {
    design.draw_counted(across(200.0), boxes, 1, Layer(1))
  } else {
    design.draw(across(200.0), boxes, Layer(1))
  }

  if not is_post_first { design.draw(post, solid(10.0)) }
  expected: List<Int> = if is_counted { [0, 94, 106, 200] } else { [0, 200] }
  expect cuts(column(design, 80)) == expected
}

test "a filled ring with a count hides its inside, and keeps its clearance from each dash" {
  dashed = Ornament.new(motif((x, _) => x < 20), triangle(), 20.0)
  var design = blank()
  design.draw(Guide.open(path([100.0, 0.0, 100.0, 200.0])), solid(4.0))

  // With three repeats, there's a dash across the top, and none at the bottom.
  design.draw_counted(Guide.filled(ring_from_top(60.0, -30.0).points), dashed, 3, Layer(1, 6.0))
  expect cuts(column(design, 100)) == [0, 24, 30, 50, 166, 200]
}

test "a line keeps its count when a rest and a hook are dropped from it" {
  line = shaken(path([20.0, 100.0, 180.0, 100.0, 177.5, 101.5]), 12, vec2(0.2, 0.0))
  pieces = squares(20.0).lay_out_counted(Guide.open(each(line, line.reversed())), 4)
  expect others(pieces).is_empty()
  expect_lengths(pieces, [40.0, 40.0, 40.0, 40.0])
  for quad in pieces.flat_map(piece => piece.quads) {
    [a, b, c, d] = quad.places
    expect (d - a).length().is_near(20.0, 1e-9) and (c - b).length().is_near(20.0, 1e-9)
  }
}

test "a ring keeps its count and its fill when a rest and an overrun are dropped from it" {
  past = List.filled_by(381, degrees => center + heading(F64(degrees) - 90.0) * 60.0)
  line = Guide.filled(shaken(past, 200, vec2(0.3, 0.0)))
  pieces = squares(20.0).lay_out_counted(line, 12)
  expect pieces.size == 12 and others(pieces).is_empty()
  for at, piece in pieces {
    way = (entry(piece.quads[0]) - center).normalize_or_zero()
    expect (way - heading(30.0 * F64(at) - 90.0)).length() < 0.5.to_radians()
  }

  var design = blank()
  design.draw(Guide.open(path([100.0, 0.0, 100.0, 200.0])), squares(10.0))
  design.draw_counted(line, squares(20.0), 12, Layer(1, 6.0))
  expect cuts(column(design, 100)) == [0, 24, 30, 50, 150, 170, 176, 200]
}

// Draws a band that's 20 wide over a solid backdrop, and returns the row along its middle.
fn over_backdrop(border: Bitmap, count: Int, clearance: F64) -> List<u8> {
  var design = blank()
  design.draw(across(200.0), solid(10.0))
  design.draw_counted(
    across(200.0),
    Ornament.new(border, triangle(), 20.0),
    count,
    Layer(1, clearance),
  )
  design.paste().row(100).list()
}

test "a scan's shape is as sharp as its paste, however far it's stretched" {
  (left, clearance) = (each(57, 60, 63), each(0.0, 5.0))

  // It would be 2 pixels long, and now each of its columns is a pixel.
  bar = Bitmap.filled_by(200, 2000, (x, _) => if left <= x < 141 { 130 } else { 0 })
  tones = over_backdrop(bar, 1, clearance)
  gap = clearance.to_int_clamped()
  expect (tones[..left - gap - 1] + tones[142 + gap..]).all(tone => tone == 255)
  expect tones[left + 1..140].all(tone => tone == 130)
  for x in 1..gap - 1 { expect tones[left - 1 - x] == 0 and tones[141 + x] == 0 }
}

// A bar that fades in and out over `blur` columns. It's half covered at columns 100 and 300.
fn blurred_bar(rows: Int, blur: F64) -> Bitmap {
  Bitmap.filled_by(400, rows, (x, _) => {
    depth = 100.0 - (F64(x) + 0.5 - 200.0).abs()
    u8((127.5 + 255.0 * depth / blur).to_int_clamped(0, 255))
  })
}

test "a line from behind runs only a pixel into a soft edge that's been stretched" {
  bar = blurred_bar(400, 80.0)
  tones = over_backdrop(bar, 1, 0.0)
  for x in 52..148 { expect (Int(tones[x]) - bar.at(2 * x, 0)).abs() <= 3 }
}

test "and it runs that far into one that's been squeezed, so that there's no seam" {
  // Each repeat is 20 pixels long, and fades over two of them.
  expect over_backdrop(blurred_bar(20, 40.0), 10, 0.0).all(tone => tone >= 245)
}

test "the count that fits anyway hides the same as none, at a soft edge too" {
  (style, layer) =
    (Ornament.new(blurred_bar(200, 80.0), triangle(), 22.0), Layer(1, each(0.0, 3.0)))
  var counted = blank()
  counted.draw(across(200.0), solid(10.0))
  var uncounted = copy counted
  counted.draw_counted(across(200.0), style, 5, layer)
  uncounted.draw(across(200.0), style, layer)
  expect counted.paste() == uncounted.paste()
}
