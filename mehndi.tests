import math { tau }
import random
import vectors { vec2 }
import ./core/helpers {
  entry, exit, heading, parts, path, penned, repeats, rounded, scattered, traced,
}
import ./tests/common {
  Tool, any_degrees, any_spacing, bent_line, blank, corners, flat, is_as_wide_as, paste_after,
  piped, shaken, solid, squares,
}

// A point at each degree, on a radius of 130 that grows by `growth` for each.
fn spiral(degrees: Size, growth: F64 = 0.0) -> List<Point> {
  List.filled_by(degrees + 1, k => heading(F64(k)) * (130.0 + growth * F64(k)) + 200.0)
}

fn closed_band(line: [Point]) -> List<Piece> { piped(Guide.closed(line), 40.0, 50.0) }

fn corners_and_repeats(pieces: [Piece]) -> (Int, Int) {
  (corners(pieces).size, repeats(pieces).size)
}

test "a ring that's drawn past its start is even, whether or not it misses it" {
  wide = spiral(375, growth: 1.0 / 30.0)
  pieces = closed_band(each(spiral(370), wide, rounded(wide)))
  expect corners_and_repeats(pieces) == (0, 14) and is_as_wide_as(pieces, 36.0)
}

test "a ring that stops short of its start, or goes far past it, is joined back from its end" {
  expect corners_and_repeats(closed_band(spiral(350))) == (0, 14)
  expect corners_and_repeats(closed_band(spiral(450))) == (2, 16)
}

test "a square that's drawn past its start is the square, unless it's ended on its first point" {
  square = path([50.0, 50.0, 250.0, 50.0, 250.0, 250.0, 50.0, 250.0])
  past = square + path([50.0, 20.0])
  expect closed_band(past) == closed_band(square)
  expect corners_and_repeats(closed_band(past)) == (4, 12)
  expect corners_and_repeats(closed_band(past + square[..1])) == (5, 12)
}

fn distance_to_line(line: [Point], point: Point) -> F64 {
  gaps = List.filled_by(line.size - 1, at => {
    (from, to) = (line[at], line[at + 1])
    (from.mix(to, helpers.nearest_share(from, to, point)) - point).length()
  })

  gaps.min() else panic("a line has a leg")
}

// Each repeat begins within `slack` of the line that's kept, but for the miss near the join.
fn expect_band_follows(pieces: [Piece], kept: [Point], width: F64, slack: F64) {
  miss = (kept[kept.size - 1] - kept[0]).length()
  for piece in repeats(pieces) {
    middle = entry(piece.quads[0])
    is_near_join = (middle - kept[0]).length() < 3.0 * width + miss + slack
    expect distance_to_line(kept, middle) <= slack + if is_near_join { miss } else { 0.0 }
  }
}

test "any closed line is cut where it passes its start, or else is laid out whole" (seed: u32) {
  var rng = random.new(seed)
  var line = path([0.0, 0.0, 30.0, 0.0]) + scattered(edit rng, rng.between(0, 4), 100.0)
  line.extend(scattered(edit rng, rng.between(0, 3), 40.0).map(point => point - 20.0))
  if rng.chance(0.3) { line = traced(line) }
  (width, degrees) = (1.0 + 40.0 * rng.float(), 180.0 * rng.float())
  pieces = piped(Guide.closed(line), width, degrees)
  if helpers.plain_kept(line, width) is some(kept) {
    expect_band_follows(pieces, kept, width, slack: max(width / 4.0, 6.0))
  } else {
    expect pieces == piped(Guide.closed(line + line[..1]), width, degrees)
  }
}

test "any ring that's drawn past its start is even, and stays where it was drawn" (
  seed: u32,
  tool: Tool,
) {
  var rng = random.new(seed)
  width = 3.0 + 37.0 * rng.float().powi(2)
  radius = width * (1.5 + 3.0 * rng.float()) + if tool is :mouse { 100.0 } else { 0.0 }
  (miss, past) = (width * (rng.float() - 0.5), 3.3 * width * rng.float())
  (center, start) = (vec2(rng.float(), rng.float()), any_degrees(edit rng))
  sweep = (360.0 + (past / radius).to_degrees()) * if rng.chance(0.5) { 1.0 } else { -1.0 }
  step = if tool is :vertices {
    10.0
  } else {
    min((any_spacing(edit rng) / radius).to_degrees(), 3.0)
  }

  count = (sweep.abs() / step).ceil().to_int_clamped(1)
  exact = List.filled_by(count + 1, k => {
    turned = sweep * F64(k) / F64(count)
    center + heading(start + turned) * (radius + miss * turned.abs() / 360.0)
  })

  line = if tool is :mouse { rounded(exact) } else { exact }
  kept = helpers.plain_kept(line, width) else return
  pieces = piped(Guide.closed(line), width, 30.0)
  expect corners(pieces).size == 0 and is_as_wide_as(pieces, 0.9 * width)
  natural = (radius + miss / 2.0) * tau / (1.5 * width)
  expect F64(repeats(pieces).size).is_near(natural, 0.5 + 0.02 * natural)
  expect_band_follows(pieces, kept, width, slack: if tool is :mouse { 1.5 } else { width / 40.0 })
}

test "a mouse's steps make no corner where a ring misses its start, wherever that is" {
  miss = each(1.0, 5.0)
  for start in 0..90 {
    line = List.filled_by(1480, k => {
      heading(F64(start) + F64(k) / 4.0) * (100.0 + miss * F64(k) / 1440.0)
    })

    expect corners(piped(Guide.closed(rounded(line)), 20.0, 30.0)).size == 0
  }
}

test "a frame that misses its start has a corner piece at just the bends that are sharp enough" (
  seed: u32,
) {
  var rng = random.new(seed)
  (width, sides, start) = (3.0 + 37.0 * rng.float(), rng.between(3, 11), any_degrees(edit rng))
  turn = 360.0 / F64(sides) * if rng.chance(0.5) { 1.0 } else { -1.0 }
  ways = List.filled_by(sides, side => heading(start + turn * F64(side)))
  length = width * (3.0 + 4.0 * rng.float())

  // Two sides are too long or too short, which makes the miss and changes no angle.
  miss = heading(360.0 * rng.float()) * width * 0.49 * rng.float().sqrt()
  errors = [miss.cross(ways[2]), ways[1].cross(miss)].map(part => part / ways[1].cross(ways[2]))
  var vertices = path([0.3, 0.3])
  for side, way in ways {
    vertices.push(vertices[side] + way * (length + (errors.get(side - 1) else 0.0)))
  }

  // It starts on a corner, just after one or along a side. Past a corner, it may turn or not.
  along = if rng.chance(0.4) { 0.0 } else { length * rng.float().powi(3) }
  onward = if along == 0.0 and rng.chance(0.5) { ways[sides - 1] } else { ways[0] }
  var line = [vertices[0] + ways[0] * along] + vertices[1..]
  line.push(vertices[sides] + onward * (along + 0.6 * width))
  if rng.chance(0.5) { line = penned(line, any_spacing(edit rng)) }

  is_sharp = rng.chance(0.7)
  pieces = piped(Guide.closed(line), width, turn.abs() + if is_sharp { -0.1 } else { 0.1 })
  expect corners(pieces).size == sides * Int(is_sharp)
  if is_sharp { expect is_as_wide_as(pieces, 0.9 * width) }
  kept = helpers.plain_kept(line, width) else panic("it runs past its start")
  expect_band_follows(pieces, kept, width, slack: if is_sharp { 0.02 * width } else { width / 4.0 })
}

// Lays out an open line as `piped` does, with a square at each end.
fn piped_with_ends(line: [Point], width: F64 = 30.0, degrees: F64 = 50.0) -> List<Piece> {
  border = Bitmap.filled_by(3, 2, (_, _) => 255)
  Ornament.new(border, flat(255), width, flat(255), degrees).lay_out(Guide.open(line))
}

test "a hook at either end of a line is dropped" {
  hooked = path([50.0, 100.0, 350.0, 100.0, 346.0, 103.0])
  pieces = piped_with_ends(hooked)
  expect parts(pieces) == "end border border border border border end"
  expect is_as_wide_as(pieces, 30.0) and pieces == piped_with_ends(hooked[..2])
  expect piped_with_ends(hooked.reversed()) == piped_with_ends(hooked[..2].reversed())
}

test "a hook that's traced with a mouse is dropped" {
  hook = path([349.0, 101.0, 348.0, 101.0, 348.0, 102.0, 347.0, 102.0, 346.0, 103.0])
  pieces = piped_with_ends(List.filled_by(301, k => vec2(50.0 + F64(k), 100.0)) + hook)
  expect parts(pieces) == "end border border border border border end"
  expect is_as_wide_as(pieces, 27.0)
}

test "a long last leg is no hook" {
  expect corners(piped_with_ends(path([50.0, 100.0, 350.0, 100.0, 310.0, 130.0]))).size == 1
}

// Where the middle of a band begins and ends.
fn ends_of(pieces: [Piece]) -> [Point; 2] {
  quads = pieces.flat_map(piece => piece.quads)
  [entry(quads[0]), exit(quads[quads.size - 1])]
}

// A place that's `length` from the end of a straight line, after turning to one side or the other.
fn flick(edit rng: random.Rng, line: [Point], degrees: F64, length: F64) -> Point {
  way = (line[1] - line[0]).normalize_or_zero()
  line[1] + way.rotate(heading(if rng.chance(0.5) { degrees } else { -degrees })) * length
}

test "any line is laid out as it is without its hooks, and keeps every other end" (seed: u32) {
  var rng = random.new(seed)
  (width, degrees) = (1.0 + 60.0 * rng.float(), 180.0 * min(1.2 * rng.float(), 1.0))
  start = vec2(rng.float(), rng.float())
  body = [start, start + heading(any_degrees(edit rng)) * width * (1.5 + 4.0 * rng.float())]
  spacing = if rng.chance(0.5) { 1e3 } else { any_spacing(edit rng) / 4.0 }
  var line = copy body[..], kept = copy body[..]

  // Each end may get a bit that's close to a hook's limits, on either side of them.
  for _ in 0..2 {
    turn = if rng.chance(0.2) { 90.0 } else { 80.0 + 100.0 * rng.float() }
    share = if rng.chance(0.2) { 1.0 } else { 0.01 + 1.5 * rng.float() }
    if rng.chance(0.8) {
      end = flick(edit rng, line.last_items(2), turn, share * width / 4.0)
      line.push(end)
      if turn <= 90.0 or share >= 1.0 { kept.push(end) }
    }

    (line, kept) = (line.reversed(), kept.reversed())
  }

  pieces = piped_with_ends(penned(line, spacing), width, degrees)
  expect pieces == piped_with_ends(penned(kept, spacing), width, degrees)
  [first, last] = ends_of(pieces)
  expect (first - kept[0]).length() < 1e-6 and (last - kept[kept.size - 1]).length() < 1e-6
}

test "a short line keeps a bit that's a quarter of it, however wide its band" {
  (width, spacing) = (each(30.0, 200.0, 1e6), each(0.1, 100.0))
  for (length, tip) in [(4.9, 15.5), (5.0, 10.5), (5.1, 10.4)] {
    line = penned(path([0.5, 0.0, 15.5, 0.0, 15.5 - length, 0.0]), spacing)
    expect ends_of(piped_with_ends(line, width))[1].x.is_near(tip, 1e-6)
  }
}

test "any hook that's traced with a mouse leaves an even band, which ends at the turn" (seed: u32) {
  var rng = random.new(seed)
  (width, degrees) = (3.0 + 57.0 * rng.float().powi(2), 30.0 + 150.0 * rng.float())
  start = vec2(rng.float(), rng.float())
  body = [start, start + heading(any_degrees(edit rng)) * (40.0 + 2.0 * width)]
  var line = copy body[..]
  for _ in 0..2 {
    length = 2.0 + (max(width / 4.0, 6.0) - 4.0) * rng.float()
    line.push(flick(edit rng, line.last_items(2), 125.0 + 55.0 * rng.float(), length))
    line.reverse()
  }

  pieces = piped_with_ends(rounded(penned(line, any_spacing(edit rng))), width, degrees)
  expect corners(pieces).size == 0 and is_as_wide_as(pieces, 0.9 * width)
  for at, end in ends_of(pieces) { expect (end - body[at]).length() < 2.5 }
}

test "a hook is dropped though the pen rests at its end" {
  line = shaken(path([20.0, 100.0, 180.0, 100.0, 177.5, 101.5]), each(12, 1000), vec2(0.2, 0.0))
  (style, is_backward) = (solid(20.0), each(false, true))
  pieces = style.lay_out(Guide.open(if is_backward { line.reversed() } else { line }))
  expect corners_and_repeats(pieces) == (0, 8) and is_as_wide_as(pieces, 20.0)
  expect pieces
    == style.lay_out(Guide.open(if is_backward { line[..2].reversed() } else { line[..2] }))
}

test "a ring closes where it passes its start, though the pen rests after that" {
  line = List.filled_by(381, degrees => heading(F64(degrees) - 90.0) * 60.0 + 100.0)
  style = solid(20.0)
  pieces = style.lay_out(Guide.closed(shaken(line, each(200, 1000), vec2(0.3, 0.0))))
  expect corners_and_repeats(pieces) == (0, 19) and is_as_wide_as(pieces, 19.999)
  expect pieces == style.lay_out(Guide.closed(line))
}

// The points that a pen adds as it rests at a place, all within half a pixel of it. It may tremble
// to and fro, circle, or shake at random.
fn any_rest(edit rng: random.Rng, place: Point) -> List<Point> {
  (count, size, way) = (rng.between(12, 400), 0.5 - 0.45 * rng.float().powi(2), 360.0 * rng.float())
  kind = rng.below(3)
  List.filled_by(
    count,
    k => place + match kind {
      0 => heading(way) * size * F64(1 - k % 2)
      1 => heading(way + 40.0 * F64(k)) * size
      else => heading(360.0 * rng.float()) * size * rng.float()
    },
  )
}

// A line whose pen rests at its first point, its last, or both.
fn rested(edit rng: random.Rng, line: [Point]) -> List<Point> {
  ends = rng.between(1, 3)
  landing = if ends != 2 { any_rest(edit rng, line[0]).reversed() } else { [] }
  landing + line + if ends != 1 { any_rest(edit rng, line[line.size - 1]) } else { [] }
}

test "the same part of any open line is kept, however its pen rests at the ends" (seed: u32) {
  var rng = random.new(seed)
  width = 12.0 + 50.0 * rng.float()
  var line = bent_line(edit rng, [], [], width * (1.5 + 4.0 * rng.float()))

  // Each end may get a bit that's a pixel short enough for a hook, or a pixel too long.
  for _ in 0..2 {
    length = width / 4.0 + if rng.chance(0.7) { -1.0 } else { 1.0 }
    if rng.chance(0.8) {
      line.push(flick(edit rng, line.last_items(2), 125.0 + 55.0 * rng.float(), length))
    }

    line.reverse()
  }

  // The pen may rest where a hook turns, too.
  (drawn, turn) = (penned(line, if rng.chance(0.5) { 1e3 } else { 0.1 + rng.float() }), line[1])
  at_turn = drawn.find(turn) else panic("the pen passes each vertex")
  pause = if line.size > 2 and rng.chance(0.3) { any_rest(edit rng, turn) } else { [] }
  found =
    piped_with_ends(rested(edit rng, drawn[..at_turn + 1] + pause + drawn[at_turn + 1..]), width)
  expected = piped_with_ends(drawn, width)
  expect corners(found).size == corners(expected).size
  for at, end in ends_of(found) { expect (end - ends_of(expected)[at]).length() < 1.0 }
}

test "a shake or two add no length to a hook" {
  line = penned(path([0.0, 0.0, 60.0, 0.0, 56.4, 2.7]), each(0.1, 100.0))
  pieces = piped_with_ends(shaken(line, each(2, 4), heading(45.0 * F64(each(0..8))) * 0.3), 20.0)
  expect ends_of(pieces)[1].x.is_near(60.0, 1e-6)
}

test "the same part of any closed line is kept, however its pen rests near the ends" (seed: u32) {
  var rng = random.new(seed)
  width = 3.0 + 30.0 * rng.float()
  (radius, start) = (10.0 + width * (3.0 + 2.0 * rng.float()), any_degrees(edit rng))

  // It runs past its start, or stops short of it.
  past = if rng.chance(0.7) { 2.0 + 2.0 * width * rng.float() } else { -2.0 - width * rng.float() }
  (miss, sweep) = (0.5 * width * (rng.float() - 0.5), 360.0 + (past / radius).to_degrees())
  line = List.filled_by(201, k => {
    heading(start + sweep * F64(k) / 200.0) * (radius + miss * F64(k) / 200.0)
  })

  pause = if rng.chance(0.3) { any_rest(edit rng, line[199]) } else { [] }
  found = piped(Guide.closed(rested(edit rng, line[..200] + pause + line[200..])), width, 50.0)
  expected = piped(Guide.closed(line), width, 50.0)
  expect corners(found).size == corners(expected).size
  expect is_as_wide_as(found, 0.9 * width) or not is_as_wide_as(expected, 0.99 * width)
  expect (ends_of(found)[0] - ends_of(expected)[0]).length() < 1.0
}

test "a shape that's ended on its first point is kept whole, though the pen rests there" (
  seed: u32,
) {
  var rng = random.new(seed)
  shape = path([50.0, 50.0, 250.0, 50.0, 250.0, 250.0, 50.0, 250.0, 50.0, 20.0, 50.0, 50.0])
  line = rested(edit rng, penned(shape, if rng.chance(0.5) { 1e3 } else { 0.3 }))
  expect corners(closed_band(line)).size == 5
}

test "a width, an angle or a gap that makes no sense is refused" {
  expect blank(1).crowding(each(-1.0, F64.nan(), F64.infinity())) fails :bad_gap
  expect Ornament.new(flat(0), flat(0), each(0.5, -3.0, 2e6, F64.nan())) fails :bad_width
  angle = each(-1.0, 181.0, F64.nan())
  expect Ornament.new(flat(0), flat(0), 9.0, corner_degrees: angle) fails :bad_angle
}

fn refusal<T, E: Shown>(call: fn() -> T fails E) -> Text {
  _ = call() catch e { return "{e}" }
  "accepted"
}

test "a refusal says what's allowed" {
  expect refusal(() => squares(0.5)) == "a band's width has to be from 1 to 1000000 pixels"
  expect refusal(() => Bitmap.new(2, 2, [255])) == "the bitmap needs 4 pixels, and has 1"
  expect refusal(() => Layer(level: 101)) == "a level has to be from -100 to 100"
  expect refusal(() => Layer(clearance: 201.0)) == "a clearance has to be from 0 to 200 pixels"
}

// Few choices of each, so that points repeat, lines double back exactly, and sizes are far apart.
table Coordinate | pixels: F64 {
  zero           | 0.0
  next_to_zero   | 1e-200
  speck          | 1e-9
  one            | 1.0
  near           | 4.0
  middle         | 8.0
  off_picture    | -40.0
}

table Width | pixels: F64 {
  hairline  | 1.0
  narrow    | 4.0
  wide      | 16.0
  widest    | 1e6
}

table Angle  | degrees: F64 {
  every_bend | 0.0
  square     | 90.0
  no_bend    | 180.0
}

type Places = List<(Coordinate, Coordinate)> where it.size <= 8

test "an odd line is drawn or refused, and is never darker than its motifs" (
  places: Places,
  width: Width,
  angle: Angle,
  is_closed: Bool,
) {
  line = places.map(((x, y)) => vec2(x.pixels, y.pixels))
  guide = (if is_closed { Guide.closed(line) } else { Guide.open(line) }) catch :guide_too_short {
    expect line.all(point => (point - line[0]).length() < 1.0)
    return
  }

  style = Ornament.new(flat(100), flat(100), width.pixels, flat(100), angle.degrees)
  pieces = style.lay_out(guide)
  expect pieces.size > 0
  expect pieces.all(piece => piece.quads.all(quad => quad.places.all(place => place.is_finite())))
  expect paste_after(blank(10), guide, style).pixels.all(tone => tone <= 100)
}

table Clearance | pixels: F64 {
  no_room       | 0.0
  least         | 1e-200
  some_room     | 2.5
  most          | 200.0
}

test "an odd line that's filled only ever hides what's behind it" (
  places: Places,
  width: Width,
  angle: Angle,
  clearance: Clearance,
) {
  guide = Guide.filled(places.map(((x, y)) => vec2(x.pixels, y.pixels))) catch :guide_too_short {
    return
  }

  style = Ornament.new(flat(130), flat(130), width.pixels, flat(130), angle.degrees)
  var design = blank(10)
  design.draw(Guide.open(path([0.0, 5.0, 10.0, 5.0])), solid(10.0, tone: 200))
  design.draw(guide, style, Layer(1, clearance.pixels))
  alone = paste_after(blank(10), guide, style).pixels
  for at, tone in design.paste().pixels {
    expect alone[at] <= tone <= 200 and (alone[at] < 130 or tone == 130)
  }
}

test "the longest end motif on the widest band is squeezed into the longest line" {
  end = Bitmap.filled_by(32_768, 1, (_, _) => 255)
  pieces =
    Ornament.new(flat(0), flat(0), 1e6, end).lay_out(Guide.open(path([-1e6, -1e6, 1e6, 1e6])))
  expect pieces.map(piece => piece.part) == [:end, :end]
}
