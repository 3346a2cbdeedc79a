// Dropping a pen's rests near the ends of a line, through the calls that a user makes.
import mehndi { Guide, Point }
import random
import vectors { vec2 }
import ../core/helpers { heading, path, penned }
import ./common {
  any_degrees, bent_line, closed_band, corners, corners_and_repeats, ends_of, flick, is_as_wide_as,
  piped, piped_with_ends, shaken, solid,
}

test "a hook is dropped though the pen rests at its end" {
  line = shaken(path([20.0, 100.0, 180.0, 100.0, 177.5, 101.5]), each(12, 1000), vec2(0.2, 0.0))
  (style, is_backward) = (solid(20.0), each(false, true))
  pieces = style.lay_out(Guide.open(if is_backward { line.reversed() } else { line }))
  expect corners_and_repeats(pieces) == (0, 8) and is_as_wide_as(pieces, 20.0)
  expect pieces
    == style.lay_out(Guide.open(if is_backward { line[..2].reversed() } else { line[..2] }))
}

test "a ring closes where it passes its start, though the pen rests after that" {
  line = List.filled_by(381, degrees => heading(F64(degrees) - 90.0) * 60.0 + 100.0)
  style = solid(20.0)
  pieces = style.lay_out(Guide.closed(shaken(line, each(200, 1000), vec2(0.3, 0.0))))
  expect corners_and_repeats(pieces) == (0, 19) and is_as_wide_as(pieces, 19.999)
  expect pieces == style.lay_out(Guide.closed(line))
}

// The points that a pen adds as it rests at a place, all within half a pixel of it. It may tremble
// to and fro, circle, or shake at random.
fn any_rest(edit rng: random.Rng, place: Point) -> List<Point> {
  (count, size, way) = (rng.between(12, 400), 0.5 - 0.45 * rng.float().powi(2), 360.0 * rng.float())
  kind = rng.below(3)
  List.filled_by(
    count,
    k => place + match kind {
      0 => heading(way) * size * F64(1 - k % 2)
      1 => heading(way + 40.0 * F64(k)) * size
      else => heading(360.0 * rng.float()) * size * rng.float()
    },
  )
}

// A line whose pen rests at its first point, its last, or both.
fn rested(edit rng: random.Rng, line: [Point]) -> List<Point> {
  ends = rng.between(1, 3)
  landing = if ends != 2 { any_rest(edit rng, line[0]).reversed() } else { [] }
  landing + line + if ends != 1 { any_rest(edit rng, line[line.size - 1]) } else { [] }
}

test "the same part of any open line is kept, however its pen rests at the ends" (seed: u32) {
  var rng = random.new(seed)
  width = 12.0 + 50.0 * rng.float()
  var line = bent_line(edit rng, [], [], width * (1.5 + 4.0 * rng.float()))

  // Each end may get a bit that's a pixel short enough for a hook, or a pixel too long.
  for _ in 0..2 {
    length = width / 4.0 + if rng.chance(0.7) { -1.0 } else { 1.0 }
    if rng.chance(0.8) {
      line.push(flick(edit rng, line.last_items(2), 125.0 + 55.0 * rng.float(), length))
    }

    line.reverse()
  }

  // The pen may rest where a hook turns, too.
  (drawn, turn) = (penned(line, if rng.chance(0.5) { 1e3 } else { 0.1 + rng.float() }), line[1])
  at_turn = drawn.find(turn) else panic("the pen passes each vertex")
  pause = if line.size > 2 and rng.chance(0.3) { any_rest(edit rng, turn) } else { [] }
  found =
    piped_with_ends(rested(edit rng, drawn[..at_turn + 1] + pause + drawn[at_turn + 1..]), width)
  expected = piped_with_ends(drawn, width)
  expect corners(found).size == corners(expected).size
  for at, end in ends_of(found) { expect (end - ends_of(expected)[at]).length() < 1.0 }
}

test "a shake or two add no length to a hook" {
  line = penned(path([0.0, 0.0, 60.0, 0.0, 56.4, 2.7]), each(0.1, 100.0))
  pieces = piped_with_ends(shaken(line, each(2, 4), heading(45.0 * F64(each(0..8))) * 0.3), 20.0)
  expect ends_of(pieces)[1].x.is_near(60.0, 1e-6)
}

test "the same part of any closed line is kept, however its pen rests near the ends" (seed: u32) {
  var rng = random.new(seed)
  width = 3.0 + 30.0 * rng.float()
  (radius, start) = (10.0 + width * (3.0 + 2.0 * rng.float()), any_degrees(edit rng))

  // It runs past its start, or stops short of it.
  past = if rng.chance(0.7) { 2.0 + 2.0 * width * rng.float() } else { -2.0 - width * rng.float() }
  (miss, sweep) = (0.5 * width * (rng.float() - 0.5), 360.0 + (past / radius).to_degrees())
  line = List.filled_by(201, k => {
    heading(start + sweep * F64(k) / 200.0) * (radius + miss * F64(k) / 200.0)
  })

  pause = if rng.chance(0.3) { any_rest(edit rng, line[199]) } else { [] }
  found = piped(Guide.closed(rested(edit rng, line[..200] + pause + line[200..])), width, 50.0)
  expected = piped(Guide.closed(line), width, 50.0)
  expect corners(found).size == corners(expected).size
  expect is_as_wide_as(found, 0.9 * width) or not is_as_wide_as(expected, 0.99 * width)
  expect (ends_of(found)[0] - ends_of(expected)[0]).length() < 1.0
}

test "a shape that's ended on its first point is kept whole, though the pen rests there" (
  seed: u32,
) {
  var rng = random.new(seed)
  shape = path([50.0, 50.0, 250.0, 50.0, 250.0, 250.0, 50.0, 250.0, 50.0, 20.0, 50.0, 50.0])
  line = rested(edit rng, penned(shape, if rng.chance(0.5) { 1e3 } else { 0.3 }))
  expect corners(closed_band(line)).size == 5
}
