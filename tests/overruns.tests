// Closing a line that's drawn past its start, through the calls that a user makes.
import math { tau }
import mehndi { Guide, Piece, Point }
import random
import vectors { vec2 }
import ../core/helpers { entry, heading, path, penned, repeats, rounded, scattered, traced }
import ./common {
  Tool, any_degrees, any_spacing, closed_band, corners, corners_and_repeats, is_as_wide_as, piped,
}

// A point at each degree, on a radius of 130 that grows by `growth` for each.
fn spiral(degrees: Size, growth: F64 = 0.0) -> List<Point> {
  List.filled_by(degrees + 1, k => heading(F64(k)) * (130.0 + growth * F64(k)) + 200.0)
}

test "a ring that's drawn past its start is even, whether or not it misses it" {
  wide = spiral(375, growth: 1.0 / 30.0)
  pieces = closed_band(each(spiral(370), wide, rounded(wide)))
  expect corners_and_repeats(pieces) == (0, 14) and is_as_wide_as(pieces, 36.0)
}

test "a ring that stops short of its start, or goes far past it, is joined back from its end" {
  expect corners_and_repeats(closed_band(spiral(350))) == (0, 14)
  expect corners_and_repeats(closed_band(spiral(450))) == (2, 16)
}

test "a square that's drawn past its start is the square, unless it's ended on its first point" {
  square = path([50.0, 50.0, 250.0, 50.0, 250.0, 250.0, 50.0, 250.0])
  past = square + path([50.0, 20.0])
  expect closed_band(past) == closed_band(square)
  expect corners_and_repeats(closed_band(past)) == (4, 12)
  expect corners_and_repeats(closed_band(past + square[..1])) == (5, 12)
}

fn distance_to_line(line: [Point], point: Point) -> F64 {
  gaps = List.filled_by(line.size - 1, at => {
    (from, to) = (line[at], line[at + 1])
    (from.mix(to, helpers.nearest_share(from, to, point)) - point).length()
  })

  gaps.min() else panic("a line has a leg")
}

// Each repeat begins within `slack` of the line that's kept, but for the miss near the join.
fn expect_band_follows(pieces: [Piece], kept: [Point], width: F64, slack: F64) {
  miss = (kept[kept.size - 1] - kept[0]).length()
  for piece in repeats(pieces) {
    middle = entry(piece.quads[0])
    is_near_join = (middle - kept[0]).length() < 3.0 * width + miss + slack
    expect distance_to_line(kept, middle) <= slack + if is_near_join { miss } else { 0.0 }
  }
}

test "any closed line is cut where it passes its start, or else is laid out whole" (seed: u32) {
  var rng = random.new(seed)
  var line = path([0.0, 0.0, 30.0, 0.0]) + scattered(edit rng, rng.between(0, 4), 100.0)
  line.extend(scattered(edit rng, rng.between(0, 3), 40.0).map(point => point - 20.0))
  if rng.chance(0.3) { line = traced(line) }
  (width, degrees) = (1.0 + 40.0 * rng.float(), 180.0 * rng.float())
  pieces = piped(Guide.closed(line), width, degrees)
  if helpers.plain_kept(line, width) is some(kept) {
    expect_band_follows(pieces, kept, width, slack: max(width / 4.0, 6.0))
  } else {
    expect pieces == piped(Guide.closed(line + line[..1]), width, degrees)
  }
}

test "any ring that's drawn past its start is even, and stays where it was drawn" (
  seed: u32,
  tool: Tool,
) {
  var rng = random.new(seed)
  width = 3.0 + 37.0 * rng.float().powi(2)
  radius = width * (1.5 + 3.0 * rng.float()) + if tool is :mouse { 100.0 } else { 0.0 }
  (miss, past) = (width * (rng.float() - 0.5), 3.3 * width * rng.float())
  (center, start) = (vec2(rng.float(), rng.float()), any_degrees(edit rng))
  sweep = (360.0 + (past / radius).to_degrees()) * if rng.chance(0.5) { 1.0 } else { -1.0 }
  step = if tool is :vertices {
    10.0
  } else {
    min((any_spacing(edit rng) / radius).to_degrees(), 3.0)
  }

  count = (sweep.abs() / step).ceil().to_int_clamped(1)
  exact = List.filled_by(count + 1, k => {
    turned = sweep * F64(k) / F64(count)
    center + heading(start + turned) * (radius + miss * turned.abs() / 360.0)
  })

  line = if tool is :mouse { rounded(exact) } else { exact }
  kept = helpers.plain_kept(line, width) else return
  pieces = piped(Guide.closed(line), width, 30.0)
  expect corners(pieces).size == 0 and is_as_wide_as(pieces, 0.9 * width)
  natural = (radius + miss / 2.0) * tau / (1.5 * width)
  expect F64(repeats(pieces).size).is_near(natural, 0.5 + 0.02 * natural)
  expect_band_follows(pieces, kept, width, slack: if tool is :mouse { 1.5 } else { width / 40.0 })
}

test "a mouse's steps make no corner where a ring misses its start, wherever that is" {
  miss = each(1.0, 5.0)
  for start in 0..90 {
    line = List.filled_by(1480, k => {
      heading(F64(start) + F64(k) / 4.0) * (100.0 + miss * F64(k) / 1440.0)
    })

    expect corners(piped(Guide.closed(rounded(line)), 20.0, 30.0)).size == 0
  }
}

test "a frame that misses its start has a corner piece at just the bends that are sharp enough" (
  seed: u32,
) {
  var rng = random.new(seed)
  (width, sides, start) = (3.0 + 37.0 * rng.float(), rng.between(3, 11), any_degrees(edit rng))
  turn = 360.0 / F64(sides) * if rng.chance(0.5) { 1.0 } else { -1.0 }
  ways = List.filled_by(sides, side => heading(start + turn * F64(side)))
  length = width * (3.0 + 4.0 * rng.float())

  // Two sides are too long or too short, which makes the miss and changes no angle.
  miss = heading(360.0 * rng.float()) * width * 0.49 * rng.float().sqrt()
  errors = [miss.cross(ways[2]), ways[1].cross(miss)].map(part => part / ways[1].cross(ways[2]))
  var vertices = path([0.3, 0.3])
  for side, way in ways {
    vertices.push(vertices[side] + way * (length + (errors.get(side - 1) else 0.0)))
  }

  // It starts on a corner, just after one or along a side. Past a corner, it may turn or not.
  along = if rng.chance(0.4) { 0.0 } else { length * rng.float().powi(3) }
  onward = if along == 0.0 and rng.chance(0.5) { ways[sides - 1] } else { ways[0] }
  var line = [vertices[0] + ways[0] * along] + vertices[1..]
  line.push(vertices[sides] + onward * (along + 0.6 * width))
  if rng.chance(0.5) { line = penned(line, any_spacing(edit rng)) }

  is_sharp = rng.chance(0.7)
  pieces = piped(Guide.closed(line), width, turn.abs() + if is_sharp { -0.1 } else { 0.1 })
  expect corners(pieces).size == sides * Int(is_sharp)
  if is_sharp { expect is_as_wide_as(pieces, 0.9 * width) }
  kept = helpers.plain_kept(line, width) else panic("it runs past its start")
  expect_band_follows(pieces, kept, width, slack: if is_sharp { 0.02 * width } else { width / 4.0 })
}
