// Hiding the stair steps of a line that's drawn with a mouse, through the calls that a user makes.
import mehndi { Guide, Part, Point }
import random
import vectors { vec2 }
import ../core/helpers { entry, heading, path, repeats, ring, rounded, traced }
import ./common { any_degrees, any_spacing, corners, is_as_wide_as, piped }

test "a thin band is even along a straight line that's traced with a mouse" {
  line = rounded(List.filled_by(251, k => vec2(0.8, 0.6) * F64(k) + 20.0))
  pieces = piped(Guide.open(line), 4.0, 50.0)
  expect corners(pieces).size == 0
  expect repeats(pieces).size is 41..=43 and is_as_wide_as(pieces, 3.6)
}

test "a band is even round a ring that's traced with a mouse" {
  (width, degrees, fewest, most) =
    each((5.0, 50.0, 82, 86), (10.0, 30.0, 41, 43), (20.0, 50.0, 21, 21))
  pieces = piped(Guide.closed(rounded(ring(vec2(150.0, 150.0), 100.0, 720))), width, degrees)
  expect corners(pieces).size == 0
  expect fewest <= repeats(pieces).size <= most and is_as_wide_as(pieces, 0.9 * width)
}

test "a thin band has four corners on a square that's traced with a mouse" {
  square = path([100.0, 20.0, 180.0, 80.0, 120.0, 160.0, 40.0, 100.0])
  found = corners(piped(Guide.closed(traced(square + square[..1])), 4.0, 50.0))
  expect found.size == 4
  expect square.all(vertex => found.any(corner => (corner - vertex).length() <= 2.0))
}

test "a thin band has a corner at an exact right angle, unless that's the chosen angle" {
  line = Guide.open(path([20.0, 20.0, 120.0, 20.0, 120.0, 120.0]))
  leg = List.filled(16, Part.border)
  expect piped(line, 4.0, 50.0).map(piece => piece.part) == leg + [Part.corner] + leg
  expect corners(piped(line, 4.0, 90.0)).size == 0
}

test "between exact legs of 12 pixels, a bend is a corner exactly when it's sharper than the angle" (
  seed: u32,
) {
  var rng = random.new(seed), line = path([0.0, 0.0]), way = 0, sharp = List<Point>()
  (degrees, is_on_pixels) = (15 * rng.below(13), rng.chance(0.5))
  for leg in 0..5 {
    turn = if is_on_pixels { 45 * rng.between(-4, 4) } else { rng.between(-180, 180) }
    from = line[line.size - 1]
    if leg > 0 and turn.abs() > degrees { sharp.push(from) }
    way += turn
    step = heading(F64(way)).map(x => if is_on_pixels { x.round() } else { x })
    count = if rng.chance(0.5) { 1 } else { 12 }
    for k in 1..=count { line.push(from + step * F64(12 * k / count)) }
  }

  found = corners(piped(Guide.open(line), 1.0 + 23.0 * rng.float(), F64(degrees)))
  expect found.size == sharp.size
  for at, vertex in sharp { expect (found[at] - vertex).length() < 1e-6 }
}

test "a thin band follows small shapes that have no mouse's steps" {
  expect corners(piped(Guide.closed(ring(Point.zero(), 4.0, 60)), 2.0, 30.0)).size == 0
  zigzag = List.filled_by(12, k => vec2(F64(k), F64(k % 2)) * 2.3)
  expect corners(piped(Guide.open(zigzag), 1.0, 50.0)).size == 10

  // Whole pixels that are far apart are vertices, so the band stays close to this one.
  bend = piped(Guide.open(path([20.0, 20.0, 120.0, 20.0, 120.0, 120.0])), 4.0, 90.0)
  middles = bend.flat_map(piece => piece.quads).map(entry)
  expect middles.any(middle => (middle - vec2(120.0, 20.0)).length() < 0.75)
}

test "a traced zigzag keeps all its corners down to legs of 6 pixels, and a tiny one has none" {
  (height, expected) = each((5.0, 18), (1.0, 0))
  zigzag = List.filled_by(20, k => vec2(F64(k), F64(k % 2)) * height)
  expect corners(piped(Guide.open(traced(zigzag)), each(1.0, 4.0, 12.0), 50.0)).size == expected
  stairs = List.filled_by(20, k => vec2(F64(k / 2), F64((k + 1) / 2)) * 6.0)
  expect corners(piped(Guide.open(traced(stairs)), 2.0, 50.0)).size == 18
}

// Its own reach is enough to hide the steps. The sums are recorded from layouts that smooth these
// lines as they would a pen's, so that a change for thin bands can't shift a wide one.
test "a band that's 24 pixels wide is smoothed no further for a mouse's steps" {
  (line, total) = each(
    (path([0.0, 0.0, 17.0, 7.0]), 498.408),
    (path([0.0, 0.0, 80.0, 33.0, 150.0, 20.0, 110.0, 90.0, 95.0, 80.0]), 6012.367),
  )

  quads = piped(Guide.open(traced(line)), 24.0, 50.0).flat_map(piece => piece.quads)
  expect quads.sum(quad => quad.places[0].length()).is_near(total, 0.001)
}

// A straight line, or an arc whose radius is 100 pixels or more.
fn any_gentle_line(edit rng: random.Rng, length: F64) -> List<Point> {
  radius = if rng.chance(0.4) { 1e7 } else { 100.0 + 400.0 * rng.float().powi(4) }
  (start, degrees) = (vec2(rng.float(), rng.float()), any_degrees(edit rng))
  count = (length / any_spacing(edit rng)).ceil().to_int_clamped(1)
  line = List.filled_by(count + 1, k => {
    turned = (length * F64(k) / F64(count) / radius).to_degrees()
    start + (heading(degrees + turned) - heading(degrees)) * radius
  })

  if rng.chance(0.5) { line.reversed() } else { line }
}

fn expect_rounding_is_hidden(edit rng: random.Rng, line: [Point], width: F64) {
  degrees = if rng.chance(0.5) { 30.0 } else { 30.0 + 150.0 * rng.float() }
  pieces = piped(Guide.open(rounded(line)), width, degrees)
  expect corners(pieces).size == 0
  if width < 3.0 { return }

  exact = repeats(piped(Guide.open(line), width, degrees)).size
  expect is_as_wide_as(pieces, 0.9 * width)
  expect F64((repeats(pieces).size - exact).abs()) <= max(0.03 * F64(exact), 1.0)
}

test "rounding a gentle line makes no corner, and keeps a band's width and repeats" (seed: u32) {
  var rng = random.new(seed)
  line = any_gentle_line(edit rng, 60.0 + 200.0 * rng.float())
  expect_rounding_is_hidden(edit rng, line, 1.0 + 35.0 * rng.float().powi(2))
}

test "nor does rounding show in a band under 24 pixels wide, however short the line" (seed: u32) {
  var rng = random.new(seed)
  line = any_gentle_line(edit rng, 2.0 + 58.0 * rng.float().powi(2))
  expect_rounding_is_hidden(edit rng, line, 1.0 + 23.0 * rng.float())
}

test "a tiny stroke that rounding has hooked keeps its width" {
  line = each(
    path([0.0, 1.0, 1.0, 1.0, 0.0, 2.0, 0.0, 3.0]),
    path([1.0, 0.0, 0.0, 1.0, -1.0, 1.0, -1.0, 0.0]),
    path([1.0, -2.0, 0.0, -2.0, 0.0, -1.0, 0.0, 0.0, 1.0, 0.0]),
  )

  width = each(3.0, 16.0)
  expect is_as_wide_as(piped(Guide.open(line), width, 50.0), 0.9 * width)
}

test "a traced bend has one corner piece if it's clearly sharp, and none if it's clearly not" (
  seed: u32,
) {
  var rng = random.new(seed)
  (degrees, is_sharp) = (30.0 + 120.0 * rng.float().powi(2), rng.chance(0.7))
  turn = if is_sharp {
    180.0 - (155.0 - degrees) * rng.float()
  } else {
    (degrees - 25.0) * rng.float()
  }

  (vertex, first) = (vec2(rng.float(), rng.float()), any_degrees(edit rng))
  second = if rng.chance(0.5) { first + turn } else { first - turn }
  spacing = any_spacing(edit rng)
  count = (30.0 / spacing).ceil().to_int_clamped(1)
  line = List.filled_by(2 * count + 1, k => {
    vertex + heading(if k < count { first } else { second }) * F64(k - count) * spacing
  })

  found = corners(piped(Guide.open(rounded(line)), 1.0 + 30.0 * rng.float().powi(2), degrees))
  expect found.size == Int(is_sharp)
  expect found.all(corner => (corner - vertex).length() < 5.0)
}
