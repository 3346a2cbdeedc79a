// Where corner pieces go when a pen slips or bends are close, through the calls that a user makes.
import mehndi { Guide, Piece, Point }
import random
import vectors { vec2 }
import ../core/helpers { heading, path, penned, repeats, rounded, traced }
import ./common { Tool, bent_line, corners, is_as_wide_as, piped, solid }

// Whether there's one corner piece within `slack` of each vertex, and no other.
fn has_corners_at(pieces: [Piece], vertices: [Point], slack: F64) -> Bool {
  found = corners(pieces)
  found.size == vertices.size
    and vertices.all(vertex => found.any(corner => (corner - vertex).length() <= slack))
}

test "a slip of the pen before the tip of a V adds no corner piece" {
  slip = each(path([190.05, 100.0, 189.95, 100.0]), path([191.0, 100.0, 190.0, 100.0]))
  line = path([20.0, 100.0]) + slip + path([200.0, 100.0, 60.0, 220.0])
  pieces = solid(40.0).lay_out(Guide.open(each(line, line.reversed())))
  expect has_corners_at(pieces, path([200.0, 100.0]), 1e-6)
  expect is_as_wide_as(repeats(pieces), 36.0)
}

// A turn to either side that's at least 25° sharper than an angle.
fn any_sharp_turn(edit rng: random.Rng, degrees: F64) -> F64 {
  (degrees + 25.0 + (155.0 - degrees) * rng.float()) * if rng.chance(0.5) { 1.0 } else { -1.0 }
}

test "a sharp bend has just its own corner piece, wherever the pen slips" (seed: u32) {
  var rng = random.new(seed)
  (width, degrees) = (4.0 + 60.0 * rng.float(), 30.0 + 100.0 * rng.float().powi(2))
  [start, vertex, end] = bent_line(edit rng, [any_sharp_turn(edit rng, degrees)], [], width)
    else panic("it has one bend")

  // The slip is from half a reach to one and a half before the bend, and up to a tenth of one long.
  back = (start - vertex) / 4.0
  slip = 0.1 * rng.float()
  for step in 10..=30 {
    share = F64(step) / 20.0
    line = [
      start,
      vertex + back * (share - slip / 2.0),
      vertex + back * (share + slip / 2.0),
      vertex,
      end,
    ]
    pieces =
      piped(Guide.open(if step % 2 == 0 { line[..] } else { line.reversed() }), width, degrees)
    expect has_corners_at(pieces, [vertex], 1e-6)
  }
}

test "a sharp bend has just its own corner piece, though the pen shakes all along" (seed: u32) {
  var rng = random.new(seed)
  width = 20.0 + 40.0 * rng.float()
  vertices = bent_line(edit rng, [any_sharp_turn(edit rng, 50.0)], [], width)
  is_mouse = rng.chance(0.3)
  line = penned(vertices, 0.5).map(point => {
    shake = vec2(rng.float(), rng.float()) - 0.5
    if is_mouse { (point + shake * 0.6).map(x => x.round()) } else { point + shake }
  })

  expect has_corners_at(piped(Guide.open(line), width, 50.0), vertices[1..2], 3.5)
}

test "a bend that's too near an end to be a corner doesn't make one of the leg before it" (
  seed: u32,
) {
  var rng = random.new(seed)
  width = 8.0 + 50.0 * rng.float()
  last_leg = heading(55.0 + 35.0 * rng.float()) * width / 4.0 * (0.99 - 0.2 * rng.float())
  line = penned([vec2(-2.0 * width, 0.0), Point.zero(), last_leg], 0.1 + rng.float())
  expect corners(piped(Guide.open(line), width, 50.0)).is_empty()
}

test "two traced corners each get a piece, and the short leg between them doesn't" {
  vertices = path([20.0, 20.0, 100.0, 20.0, 100.0, 28.0, 20.0, 28.0])
  expect has_corners_at(solid(3.0).lay_out(Guide.open(traced(vertices))), vertices[1..3], 1e-6)
  wide = path([20.0, 20.0, 100.0, 20.0, 100.0, 33.0, 20.0, 33.0])
  for line in [wide, penned(wide, 0.5)] {
    expect has_corners_at(solid(40.0).lay_out(Guide.open(line)), wide[1..3], 1e-6)
  }
}

test "a small square and a battlement have all their corners when they're traced" {
  square = path([20.0, 20.0, 28.0, 20.0, 28.0, 28.0, 20.0, 28.0])
  frame = traced(square + square[..1])
  for line in [frame, frame[..frame.size - 1]] {
    expect has_corners_at(solid(3.0).lay_out(Guide.closed(line)), square, 1e-6)
  }

  teeth = List.filled_by(34, k => vec2(20.0 + 8.0 * F64((k + 1) / 2), 28.0 - 8.0 * F64(k / 2 % 2)))
  expect teeth[33] == vec2(156.0, 28.0)
  expect has_corners_at(solid(3.0).lay_out(Guide.open(traced(teeth))), teeth[1..33], 1e-6)
}

test "bends that are 2 pixels more than a reach apart each get a piece, however they're drawn" (
  seed: u32,
  tool: Tool,
) {
  var rng = random.new(seed)
  (width, degrees) = (1.0 + 60.0 * rng.float().powi(2), 30.0 + 100.0 * rng.float().powi(2))
  reach = if tool is :mouse { max(width / 4.0, 6.0) } else { width / 4.0 }
  (count, turn, is_even) = (rng.between(2, 5), any_sharp_turn(edit rng, degrees), rng.chance(0.5))
  turns = List.filled_by(count, _ => if is_even { turn } else { any_sharp_turn(edit rng, degrees) })
  legs = List.filled_by(count - 1, _ => reach + 2.0 + reach * rng.float().powi(2))
  vertices = bent_line(edit rng, turns, legs, 4.0 * reach)
  (line, slack) = match tool {
    :vertices => (copy vertices, 1e-6)
    :pen => (penned(vertices, 0.1 + 2.0 * rng.float()), 1e-6)
    :mouse => (rounded(penned(vertices, 0.5 + rng.float())), 3.0)
  }

  expect has_corners_at(piped(Guide.open(line), width, degrees), vertices[1..count + 1], slack)
}

test "any two bends get the same pieces from a pen's points as from their vertices" (seed: u32) {
  var rng = random.new(seed)
  (width, degrees) = (12.0 + 50.0 * rng.float(), 30.0 + 140.0 * rng.float())
  first = 360.0 * rng.float() - 180.0
  second = if rng.chance(0.5) { first } else { 360.0 * rng.float() - 180.0 }
  vertices = bent_line(edit rng, [first, second], [1.0 + width * rng.float() / 2.0], width)
  found = corners(piped(Guide.open(penned(vertices, 0.1 + rng.float())), width, degrees))
  expect found.size == corners(piped(Guide.open(vertices), width, degrees)).size
  expect found.all(corner => vertices.any(vertex => (corner - vertex).length() < 1e-6))
}

test "two close bends that aren't corners give no piece to the very middle of their leg" {
  vertices = path([0.5, 0.5, 80.5, 0.5, 80.5, 7.5, 0.5, 7.5])
  for line in [vertices, penned(vertices, 0.5)] {
    expect corners(piped(Guide.open(line), 40.0, 137.0)).is_empty()
  }
}
