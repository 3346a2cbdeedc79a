import random
import ./helpers { elbow, path, ring, scattered, traced }

const plain = Band { width: 20.0, repeat_length: 30.0, end_length: none }
const tipped = Band { ..plain, end_length: 10.0 }

fn parts(pieces: [Piece]) -> Text { pieces.map(piece => piece.part.name).join(" ") }

fn is_at(point: Point, x: F64, y: F64) -> Bool { (point - vec2(x, y)).length() < 0.01 }

fn Piece.first(self) -> Quad { @quads[0] }
fn Piece.last(self) -> Quad { @quads[@quads.size - 1] }

fn are_joined(before: Quad, after: Quad) -> Bool {
  before.places[1] == after.places[0] and before.places[2] == after.places[3]
}

// Whether the quadrilaterals show all of a border or an end motif, each column of it once.
fn Piece.is_whole(self) -> Bool {
  start = @first().in_motif[0].x
  var column = start
  for quad in @quads {
    if quad.in_motif[0] != vec2(column, 0.0) or quad.in_motif[3] != vec2(column, 1.0) {
      return false
    }

    column = quad.in_motif[1].x
  }

  (start, column) == (0.0, 1.0) or (@part is :end and (start, column) == (1.0, 0.0))
}

test "a line is filled from end to end by whole repeats, with the motif's top on its left" {
  pieces = lay_out(Guide.open(path([0.0, 0.0, 100.0, 0.0])), plain)
  expect parts(pieces) == "border border border" and pieces.all(piece => piece.is_whole())
  expect is_at(pieces[0].first().places[0], 0.0, -10.0)
  expect is_at(pieces[1].first().places[3], 33.33, 10.0)
  expect is_at(pieces[2].last().places[2], 100.0, 10.0)
}

test "an end piece points outward at each end, and is inside the line's length" {
  pieces = lay_out(Guide.open(path([0.0, 0.0, 80.0, 0.0])), tipped)
  expect parts(pieces) == "end border border end" and pieces.all(piece => piece.is_whole())
  expect is_at(pieces[0].first().places[0], 0.0, -10.0) and pieces[0].first().in_motif[0].x == 1.0
  expect is_at(pieces[3].first().places[0], 70.0, -10.0) and pieces[3].last().in_motif[1].x == 1.0
}

test "a line that's too short for a repeat is just its two ends" {
  expect parts(lay_out(Guide.open(path([0.0, 0.0, 12.0, 0.0])), tipped)) == "end end"
}

test "a ring has no ends, and its last repeat joins its first" {
  pieces = lay_out(Guide.closed(ring(Point.zero(), 50.0, 100)), tipped)
  expect pieces.size == 10 and pieces.all(piece => piece.part is :border and piece.is_whole())
  expect are_joined(pieces[9].last(), pieces[0].first())
}

fn Quad.width(self) -> F64 { (@places[3] - @places[0]).length() }

// A folded quadrilateral turns the wrong way at one of its corners.
fn Quad.is_folded(self) -> Bool {
  [0, 1, 2, 3].any(at => {
    (a, b, c) = (@places[at], @places[(at + 1) % 4], @places[(at + 2) % 4])
    (b - a).cross(c - b) < -1e-9
  })
}

fn all_quads(pieces: [Piece]) -> List<Quad> { pieces.flat_map(piece => piece.quads) }

test "a band keeps its width round a bend that has room for it" {
  guide =
    each(Guide.closed(ring(Point.zero(), 14.0, 100)), Guide.open(elbow(Point.zero(), 60.0, 50.0)))
  expect all_quads(lay_out(guide, plain)).all(quad => quad.width().is_near(20.0, 1e-9))
}

test "a ring that's too tight narrows until it has a hole, and no further" {
  quads = all_quads(lay_out(Guide.closed(ring(Point.zero(), 8.0, 100)), plain))
  expect quads.all(quad => not quad.is_folded() and 11.0 < quad.width() < 13.0)
}

test "a band tapers into a tight bend, and has its full width away from it" {
  quads = all_quads(lay_out(Guide.open(elbow(Point.zero(), 100.0, 120.0)), plain))
  expect quads.any(quad => quad.width() < 10.0) and not quads.any(quad => quad.is_folded())
  expect quads.all(quad => quad.places[0].length() < 50.0 or quad.width().is_near(20.0, 1e-9))
  for at in 1..quads.size {
    expect (quads[at].width() - quads[at - 1].width()).abs() <= 1.5
  }
}

// A scribble or a few straight lines, in a space that may be far smaller than the band is wide.
fn any_guide(edit rng: random.Rng) -> Guide {
  corners = scattered(edit rng, rng.between(1, 8), 3.0 + 100.0 * rng.float().powi(2))
  var line = path([0.0, 0.0, 2.0, 0.0]) + corners
  if rng.chance(0.2) { line = line + line.reversed() }
  if rng.chance(0.5) { line = traced(line) }
  if rng.chance(0.5) { Guide.closed(line) } else { Guide.open(line) }
}

fn any_band(edit rng: random.Rng) -> Band {
  Band {
    width: 1.0 + 40.0 * rng.float(),
    repeat_length: 1.0 + 60.0 * rng.float(),
    end_length: if rng.chance(0.5) { 1.0 + 40.0 * rng.float() } else { none },
  }
}

test "on any line, motifs are whole, join without a crack and never fold" (seed: u32) {
  var rng = random.new(seed)
  (guide, band) = (any_guide(edit rng), any_band(edit rng))
  pieces = lay_out(guide, band)
  quads = all_quads(pieces)
  expect pieces.all(piece => piece.is_whole())
  expect quads.all(quad => quad.places.all(point => point.is_finite()) and not quad.is_folded())
  for at in 1..quads.size + Int(guide.is_closed) {
    expect are_joined(quads[at - 1], quads[at % quads.size])
  }
}
