import ./helpers { path, ring }

const plain = Band { width: 20.0, repeat_length: 30.0, end_length: none }
const tipped = Band { ..plain, end_length: 10.0 }

fn parts(pieces: [Piece]) -> Text { pieces.map(piece => piece.part.name).join(" ") }

fn is_at(point: Point, x: F64, y: F64) -> Bool { (point - vec2(x, y)).length() < 0.01 }

fn Piece.first(self) -> Quad { @quads[0] }
fn Piece.last(self) -> Quad { @quads[@quads.size - 1] }

fn are_joined(before: Quad, after: Quad) -> Bool {
  before.places[1] == after.places[0] and before.places[2] == after.places[3]
}

// Whether the quadrilaterals show all of a border or an end motif, each column of it once.
fn Piece.is_whole(self) -> Bool {
  start = @first().in_motif[0].x
  var column = start
  for quad in @quads {
    if quad.in_motif[0] != vec2(column, 0.0) or quad.in_motif[3] != vec2(column, 1.0) {
      return false
    }

    column = quad.in_motif[1].x
  }

  (start, column) == (0.0, 1.0) or (@part is :end and (start, column) == (1.0, 0.0))
}

test "a line is filled from end to end by whole repeats, with the motif's top on its left" {
  pieces = lay_out(Guide.open(path([0.0, 0.0, 100.0, 0.0])), plain)
  expect parts(pieces) == "border border border" and pieces.all(piece => piece.is_whole())
  expect is_at(pieces[0].first().places[0], 0.0, -10.0)
  expect is_at(pieces[1].first().places[3], 33.33, 10.0)
  expect is_at(pieces[2].last().places[2], 100.0, 10.0)
}

test "an end piece points outward at each end, and is inside the line's length" {
  pieces = lay_out(Guide.open(path([0.0, 0.0, 80.0, 0.0])), tipped)
  expect parts(pieces) == "end border border end" and pieces.all(piece => piece.is_whole())
  expect is_at(pieces[0].first().places[0], 0.0, -10.0) and pieces[0].first().in_motif[0].x == 1.0
  expect is_at(pieces[3].first().places[0], 70.0, -10.0) and pieces[3].last().in_motif[1].x == 1.0
}

test "a line that's too short for a repeat is just its two ends" {
  expect parts(lay_out(Guide.open(path([0.0, 0.0, 12.0, 0.0])), tipped)) == "end end"
}

test "a ring has no ends, and its last repeat joins its first" {
  pieces = lay_out(Guide.closed(ring(Point.zero(), 50.0, 100)), tipped)
  expect pieces.size == 10 and pieces.all(piece => piece.part is :border and piece.is_whole())
  expect are_joined(pieces[9].last(), pieces[0].first())
}
