import random
import vectors { vec2 }
import ./bitmap { Bitmap }
import ./guide { Guide }
import ./patch { tile_side }
import ./points { Point }
import ./strip { Part, Piece, Quad }
import ./tiles { Place, Tile, tile_area }
import ./track { Track }

// Takes x and y in turn.
pub fn path(numbers: [F64]) -> List<Point> { numbers.chunks(2).map(pair => vec2(pair[0], pair[1])) }

// Points anywhere in a square, or a little outside it.
pub fn scattered(edit rng: random.Rng, count: Size, side: F64) -> List<Point> {
  List.filled_by(count, _ => (vec2(rng.float(), rng.float()) * 1.2 - 0.1) * side)
}

pub fn heading(degrees: F64) -> Point {
  vec2(degrees.to_radians().cos(), degrees.to_radians().sin())
}

// Two legs, of which the first heads right and the second is turned clockwise from that.
pub fn elbow(vertex: Point, leg: F64, degrees: F64) -> List<Point> {
  [vertex - vec2(leg, 0.0), vertex, vertex + heading(degrees) * leg]
}

pub fn ring(center: Point, radius: F64, count: Size) -> List<Point> {
  List.filled_by(count, at => center + heading(360.0 * F64(at) / F64(count)) * radius)
}

pub fn rounded(line: [Point]) -> List<Point> { line.map(point => point.map(x => x.round())) }

// The line as a mouse would record it, with a point on a whole pixel for each pixel of the way.
pub fn traced(line: [Point]) -> List<Point> {
  var recorded = List<Point>()
  for at in 1..line.size {
    count = (line[at] - line[at - 1]).length().ceil().to_int_clamped(1, 100_000)
    for k in 0..=count {
      recorded.push(line[at - 1].mix(line[at], F64(k) / F64(count)).map(x => x.round()))
    }
  }

  recorded
}

// The line as a pen would record it, with points that are at most `spacing` apart.
pub fn penned(line: [Point], spacing: F64) -> List<Point> {
  var recorded: List<Point> = [line[0]]
  for at in 1..line.size {
    count = ((line[at] - line[at - 1]).length() / spacing).ceil().to_int_clamped(1)
    for k in 1..count {
      recorded.push(line[at - 1].mix(line[at], F64(k) / F64(count)))
    }

    recorded.push(line[at])
  }

  recorded
}

// How far from `from` to `to` is nearest to a point, as a share of the way that's at least `least`.
pub fn nearest_share(from: Point, to: Point, point: Point, least: F64 = 0.0) -> F64 {
  if from == to { return 1.0 }
  ((point - from).dot(to - from) / (to - from).length_squared()).clamp(least, 1.0)
}

// The rule for a closed line, from its words. If the line has run past its start, this returns it
// up to the place where it closes. Distances that are within 1e-8 of each other tie.
pub fn plain_kept(line: [Point], width: F64) -> List<Point>? {
  legs = List.filled_by(line.size - 1, at => (line[at + 1] - line[at]).length())
  var to_skip = legs.sum() - min(3.0 * width, legs.sum() / 4.0), places = List<(Int, Point)>()
  for at, leg in legs {
    if leg > 0.0 and to_skip < leg {
      share = nearest_share(line[at], line[at + 1], line[0], least: max(to_skip, 0.0) / leg)
      places.push((at, line[at].mix(line[at + 1], share)))
    }

    to_skip -= leg
  }

  places.push((legs.size - 1, line[legs.size]))
  least = try places.map(((_, place)) => (place - line[0]).length()).min()
  (at, nearest) = try places.last_where(((_, place)) => (place - line[0]).length() <= least + 1e-8)
  is_last = line[at + 1..].all(point => (point - nearest).length() < 1e-9)
  if is_last or least > width / 2.0 { none } else { line[..at + 1] + [nearest] }
}

// Where the paste starts and stops, in turn.
pub fn cuts(tones: [u8]) -> List<Int> {
  var found = List<Int>()
  for at, tone in tones + [u8(0)] {
    if (tone >= 128) == (found.size % 2 == 0) { found.push(at) }
  }

  found
}

pub fn all_skin(side: Int) -> Bitmap { Bitmap.filled_by(side, side, (_, _) => 255) }

// Returns the paste and the skin. A # is paste, a dot is bare skin, and a space is outside the
// hand.
pub fn sketch(rows: [Str]) -> (Bitmap, Bitmap) {
  (width, height) = (rows[0].size, rows.size)
  paste = Bitmap.filled_by(width, height, (x, y) => if rows[y][x] == '#' { 255 } else { 0 })
  (paste, Bitmap.filled_by(width, height, (x, y) => if rows[y][x] == ' ' { 0 } else { 255 }))
}

// The rule for a motif's shape, from its words. Openness is spread until nothing changes.
pub fn plain_shape(motif: Bitmap, part: Part) -> Bitmap {
  (width, height) = (motif.width, motif.height)
  var open = Set<(Int, Int)>()
  loop {
    known = open.size
    for at, tone in motif.pixels {
      (x, y) = (at % width, at / width)
      is_on_outline = y == 0 or match part {
        :border => y == height - 1
        :end => y == height - 1 or x == width - 1
        :corner => x == width - 1 or (x == 0 and y == height - 1)
      }

      is_reached = [(x - 1, y), (x + 1, y), (x, y - 1), (x, y + 1)].any(((column, row)) => {
        open.has((if part is :border { column.floor_mod(width) } else { column }, row))
      })

      if tone < 128 and (is_on_outline or is_reached) { open.add((x, y)) }
    }

    if open.size == known { break }
  }

  Bitmap.filled_by(width, height, (x, y) => if open.has((x, y)) { 0 } else { 255 })
}

// Whether an outline winds round a point, by adding up the angles that its sides take up from
// there.
pub fn is_inside(outline: [Point], point: Point) -> Bool {
  var angle = 0.0
  for index, from in outline {
    (a, b) = (from - point, outline[(index + 1) % outline.size] - point)
    angle += a.cross(b).atan2(a.dot(b))
  }

  angle.abs() > 3.0
}

// Makes a tile by asking for the pixel at each x and y of the picture.
pub fn tile_by(place: Place, pixel: fn(Int, Int) -> u8) -> Tile {
  tones =
    List.filled_by(tile_area, at => pixel(place.left + at % tile_side, place.top + at / tile_side))
  Tile { place, tones }
}

// All of a line, with nothing dropped but its repeated points.
pub fn whole_track(line: Guide) -> Track {
  if line.is_closed { Track.closed(line.points) } else { Track.open(line.points) }
}

pub fn is_diamond(piece: Piece) -> Bool { piece.part is :corner and piece.quads.size == 1 }

pub fn parts(pieces: [Piece]) -> Text { pieces.map(piece => piece.part.name).join(" ") }

pub fn repeats(pieces: [Piece]) -> List<Piece> { pieces.filter(piece => piece.part is :border) }

// The repeats before each corner piece, and then those after the last.
pub fn repeats_by_stretch(pieces: [Piece]) -> List<List<Piece>> {
  pieces.split_where(piece => piece.part is :corner).map(stretch => repeats(stretch))
}

// Where the middle of the band enters and leaves a quadrilateral.
pub fn entry(quad: Quad) -> Point { quad.places[0].mix(quad.places[3], 0.5) }
pub fn exit(quad: Quad) -> Point { quad.places[1].mix(quad.places[2], 0.5) }

pub fn length_of(piece: Piece) -> F64 {
  piece.quads.sum(quad => (exit(quad) - entry(quad)).length())
}

// The middle of a corner piece's miter, or of its diamond.
pub fn middle_of_corner(piece: Piece) -> Point {
  places = piece.quads[0].places
  places[2].mix(places[if is_diamond(piece) { 0 } else { 1 }], 0.5)
}
