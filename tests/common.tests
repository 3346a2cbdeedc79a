// What the tests of a user's calls share. core/helpers.tests has what all the tests share.
import mehndi { Bitmap, Design, Guide, Ornament, Piece, Point }
import random
import vectors { vec2 }
import ../core/helpers {
  all_skin, entry, exit, heading, middle_of_corner, path, repeats, scattered,
}

// Motifs and ornaments.

pub fn flat(tone: u8) -> Bitmap { Bitmap.new(1, 1, [tone]) }

pub fn motif(is_paste: fn(Int, Int) -> Bool) -> Bitmap {
  Bitmap.filled_by(40, 40, (x, y) => if is_paste(x, y) { 255 } else { 0 })
}

pub fn solid(width: F64, tone: u8 = 255) -> Ornament { Ornament.new(flat(tone), flat(tone), width) }

// An ornament whose motifs are solid and 40 by 40.
pub fn squares(width: F64) -> Ornament {
  square = Bitmap.filled_by(40, 40, (_, _) => 255)
  Ornament.new(square, square, width)
}

// Painting.

pub fn blank(side: Int = 200) -> Design { Design.new(all_skin(side)) }

pub fn paste_after(take design: Design, line: Guide, style: Ornament) -> Bitmap {
  design.draw(line, style)
  design.paste()
}

pub fn column(design: Design, x: Int = 100) -> List<u8> {
  paste = design.paste()
  List.filled_by(paste.height, y => paste.at(x, y))
}

// Laying out.

// Lays out a solid band whose repeats are one and a half times as long as it's wide.
pub fn piped(line: Guide, width: F64, degrees: F64) -> List<Piece> {
  border = Bitmap.filled_by(3, 2, (_, _) => 255)
  Ornament.new(border, flat(255), width, corner_degrees: degrees).lay_out(line)
}

// Lays out an open line as `piped` does, with a square at each end.
pub fn piped_with_ends(line: [Point], width: F64 = 30.0, degrees: F64 = 50.0) -> List<Piece> {
  border = Bitmap.filled_by(3, 2, (_, _) => 255)
  Ornament.new(border, flat(255), width, flat(255), degrees).lay_out(Guide.open(line))
}

pub fn closed_band(line: [Point]) -> List<Piece> { piped(Guide.closed(line), 40.0, 50.0) }

// Where each corner piece is.
pub fn corners(pieces: [Piece]) -> List<Point> {
  pieces.filter(piece => piece.part is :corner).map(middle_of_corner)
}

pub fn corners_and_repeats(pieces: [Piece]) -> (Int, Int) {
  (corners(pieces).size, repeats(pieces).size)
}

pub fn is_as_wide_as(pieces: [Piece], width: F64) -> Bool {
  pieces.all(piece => piece.quads.all(quad => {
    [a, b, c, d] = quad.places
    (d - a).length() >= width and (c - b).length() >= width
  }))
}

// Where the middle of a band begins and ends.
pub fn ends_of(pieces: [Piece]) -> [Point; 2] {
  quads = pieces.flat_map(piece => piece.quads)
  [entry(quads[0]), exit(quads[quads.size - 1])]
}

// Lines.

pub type Tool = vertices | pen | mouse

// Rounding does its worst near the axes and the diagonals.
pub fn any_degrees(edit rng: random.Rng) -> F64 {
  if rng.chance(0.5) { 45.0 * F64(rng.below(8)) + 3.0 * rng.normal() } else { 360.0 * rng.float() }
}

// How far apart a mouse's points are, from a crawl to a flick.
pub fn any_spacing(edit rng: random.Rng) -> F64 {
  if rng.chance(0.3) { 1.0 } else { 0.2 + 20.0 * rng.float().powi(3) }
}

// A line that turns by each of some angles, with legs of these lengths between them. Its first and
// last legs are `outer` long.
pub fn bent_line(edit rng: random.Rng, turns: [F64], inner: [F64], outer: F64) -> List<Point> {
  var way = any_degrees(edit rng), line: List<Point> = [vec2(rng.float(), rng.float())]
  for at, turn in turns + [0.0] {
    line.push(line[at] + heading(way) * (inner.get(at - 1) else outer))
    way += turn
  }

  line
}

// A place that's `length` from the end of a straight line, after turning to one side or the other.
pub fn flick(edit rng: random.Rng, line: [Point], degrees: F64, length: F64) -> Point {
  way = (line[1] - line[0]).normalize_or_zero()
  line[1] + way.rotate(heading(if rng.chance(0.5) { degrees } else { -degrees })) * length
}

// A line whose pen then goes to one side of its last point and back, by turns.
pub fn shaken(line: [Point], count: Size, side: Point) -> List<Point> {
  line + List.filled_by(count, k => line[line.size - 1] + side * F64(1 - k % 2))
}

pub fn any_line_and_style(edit rng: random.Rng) -> (Guide, Ornament) {
  motif = Bitmap.filled_by(rng.between(1, 9), rng.between(1, 9), (_, _) => u8(rng.below(256)))
  line = path([-5.0, 3.0]) + scattered(edit rng, rng.between(1, 4), 40.0) + path([20.0, 45.0])
  style = Ornament.new(motif, motif, 1.0 + 15.0 * rng.float(), motif, 180.0 * rng.float())
  (if rng.chance(0.5) { Guide.open(line) } else { Guide.closed(line) }, style)
}
