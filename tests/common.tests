// What the tests of a user's calls share. core/helpers.tests has what all the tests do.
import mehndi { Bitmap, Design, Guide, Ornament, Piece, Point }
import random
import vectors { vec2 }
import ../core/helpers { all_skin, heading, middle_of_corner, path, scattered }

pub fn flat(tone: u8) -> Bitmap { Bitmap.new(1, 1, [tone]) }

pub fn motif(is_paste: fn(Int, Int) -> Bool) -> Bitmap {
  Bitmap.filled_by(40, 40, (x, y) => if is_paste(x, y) { 255 } else { 0 })
}

pub fn solid(width: F64, tone: u8 = 255) -> Ornament { Ornament.new(flat(tone), flat(tone), width) }

// An ornament whose motifs are solid and 40 by 40.
pub fn squares(width: F64) -> Ornament {
  square = Bitmap.filled_by(40, 40, (_, _) => 255)
  Ornament.new(square, square, width)
}

pub fn blank(side: Int = 200) -> Design { Design.new(all_skin(side)) }

pub fn column(design: Design, x: Int = 100) -> List<u8> {
  paste = design.paste()
  List.filled_by(paste.height, y => paste.at(x, y))
}

// Where each corner piece is.
pub fn corners(pieces: [Piece]) -> List<Point> {
  pieces.filter(piece => piece.part is :corner).map(middle_of_corner)
}

// A line whose pen then goes to one side of its last point and back, by turns.
pub fn shaken(line: [Point], count: Size, side: Point) -> List<Point> {
  line + List.filled_by(count, k => line[line.size - 1] + side * F64(1 - k % 2))
}

pub fn paste_after(take design: Design, line: Guide, style: Ornament) -> Bitmap {
  design.draw(line, style)
  design.paste()
}

pub fn any_line_and_style(edit rng: random.Rng) -> (Guide, Ornament) {
  motif = Bitmap.filled_by(rng.between(1, 9), rng.between(1, 9), (_, _) => u8(rng.below(256)))
  line = path([-5.0, 3.0]) + scattered(edit rng, rng.between(1, 4), 40.0) + path([20.0, 45.0])
  style = Ornament.new(motif, motif, 1.0 + 15.0 * rng.float(), motif, 180.0 * rng.float())
  (if rng.chance(0.5) { Guide.open(line) } else { Guide.closed(line) }, style)
}

// Rounding does its worst near the axes and the diagonals.
pub fn any_degrees(edit rng: random.Rng) -> F64 {
  if rng.chance(0.5) { 45.0 * F64(rng.below(8)) + 3.0 * rng.normal() } else { 360.0 * rng.float() }
}

// Lays out a solid band whose repeats are one and a half times as long as it's wide.
pub fn piped(line: Guide, width: F64, degrees: F64) -> List<Piece> {
  border = Bitmap.filled_by(3, 2, (_, _) => 255)
  Ornament.new(border, flat(255), width, corner_degrees: degrees).lay_out(line)
}

pub fn is_as_wide_as(pieces: [Piece], width: F64) -> Bool {
  pieces.all(piece => piece.quads.all(quad => {
    [a, b, c, d] = quad.places
    (d - a).length() >= width and (c - b).length() >= width
  }))
}

// How far apart a mouse's points are, from a crawl to a flick.
pub fn any_spacing(edit rng: random.Rng) -> F64 {
  if rng.chance(0.3) { 1.0 } else { 0.2 + 20.0 * rng.float().powi(3) }
}

// A line that turns by each of some angles, with legs of these lengths between them. Its first and
// last legs are `outer` long.
pub fn bent_line(edit rng: random.Rng, turns: [F64], inner: [F64], outer: F64) -> List<Point> {
  var way = any_degrees(edit rng), line: List<Point> = [vec2(rng.float(), rng.float())]
  for at, turn in turns + [0.0] {
    line.push(line[at] + heading(way) * (inner.get(at - 1) else outer))
    way += turn
  }

  line
}

pub type Tool = vertices | pen | mouse
