// What a band paints on the hand, through the calls that a user makes.
import mehndi { Bitmap, Design, Guide, Ornament, Part, Piece, Point, Quad, fill_outline }
import random
import vectors { vec2 }
import ../core/helpers { elbow, heading, path, ring, scattered }
import ./common { any_line_and_style, blank, flat, paste_after, solid }

test "each motif is painted where it belongs" {
  style = Ornament.new(flat(100), flat(200), 10.0, end: flat(50))
  paste = paste_after(blank(70), Guide.open(path([5.0, 10.0, 60.0, 10.0, 60.0, 65.0])), style)
  expect [4, 5, 14, 15, 54, 55, 64, 65].map(x => paste.at(x, 10))
    == [0, 50, 50, 100, 100, 200, 200, 0]
  expect [4, 5, 14, 15, 54, 55, 64, 65].map(y => paste.at(60, y))
    == [0, 200, 200, 100, 100, 50, 50, 0]
}

test "a ring shows a whole number of dashes, with the motif's top on the outside going clockwise" {
  dash = Bitmap.filled_by(16, 8, (x, y) => if 4 <= x < 12 and y < 4 { 255 } else { 0 })
  center = vec2(35.0, 35.0)
  paste =
    paste_after(blank(70), Guide.closed(ring(center, 28.0, 90)), Ornament.new(dash, dash, 8.0))
  for (radius, dashes) in [(30.0, 11), (26.0, 0)] {
    is_dark = ring(center, radius, 100)
      .map(point => paste.at(point.x.to_int_clamped(), point.y.to_int_clamped()) > 127)
    expect List
        .filled_by(100, at => is_dark[at] and not is_dark[(at + 1) % 100])
        .count(ends => ends)
      == dashes
  }
}

test "a solid ring has no seam, and each pixel of its edges is covered in proportion" {
  center = vec2(33.3, 34.7)
  paste = paste_after(blank(70), Guide.closed(ring(center, 25.0, 200)), solid(9.0))
  for y in 0..70 {
    for x in 0..70 {
      depth = 4.5 - ((vec2(F64(x), F64(y)) + 0.5 - center).length() - 25.0).abs()
      expect F64(paste.at(x, y)).is_near(255.0 * (depth + 0.5).clamp(0.0, 1.0), 50.0)
      expect if depth.abs() > 0.8 {
        paste.at(x, y) == if depth > 0.0 { 255 } else { 0 }
      }
    }
  }
}

test "there's no crack at a corner" {
  turn = each(20.0, -60.0, 90.0, 135.0, -150.0, 175.0)
  vertex = vec2(35.2, 35.4)
  paste = paste_after(blank(70), Guide.open(elbow(vertex, 34.0, turn)), solid(12.0))
  for way in [heading(180.0), heading(turn)] {
    for distance in 0..30 {
      point = vertex + way * F64(distance)
      expect paste.at(point.x.to_int_clamped(), point.y.to_int_clamped()) == 255
    }
  }
}

test "the rails of a long border stay apart on a short line" {
  rails = Bitmap.filled_by(1500, 150, (_, y) => if y / 15 % 2 == 0 { 255 } else { 0 })
  paste = paste_after(
    blank(40),
    Guide.open(path([5.0, 20.0, 20.0, 20.0])),
    Ornament.new(rails, rails, 30.0),
  )
  expect [6, 9, 12, 15].map(y => paste.at(12, y)) == [255, 0, 255, 0]
}

test "a band that crosses itself is no darker there" {
  loop_line = Guide.open(path([2.0, 20.0, 50.0, 20.0, 50.0, 50.0, 20.0, 50.0, 20.0, 2.0]))
  paste = paste_after(blank(60), loop_line, solid(8.0, tone: 100))
  expect paste.at(20, 20) == 100 and paste.pixels.max() == 100
}

test "any two bands come out as the darker of them, and only on the hand" (seed: u32) {
  var rng = random.new(seed)
  skin = fill_outline(37, 41, scattered(edit rng, 7, 40.0))
  (first, second) = (any_line_and_style(edit rng), any_line_and_style(edit rng))
  var design = Design.new(skin)
  design.draw(first.0, first.1)
  (one, other) = (design.paste(), paste_after(Design.new(skin), second.0, second.1))
  both = paste_after(design, second.0, second.1)
  for at, tone in both.pixels {
    expect tone == max(one.pixels[at], other.pixels[at]) and tone <= skin.pixels[at]
  }
}

// Whether a point is in a quadrilateral, once its edges are moved outward by `slack`.
fn covers(quad: Quad, point: Point, slack: F64) -> Bool {
  [a, b, c, d] = quad.places
  (c - a).cross(d - b) > 1e-7 and [(a, b), (b, c), (c, d), (d, a)].all(((from, to)) => {
    (to - from).length() < 1e-5 or (to - from).cross(point - from) >= -slack * (to - from).length()
  })
}

table tone_of(part: Part) -> u8 {
  :border => 160
  :corner => 240
  :end    => 80
}

// The plain way to paint flat motifs. Each of sixteen points in a pixel gets the darkest tone of
// the pieces that cover it.
fn plain_paste(pieces: [Piece], skin: Bitmap, slack: F64) -> List<Int> {
  var samples = List.filled(skin.pixels.size, [0; 16])
  for piece in pieces {
    for quad in piece.quads {
      [a, b, c, d] = quad.places
      (low, high) = (a.min(b).min(c).min(d), a.max(b).max(c).max(d) + 1.0)
      for y in low.y.to_int_clamped(0, skin.height)..high.y.to_int_clamped(0, skin.height) {
        for x in low.x.to_int_clamped(0, skin.width)..high.x.to_int_clamped(0, skin.width) {
          for k, edit tone in samples[y * skin.width + x] {
            point = vec2(F64(x), F64(y)) + (vec2(F64(k), F64((5 * k + 2) % 16)) + 0.5) / 16.0
            if covers(quad, point, slack) { tone = max(tone, Int(tone_of(piece.part))) }
          }
        }
      }
    }
  }

  List.filled_by(samples.size, at => (samples[at].sum() + 8) / 16 * skin.pixels[at] / 255)
}

test "a band is painted just where it's laid out, and no darker where it crosses itself" (
  seed: u32,
) {
  var rng = random.new(seed)
  skin = Bitmap.filled_by(rng.between(25, 70), rng.between(25, 70), (_, _) => {
    if rng.chance(0.8) { 255 } else { u8(rng.below(256)) }
  })

  (border, corner, end) = (flat(tone_of(:border)), flat(tone_of(:corner)), flat(tone_of(:end)))
  style = Ornament.new(border, corner, 1.0 + 9.0 * rng.float(), end, 180.0 * rng.float())
  line = Guide.open(path([-9.0, 30.0]) + scattered(edit rng, rng.between(1, 5), 64.0))
  pieces = style.lay_out(line)

  // A point that's on an edge may be painted or not.
  (least, most) = (plain_paste(pieces, skin, -1e-4), plain_paste(pieces, skin, 1e-4))
  for at, tone in paste_after(Design.new(skin), line, style).pixels {
    expect least[at] <= tone <= most[at]
  }
}

test "neither a hook nor what's drawn past a start is painted" {
  square = path([10.0, 20.0, 60.0, 20.0, 60.0, 60.0, 10.0, 60.0])
  (past, hooked) = (square + path([10.0, 5.0]), square + path([12.0, 62.0]))
  style = solid(12.0)
  expect paste_after(blank(70), Guide.closed(past), style)
    == paste_after(blank(70), Guide.closed(square), style)
  expect paste_after(blank(70), Guide.open(hooked), style)
    == paste_after(blank(70), Guide.open(square), style)
}
