// Bad input and odd input. The tests of each feature have a file in tests/.
import vectors { vec2 }
import ./core/helpers { path }
import ./tests/common { blank, flat, paste_after, solid, squares }

test "a width, an angle or a gap that makes no sense is refused" {
  expect blank(1).crowding(each(-1.0, F64.nan(), F64.infinity())) fails :bad_gap
  expect Ornament.new(flat(0), flat(0), each(0.5, -3.0, 2e6, F64.nan())) fails :bad_width
  angle = each(-1.0, 181.0, F64.nan())
  expect Ornament.new(flat(0), flat(0), 9.0, corner_degrees: angle) fails :bad_angle
}

fn refusal<T, E: Shown>(call: fn() -> T fails E) -> Text {
  _ = call() catch e { return "{e}" }
  "accepted"
}

test "a refusal says what's allowed" {
  expect refusal(() => squares(0.5)) == "a band's width has to be from 1 to 1000000 pixels"
  expect refusal(() => Bitmap.new(2, 2, [255])) == "the bitmap needs 4 pixels, and has 1"
  expect refusal(() => Layer(level: 101)) == "a level has to be from -100 to 100"
  expect refusal(() => Layer(clearance: 201.0)) == "a clearance has to be from 0 to 200 pixels"
}

// Few choices of each, so that points repeat, lines double back exactly, and sizes are far apart.
table Coordinate | pixels: F64 {
  zero           | 0.0
  next_to_zero   | 1e-200
  speck          | 1e-9
  one            | 1.0
  near           | 4.0
  middle         | 8.0
  off_picture    | -40.0
}

table Width | pixels: F64 {
  hairline  | 1.0
  narrow    | 4.0
  wide      | 16.0
  widest    | 1e6
}

table Angle  | degrees: F64 {
  every_bend | 0.0
  square     | 90.0
  no_bend    | 180.0
}

type Places = List<(Coordinate, Coordinate)> where it.size <= 8

test "an odd line is drawn or refused, and is never darker than its motifs" (
  places: Places,
  width: Width,
  angle: Angle,
  is_closed: Bool,
) {
  line = places.map(((x, y)) => vec2(x.pixels, y.pixels))
  guide = (if is_closed { Guide.closed(line) } else { Guide.open(line) }) catch :guide_too_short {
    expect line.all(point => (point - line[0]).length() < 1.0)
    return
  }

  style = Ornament.new(flat(100), flat(100), width.pixels, flat(100), angle.degrees)
  pieces = style.lay_out(guide)
  expect pieces.size > 0
  expect pieces.all(piece => piece.quads.all(quad => quad.places.all(place => place.is_finite())))
  expect paste_after(blank(10), guide, style).pixels.all(tone => tone <= 100)
}

table Clearance | pixels: F64 {
  no_room       | 0.0
  least         | 1e-200
  some_room     | 2.5
  most          | 200.0
}

test "an odd line that's filled only ever hides what's behind it" (
  places: Places,
  width: Width,
  angle: Angle,
  clearance: Clearance,
) {
  guide = Guide.filled(places.map(((x, y)) => vec2(x.pixels, y.pixels))) catch :guide_too_short {
    return
  }

  style = Ornament.new(flat(130), flat(130), width.pixels, flat(130), angle.degrees)
  var design = blank(10)
  design.draw(Guide.open(path([0.0, 5.0, 10.0, 5.0])), solid(10.0, tone: 200))
  design.draw(guide, style, Layer(1, clearance.pixels))
  alone = paste_after(blank(10), guide, style).pixels
  for at, tone in design.paste().pixels {
    expect alone[at] <= tone <= 200 and (alone[at] < 130 or tone == 130)
  }
}

test "the longest end motif on the widest band is squeezed into the longest line" {
  end = Bitmap.filled_by(32_768, 1, (_, _) => 255)
  pieces =
    Ornament.new(flat(0), flat(0), 1e6, end).lay_out(Guide.open(path([-1e6, -1e6, 1e6, 1e6])))
  expect pieces.map(piece => piece.part) == [:end, :end]
}
