import random
import vectors { vec2 }
import ./core/helpers { elbow, heading, path, ring, scattered }

fn flat(tone: u8) -> Bitmap { Bitmap.new(1, 1, [tone]) }

fn solid(tone: u8, width: F64) -> Ornament { Ornament.new(flat(tone), flat(tone), width) }

fn blank(side: Int) -> Design { Design.new(Bitmap.filled_by(side, side, (_, _) => 255)) }

fn drawn(take design: Design, line: Guide, style: Ornament) -> Bitmap {
  design.draw(line, style)
  design.paste()
}

test "each motif is painted where it belongs" {
  style = Ornament.new(flat(100), flat(200), 10.0, end: flat(50))
  paste = drawn(blank(70), Guide.open(path([5.0, 10.0, 60.0, 10.0, 60.0, 65.0])), style)
  expect [4, 5, 14, 15, 54, 55, 64, 65].map(x => paste.at(x, 10))
    == [0, 50, 50, 100, 100, 200, 200, 0]
  expect [4, 5, 14, 15, 54, 55, 64, 65].map(y => paste.at(60, y))
    == [0, 200, 200, 100, 100, 50, 50, 0]
}

test "a ring shows a whole number of dashes, with the motif's top on the outside going clockwise" {
  dash = Bitmap.filled_by(16, 8, (x, y) => if 4 <= x < 12 and y < 4 { 255 } else { 0 })
  center = vec2(35.0, 35.0)
  paste = drawn(blank(70), Guide.closed(ring(center, 28.0, 90)), Ornament.new(dash, dash, 8.0))
  for (radius, dashes) in [(30.0, 11), (26.0, 0)] {
    is_dark = ring(center, radius, 100)
      .map(point => paste.at(point.x.to_int_clamped(), point.y.to_int_clamped()) > 127)
    expect List
        .filled_by(100, at => is_dark[at] and not is_dark[(at + 1) % 100])
        .count(ends => ends)
      == dashes
  }
}

test "a solid ring has no seam, and each pixel of its edges is covered in proportion" {
  center = vec2(33.3, 34.7)
  paste = drawn(blank(70), Guide.closed(ring(center, 25.0, 200)), solid(255, 9.0))
  for y in 0..70 {
    for x in 0..70 {
      depth = 4.5 - ((vec2(F64(x), F64(y)) + 0.5 - center).length() - 25.0).abs()
      expect F64(paste.at(x, y)).is_near(255.0 * (depth + 0.5).clamp(0.0, 1.0), 50.0)
      expect if depth.abs() > 0.8 {
        paste.at(x, y) == if depth > 0.0 { 255 } else { 0 }
      }
    }
  }
}

test "there's no crack at a corner" {
  turn = each(20.0, -60.0, 90.0, 135.0, -150.0, 175.0)
  vertex = vec2(35.2, 35.4)
  paste = drawn(blank(70), Guide.open(elbow(vertex, 34.0, turn)), solid(255, 12.0))
  for way in [heading(180.0), heading(turn)] {
    for distance in 0..30 {
      point = vertex + way * F64(distance)
      expect paste.at(point.x.to_int_clamped(), point.y.to_int_clamped()) == 255
    }
  }
}

test "a band that crosses itself is no darker there" {
  loop_line = Guide.open(path([2.0, 20.0, 50.0, 20.0, 50.0, 50.0, 20.0, 50.0, 20.0, 2.0]))
  paste = drawn(blank(60), loop_line, solid(100, 8.0))
  expect paste.at(20, 20) == 100 and paste.pixels.max() == 100
}

fn any_band(edit rng: random.Rng) -> (Guide, Ornament) {
  motif = Bitmap.filled_by(rng.between(1, 9), rng.between(1, 9), (_, _) => u8(rng.below(256)))
  line = path([-5.0, 3.0]) + scattered(edit rng, rng.between(1, 4), 40.0) + path([20.0, 45.0])
  style = Ornament.new(motif, motif, 1.0 + 15.0 * rng.float(), motif, 180.0 * rng.float())
  (if rng.chance(0.5) { Guide.open(line) } else { Guide.closed(line) }, style)
}

test "any two bands come out as the darker of them, and only on the hand" (seed: u32) {
  var rng = random.new(seed)
  skin = fill_outline(37, 41, scattered(edit rng, 7, 40.0))
  (first, second) = (any_band(edit rng), any_band(edit rng))
  var design = Design.new(skin)
  design.draw(first.0, first.1)
  (one, other) = (design.paste(), drawn(Design.new(skin), second.0, second.1))
  both = drawn(design, second.0, second.1)
  for at, level in both.pixels {
    expect level == max(one.pixels[at], other.pixels[at]) and level <= skin.pixels[at]
  }
}

test "a width or an angle that makes no sense is refused" {
  expect Ornament.new(flat(0), flat(0), each(0.5, -3.0, 2e6, F64.nan())) fails :bad_width
  angle = each(-1.0, 181.0, F64.nan())
  expect Ornament.new(flat(0), flat(0), 9.0, corner_degrees: angle) fails :bad_angle
}
