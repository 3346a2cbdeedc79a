// Tucking one band behind another, through the calls that a user makes.
import mehndi { Bitmap, Design, Guide, Layer, Ornament, Point }
import random
import vectors { vec2 }
import ../core/helpers {
  all_skin, cuts, heading, is_diamond, is_inside, middle_of_corner, nearest_share, path,
  plain_shape, ring, scattered,
}
import ./common { column, flat, motif, solid, squares }

data Stroke { line: Guide, style: Ornament, layer: Layer }

fn rails() -> Bitmap { motif((_, y) => y < 4 or y >= 36) }

fn straight(ends: [F64], border: Bitmap, width: F64, layer: Layer) -> Stroke {
  Stroke { line: Guide.open(path(ends)), style: Ornament.new(border, border, width), layer }
}

fn post(layer: Layer = Layer()) -> Stroke {
  straight([100.0, 0.0, 100.0, 200.0], flat(255), 10.0, layer)
}

fn bar(border: Bitmap, layer: Layer, y: F64 = 100.0) -> Stroke {
  straight([0.0, y, 200.0, y], border, 40.0, layer)
}

fn drawn(bands: [Stroke], skin: Bitmap? = none) -> Design {
  var design = Design.new(skin else all_skin(200))
  for band in bands { design.draw(band.line, band.style, band.layer) }
  design
}

test "bands on one level overlap, whichever level it is" {
  layer = Layer(each(-100, 0, 100))
  expect column(drawn([post(layer), bar(rails(), layer)])) == List.filled(200, u8(255))
}

test "a band is hidden between the rails of one in front, whichever is drawn first" {
  bands = [post(Layer(-1)), bar(rails(), Layer())]
  expect cuts(column(drawn(if each(true, false) { bands.list() } else { bands.reversed() })))
    == [0, 84, 116, 200]
}

test "with no clearance, a line from behind joins the paste in front with no seam" {
  design = drawn([post(), bar(rails(), Layer(1), y: 100.5)])
  tones = column(design)
  expect tones[..84].all(tone => tone >= 250) and tones[86..115].all(tone => tone == 0)
  expect design.crowding(4.0).spots.is_empty()
}

test "nor is there a seam at the soft edge of a motif that's enlarged or reduced" {
  rows = each(10, 40, 53, 400)

  // The rails are from 5.3 to 14 pixels inside the band's edges, and fade over a pixel or a row.
  soft = Bitmap.filled_by(1, rows, (_, y) => {
    depth = 4.35 - (((F64(y) + 0.5) * 40.0 / F64(rows) - 20.0).abs() - 10.35).abs()
    u8((127.5 + 255.0 * depth / max(40.0 / F64(rows), 1.0)).to_int_clamped(0, 255))
  })

  tones = column(drawn([post(), bar(soft, Layer(1), y: each(100.0, 100.4))]))
  expect tones[..90].all(tone => tone >= 250) and tones[99..101] == [0, 0]
}

test "a closed box hides what's in it, and an open one doesn't" {
  is_open = each(false, true)
  box = motif((x, y) => {
    is_hollow = 14 <= x <= 25 and (if is_open { 10 } else { 14 }) <= y <= 25
    10 <= x <= 29 and 10 <= y <= 29 and not is_hollow
  })

  expected: List<Int> = if is_open { [0, 200] } else { [0, 94, 106, 200] }
  expect cuts(column(drawn([post(), bar(box, Layer(1))]))) == expected
}

test "paste that's half covered hides a darker band, and anything paler doesn't" {
  (tone, expected) = each((u8(128), u8(128)), (127, 255))
  expect column(drawn([post(), bar(flat(tone), Layer(1))]))[80..120] == List.filled(40, expected)
}

fn row(design: Design, y: Int) -> List<u8> { design.paste().row(y).list() }

test "a clearance leaves a gap, which is judged like any other" {
  design = drawn([post(), bar(rails(), Layer(1, 6.0))])
  expect cuts(column(design)) == [0, 74, 80, 84, 116, 120, 126, 200]
  expect design.crowding(4.0).spots.is_empty()
  spots = design.crowding(8.0).spots.sorted_by(spot => spot.at.y)
  expect spots.size == 2 and spots.all(spot => spot.gap.is_near(6.0, 0.1))
  expect spots[0].at.y.is_near(77.0, 1.0) and spots[1].at.y.is_near(123.0, 1.0)
}

test "at a slant, a clearance needs a pixel more than the least gap not to be marked" {
  (clearance, expected) = each((4.0, 2), (5.0, 0))
  line = Guide.open(path([0.0, 60.0, 200.0, 140.0]))
  front = Stroke { line, style: squares(10.0), layer: Layer(1, clearance) }
  spots = drawn([post(), front]).crowding(4.0).spots
  expect spots.size == expected and spots.all(spot => 3.8 < spot.gap < 4.0)
}

test "a clearance hides nothing on its own level or above" {
  expect drawn([post(), bar(rails(), Layer(0, 6.0))]).paste()
    == drawn([post(), bar(rails(), Layer())]).paste()

  design = drawn([post(Layer(0, 6.0)), bar(rails(), Layer(-1, 6.0))])
  expect column(design) == List.filled(200, u8(255))
  expect cuts(row(design, 82)) == [0, 89, 95, 105, 111, 200]
}

test "a band that's hidden still hides those behind it, in any order of drawing" {
  stem = bar(motif((_, y) => 18 <= y <= 21), Layer(1, 6.0))
  expect cuts(column(drawn([post(), stem]))) == [0, 92, 98, 102, 108, 200]

  bands = [post(), stem, straight([0.0, 115.0, 200.0, 115.0], flat(255), 10.0, Layer(2, 10.0))]
  design = drawn(bands)
  expect cuts(column(design)) == [0, 92, 98, 100, 110, 120, 130, 200]
  for order in [[0, 2, 1], [1, 0, 2], [1, 2, 0], [2, 0, 1], [2, 1, 0]] {
    expect drawn(order.map(at => bands[at])).paste() == design.paste()
  }
}

test "lines that are hidden are never marked" {
  var design = drawn([97.0, 103.0].map(y => straight([80.0, y, 120.0, y], flat(255), 4.0, Layer())))
  expect design.crowding(4.0).spots.size == 1
  front = bar(rails(), Layer(1, 6.0))
  design.draw(front.line, front.style, front.layer)
  expect design.paste() == drawn([front]).paste() and design.crowding(4.0).spots.is_empty()
}

fn draw_on_layer(edit design: Design, level: Int, clearance: F64) {
  band = bar(flat(255), Layer(level, clearance), y: 30.0)
  design.draw(band.line, band.style, band.layer)
}

test "a shape counts where it's off the hand, and a bad layer changes nothing" {
  skin = Bitmap.filled_by(200, 200, (_, y) => if y <= 78 { 255 } else { 0 })
  var design = drawn([post(), bar(rails(), Layer(1, 6.0))], skin)
  before = design.paste()
  expect cuts(column(design)) == [0, 74]

  for level in [-101, 101, Int.max_value()] {
    expect draw_on_layer(edit design, level, 0.0) fails :bad_level
  }

  for clearance in [-1.0, 201.0, F64.nan(), F64.infinity()] {
    expect draw_on_layer(edit design, 1, clearance) fails :bad_clearance
  }

  expect design.paste() == before
}

test "a shape counts where it's off the picture, up to the largest clearance" {
  (y, expected) = each((-210.0, [10, 200]), (410.0, [0, 190]), (-219.0, [1, 200]))
  expect cuts(column(drawn([post(), bar(rails(), Layer(1, 200.0), y)]))) == expected
}

test "a hairline in a large scan keeps its clearance" {
  line = each(300, 301, 317)
  hairline = Bitmap.filled_by(1, 1000, (_, y) => if y == line { 255 } else { 0 })
  found = cuts(column(drawn([post(), bar(hairline, Layer(1, 10.0))])))
  middle = 80.0 + F64(line) * 0.04
  expect found.size == 4
  expect F64(found[1]).is_near(middle - 10.0, 1.0) and F64(found[2]).is_near(middle + 10.0, 1.0)
}

fn solid_band(line: Guide, layer: Layer) -> Stroke {
  Stroke { line, style: Ornament.new(flat(255), flat(255), 10.0), layer }
}

test "a ring hides what's inside it only if it's filled, whichever way round it's drawn" {
  clockwise = ring(vec2(100.0, 100.0), 50.0, 180)
  circle = if each(true, false) { clockwise } else { clockwise.reversed() }
  hollow = drawn([post(), solid_band(Guide.closed(circle), Layer(1, 6.0))])
  expect cuts(column(hollow)) == [0, 39, 45, 55, 61, 139, 145, 155, 161, 200]
  filled = drawn([post(), solid_band(Guide.filled(circle), Layer(1, 6.0))])
  expect cuts(column(filled)) == [0, 39, 45, 55, 145, 155, 161, 200]
}

test "a filled ring may run off the picture, and paints nothing more" {
  circle = ring(vec2(100.0, 200.0), 50.0, 180)
  filled = solid_band(Guide.filled(circle), Layer(1, 6.0))
  expect cuts(column(drawn([post(), filled]))) == [0, 139, 145, 155]
  expect drawn([filled]).paste() == drawn([solid_band(Guide.closed(circle), Layer())]).paste()
}

// Covers all of the picture.
fn backdrop(tone: u8 = 255) -> Stroke {
  straight([-9.0, 100.0, 209.0, 100.0], flat(tone), 220.0, Layer())
}

fn bare_band(line: Guide, width: F64, layer: Layer) -> Stroke {
  Stroke { line, style: Ornament.new(flat(0), flat(0), width), layer }
}

test "both loops of a figure of eight are filled" {
  eight = Guide.filled(
    path([20.0, 20.0, 180.0, 180.0, 20.0, 180.0, 180.0, 20.0]).map(point => point + vec2(0.4, 0.0))
  )
  design = drawn([backdrop(), bare_band(eight, 10.0, Layer(1))])
  expect cuts(column(design, 60)) == [0, 20, 60, 140, 180, 200]
}

test "what's drawn past a filled ring's start isn't filled" {
  circle = ring(vec2(100.0, 100.0), 50.0, 180)
  (ended, past) = (circle + circle[..1], circle + circle[..1] + path([190.0, 110.0, 170.0, 140.0]))
  expect drawn([backdrop(), bare_band(Guide.filled(past), 40.0, Layer(1))]).paste()
    == drawn([backdrop(), bare_band(Guide.filled(ended), 40.0, Layer(1))]).paste()
}

test "a filled band that has a diamond hides all of its inside, and nothing outside" {
  line = Guide.filled(path([10.0, 60.0, 190.0, 100.0, 10.0, 140.0]))
  corners = squares(4.0).lay_out(line).filter(piece => piece.part is :corner)
  diamonds = corners.filter(is_diamond).map(middle_of_corner)
  expect corners.size == 3 and diamonds.size == 1
  expect (diamonds[0] - vec2(190.0, 100.0)).length() < 1e-6
  front = Stroke { line, style: squares(4.0), layer: Layer(1) }
  expect cuts(column(drawn([post(), front]))) == [0, 82, 118, 200]
}

test "a filled frame is kept whole if it's ended on its first point, as a closed one is" {
  frame = path([50.0, 50.0, 250.0, 50.0, 250.0, 250.0, 50.0, 250.0, 50.0, 20.0, 50.0, 50.0])
  (line, corners, top) = each((frame[..], 5, 0), (frame[..5], 4, 30))
  filled = Stroke { line: Guide.filled(line), style: squares(40.0), layer: Layer() }
  expect filled.style.lay_out(filled.line).count(piece => piece.part is :corner) == corners
  design = drawn([filled], all_skin(300))
  expect cuts(column(design, 50)) == [top, 270]
  closed = Stroke { ..filled, line: Guide.closed(line) }
  expect design.paste() == drawn([closed], all_skin(300)).paste()
}

test "there's no crack between a fill and a shape that only reaches its line" {
  // The band is smoothed away from its line at the dent, which is too gentle to be a corner.
  line = path([30.5, 40.5, 100.0, 65.0, 169.5, 40.5, 169.5, 169.5, 30.5, 169.5])
  rows = each(40, 400)
  outer_half = Bitmap.filled_by(1, rows, (_, y) => if y < rows / 2 { 130 } else { 0 })
  style = Ornament.new(outer_half, flat(130), 40.0)
  front = Stroke { line: Guide.filled(line), style, layer: Layer(1) }
  (alone, both) = (drawn([front]).paste(), drawn([backdrop(), front]).paste())
  for y in 55..180 { expect both.row(y)[20..180] == alone.row(y)[20..180] }
}

fn center_of(at: Int, side: Int) -> Point { vec2(F64(at % side), F64(at / side)) + 0.5 }

fn any_line(edit rng: random.Rng) -> Guide {
  line = path([-5.0, 3.0]) + scattered(edit rng, rng.between(1, 4), 40.0) + path([20.0, 45.0])
  match rng.below(3) {
    0 => Guide.open(line)
    1 => Guide.closed(line)
    else => Guide.filled(line)
  }
}

fn any_clearance(edit rng: random.Rng) -> F64 {
  if rng.chance(0.4) { 0.0 } else { 30.0 * rng.float().powi(3) }
}

fn any_stroke(edit rng: random.Rng) -> Stroke {
  noise = Bitmap.filled_by(rng.between(1, 9), rng.between(1, 9), (_, _) => u8(rng.below(256)))
  style = Ornament.new(noise, noise, 1.0 + 11.0 * rng.float(), noise, 180.0 * rng.float())
  level = [-100, 0, 1, 100][rng.below(4)]
  Stroke { line: any_line(edit rng), style, layer: Layer(level, any_clearance(edit rng)) }
}

test "any bands give one picture in any order, and no darker than the darkest alone" (seed: u32) {
  var rng = random.new(seed)
  skin = Bitmap.filled_by(37, 35, (_, _) => if rng.chance(0.7) {
    255
  } else {
    u8(rng.below(2) * rng.below(256))
  })

  var bands = List.filled_by(rng.between(2, 4), _ => any_stroke(edit rng))
  paste = drawn(bands, skin).paste()
  rng.shuffle(edit bands)
  expect drawn(bands, skin).paste() == paste

  front = bands.map(band => Int(band.layer.level)).max()
  alone = bands.map(band => (band.layer.level == front, drawn([band], skin).paste().pixels))
  for at, tone in paste.pixels {
    expect tone <= skin.pixels[at] and alone.any(((_, pixels)) => tone <= pixels[at])
    expect alone.all(((is_in_front, pixels)) => not is_in_front or tone >= pixels[at])
  }
}

// How far a point is from what some outlines wind round.
fn distance_to_shape(outlines: [List<Point>], point: Point) -> F64 {
  var least = F64.infinity()
  for outline in outlines {
    for at, from in outline {
      to = outline[(at + 1) % outline.size]
      least = min(least, (from.mix(to, nearest_share(from, to, point)) - point).length())
    }
  }

  if outlines.any(outline => is_inside(outline, point)) { 0.0 } else { least }
}

// Checks some pixels against a plain measure of their distance from the front band's shape.
fn expect_hides(edit rng: random.Rng, front: Stroke, shape: [List<Point>]) {
  behind = straight([-9.0, 20.0, 49.0, 20.0], flat(220), 50.0, Layer(-1))
  (alone, both) =
    (drawn([front], all_skin(40)).paste(), drawn([front, behind], all_skin(40)).paste())
  clearance = front.layer.clearance
  for _ in 0..40 {
    at = rng.below(1600)
    point = center_of(at, 40)
    distance = distance_to_shape(shape, point)

    // A pixel reaches at least half a pixel from its center, so this lets a cut be 3/4 of one out.
    if distance > clearance + 1.25 { expect both.pixels[at] == max(alone.pixels[at], 220) }
    if distance <= clearance - 1.25 { expect both.pixels[at] == alone.pixels[at] }
    if distance == 0.0 and both.pixels[at] != alone.pixels[at] { expect is_near_edge(shape, point) }
  }
}

// Whether the shape ends within about a pixel of a pixel's center. It searches closely, since there
// may be just a sliver of skin between two legs of a band.
fn is_near_edge(shape: [List<Point>], center: Point) -> Bool {
  var rng = random.new(0)
  for _ in 0..20_000 {
    place = center + heading(360.0 * rng.float()) * 1.25 * rng.float().sqrt()
    if not shape.any(outline => is_inside(outline, place)) { return true }
  }

  false
}

test "any motif hides its shape and its clearance, and nothing else, at any slant" (seed: u32) {
  var rng = random.new(seed)

  // It's made of blocks of 4 pixels, and is laid at its own size.
  blocks = Bitmap.filled_by(4, 5, (_, _) => [u8(0), 127, 128, 200][rng.below(4)])
  border = Bitmap.filled_by(16, 20, (x, y) => blocks.at(x / 4, y / 4))
  (middle, way) = (scattered(edit rng, 1, 40.0)[0], heading(360.0 * rng.float()))
  (start, solid) = (middle - way * 16.0, plain_shape(blocks, :border))
  var shape = List<List<Point>>()
  for y in 0..5 {
    for x in 0..8 {
      if solid.at(x % 4, y) == 0 { continue }
      shape.push(path([0.0, 0.0, 1.0, 0.0, 1.0, 1.0, 0.0, 1.0]).map(corner => {
        start + (way * (F64(x) + corner.x) + way.perpendicular() * (F64(y) + corner.y - 2.5)) * 4.0
      }))
    }
  }

  line = Guide.open([start, start + way * 32.0])
  style = Ornament.new(border, border, 20.0)
  expect_hides(edit rng, Stroke { line, style, layer: Layer(0, any_clearance(edit rng)) }, shape)
}

test "a band of rails hides all of its pieces, however it bends, narrows or crosses" (seed: u32) {
  var rng = random.new(seed)
  corner = motif((x, y) => y < 4 or x >= 36 or (x < 4 and y >= 36))
  end = motif((x, y) => y < 4 or y >= 36 or x >= 36)
  style = Ornament.new(rails(), corner, 6.0 + 10.0 * rng.float(), end, 180.0 * rng.float())
  line = Guide.open(path([-5.0, 3.0]) + scattered(edit rng, 2, 40.0))
  shape = style.lay_out(line).flat_map(piece => piece.quads).map(quad => quad.places.list())
  expect_hides(edit rng, Stroke { line, style, layer: Layer(0, any_clearance(edit rng)) }, shape)
}

test "the cut round a ring is as smooth as a painted edge, in a pale band too" {
  (clearance, tone) = (each(0.3, 2.0, 7.6, 200.0), each(u8(255), 90))
  center = vec2(5.3, 4.7) - heading(40.0) * (if clearance > 100.0 { clearance } else { 0.0 })
  front = solid_band(Guide.filled(ring(center, 25.0, 200)), Layer(1, clearance))
  behind = straight([-9.0, 20.0, 49.0, 20.0], flat(tone), 50.0, Layer())
  for at, found in drawn([front, behind], all_skin(40)).paste().pixels {
    past_band = (center_of(at, 40) - center).length() - 30.0
    if past_band < 0.8 { continue }
    share = (past_band - clearance + 0.5).clamp(0.0, 1.0)
    expect (F64(found) / F64(tone)).is_near(share, 0.2)
  }
}

test "a corner that's scanned far finer one way keeps its shape the other way" {
  corner = Bitmap.filled_by(40, 4000, (x, _) => if x < 20 { 130 } else { 0 })
  line = Guide.open(path([0.0, 100.0, 100.0, 100.0, 100.0, 200.0]))
  front = Stroke { line, style: Ornament.new(flat(0), corner, 40.0), layer: Layer(1) }
  tones = row(drawn([backdrop(), front]), 85)
  expect tones[82..98] == List.filled(16, u8(130)) and tones[102..118] == List.filled(16, u8(255))
}
