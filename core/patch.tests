import random
import ./bitmap { Bitmap }
import ./helpers { heading }

const whole_motif = [vec2(0.0, 0.0), vec2(1.0, 0.0), vec2(1.0, 1.0), vec2(0.0, 1.0)]
const bounds = Area { left: 0, top: 0, right: tile_side, bottom: tile_side }

fn painted(places: [Point; 4], motif: Bitmap) -> List<Samples> {
  painted_from(places, texture.at_every_size(motif))
}

fn painted_from(places: [Point; 4], sizes: Sizes) -> List<Samples> {
  var tile = List.filled(tile_side * tile_side, [u8(0); 16])
  if Patch.new(Quad { places, in_motif: whole_motif }, sizes, bounds) is some(patch) {
    patch.paint(edit tile, 0, 0)
  }

  tile
}

fn rectangle(left: F64, top: F64, right: F64, bottom: F64) -> [Point; 4] {
  [vec2(left, top), vec2(right, top), vec2(right, bottom), vec2(left, bottom)]
}

test "an upright edge covers one more sample for each sixteenth of a pixel" {
  sixteenths = each(0..=16)
  tile = painted(rectangle(0.0, 0.0, 2.0 + F64(sixteenths) / 16.0, 1.0), Bitmap.new(1, 1, [200]))
  expect tile[1] == [200; 16] and tile[2].count(tone => tone == 200) == sixteenths
  expect tile[3] == [0; 16] and tile[tile_side] == [0; 16]
}

test "fine stripes that are painted small come out as an even tone" {
  stripes = Bitmap.filled_by(128, 128, (x, _) => if x % 2 == 0 { 255 } else { 0 })
  tile = painted(rectangle(0.0, 0.0, 4.0, 4.0), stripes)
  expect tile[..4].all(samples => samples == [128; 16])
}

test "however much a motif is squeezed one way, it stays sharp the other way" (seed: u32) {
  var rng = random.new(seed)
  (length, texels_per_pixel) = (rng.between(1, 200), rng.between(2, 6))
  (side, is_turned) = (rng.between(1, 3), rng.chance(0.5))

  // There are four stripes, each to be 4 pixels wide. Along them, every other texel is paler.
  breadth = 16 * texels_per_pixel
  (width, height) = if is_turned { (breadth, 2 * length) } else { (2 * length, breadth) }
  motif = Bitmap.filled_by(width, height, (x, y) => {
    (along, across) = if is_turned { (y, x) } else { (x, y) }
    if across / (4 * texels_per_pixel) % 2 == 1 { 0 } else if along % 2 == 0 { 240 } else { 200 }
  })

  (right, bottom) = if is_turned { (16, side) } else { (side, 16) }
  tile = painted(rectangle(0.0, 0.0, F64(right), F64(bottom)), motif)
  for across in [1, 2, 5, 6, 9, 10, 13, 14] {
    (palest, darkest) = if across / 4 % 2 == 1 { (0, 0) } else { (200, 240) }
    samples = tile[if is_turned { across } else { across * tile_side }]
    expect samples.all(tone => palest <= tone <= darkest)
  }
}

test "a quadrilateral with no area paints nothing" {
  tile = painted(rectangle(1.0, 2.53125, 9.0, 2.53125), Bitmap.new(1, 1, [255]))
  expect tile.all(samples => samples == [0; 16])
}

// The plain way to undo the bend: halve the range of s until its line across is at the point.
// Returns none for a point that's outside.
fn plain_unit(places: [Point; 4], point: Point) -> Point? {
  [a, b, c, d] = places
  if [(a, b), (b, c), (c, d), (d, a)].any(((from, to)) => (to - from).cross(point - from) < 0.0) {
    return none
  }

  var low = 0.0, high = 1.0
  for _ in 0..20 {
    s = (low + high) / 2.0
    if (point - a.mix(b, s)).cross(d.mix(c, s) - a.mix(b, s)) > 0.0 { low = s } else { high = s }
  }

  (left, right) = (a.mix(b, high), d.mix(c, high))
  vec2(high, (point - left).length() / (right - left).length())
}

test "each sample of any convex quadrilateral shows the right place in the motif" (seed: u32) {
  // Points in order round a circle are convex, and two of them may be the same.
  var rng = random.new(seed)
  center = vec2(rng.float(), rng.float()) * 8.0
  start = 360.0 * rng.float()
  var places = [center; 4]
  for at in 0..4 {
    places[at] += heading(start + 90.0 * F64(at) + 89.0 * rng.float()) * 6.0
  }

  if rng.chance(0.3) {
    at = rng.below(4)
    places[at] = places[(at + 1) % 4]
  }

  // A sliver would be painted from a smaller copy of the motif, so only the full size is offered.
  full_size = texture.at_every_size(Bitmap.new(2, 2, [0, 80, 160, 240])).rows[0][0]
  tile = painted_from(places, Sizes { rows: [[full_size]] })
  for y in 0..15 {
    for x in 0..15 {
      for k, tone in tile[y * tile_side + x] {
        point = vec2(F64(x) + F64(sample_x[k]) / 16.0, F64(y) + F64(sample_y[k]) / 16.0)
        unit = plain_unit(places, point) else Point.zero()
        shade = unit.map(share => (2.0 * share - 0.5).clamp(0.0, 1.0)).dot(vec2(80.0, 160.0))
        is_on_edge = [0, 1, 2, 3].any(at => {
          (places[(at + 1) % 4] - places[at]).normalize() is some(way)
            and way.cross(point - places[at]).abs() < 1e-4
        })

        // Near a side that has shrunk to a point, all of the motif is squeezed into a sliver.
        // There, the thousandth of a pixel that an F32 can be out by changes the tone by more than
        // rounding.
        (left, right) = (places[0].mix(places[1], unit.x), places[3].mix(places[2], unit.x))
        squeeze = if unit == Point.zero() { 0.0 } else { 320.0 / (right - left).length() }
        expect is_on_edge or F64(tone).is_near(shade, 1.5 + 0.001 * squeeze)
      }
    }
  }
}
