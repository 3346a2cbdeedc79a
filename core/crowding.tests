import random
import vectors { vec2 }
import ./helpers { all_skin, heading, scattered }

test "two dots of any size are marked if they nearly touch, and only then" (seed: u32) {
  var rng = random.new(seed)
  radii = [2.0 + 6.0 * rng.float(), 2.0 + 6.0 * rng.float()]
  (gap, way) = (2.0 + 6.0 * rng.float(), heading(360.0 * rng.float()))
  between = vec2(rng.float(), rng.float()) + 20.0
  centers = [between - way * (gap / 2.0 + radii[0]), between + way * (gap / 2.0 + radii[1])]
  paste = Bitmap.filled_by(41, 41, (x, y) => {
    depths = [0, 1].map(at => radii[at] - (Pixel { x, y }.center() - centers[at]).length())
    u8(((max(depths[0], depths[1]) + 0.5) * 255.0).to_int_clamped(0, 255))
  })

  skin = all_skin(41)
  expect find(paste.pixels, skin, gap - 1.0).spots.is_empty()
  found = find(paste.pixels, skin, gap + 1.0 + 20.0 * rng.float().powi(4))
  expect found.spots.size == 1 and found.spots[0].gap.is_near(gap, 1.0)
  expect found.marks.at(between.x.to_int_clamped(), between.y.to_int_clamped()) == 255
}

// Paste everywhere but in a wedge of bare skin, which opens from its tip in the direction `way`.
fn wedge(side: Int, tip: Point, way: F64, degrees: F64) -> Bitmap {
  (left, right) = (heading(way - degrees / 2.0), heading(way + degrees / 2.0))
  Bitmap.filled_by(side, side, (x, y) => {
    offset = Pixel { x, y }.center() - tip
    u8(((max(offset.cross(left), right.cross(offset)) + 0.5) * 255.0).to_int_clamped(0, 255))
  })
}

test "the spot of a long, thin wedge is at its narrow end" {
  tip = vec2(5.2, 5.4)
  spots = find(wedge(80, tip, each(10.0, 30.0, 45.0, 72.0), 12.0).pixels, all_skin(80), 8.0).spots
  expect spots.size == 1 and spots[0].gap < 2.0 and (spots[0].at - tip).length() < 10.0
}

// The spots of a wedge that points any way, in a picture that's just large enough to judge it.
fn wedge_spots(edit rng: random.Rng, degrees: F64, least_gap: F64) -> List<Spot> {
  way = if rng.chance(0.3) { 45.0 * F64(rng.below(8)) } else { 360.0 * rng.float() }
  side = (5.0 * least_gap).to_int_clamped() + 8
  middle = vec2(rng.float(), rng.float()).map(x => x + F64(side / 2))
  tip = middle - heading(way) * 2.5 * least_gap
  find(wedge(side, tip, way, degrees).pixels, all_skin(side), least_gap).spots
}

// At 28.1°, a wedge is too narrow for just twice the least gap.
test "the notch isn't marked where lines meet at 30° or more" (seed: u32) {
  var rng = random.new(seed)
  degrees = 30.0 + 150.0 * rng.float().powi(4)
  expect wedge_spots(edit rng, degrees, 2.0 + 18.0 * rng.float().powi(2)).is_empty()
}

test "it's marked where they meet at 14° or less, for a least gap of 6 pixels or more" (seed: u32) {
  var rng = random.new(seed)
  degrees = 14.0 - 11.0 * rng.float().powi(2)
  expect not wedge_spots(edit rng, degrees, 6.0 + 14.0 * rng.float().powi(2)).is_empty()
}

test "it's marked at 8° or less, for a least gap of 3 to 6 pixels" (seed: u32) {
  var rng = random.new(seed)
  expect not wedge_spots(edit rng, 8.0 - 3.0 * rng.float(), 3.0 + 3.0 * rng.float()).is_empty()
}

test "a slot is marked once it's too deep for the cone or for its width, whichever way it opens" {
  (least_gap, width, is_deep) = (each(4, 7), each(1, 3), each(false, true))
  (is_upright, is_flipped) = (each(false, true), each(false, true))

  // Its depth is between the middles of its first and last pixels.
  depth = min(2 * least_gap, 3 * max(width, 2)) + Int(is_deep)
  paste = Bitmap.filled_by(30, 30, (x, y) => {
    (along, across) = if is_upright { (y, x) } else { (x, y) }
    inward = (if is_flipped { 29 - along } else { along }) - 10
    if inward < 0 or (inward <= depth and 14 <= across < 14 + width) { 0 } else { 255 }
  })

  gaps = find(paste.pixels, all_skin(30), F64(least_gap)).spots.map(spot => spot.gap)
  expect gaps == List.filled(Int(is_deep), F64(width))
}

// Paste everywhere but in a cell at any slant. `outside` says how far past the cell's edge a point
// is, given its offset from the middle of the picture.
fn cell(edit rng: random.Rng, side: Int, outside: fn(Point) -> F64) -> Bitmap {
  middle = vec2(rng.float(), rng.float()).map(x => x + F64(side / 2))
  way = heading(if rng.chance(0.3) { 45.0 * F64(rng.below(8)) } else { 360.0 * rng.float() })
  Bitmap.filled_by(side, side, (x, y) => {
    offset = Pixel { x, y }.center() - middle
    past = outside(vec2(way.dot(offset), way.cross(offset)))
    u8(((past + 0.5) * 255.0).to_int_clamped(0, 255))
  })
}

// A triangle, or a parallelogram that's up to `longest` between its ends. Its corners are 30° or
// more, and the widest circle that fits in it is `width` across.
fn any_polygon(edit rng: random.Rng, side: Int, width: F64, longest: F64) -> Bitmap {
  corner = 30.0 + 60.0 * rng.float().powi(2)
  first = heading(180.0 - corner)
  if rng.chance(0.3) {
    second = heading(210.0 + (120.0 - corner) * rng.float())
    return cell(edit rng, side, at => max(at.x, max(at.dot(first), at.dot(second))) - width / 2.0)
  }

  length = if rng.chance(0.3) { width } else { width + (longest - width) * rng.float() }
  cell(edit rng, side, at => max(at.x.abs() - width / 2.0, at.dot(first).abs() - length / 2.0))
}

// The cell between two arcs that cross.
fn any_lens(edit rng: random.Rng, side: Int, width: F64, longest: F64) -> Bitmap {
  length = width + (longest - width) * rng.float()
  radius = (length * length + width * width) / (4.0 * width)
  cell(edit rng, side, at => vec2(at.x, at.y.abs() + radius - width / 2.0).length() - radius)
}

test "a cell of any shape and length is marked if it's a pixel too narrow" (seed: u32) {
  var rng = random.new(seed)
  width = 2.5 + 7.0 * rng.float().powi(2)
  least_gap = width + 1.0 + 3.0 * rng.float().powi(2)
  side = (7.0 * least_gap).to_int_clamped()
  paste = if rng.chance(0.3) {
    any_lens(edit rng, side, width, 6.0 * least_gap)
  } else {
    any_polygon(edit rng, side, width, 5.0 * least_gap)
  }

  found = find(paste.pixels, all_skin(side), least_gap)
  expect found.marks.at(side / 2, side / 2) == 255 and found.spots[0].gap < width + 1.0
}

test "a deep slot is marked for every cone that it's a pixel too narrow for" (seed: u32) {
  var rng = random.new(seed)
  width = 2.0 + 10.0 * rng.float().powi(4)
  depth = width * (5.0 + 4.0 * rng.float().powi(4))
  side = (depth + width).to_int_clamped() + 12

  // Its mouth is on open skin, or another line shuts it.
  is_open = rng.chance(0.7)
  paste = cell(edit rng, side, at => {
    (walls, mouth) = (max(at.y.abs() - width / 2.0, -at.x - depth / 2.0), at.x - depth / 2.0)
    if is_open { min(walls, -mouth) } else { max(walls, mouth) }
  })

  for more in [0.0, depth * rng.float(), depth, 1e300] {
    found = find(paste.pixels, all_skin(side), width + 1.0 + more)
    expect found.marks.at(side / 2, side / 2) == 255
  }
}

test "a deep slot is marked at the bottom of a wide notch too" {
  paste = Bitmap.filled_by(40, 40, (x, y) => {
    if y < 5 or (y < 15 and 12 <= x < 28) or (y < 25 and 19 <= x < 21) { 0 } else { 255 }
  })

  expect find(paste.pixels, all_skin(40), each(3.0, 6.0, 17.0, 1e300)).marks.at(19, 20) == 255
}

test "a notch of 30° or more isn't marked for a cone that's wider than its mouth" (seed: u32) {
  var rng = random.new(seed)
  (length, wall) = (4.0 + 26.0 * rng.float(), heading(105.0 + 30.0 * rng.float().powi(4)))
  paste = cell(edit rng, 80, at => min(vec2(at.x, at.y.abs()).dot(wall), length - at.x))
  expect find(paste.pixels, all_skin(80), each(3.0 * length, 1e300)).spots.is_empty()
}

test "a neck is marked if it leads to a pocket that's 5 pixels wider" (seed: u32) {
  var rng = random.new(seed)
  neck = 1.5 + 4.0 * rng.float()
  radius = (neck + 5.0) / 2.0 + 3.0 * rng.float().powi(3)

  // Behind it is another such pocket, or open skin.
  is_open = rng.chance(0.5)
  paste = cell(edit rng, 40, at => {
    pockets = vec2(at.x.abs() - radius - 0.5, at.y).length() - radius
    joined = min(pockets, max(at.x.abs() - radius, at.y.abs() - neck / 2.0))
    if is_open { min(joined, at.x + 1.5) } else { joined }
  })

  // The neck's lips are pointed, so pixels blunt them and may widen it by a little over a pixel.
  expect find(paste.pixels, all_skin(40), neck + 1.5 + 3.0 * rng.float()).spots.size == 1
}

test "a cell with a pixel to spare isn't marked, if its corners are 30° or more" (seed: u32) {
  var rng = random.new(seed)
  least_gap = 3.0 + 7.0 * rng.float().powi(3)
  width = least_gap + 1.0 + 4.0 * rng.float().powi(4)
  side = (7.0 * width).to_int_clamped()
  paste = any_polygon(edit rng, side, width, width * (1.0 + rng.float().powi(4)))
  expect find(paste.pixels, all_skin(side), least_gap).spots.is_empty()
}

// The plain way to find patches: each mark takes the lowest number that's next to it, until none
// changes. A pixel with no mark has none.
fn patch_numbers(marks: Bitmap) -> List<Int?> {
  var numbers =
    List.filled_by(marks.pixels.size, at => if marks.pixels[at] > 0 { at } else { none })
  loop {
    before = copy numbers
    for at in 0..numbers.size {
      if numbers[at] is none { continue }
      (x, y) = (at % marks.width, at / marks.width)
      for near_y in max(y - 1, 0)..min(y + 2, marks.height) {
        for near_x in max(x - 1, 0)..min(x + 2, marks.width) {
          if (numbers[at], numbers[near_y * marks.width + near_x]) is (some(own), some(near)) {
            numbers[at] = min(own, near)
          }
        }
      }
    }

    if numbers == before { return numbers }
  }
}

// Straight lines that cross at any angles, and so leave notches, wedges and small cells.
fn any_lattice(edit rng: random.Rng, side: Int) -> Bitmap {
  through = scattered(edit rng, rng.between(2, 8), F64(side))
  lines = through.map(point => (point, heading(180.0 * rng.float().powi(2))))
  Bitmap.filled_by(side, side, (x, y) => {
    distance = lines.map(((point, way)) => way.cross(Pixel { x, y }.center() - point).abs()).min()
    u8(((2.0 - (distance else 2.0)) * 255.0).to_int_clamped(0, 255))
  })
}

test "each patch of marks has one spot, and nothing in the patch is narrower" (seed: u32) {
  var rng = random.new(seed)
  side = 40
  (paste, skin) = (any_lattice(edit rng, side).pixels, all_skin(side))
  least_gap = 2.0 + 6.0 * rng.float()
  found = find(paste, skin, least_gap)
  numbers = patch_numbers(found.marks)
  gaps = pinches.find(paste, skin, least_gap).map(pinch => (pinch.pair.middle(), pinch.gap))
    + pockets.small_holes(paste, skin, least_gap).map(((hole, gap)) => (hole.pixels[0], gap))

  var without_spot = Set.of(numbers.filter_map(number => number))
  for spot in found.spots {
    (x, y) = (spot.at.x.ceil().to_int_clamped() - 1, spot.at.y.ceil().to_int_clamped() - 1)
    number = numbers[y * side + x] else panic("a spot is on a mark")
    expect without_spot.swap_remove(number)
    in_patch = gaps.filter(((pixel, _)) => numbers[pixel.y * side + pixel.x] == number)
    expect in_patch.map(((_, gap)) => gap).min() == spot.gap
  }

  expect without_spot.size == 0
}
