// Bare skin that paste closes in on all sides.
import vectors { vec2 }
import ./bitmap { Bitmap }
import ./pinches
import ./pixels { Pixel, is_covered }
import ./points { Point }

// Bare skin with paste all round it, such as a cell of a net. No two of its sides need face each
// other, so it may have no pinch however small it is.
pub data Hole { pixels: List<Pixel> }

spec fn Hole.has_no_paste(self, paste: [u8], skin: Bitmap) -> Bool {
  every pixel in @pixels { paste.get(pixel.y * skin.width + pixel.x) is some(0..=127) }
}

pub spec fn Hole.is_bare_skin(self, paste: [u8], skin: Bitmap) -> Bool {
  every pixel in @pixels {
    pinches.is_bare_skin(paste, skin, pixel.y * skin.width + pixel.x)
  }
}

// The hole's pixel that's nearest to its center.
pub fn Hole.middle(self) -> Pixel {
  count = @pixels.size
  center = Pixel {
    x: @pixels.sum(pixel => pixel.x) / count,
    y: @pixels.sum(pixel => pixel.y) / count,
  }

  @pixels.min_by(pixel => (pixel.x - center.x).abs() + (pixel.y - center.y).abs())
    else panic("a hole has a pixel")
}

// The width of the widest circle that fits in the hole, or the side of a square that has the same
// area if that's less.
fn Hole.gap(self, paste: [u8], skin: Bitmap) -> F64 {
  side = F64(@pixels.size).sqrt()
  shore = @shore(paste, skin)

  // The search would be slow on a long ribbon, which has pinches to measure it.
  if F64(shore.size) > 20.0 * side { return side }

  // The shore's last nearest point is usually enough to rule the next center out.
  middle = @middle().center()
  var nearest = nearest_to(middle, shore), radius = (nearest - middle).length()
  for pixel in @pixels {
    if 2.0 * radius >= side { break }
    for (x, y) in [(0.0, 0.0), (0.5, 0.0), (0.0, 0.5), (0.5, 0.5)] {
      center = pixel.center() + vec2(x, y)
      if (nearest - center).length_squared() <= radius * radius { continue }
      nearest = nearest_to(center, shore)
      radius = max(radius, (nearest - center).length())
    }
  }

  min(2.0 * radius, side)
}

// Where the paste begins, between each pixel of the hole and each covered pixel beside it.
fn Hole.shore(self, paste: [u8], skin: Bitmap) -> List<Point> {
  var shore = List<Point>()
  for pixel in @pixels {
    at = pixel.y * skin.width + pixel.x
    for (x, y) in [(-1, 0), (1, 0), (0, -1), (0, 1)] {
      tone = paste[at + y * skin.width + x]
      if not is_covered(tone) { continue }
      distance = 1.0 - pinches.edge_from(tone, toward: paste[at])
      shore.push(pixel.center() + vec2(F64(x), F64(y)) * distance)
    }
  }

  shore
}

fn nearest_to(center: Point, shore: [Point]) -> Point {
  shore.min_by(point => (point - center).length_squared()) else panic("a hole has paste round it")
}

// Where two lines merge, their soft edges leave specks of fewer pixels than this, which aren't
// holes. No pinch fits in one either.
const smallest_hole = 3

// In squares of the least gap. A larger cell that's too narrow is long enough to have a pinch in
// the middle that's no notch.
const largest_hole = 6.0

type Seen = not_yet | in_hole | open

// Returns each hole whose gap is less than `least_gap`, with that gap.
pub fn small_holes(paste: [u8], skin: Bitmap, least_gap: F64) -> List<(Hole, F64)> {
  require paste.size == skin.pixels.size

  claim every (small, gap) in result { gap < least_gap and small.is_bare_skin(paste, skin) }

  most_pixels = largest_hole * least_gap * least_gap
  var seen = List.filled(paste.size, Seen.not_yet)
  var found = List<(Hole, F64)>()
  var hole = Hole { pixels: [] }
  for y in 1..skin.height {
    (above, row) = (paste.chunk(y - 1, skin.width), paste.chunk(y, skin.width))
    for x in 1..skin.width {
      // A hole's first pixel in reading order has paste above it and to its left.
      is_start = is_covered(above[x]) & is_covered(row[x - 1]) & (not is_covered(row[x]))
      if not is_start or seen[y * skin.width + x] is not :not_yet { continue }
      hole.pixels.clear()
      hole.pixels.push(Pixel { x, y })
      if not grow(edit hole, edit seen, paste, skin, most_pixels) {
        for pixel in hole.pixels { seen[pixel.y * skin.width + pixel.x] = :open }
      } else if hole.pixels.size >= smallest_hole {
        gap = hole.gap(paste, skin)
        if gap < least_gap { found.push((hole, gap)) }
      }
    }
  }

  found
}

// Spreads a hole over the bare pixels that touch it. Returns false as soon as it's too large, or
// reaches the hand's edge or skin that an earlier search found to be open.
fn grow(edit hole: Hole, edit seen: [Seen], paste: [u8], skin: Bitmap, most_pixels: F64) -> Bool {
  proved require paste.size == skin.pixels.size and hole.has_no_paste(paste, skin)

  claim if result { hole.is_bare_skin(paste, skin) }

  seen[hole.pixels[0].y * skin.width + hole.pixels[0].x] = :in_hole
  for next in 0..paste.size {
    invariant hole.has_no_paste(paste, skin)

    pixel = copy (hole.pixels.get(next) else return true)
    if F64(hole.pixels.size) > most_pixels or not is_inland(pixel, skin) { return false }
    for neighbor in neighbors(pixel) {
      at = neighbor.y * skin.width + neighbor.x
      if seen[at] is :open { return false }
      if seen[at] is :not_yet and not is_covered(paste[at]) {
        seen[at] = :in_hole
        hole.pixels.push(neighbor)
      }
    }
  }

  false
}

// Whether a pixel is on the skin, with all its neighbors in the picture.
fn is_inland(pixel: Pixel, skin: Bitmap) -> Bool {
  0 < pixel.x < skin.width - 1
    and 0 < pixel.y < skin.height - 1
    and is_covered(skin.at(pixel.x, pixel.y))
}

fn neighbors(pixel: Pixel) -> [Pixel; 8] {
  steps = [(-1, -1), (0, -1), (1, -1), (-1, 0), (1, 0), (-1, 1), (0, 1), (1, 1)]
  var around = [pixel; 8]
  for at, step in steps {
    around[at] = Pixel { x: pixel.x + step.0, y: pixel.y + step.1 }
  }

  around
}
