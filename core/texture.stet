// A motif's picture, in the form that the painter reads fastest.
import ./bitmap { Bitmap, Side }

// Each cell holds a texel and those to its right, below it and diagonally below, from the low byte
// up, so that blending the four takes one read. The last row and column repeat their own.
pub type Texture {
  pub readonly width: Side,
  pub readonly height: Side,
  pub readonly cells: List<u32>,
} where cells.size == width * height

// A picture at every size. Each row is half as high as the one before, and each texture in a row is
// half as wide, down to one texel. So a motif that's squeezed one way stays sharp the other way.
pub data Sizes { rows: List<List<Texture>> }

// The largest texture within a width and a height, though never less than one texel each way.
pub fn Sizes.within(self, width: F64, height: F64) -> read Texture {
  found = @rows.find_where(textures => F64(textures[0].height) <= height)
  row = @rows[found else { @rows.size - 1 }]
  row[row.find_where(texture => F64(texture.width) <= width) else { row.size - 1 }]
}

// What a texel of a smaller copy takes from those that it covers. With the darkest, a fine line
// never fades away.
pub type Shrinking = mean | darkest

// Painting a large scan from a smaller copy keeps its fine lines from breaking up.
pub fn at_every_size(picture: Bitmap, how: Shrinking = :mean) -> Sizes {
  var rows: List<List<Texture>> = [at_every_width(picture, how)], current = picture
  while current.height > 1 {
    decreases current.height

    current = halve_height(current, how)
    rows.push(at_every_width(current, how))
  }

  Sizes { rows }
}

// Halves a picture until it's no higher than `most_rows`. Its width is halved too while there's
// more of that than `enough_columns`, since a corner is painted square whatever its picture's size.
pub fn reduced(
  take picture: Bitmap,
  most_rows: Int,
  enough_columns: Int,
  how: Shrinking,
) -> Bitmap {
  require most_rows >= 1

  var current = picture
  while current.height > most_rows {
    decreases current.height

    current = halve_height(current, how)
    if current.width > enough_columns { current = halve_width(current, how) }
  }

  current
}

fn at_every_width(picture: Bitmap, how: Shrinking) -> List<Texture> {
  var textures: List<Texture> = [pack(picture)], current = picture
  while current.width > 1 {
    decreases current.width

    current = halve_width(current, how)
    textures.push(pack(current))
  }

  textures
}

fn pack(picture: Bitmap) -> Texture {
  var cells = List<u32>()
  cells.reserve(picture.pixels.size)
  for y in 0..picture.height {
    (row, below) = (picture.row(y), picture.row(min(y + 1, picture.height - 1)))
    for x in 0..picture.width {
      right = min(x + 1, picture.width - 1)
      cells.push(
        u32(row[x]) | (u32(row[right]) << 8) | (u32(below[x]) << 16) | (u32(below[right]) << 24)
      )
    }
  }

  Texture { width: picture.width, height: picture.height, cells }
}

fn halve_width(picture: Bitmap, how: Shrinking) -> Bitmap {
  claim result.width == (picture.width + 1) / 2

  width = (picture.width + 1) / 2
  var pixels = List.filled(width * picture.height, u8(0))
  for y in 0..picture.height {
    row = picture.row(y)
    for x in 0..width {
      pixels[y * width + x] = halved(x, picture.width, how, old_x => row[old_x])
    }
  }

  bitmap.of_size(width, picture.height, pixels)
}

fn halve_height(picture: Bitmap, how: Shrinking) -> Bitmap {
  claim result.height == (picture.height + 1) / 2

  height = (picture.height + 1) / 2
  var pixels = List.filled(picture.width * height, u8(0))
  for y in 0..height {
    for x in 0..picture.width {
      pixels[y * picture.width + x] = halved(y, picture.height, how, old_y => picture.at(x, old_y))
    }
  }

  bitmap.of_size(picture.width, height, pixels)
}

// One texel of a line that had `count` of them, and now has half as many. It's made from just the
// part that it covers, so an odd size doesn't shift the picture.
inline fn halved(at: Int, count: Side, how: Shrinking, old_texel: fn(Int) -> u8) -> u8 {
  var total = 0, darkest: u8 = 0
  for old_at in max(2 * at - 1, 0)..min(2 * at + 2, count) {
    (share, tone) = (overlap(old_at, count, at, (count + 1) / 2), old_texel(old_at))
    total += share * tone
    if 2 * share >= (count + 1) / 2 { darkest = max(darkest, tone) }
  }

  match how {
    :mean => u8((total + count / 2) / count)
    :darkest => darkest
  }
}

// How much texel `a` of `a_count` overlaps texel `b` of `b_count`, where all of `b` is `a_count`.
fn overlap(a: Int, a_count: Int, b: Int, b_count: Int) -> Int {
  max(min((a + 1) * b_count, (b + 1) * a_count) - max(a * b_count, b * a_count), 0)
}
