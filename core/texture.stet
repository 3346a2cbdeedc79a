// A motif's picture, in the form that the painter reads fastest.
import ./bitmap { Bitmap, Side }

// Each cell holds a texel and those to its right, below it and diagonally below, from the low byte
// up, so that blending the four takes one read. The last row and column repeat their own.
pub type Texture {
  pub readonly width: Side,
  pub readonly height: Side,
  pub readonly cells: List<u32>,
} where cells.size == width * height

// Returns the picture at its own size, at half of that, and so on down to one texel. Painting a
// large scan from a smaller copy keeps its fine lines from breaking up.
pub fn at_every_size(picture: Bitmap) -> List<Texture> {
  var textures: List<Texture> = [pack(picture)], current = picture
  while current.pixels.size > 1 {
    decreases current.width + current.height

    current = halve(current)
    textures.push(pack(current))
  }

  textures
}

fn pack(picture: Bitmap) -> Texture {
  var cells = List<u32>()
  cells.reserve(picture.pixels.size)
  for y in 0..picture.height {
    (row, below) = (picture.row(y), picture.row(min(y + 1, picture.height - 1)))
    for x in 0..picture.width {
      right = min(x + 1, picture.width - 1)
      cells.push(
        u32(row[x]) | (u32(row[right]) << 8) | (u32(below[x]) << 16) | (u32(below[right]) << 24)
      )
    }
  }

  Texture { width: picture.width, height: picture.height, cells }
}

// Each new texel is the mean of the area that it covers, so an odd size doesn't shift the picture.
fn halve(picture: Bitmap) -> Bitmap {
  claim result.width == (picture.width + 1) / 2 and result.height == (picture.height + 1) / 2

  (width, height) = ((picture.width + 1) / 2, (picture.height + 1) / 2)
  pixels = List.filled_by(width * height, at => {
    (x, y) = (at % width, at / width)
    var total = 0
    for old_y in max(2 * y - 1, 0)..min(2 * y + 2, picture.height) {
      for old_x in max(2 * x - 1, 0)..min(2 * x + 2, picture.width) {
        share = overlap(old_x, picture.width, x, width) * overlap(old_y, picture.height, y, height)
        total += share * picture.at(old_x, old_y)
      }
    }

    u8((total + picture.pixels.size / 2) / picture.pixels.size)
  })

  bitmap.of_size(width, height, pixels)
}

// How much texel `a` of `a_count` overlaps texel `b` of `b_count`, where all of `b` is `a_count`.
fn overlap(a: Int, a_count: Int, b: Int, b_count: Int) -> Int {
  max(min((a + 1) * b_count, (b + 1) * a_count) - max(a * b_count, b * a_count), 0)
}
