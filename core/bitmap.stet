import ./problem { Problem, max_side }

pub type Side = Int where 1 <= it <= max_side

// A picture with one byte for each pixel, in rows from the top left. The byte is its tone,
// which is how much of the pixel is covered, from 0 for none to 255 for all.
pub type Bitmap {
  pub readonly width: Side,
  pub readonly height: Side,
  pub readonly pixels: List<u8>,
} where pixels.size == width * height

pub Bitmap is Equal

pub fn Bitmap.new(width: Int, height: Int, take pixels: List<u8>) -> Bitmap fails Problem {
  (columns, rows) = checked_size(width, height)
  if pixels.size != columns * rows { fail Problem.wrong_pixel_count(columns * rows, pixels.size) }
  Bitmap { width: columns, height: rows, pixels }
}

// Makes a bitmap by asking for the pixel at each x and y.
pub fn Bitmap.filled_by(width: Int, height: Int, pixel: fn(Int, Int) -> u8) -> Bitmap
    fails Problem {
  (columns, rows) = checked_size(width, height)
  pixels = List.filled_by(columns * rows, at => pixel(at % columns, at / columns))
  Bitmap { width: columns, height: rows, pixels }
}

// For code that has worked out its own size, where a wrong one is a bug.
pub fn of_size(width: Side, height: Side, take pixels: List<u8>) -> Bitmap {
  require pixels.size == width * height

  Bitmap { width, height, pixels }
}

pub fn checked_size(width: Int, height: Int) -> (Side, Side) fails Problem {
  columns = Side.of(width) else fail Problem.bad_size(width, height)
  rows = Side.of(height) else fail Problem.bad_size(width, height)
  (columns, rows)
}

pub fn Bitmap.at(self, x: Int, y: Int) -> u8 {
  require 0 <= x < @width, 0 <= y < @height

  @pixels[y * @width + x]
}

pub fn Bitmap.row(self, y: Int) -> [u8] {
  require 0 <= y < @height

  @pixels[y * @width..(y + 1) * @width]
}
