// Why an input was refused. A call that fails changes nothing.
pub type Problem = bad_size(width: Int, height: Int) | wrong_pixel_count(expected: Int, found: Int)

pub Problem is Shown {
  fn text(self) -> Text {
    match self {
      :bad_size(width, height) =>
        "a bitmap can't be {width} by {height} pixels: each side is from 1 to {max_side}"
      :wrong_pixel_count(expected, found) => "the bitmap needs {expected} pixels, and has {found}"
    }
  }
}

// The most pixels on a side of a bitmap. The painter finds its place in a motif with 32-bit
// numbers, which is what limits it.
pub const max_side = 32_768
