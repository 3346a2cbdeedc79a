// Why an input was refused. A call that fails changes nothing.
pub type Problem =
  | bad_size(width: Int, height: Int)
  | wrong_pixel_count(expected: Int, found: Int)
  | bad_point(index: Int)
  | outline_too_short
  | guide_too_short
  | bad_width
  | bad_angle
  | bad_gap

pub Problem is Shown {
  fn text(self) -> Text {
    match self {
      :bad_size(width, height) =>
        "a bitmap can't be {width} by {height} pixels: each side is from 1 to {max_side}"
      :wrong_pixel_count(expected, found) => "the bitmap needs {expected} pixels, and has {found}"
      :bad_point(index) => "point {index} isn't within {max_distance} pixels of 0 on both axes"
      :outline_too_short => "an outline needs at least three points"
      :guide_too_short => "a guide line has to get at least a pixel away from its first point"
      :bad_width => "a band's width has to be from 1 to {max_distance} pixels"
      :bad_angle => "a corner angle has to be from 0 to 180 degrees"
      :bad_gap => "the least gap has to be a finite number of pixels, and not negative"
    }
  }
}

// The most pixels on a side of a bitmap. The painter finds its place in a motif with 32-bit
// numbers, which is what limits it.
pub const max_side = 32_768

// The largest coordinate, in pixels. A guide line is laid out whole, even where it's off the
// picture, so one stray point much farther away than this would fill the memory.
pub const max_distance = 1_000_000.0
