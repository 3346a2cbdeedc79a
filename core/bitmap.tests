test "pixels run in rows from the top left" {
  picture = Bitmap.new(3, 2, [0, 1, 2, 10, 11, 12])
  expect picture.at(2, 0) == 2 and picture.at(0, 1) == 10
  expect picture.row(1) == [10, 11, 12]
  expect picture == Bitmap.filled_by(3, 2, (x, y) => u8(10 * y + x))
}

test "a size that's out of range is refused before anything is allocated" {
  side = each(0, -1, max_side + 1, Int.max_value())
  expect Bitmap.new(side, 1, []) fails :bad_size(_, 1)
  expect Bitmap.filled_by(1, side, (_, _) => 0) fails :bad_size(1, _)
}

test "the pixels have to fill the size" {
  expect Bitmap.new(2, 2, [1, 2, 3]) fails :wrong_pixel_count(4, 3)
}
