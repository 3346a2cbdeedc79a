test "a cell holds four neighbors, and the edges repeat" {
  expect pack(Bitmap.new(2, 2, [1, 2, 3, 4])).cells
    == [0x04030201, 0x04040202, 0x04030403, 0x04040404]
}

test "the widths and the heights each halve down to one texel" {
  sizes = at_every_size(Bitmap.filled_by(11, 3, (_, _) => 0)).rows
  expect sizes.size == 3
  for at, row in sizes {
    expect row.map(each => Int(each.width)) == [11, 6, 3, 2, 1]
    expect row.all(each => each.height == [3, 2, 1][at])
  }
}

fn halve(picture: Bitmap) -> Bitmap { halve_height(halve_width(picture, :mean), :mean) }

test "halving an odd size keeps a picture centered" {
  expect halve(Bitmap.new(5, 1, [0, 0, 250, 0, 0])).pixels == [0, 150, 0]
  expect halve(Bitmap.new(1, 3, [0, 240, 0])).pixels == [80, 80]
}

test "halving keeps a flat tone" {
  (width, height, tone) = (each(1..8), each(1..8), each(u8(0), 77, 255))
  expect halve(Bitmap.filled_by(width, height, (_, _) => tone)).pixels.all(found => found == tone)
}

test "a copy that takes the darkest keeps a single texel, about where it was" {
  size = each(2..20)
  dot = each(0..size)
  half = halve_width(Bitmap.filled_by(size, 1, (x, _) => if x == dot { 255 } else { 0 }), :darkest)
  expect half.at((2 * dot + 1) * half.width / (2 * size), 0) == 255
  expect half.pixels.count(tone => tone > 0) <= 2
}
