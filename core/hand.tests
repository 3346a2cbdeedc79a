import random
import vectors { vec2 }
import ./helpers { is_inside, path, scattered }

test "a pixel on the edge is covered in proportion" {
  mask = fill_outline(4, 3, path([0.5, 1.0, 3.0, 1.0, 3.0, 2.25, 0.5, 2.25]))
  expect mask.row(0) == [0, 0, 0, 0]
  expect mask.row(1) == [127, 255, 255, 0]
  expect mask.row(2) == [31, 63, 63, 0]
}

test "an outline may go off the picture, either way round and more than once" {
  once = path([-1e6, -1e6, 1e6, -1e6, 1e6, 1e6, -1e6, 1e6])
  for outline in [once, once.reversed(), once + once] {
    expect fill_outline(3, 2, outline).pixels.all(tone => tone == 255)
  }
}

test "a bad outline is refused" {
  expect fill_outline(3, 3, path([0.0, 0.0, 3.0, 3.0])) fails :outline_too_short
  bad = each(F64.nan(), F64.infinity(), -1_000_001.0)
  expect fill_outline(3, 3, path([0.0, 0.0, 3.0, bad, 0.0, 3.0])) fails :bad_point(1)
}

test "any outline is filled as a count of points inside it says" (seed: u32) {
  var rng = random.new(seed)
  outline = scattered(edit rng, rng.between(3, 7), 5.0)
  mask = fill_outline(5, 5, outline)
  for y in 0..5 {
    for x in 0..5 {
      var inside = 0
      for k in 0..256 {
        offset = (vec2(F64(k % 16), F64(k / 16)) + 0.5) / 16.0
        inside += Int(is_inside(outline, vec2(F64(x), F64(y)) + offset))
      }

      expect (Int(mask.at(x, y)) - inside).abs() <= 20
    }
  }
}
