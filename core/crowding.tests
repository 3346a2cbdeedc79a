import random
import vectors { vec2 }
import ./helpers { heading }

test "two dots of any size are marked if they nearly touch, and only then" (seed: u32) {
  var rng = random.new(seed)
  radii = [2.0 + 6.0 * rng.float(), 2.0 + 6.0 * rng.float()]
  (gap, way) = (2.0 + 6.0 * rng.float(), heading(360.0 * rng.float()))
  between = vec2(rng.float(), rng.float()) + 20.0
  centers = [between - way * (gap / 2.0 + radii[0]), between + way * (gap / 2.0 + radii[1])]
  paste = Bitmap.filled_by(41, 41, (x, y) => {
    depths = [0, 1].map(at => radii[at] - (Pixel { x, y }.center() - centers[at]).length())
    u8(((max(depths[0], depths[1]) + 0.5) * 255.0).to_int_clamped(0, 255))
  })

  skin = Bitmap.filled_by(41, 41, (_, _) => 255)
  expect find(paste.pixels, skin, gap - 1.0).spots.is_empty()
  found = find(paste.pixels, skin, gap + 1.0 + 20.0 * rng.float().powi(4))
  expect found.spots.size == 1 and found.spots[0].gap.is_near(gap, 1.0)
  expect found.marks.at(between.x.to_int_clamped(), between.y.to_int_clamped()) == 255
}
