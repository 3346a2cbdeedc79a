import random
import ./helpers { is_inside, path, scattered }

test "a sample is filled just if one of any two outlines winds round it" (seed: u32) {
  var rng = random.new(seed)
  outlines = List.filled_by(2, _ => scattered(edit rng, rng.between(2, 8), 64.0))
  (left, top) = (32 * rng.below(2), 32 * rng.below(2))
  var tile = List.filled(tile_side * tile_side, [u8(0); 16])
  fill = Fill.new(outlines, Area { left: 0, top: 0, right: 64, bottom: 64 })
  fill.paint(edit tile, left, top)
  for _ in 0..300 {
    (x, y, k) = (rng.below(32), rng.below(32), rng.below(16))
    point = vec2(F64(left + x), F64(top + y)) + vec2(F64(sample_x[k]), F64(sample_y[k])) / 16.0

    // Crossings are rounded to 1/256 of a pixel.
    [before, after] = [-0.002, 0.002].map(nudge => {
      outlines.any(outline => is_inside(outline, point + vec2(nudge, 0.0)))
    }) else panic("there are two")

    is_on_edge = before != after or before != outlines.any(outline => is_inside(outline, point))
    expect is_on_edge or tile[y * tile_side + x][k] == if before { 255 } else { 0 }
  }
}

test "a fill holds a tile only if it reaches all four of its sides" {
  short = each(0..=4)
  sides = List.filled_by(4, side => {
    half = if side == short { 15.9 } else { 16.0 }
    if side < 2 { 48.0 - half } else { 48.0 + half }
  })

  (left, top, right, bottom) = (sides[0], sides[1], sides[2], sides[3])
  square = path([left, top, right, top, right, bottom, left, bottom])
  expect Fill.new([square], Area { left: 0, top: 0, right: 96, bottom: 96 }).holds(32, 32)
    == (short == 4)
}
