import random
import ./helpers { tile_by }

test "any shape grows as if each pixel were measured from all of it" (seed: u32) {
  var rng = random.new(seed)
  (width, height) = (rng.between(1, 70), rng.between(1, 40))
  clearance = 0.01 + 199.99 * rng.float().powi(4)
  border = margin(clearance)

  // There are a few blots, on the picture or as far off it as they can matter.
  var pixels = Map<(Int, Int), u8>()
  for _ in 0..3 {
    off = if rng.chance(0.5) { border } else { 0 }
    (left, top) = (rng.between(-off, width + off), rng.between(-off, height + off))
    for at in 0..rng.below(17) {
      pixels[(left + at % 4, top + at / 4)] = if rng.chance(0.8) {
        255
      } else {
        u8(rng.between(1, 255))
      }
    }
  }

  places = Set.of(pixels.keys().map(((x, y)) => {
    Place { left: (x + border) / 32 * 32, top: (y + border) / 32 * 32 }
  }))

  shape = places.keys().map(place => {
    tile_by(place, (x, y) => pixels.get((x - border, y - border)) else 0)
  })

  grown = grow(shape, clearance, width, height)
  for _ in 0..300 {
    (x, y) = (rng.below(width), rng.below(height))
    covers = pixels.map(((from_x, from_y), tone) => {
      255.0 * (clearance - vec2(F64(x - from_x), F64(y - from_y)).length()) + F64(tone)
    })

    there = grown.filter(tile => tile.place == Place { left: x / 32 * 32, top: y / 32 * 32 })
    found = there.map(tile => tile.tones[y % 32 * 32 + x % 32]).max() else 0
    expect F64(found).is_near((covers.max() else 0.0).clamp(0.0, 255.0), 0.6)
  }
}

test "a large solid shape grows from its edges, and round a hole in it" {
  // There are five tiles each way, of which the outer ones are the margin.
  shape = List.filled_by(25, at => {
    tile_by(Place { left: at % 5 * 32, top: at / 5 * 32 }, (x, y) => {
      if x < 96 or y < 64 or y >= 96 { 255 } else { 0 }
    })
  })

  there = grow(shape, 3.0, 96, 96).filter(tile => tile.place == Place { left: 64, top: 32 })
  expect [2, 3].map(x => there.map(tile => tile.tones[16 * 32 + x]).max() else 0) == [255, 0]
}
