import random
import ./helpers { sketch }

// The pinch is between the two pixels of paste that are at the ends of row 2.
fn has_notch(rows: [Str], depth: F64) -> Bool {
  (paste, skin) = sketch(rows)
  var notches = Notches.new(paste.pixels, skin)
  notches.has(Pair { from: Pixel { x: 0, y: 2 }, to: Pixel { x: 4, y: 2 } }, depth)
}

test "a notch closes soon, on one side or both" {
  wedge = [".....", "#...#", "#...#", "#...#", "##.##", "##.##", "#####"]
  expect has_notch(wedge, 3.0) and not has_notch(wedge, 2.0)
  expect not has_notch([".....", "#...#", "#...#", "#...#", "....."], 9.0)
  expect has_notch(["#####", "#...#", "#...#", "#...#", "#####"], 9.0)
}

test "a narrow way into a roomy pocket isn't a notch" {
  bottle = ["..........", "#...######", "#...######", "#........#", "#........#", "##########"]
  expect not has_notch(bottle, 9.0)
}

// The plain way spreads a pixel at a time, and then tries a circle round each against all the
// paste.
fn plain_is_dead_end(pair: Pair, side: F64, paste: Bitmap, skin: Bitmap, depth: F64) -> Bool {
  across = (pair.to.center() - pair.from.center()) / pair.span()
  var reached = Set.of([pair.middle()]), waiting: List<Pixel> = [pair.middle()]
  while waiting.pop() is some(pixel) {
    if not (0 < pixel.x < skin.width - 1 and 0 < pixel.y < skin.height - 1) { return false }
    if skin.at(pixel.x, pixel.y) < 128 { return false }
    for k in 0..9 {
      neighbor = Pixel { x: pixel.x + k % 3 - 1, y: pixel.y + k / 3 - 1 }
      offset = neighbor.center() - pair.center()
      ahead = side * across.cross(offset)
      if ahead < -0.5 - 1e-9 or paste.at(neighbor.x, neighbor.y) >= 128 { continue }
      if ahead > depth or across.dot(offset).abs() > pair.span() / 2.0 + 2.0 { return false }
      if reached.add(neighbor) { waiting.push(neighbor) }
    }
  }

  reached.all(pixel => {
    for at, tone in paste.pixels {
      other = Pixel { x: at % paste.width, y: at / paste.width }
      distance = (other.center() - pixel.center()).length()
      if tone >= 128 and 2.0 * distance <= pair.span() + 1.0 + 1e-9 { return true }
    }

    false
  })
}

test "each pinch is a notch just when the plain way says so" (seed: u32) {
  var rng = random.new(seed)
  (width, height) = (rng.between(8, 24), rng.between(8, 24))

  // Round pockets that run into each other, with specks of paste in them and holes in the skin.
  pockets = helpers.scattered(edit rng, rng.between(2, 14), 24.0)
    .map(center => (center, 1.0 + 4.0 * rng.float().powi(2)))
  paste = Bitmap.filled_by(width, height, (x, y) => {
    is_bare =
      pockets.any(((center, radius)) => (Pixel { x, y }.center() - center).length() < radius)
    if is_bare and not rng.chance(0.01) { 127 } else { 128 }
  })

  skin = Bitmap.filled_by(width, height, (_, _) => if rng.chance(0.005) { 127 } else { 128 })
  var notches = Notches.new(paste.pixels, skin)
  for pinch in pinches.find(paste.pixels, skin, 12.0).sorted_by(pinch => pinch.pair.span()) {
    depth = 20.0 * rng.float()
    expect notches.has(pinch.pair, depth)
      == [1.0, -1.0].any(side => plain_is_dead_end(pinch.pair, side, paste, skin, depth))
  }
}
