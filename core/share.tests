import random

fn roomy(pixels: [Size]) -> List<Room> {
  pixels.map(length => Room { length: length * 256, is_cramped: false })
}

fn cramped(pixels: Size) -> Room { Room { length: pixels * 256, is_cramped: true } }

test "a count that divides evenly gives repeats of one length" {
  expect among(roomy([140, 70, 140, 70]), 6) == [2, 1, 2, 1]
  expect among(roomy([30, 500, 70]), 60) == [3, 50, 7]
}

test "any other count is still met, by the stretches that are nearest to another repeat" {
  expect among(roomy([140, 140, 140, 140]), 6) == [2, 2, 1, 1]
  expect among(roomy([100, 149, 151]), 4) == [1, 1, 2]
}

test "a stretch that has a repeat with no count keeps one, however short it is" {
  expect among(roomy([900, 2]), 4) == [3, 1]
  expect among(roomy([900, 2, 900]), 2) fails :too_few(3)
}

test "a cramped stretch has a repeat only if its share comes to one" {
  rooms = roomy([140]) + [cramped(8)]
  expect among(rooms, 1) == [1, 0] and among(rooms, 37) == [35, 2]
  expect among([cramped(8)], 1) == [1]
}

test "each repeat needs a pixel of its own stretch, though rounding is forgiven" {
  halves = [10 * 256 + 128, 300 * 256 + 128].map(length => Room { length, is_cramped: false })
  expect among(halves, 310) == [10, 300]
  expect among(halves, 311) fails :too_many(310)
  expect among([Room { length: 5 * 256 - 16, is_cramped: false }], 5) == [5]
  expect among([Room { length: 5 * 256 - 17, is_cramped: false }], 5) fails :too_many(4)
}

test "a stretch with under a pixel of room has no repeat" {
  sliver = Room { length: 100, is_cramped: false }
  expect among([sliver] + roomy([50]), 50) == [0, 50]
  expect among([sliver], 1) fails :too_many(0)
}

test "wherever the repeats can all be one length, they are" (seed: u32) {
  var rng = random.new(seed)
  repeat = 256.0 + 9000.0 * rng.float().powi(4)
  wanted = List.filled_by(rng.between(1, 6), _ => rng.between(1, [3, 160][rng.below(2)]))
  rooms = wanted.map(share => {
    Room { length: fit.to_ticks(F64(share) * repeat / 256.0), is_cramped: rng.chance(0.2) }
  })

  expect among(rooms, wanted.sum()) == wanted
}

test "the count that would fit anyway is shared just as it is with no count, even in a tie" (
  seed: u32,
) {
  var rng = random.new(seed)
  natural = Lengths { head: 256 * rng.below(9), repeat: 512 * rng.between(1, 4), tail: 256 }
  lengths = List.filled_by(rng.between(1, 5), _ => 256 * rng.between(1, 30)) + [9000]
  wanted = lengths.map(length => fit.cuts(length, natural).size - 1)
  expect among(lengths.map(length => Room.within(length, natural)), wanted.sum()) == wanted
}

test "a refusal says what the band would take" {
  expect "{BadCount.out_of_range}" == "a count has to be from 1 to 1000"
  expect "{BadCount.too_few(4)}" == "the band needs a repeat on each of 4 stretches"
  expect "{BadCount.too_many(180)}" == "the band has room for only 180 repeats"
}
