import random
import ./helpers { tile_by }

test "an even tile is a few runs, and an empty one isn't kept" {
  var sheet = Sheet.new()
  for (left, tone) in [(0, u8(200)), (32, 0)] {
    sheet.darken(tile_by(Place { left, top: 64 }, (_, _) => tone))
  }

  expect sheet.packed.values().map(runs => runs.size) == [5]
  expect sheet.has(Place { left: 0, top: 64 }) and not sheet.has(Place { left: 32, top: 64 })
}

test "a sheet has the darkest of any tiles that were put in each place" (seed: u32) {
  var rng = random.new(seed), sheet = Sheet.new(), added = List<Tile>()
  places = [Place { left: 0, top: 32 }, Place { left: 32, top: 0 }]
  for _ in 0..3 {
    var tone: u8 = 0
    change = rng.float().powi(6)
    added.push(tile_by(places[rng.below(2)], (_, _) => {
      if rng.chance(change) { tone = u8(rng.below(256)) }
      tone
    }))
  }

  for tile in added { sheet.darken(tile) }
  for place in places {
    there = added.filter(tile => tile.place == place)
    expect sheet.tones(place)
      == List.filled_by(tile_area, at => there.map(tile => tile.tones[at]).max() else 0)
  }
}
