// A picture that's kept as tiles of runs, so that it takes memory by its detail and not its size.
import ./tiles { Place, Tile, tile_area }

pub type Sheet { packed: Map<Place, List<Run>> = Map() }

// The pixels of a tile have this tone, from where the last run ended.
data Run { tone: u8, count: u8 }

pub fn Sheet.new() -> Sheet { Sheet {} }

// Whether anything has been put there. If not, all of the tile is 0.
pub fn Sheet.has(self, place: Place) -> Bool { @packed.has(place) }

pub fn Sheet.tones(self, place: Place) -> List<u8> {
  if @packed.get(place) is some(runs) { unpack(runs) } else { List.filled(tile_area, u8(0)) }
}

// Gives each pixel the darker of what it had and what the tile has.
pub fn Sheet.darken(edit self, tile: Tile) {
  if tile.levels.all(tone => tone == 0) { return }
  var tones = @tones(tile.place)
  for at, edit tone in tones { tone = max(tone, tile.levels[at]) }
  @packed[tile.place] = pack(tones)
}

fn pack(tones: [u8]) -> List<Run> {
  var runs = List<Run>(), start = 0
  for end in 1..=tones.size {
    if end == tones.size or tones[end] != tones[start] or end - start == 255 {
      runs.push(Run { tone: tones[start], count: u8(end - start) })
      start = end
    }
  }

  runs
}

fn unpack(runs: [Run]) -> List<u8> {
  var tones = List<u8>()
  tones.reserve(tile_area)
  for run in runs { tones.grow_by(run.count, run.tone) }
  tones
}
