// A picture that's kept as tiles of runs, so that it takes memory by its detail and not its size.
import ./tiles { Cell, Place, Tile, tile_area }

pub type Sheet { packed: Map<Place, List<ToneRun>> = Map() }
  claim every _, runs in @packed { expanded(runs).size == tile_area }

// The pixels of a tile have this tone, from where the last run ended.
data ToneRun { tone: u8, count: u8 }

spec fn expanded(runs: [ToneRun]) -> [u8] {
  last = runs.last() else return []
  expanded(runs[..runs.size - 1]) + range_list(0, last.count).map(_ => last.tone)
}

pub spec fn Sheet.tone(self, cell: Cell) -> u8 {
  runs = @packed.get(cell.place) else return 0
  expanded(runs).get(cell.index) else 0
}

pub fn Sheet.new() -> Sheet {
  claim every cell: Cell { result.tone(cell) == 0 }

  Sheet {}
}

// Whether anything has been put there. If not, all of the tile is 0.
pub fn Sheet.has(self, place: Place) -> Bool {
  claim every cell: Cell { result or cell.place != place or @tone(cell) == 0 }

  @packed.has(place)
}

pub fn Sheet.tones(self, place: Place) -> List<u8> {
  claim result.size == tile_area
  claim every cell: Cell { cell.place != place or result[cell.index] == @tone(cell) }

  if @packed.get(place) is some(runs) { unpack(runs) } else { List.filled(tile_area, u8(0)) }
}

// Gives each pixel the darker of what it had and what the tile has.
pub fn Sheet.darken(edit self, tile: Tile) {
  claim every cell: Cell { @tone(cell) == max((old self).tone(cell), tile.tone(cell)) }

  if tile.tones.all(tone => tone == 0) { return }
  var tones = @tones(tile.place)
  for at, edit tone in tones { tone = max(tone, tile.tones[at]) }
  @packed[tile.place] = pack(tones)
}

pub fn Sheet.darken_all(edit self, added: [Tile]) {
  claim every cell: Cell {
    @tone(cell) == max((old self).tone(cell), tiles.tone(added, cell))
  }

  for tile in added { @darken(tile) }
}

fn pack(tones: [u8]) -> List<ToneRun> {
  claim expanded(result) == tones

  var runs = List<ToneRun>(), start = 0
  for at in 0..tones.size {
    invariant expanded(runs) == tones[..start]
      and start <= at
      and (start < tones.size) == (at < tones.size)
    invariant every tone in tones[start..min(at + 1, tones.size)] { tone == tones[start] }

    end = at + 1
    if end == tones.size or tones[end] != tones[start] or end - start == 255 {
      runs.push(ToneRun { tone: tones[start], count: u8(end - start) })
      start = end
    }
  }

  runs
}

fn unpack(runs: [ToneRun]) -> List<u8> {
  claim result == expanded(runs)

  var tones = List<u8>()
  tones.reserve(tile_area)
  for run in runs { tones.grow_by(run.count, run.tone) }
  tones
}
