// Paints one band in small squares, which fit in a core's cache and are shared out among the cores.
import parallel
import ./canvas { Canvas }
import ./patch { Area, Patch, Samples, tile_side }

// A patch that reaches a tile. The tiles are numbered in rows from the top left.
data Visit { tile: Int, patch: Int }

data Tile { left: Int, top: Int, levels: List<u8> }

// All of a band's patches go into the same samples before those are averaged. If each were averaged
// alone, two that share a pixel would each half cover it, and leave a pale seam.
pub fn paint(edit canvas: Canvas, patches: [Patch]) {
  (width, height) = (canvas.hand.width, canvas.hand.height)
  columns = width.ceil_div(tile_side)
  visits = visits_by_tile(patches, columns)
  tiles = parallel.map(visits.chunks_by(visit => visit.tile).list(), group => {
    (left, top) = (group[0].tile % columns * tile_side, group[0].tile / columns * tile_side)
    var samples = [[u8(0); 16]; tile_side * tile_side]
    for visit in group { patches[visit.patch].paint(edit samples, left, top) }
    Tile { left, top, levels: average(samples) }
  })

  for tile in tiles {
    run = min(tile_side, width - tile.left)
    for y in 0..min(tile_side, height - tile.top) {
      canvas.lay((tile.top + y) * width + tile.left, tile.levels[y * tile_side..][..run])
    }
  }
}

fn visits_by_tile(patches: [Patch], columns: Int) -> List<Visit> {
  var visits = List<Visit>()
  for index, patch in patches {
    Area { left, top, right, bottom } = patch.area
    for row in top / tile_side..bottom.ceil_div(tile_side) {
      for column in left / tile_side..right.ceil_div(tile_side) {
        visits.push(Visit { tile: row * columns + column, patch: index })
      }
    }
  }

  visits.sort_by_int(visit => visit.tile)
  visits
}

simd fn average(pixels: [Samples]) -> List<u8> {
  pixels.map(samples => {
    var total: u32 = 8
    for tone in samples { total += tone }
    u8(total / 16)
  })
}
