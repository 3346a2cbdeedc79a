// Paints one band in small squares, which fit in a core's cache and are shared out among the cores.
import parallel
import ./bitmap { Bitmap, Side }
import ./canvas { Canvas }
import ./fill { Fill }
import ./patch { Area, Patch, Samples, tile_side }
import ./pixels { is_covered }

// A patch that reaches a tile, or none for the fill. The tiles are numbered in rows from the top
// left.
data Visit { tile: Int, patch: Int? }

pub const tile_area = tile_side * tile_side

// A tile's top left pixel.
pub data Place { left: Size, top: Size } where left % tile_side == 0, top % tile_side == 0

// How much a band covers each pixel of a square, in rows from the top left.
pub data Tile { place: Place, tones: List<u8> } where tones.size == tile_area

// One pixel of a tile, for claims.
pub data Cell { place: Place, index: Size } where index < tile_area

// Where the pixel whose index is `at` falls among a picture's tiles.
pub spec fn cell_of(at: Size, width: Side) -> Cell {
  (x, y) = (at % width, at / width)
  place = Place { left: x - x % tile_side, top: y - y % tile_side }
  Cell { place, index: y % tile_side * tile_side + x % tile_side }
}

pub spec fn Tile.tone(self, cell: Cell) -> u8 {
  if cell.place == @place { @tones[cell.index] } else { 0 }
}

// The most that any of the tiles has there.
pub spec fn tone(tiles: [Tile], cell: Cell) -> u8 {
  claim every tile in tiles { tile.tone(cell) <= result }
  claim result == 0 or any tile in tiles { tile.tone(cell) == result }

  last = tiles.last() else return 0
  max(tone(tiles[..tiles.size - 1], cell), last.tone(cell))
}

// All of a band's patches go into the same samples before those are averaged. If each were averaged
// alone, two that share a pixel would each half cover it, and leave a pale seam.
// If `is_hard`, each sample is taken to be either solid or bare.
pub fn render(
  patches: [Patch],
  width: Size,
  is_hard: Bool = false,
  fill: Fill? = none,
) -> List<Tile> {
  columns = width.ceil_div(tile_side)
  var visits = List<Visit>()
  for index, patch in patches { add_visits(edit visits, index, patch.area, columns) }

  // The sort is stable, so the fill comes after each tile's patches.
  if fill is some(inside) { add_visits(edit visits, none, inside.area, columns) }
  visits.sort_by_int(visit => visit.tile)
  parallel.map(visits.chunks_by(visit => visit.tile).list(), group => {
    place = place_of(group[0].tile, columns)
    if fill is some(inside) and inside.holds(place.left, place.top) {
      return Tile { place, tones: List.filled(tile_area, u8(255)) }
    }

    var samples = [[u8(0); 16]; tile_area]
    for visit in group {
      if visit.patch is some(index) {
        patches[index].paint(edit samples, place.left, place.top)
      } else if fill is some(inside) {
        inside.paint(edit samples, place.left, place.top)
        if group.size > 1 { inside.seal(edit samples, place.left, place.top) }
      }
    }

    if is_hard { harden(edit samples) }
    Tile { place, tones: average(samples) }
  })
}

fn place_of(tile: Int, columns: Int) -> Place {
  Place { left: tile % columns * tile_side, top: tile / columns * tile_side }
}

fn add_visits(edit visits: List<Visit>, patch: Int?, area: Area, columns: Int) {
  for row in area.top / tile_side..area.bottom.ceil_div(tile_side) {
    for column in area.left / tile_side..area.right.ceil_div(tile_side) {
      visits.push(Visit { tile: row * columns + column, patch })
    }
  }
}

simd fn harden(edit pixels: [Samples]) {
  for edit samples in pixels {
    for edit tone in samples {
      tone = if is_covered(tone) { 255 } else { 0 }
    }
  }
}

simd fn average(pixels: [Samples]) -> List<u8> {
  pixels.map(samples => {
    var total: u32 = 8
    for tone in samples { total += tone }
    u8(total / 16)
  })
}

// What a tile puts on the pixel whose index is `at`. One that's partly skin gets that share.
spec fn Tile.paste_at(self, skin: Bitmap, at: Int) -> Int {
  (x, y) = (at % skin.width - @place.left, at / skin.width - @place.top)
  if not (0 <= x < tile_side and 0 <= y < tile_side) { return 0 }
  Int(@tones[y * tile_side + x]) * (skin.pixels.get(at) else 0) / 255
}

// The most that any of the tiles puts there.
pub spec fn paste_at(tiles: [Tile], skin: Bitmap, at: Int) -> Int {
  claim 0 <= result <= 255

  last = tiles.last() else return 0
  max(paste_at(tiles[..tiles.size - 1], skin, at), last.paste_at(skin, at))
}

pub fn lay(edit canvas: Canvas, tiles: [Tile]) {
  spec skin = old canvas.hand
  spec before = old canvas.paste

  claim canvas.hand == skin
  claim every at, tone in canvas.paste { tone == max(Int(before[at]), paste_at(tiles, skin, at)) }

  for tile in tiles { tile.lay(edit canvas) }
}

fn Tile.lay(self, edit canvas: Canvas) {
  spec skin = old canvas.hand
  spec before = old canvas.paste

  claim canvas.hand == skin
  claim every at, tone in canvas.paste { tone == max(Int(before[at]), @paste_at(skin, at)) }

  (width, height) = (canvas.hand.width, canvas.hand.height)
  run = min(tile_side, width - @place.left)
  for y in 0..min(tile_side, height - @place.top) {
    invariant every at, tone in canvas.paste {
      tone
        == max(Int(before[at]), if at / width < @place.top + y { @paste_at(skin, at) } else { 0 })
    }

    canvas.lay((@place.top + y) * width + @place.left, @tones[y * tile_side..][..run])
  }
}

// What the tile puts on the skin.
fn Tile.on_skin(self, skin: Bitmap) -> Tile {
  claim every at in 0..skin.pixels.size {
    result.tone(cell_of(at, skin.width)) == @paste_at(skin, at)
  }

  var tones = cut(skin.pixels, skin.width, skin.height, @place).tones
  for at, edit tone in tones { tone = canvas.on_skin(@tones[at], tone) }
  Tile { place: @place, tones }
}

pub fn on_skin(tiles: [Tile], skin: Bitmap) -> List<Tile> {
  claim every at in 0..skin.pixels.size {
    tone(result, cell_of(at, skin.width)) == paste_at(tiles, skin, at)
  }

  parallel.map(tiles, tile => tile.on_skin(skin))
}

// Copies a square of a picture. It's 0 past the picture's edges.
fn cut(pixels: [u8], width: Side, height: Side, place: Place) -> Tile {
  require pixels.size == width * height

  claim result.place == place
  claim every at, tone in pixels {
    cell_of(at, width).place != place or result.tone(cell_of(at, width)) == tone
  }

  var tones = List.filled(tile_area, u8(0))
  run = min(tile_side, width - place.left)
  for y in 0..min(tile_side, height - place.top) {
    invariant every at, tone in pixels {
      cell = cell_of(at, width)
      cell.place != place or at / width >= place.top + y or tones[cell.index] == tone
    }

    tones[y * tile_side..][..run].copy_from(pixels[(place.top + y) * width + place.left..][..run])
  }

  Tile { place, tones }
}

// Cuts all of the canvas into tiles.
pub fn of_canvas(canvas: Canvas) -> List<Tile> {
  claim every at, paste in canvas.paste { tone(result, cell_of(at, canvas.hand.width)) == paste }

  (width, height) = (canvas.hand.width, canvas.hand.height)
  columns = width.ceil_div(tile_side)
  rows = height.ceil_div(tile_side)
  all = parallel.filled_by(
    columns * rows,
    at => cut(canvas.paste, width, height, place_of(at, columns)),
  )
  prove every at, paste in canvas.paste { tone(all, cell_of(at, width)) == paste } by {
    number = at / width / tile_side * columns + at % width / tile_side
    prove all[number].tone(cell_of(at, width)) == paste
  }

  all
}

// Replaces a square of the canvas with the tile.
pub fn Tile.repaint(self, edit canvas: Canvas) {
  spec skin = old canvas.hand
  spec before = old canvas.paste

  claim canvas.hand == skin
  claim every at, tone in canvas.paste {
    cell = cell_of(at, skin.width)
    tone == if cell.place == @place { min(@tone(cell), skin.pixels[at]) } else { before[at] }
  }

  (width, height) = (canvas.hand.width, canvas.hand.height)
  run = min(tile_side, width - @place.left)
  for y in 0..min(tile_side, height - @place.top) {
    invariant every at, tone in canvas.paste {
      cell = cell_of(at, width)
      is_done = cell.place == @place and at / width < @place.top + y
      tone == if is_done { min(@tone(cell), skin.pixels[at]) } else { before[at] }
    }

    canvas.repaint((@place.top + y) * width + @place.left, @tones[y * tile_side..][..run])
  }
}
