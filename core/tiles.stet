// Paints one band in small squares, which fit in a core's cache and are shared out among the cores.
import parallel
import ./bitmap { Bitmap, Side }
import ./canvas { Canvas }
import ./fill { Fill }
import ./patch { Area, Patch, Samples, tile_side }
import ./pinches

// A patch that reaches a tile, or none for the fill. The tiles are numbered in rows from the top
// left.
data Visit { tile: Int, patch: Int? }

pub const tile_area = tile_side * tile_side

// A tile's top left pixel.
pub data Place { left: Size, top: Size } where left % tile_side == 0, top % tile_side == 0

// How much a band covers each pixel of a square, in rows from the top left.
pub data Tile { place: Place, levels: List<u8> } where levels.size == tile_area

// Makes a tile by asking for the pixel at each x and y of the picture.
pub fn Tile.filled_by(place: Place, pixel: fn(Int, Int) -> u8) -> Tile {
  levels =
    List.filled_by(tile_area, at => pixel(place.left + at % tile_side, place.top + at / tile_side))
  Tile { place, levels }
}

// All of a band's patches go into the same samples before those are averaged. If each were averaged
// alone, two that share a pixel would each half cover it, and leave a pale seam.
// If `is_hard`, each sample is taken to be either solid or bare.
pub fn render(
  patches: [Patch],
  width: Size,
  is_hard: Bool = false,
  fill: Fill? = none,
) -> List<Tile> {
  columns = width.ceil_div(tile_side)
  var visits = List<Visit>()
  for index, patch in patches { add_visits(edit visits, index, patch.area, columns) }

  // The sort is stable, so the fill comes after each tile's patches.
  if fill is some(inside) { add_visits(edit visits, none, inside.area, columns) }
  visits.sort_by_int(visit => visit.tile)
  parallel.map(visits.chunks_by(visit => visit.tile).list(), group => {
    place = place_of(group[0].tile, columns)
    if fill is some(inside) and inside.holds(place.left, place.top) {
      return Tile { place, levels: List.filled(tile_area, u8(255)) }
    }

    var samples = [[u8(0); 16]; tile_area]
    for visit in group {
      if visit.patch is some(index) {
        patches[index].paint(edit samples, place.left, place.top)
      } else if fill is some(inside) {
        inside.paint(edit samples, place.left, place.top)
        if group.size > 1 { inside.seal(edit samples, place.left, place.top) }
      }
    }

    if is_hard { harden(edit samples) }
    Tile { place, levels: average(samples) }
  })
}

fn place_of(tile: Int, columns: Int) -> Place {
  Place { left: tile % columns * tile_side, top: tile / columns * tile_side }
}

fn add_visits(edit visits: List<Visit>, patch: Int?, area: Area, columns: Int) {
  for row in area.top / tile_side..area.bottom.ceil_div(tile_side) {
    for column in area.left / tile_side..area.right.ceil_div(tile_side) {
      visits.push(Visit { tile: row * columns + column, patch })
    }
  }
}

simd fn harden(edit pixels: [Samples]) {
  for edit samples in pixels {
    for edit tone in samples {
      tone = if pinches.is_covered(tone) { 255 } else { 0 }
    }
  }
}

simd fn average(pixels: [Samples]) -> List<u8> {
  pixels.map(samples => {
    var total: u32 = 8
    for tone in samples { total += tone }
    u8(total / 16)
  })
}

// What a tile puts on the pixel whose index is `at`. One that's partly skin gets that share.
spec fn Tile.paste_at(self, skin: Bitmap, at: Int) -> Int {
  (x, y) = (at % skin.width - @place.left, at / skin.width - @place.top)
  if not (0 <= x < tile_side and 0 <= y < tile_side) { return 0 }
  Int(@levels[y * tile_side + x]) * (skin.pixels.get(at) else 0) / 255
}

// The most that any of the tiles puts there.
pub spec fn paste_at(tiles: [Tile], skin: Bitmap, at: Int) -> Int {
  claim result >= 0

  last = tiles.last() else return 0
  max(paste_at(tiles[..tiles.size - 1], skin, at), last.paste_at(skin, at))
}

pub fn lay(edit canvas: Canvas, tiles: [Tile]) {
  spec skin = old canvas.hand
  spec before = old canvas.paste

  claim canvas.hand == skin
  claim every at, level in canvas.paste { level == max(Int(before[at]), paste_at(tiles, skin, at)) }

  for tile in tiles { tile.lay(edit canvas) }
}

fn Tile.lay(self, edit canvas: Canvas) {
  spec skin = old canvas.hand
  spec before = old canvas.paste

  claim canvas.hand == skin
  claim every at, level in canvas.paste { level == max(Int(before[at]), @paste_at(skin, at)) }

  (width, height) = (canvas.hand.width, canvas.hand.height)
  run = min(tile_side, width - @place.left)
  for y in 0..min(tile_side, height - @place.top) {
    invariant every at, level in canvas.paste {
      level
        == max(Int(before[at]), if at / width < @place.top + y { @paste_at(skin, at) } else { 0 })
    }

    canvas.lay((@place.top + y) * width + @place.left, @levels[y * tile_side..][..run])
  }
}

// What the tile puts on the skin.
pub fn Tile.on_skin(self, skin: Bitmap) -> Tile {
  var levels = cut(skin.pixels, skin.width, @place).levels
  for at, edit level in levels { level = canvas.on_skin(@levels[at], level) }
  Tile { place: @place, levels }
}

// Copies a square of a picture. It's 0 past the picture's edges.
fn cut(pixels: [u8], width: Side, place: Place) -> Tile {
  var levels = List.filled(tile_area, u8(0))
  run = min(tile_side, width - place.left)
  for y in 0..min(tile_side, pixels.size / width - place.top) {
    levels[y * tile_side..][..run].copy_from(pixels[(place.top + y) * width + place.left..][..run])
  }

  Tile { place, levels }
}

// Cuts all of the canvas into tiles.
pub fn of_canvas(canvas: Canvas) -> List<Tile> {
  columns = canvas.hand.width.ceil_div(tile_side)
  parallel.filled_by(columns * canvas.hand.height.ceil_div(tile_side), at => {
    cut(canvas.paste, canvas.hand.width, place_of(at, columns))
  })
}

// Replaces a square of the canvas with the tile.
pub fn Tile.repaint(self, edit canvas: Canvas) {
  (width, height) = (canvas.hand.width, canvas.hand.height)
  run = min(tile_side, width - @place.left)
  for y in 0..min(tile_side, height - @place.top) {
    canvas.repaint((@place.top + y) * width + @place.left, @levels[y * tile_side..][..run])
  }
}
