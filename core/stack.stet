// What's been drawn on each level, and how much of that shows.
import parallel
import ./canvas { Canvas }
import ./layer { Level, most_level }
import ./sheet { Sheet }
import ./tiles { Cell, Place, Tile, tile_area }

// The planes go from back to front.
pub type Stack { planes: List<Plane> } where planes.size == 2 * most_level + 1

// The most that any band on one level paints on each pixel, and the most that any hides of it.
data Plane { paste: Sheet, cover: Sheet }

// The same, for one pixel.
pub data Coat { paste: u8, cover: u8 }

pub spec fn Stack.coats(self, cell: Cell) -> [Coat] {
  @planes.map(plane => Coat { paste: plane.paste.tone(cell), cover: plane.cover.tone(cell) })
}

pub spec fn no_coats() -> [Coat] {
  range_list(0, 2 * most_level + 1).map(_ => Coat { paste: 0, cover: 0 })
}

// A pixel's coats, once a band has been drawn on one level.
pub spec fn added(coats: [Coat], level: Level, paste: u8, cover: u8) -> [Coat] {
  range_list(0, coats.size).map(at => {
    if at != level + most_level { return coats[at] }
    Coat { paste: max(coats[at].paste, paste), cover: max(coats[at].cover, cover) }
  })
}

// What shows of a pixel's coats.
pub spec fn showing(coats: [Coat]) -> Int {
  claim 0 <= result <= 255

  front = coats.last() else return 0
  behind = showing(coats[..coats.size - 1])
  max(Int(front.paste), min(front.paste + behind * (255 - front.cover) / 255, behind))
}

// With nothing on any other level, all of a level's paste shows.
pub proof fn one_level_shows(coats: [Coat], plane: Int) {
  require every at, coat in coats { at == plane or coat == Coat { paste: 0, cover: 0 } }

  claim showing(coats) == if 0 <= plane < coats.size { coats[plane].paste } else { 0 }

  if coats.size > 0 { one_level_shows(coats[..coats.size - 1], plane) }
}

pub proof fn no_darker_than_the_darkest(coats: [Coat], darkest: u8) {
  require every coat in coats { coat.paste <= darkest }

  claim showing(coats) <= darkest

  if coats.size > 0 { no_darker_than_the_darkest(coats[..coats.size - 1], darkest) }
}

// Behind a level that covers all of a pixel, nothing makes any difference.
pub proof fn nothing_shows_through(one: [Coat], other: [Coat], front: Size) {
  require front < one.size == other.size, one[front].cover == 255
  require every at in front..one.size { one[at] == other[at] }

  claim showing(one) == showing(other)

  last = one.size - 1
  if front < last { nothing_shows_through(one[..last], other[..last], front) }
}

pub proof fn the_uncovered_shows(coats: [Coat], plane: Size) {
  require plane < coats.size, every at in plane + 1..coats.size { coats[at].cover == 0 }

  claim showing(coats) >= coats[plane].paste

  if plane < coats.size - 1 { the_uncovered_shows(coats[..coats.size - 1], plane) }
}

pub fn Stack.new() -> Stack {
  claim every cell: Cell { result.coats(cell) == no_coats() }

  Stack { planes: List.filled(2 * most_level + 1, Plane { paste: Sheet(), cover: Sheet() }) }
}

pub fn Stack.add(edit self, level: Level, paste: [Tile], cover: [Tile]) {
  claim every cell: Cell {
    @coats(cell)
      == added((old self).coats(cell), level, tiles.tone(paste, cell), tiles.tone(cover, cell))
  }

  edit plane = @planes[level + most_level]
  plane.paste.darken_all(paste)
  plane.cover.darken_all(cover)
}

// Whether a canvas has just what shows of the stack.
pub spec fn Stack.is_on(self, canvas: Canvas) -> Bool {
  every at, tone in canvas.paste {
    tone == min(showing(@coats(tiles.cell_of(at, canvas.hand.width))), canvas.hand.pixels[at])
  }
}

// Adds a band, and brings the canvas up to date.
pub fn Stack.draw(edit self, edit canvas: Canvas, level: Level, paste: [Tile], cover: [Tile]) {
  proved require @is_on(canvas)

  claim canvas.hand == old canvas.hand and @is_on(canvas)
  claim every cell: Cell {
    @coats(cell)
      == added((old self).coats(cell), level, tiles.tone(paste, cell), tiles.tone(cover, cell))
  }

  @add(level, paste, cover)
  @show(edit canvas, Set.of(paste.map(tile => tile.place) + cover.map(tile => tile.place)).keys())
}

fn Stack.show(self, edit canvas: Canvas, places: [Place]) {
  spec skin = old canvas.hand
  spec before = old canvas.paste

  claim canvas.hand == skin
  claim every at, tone in canvas.paste {
    cell = tiles.cell_of(at, skin.width)
    tone
      == if places.has(cell.place) {
        min(showing(@coats(cell)), skin.pixels[at])
      } else {
        before[at]
      }
  }

  for done, tile in parallel.map(places, place => @shown(place)) {
    invariant every at, tone in canvas.paste {
      cell = tiles.cell_of(at, skin.width)
      is_done = places[..done].has(cell.place)
      tone == if is_done { min(showing(@coats(cell)), skin.pixels[at]) } else { before[at] }
    }

    tile.repaint(edit canvas)
  }
}

fn Stack.shown(self, place: Place) -> Tile {
  claim result.place == place
  claim every cell: Cell {
    cell.place != place or result.tone(cell) == showing(@coats(cell))
  }

  var tones = List.filled(tile_area, u8(0))
  for done, plane in @planes {
    invariant every cell: Cell {
      cell.place != place or tones[cell.index] == showing(@coats(cell)[..done])
    }

    if not plane.paste.has(place) and not plane.cover.has(place) { continue }
    (paste, cover) = (plane.paste.tones(place), plane.cover.tones(place))
    for at, edit tone in tones { tone = over(paste[at], cover[at], behind: tone) }
  }

  Tile { place, tones }
}

// At the edge of a shape, what's behind fills the rest of the pixel. That's added to the paste in
// front, since the darker of the two halves would be a pale seam, but never makes it darker than
// both.
fn over(paste: u8, cover: u8, behind: u8) -> u8 {
  uncovered = u16(behind) * u16(255 - cover) / 255
  max(paste, u8(min(u16(paste) + uncovered, u16(behind))))
}
