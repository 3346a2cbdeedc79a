// What's been drawn on each level, and how much of that shows.
import ./layer { Level, most_level }
import ./sheet { Sheet }
import ./tiles { Place, Tile, tile_area }

// The planes go from back to front.
pub type Stack { planes: List<Plane> } where planes.size == 2 * most_level + 1

// The most that any band on one level paints on each pixel, and the most that any hides of it.
data Plane { paste: Sheet, cover: Sheet }

pub fn Stack.new() -> Stack {
  Stack { planes: List.filled(2 * most_level + 1, Plane { paste: Sheet(), cover: Sheet() }) }
}

pub fn Stack.add(edit self, level: Level, paste: [Tile], cover: [Tile]) {
  edit plane = @planes[level + most_level]
  for tile in paste { plane.paste.darken(tile) }
  for tile in cover { plane.cover.darken(tile) }
}

pub fn Stack.shown(self, place: Place) -> Tile {
  var levels = List.filled(tile_area, u8(0))
  for plane in @planes {
    if not plane.paste.has(place) and not plane.cover.has(place) { continue }
    (paste, cover) = (plane.paste.tones(place), plane.cover.tones(place))
    for at, edit tone in levels { tone = over(paste[at], cover[at], behind: tone) }
  }

  Tile { place, levels }
}

// At the edge of a shape, what's behind fills the rest of the pixel. That's added to the paste in
// front, since the darker of the two halves would be a pale seam, but never makes it darker than
// both.
fn over(paste: u8, cover: u8, behind: u8) -> u8 {
  uncovered = u16(behind) * u16(255 - cover) / 255
  max(paste, u8(min(u16(paste) + uncovered, u16(behind))))
}
