// Grows a shape by the same distance in every direction.
//
// A pixel that the shape covers by a share c is taken to have the shape's edge c - 1/2 from its
// center. So one that's d pixels from there is covered by clearance + c - d, which moves the edge
// by the clearance and keeps it smooth. Each pixel gets the most that any other gives it.
import parallel
import vectors { Vec2, vec2 }
import ./patch { tile_side }
import ./tiles { Place, Tile, tile_area }

// A pixel on the edge of the shape. It covers nothing that's `reach` or more from its center.
data Source { at: Vec2<F32>, reach: F32 }

inline fn Source.cover_at(self, point: Vec2<F32>) -> F32 { @reach - (point - @at).length() }

// How many pixels outside a picture a shape can matter. It's a whole number of tiles.
pub fn margin(clearance: F64) -> Size {
  if clearance == 0.0 {
    0
  } else {
    (clearance + 1.0).ceil().to_int_clamped(0).round_up(tile_side)
  }
}

// Returns the tiles of a picture that the grown shape covers, in no order. A place may have two,
// and then the darker counts. The shape's tiles are measured from the margin's top left.
pub fn grow(shape: [Tile], clearance: F64, width: Size, height: Size) -> List<Tile> {
  border = margin(clearance)
  own = shape.filter_map(tile => {
    (left, top) = (tile.place.left - border, tile.place.top - border)
    if not (0 <= left < width and 0 <= top < height) { return none }
    Tile { place: Place { left, top }, tones: tile.tones }
  })

  by_place = Map.of(shape, tile => (tile.place, tile.tones[..]))
  sources = parallel.map(shape, tile => edge_of(tile, by_place, clearance, border)).flatten()
  var side = tile_side
  while side < max(width, height) {
    decreases max(width, height) - side

    side *= 2
  }

  own + spread(sources, Square { left: 0, top: 0, side }, width, height)
}

// A solid pixel with solid ones on all four sides is never the nearest.
fn edge_of(tile: Tile, by_place: Map<Place, [u8]>, clearance: F64, border: Size) -> List<Source> {
  is_deep = [(0, 0), (-1, 0), (1, 0), (0, -1), (0, 1)].all(((right, down)) => {
    tones =
      tile_at(by_place, tile.place.left + right * tile_side, tile.place.top + down * tile_side)
    tones is some(there) and there.count(tone => tone == 255) == tile_area
  })

  if is_deep { return [] }
  var found = List<Source>()
  for at, tone in tile.tones {
    if tone == 0 { continue }
    (column, row) = (at % tile_side, at / tile_side)
    (x, y) = (tile.place.left + column, tile.place.top + row)
    is_inside = if 0 < column < tile_side - 1 and 0 < row < tile_side - 1 {
      [-1, 1, -tile_side, tile_side].all(step => tile.tones[at + step] == 255)
    } else {
      [(-1, 0), (1, 0), (0, -1), (0, 1)].all(
        ((right, down)) => is_solid(by_place, x + right, y + down)
      )
    }

    if is_inside and tone == 255 { continue }
    reach = F32(clearance) + F32(tone) / 255.0
    found.push(Source { at: vec2(F32(x - border), F32(y - border)), reach })
  }

  found
}

fn tile_at(by_place: Map<Place, [u8]>, x: Int, y: Int) -> [u8]? {
  if x < 0 or y < 0 { return none }
  by_place.get(Place { left: x - x % tile_side, top: y - y % tile_side })
}

fn is_solid(by_place: Map<Place, [u8]>, x: Int, y: Int) -> Bool {
  tones = tile_at(by_place, x, y) else return false
  tones[y % tile_side * tile_side + x % tile_side] == 255
}

// The picture is quartered again and again, and each square keeps only the sources that matter in
// it. So the work goes by the length of the cut, and hardly by the clearance.
data Square { left: Size, top: Size, side: Size }

fn Square.quarter(self, which: Int) -> Square {
  claim result.side == @side / 2

  side = @side / 2
  Square { left: @left + which % 2 * side, top: @top + which / 2 * side, side }
}

// Returns the sources that may be the best for some pixel of the square. If one of them covers all
// of it, that's the only one.
fn Square.relevant(self, sources: [Source]) -> List<Source> {
  best = sources.max_by(source => source.cover_at(@center())) else return []
  if @is_covered_by(best) { return [best] }
  least = max(best.cover_at(@center()) - 2.0 * @radius(), -@radius())
  sources.filter(source => source.cover_at(@center()) >= least)
}

fn Square.is_covered_by(self, source: Source) -> Bool {
  source.cover_at(@center()) - @radius() >= 1.0
}

inline fn Square.center(self) -> Vec2<F32> {
  vec2(F32(2 * @left + @side - 1), F32(2 * @top + @side - 1)) / 2.0
}

// No pixel's center is farther than this from the square's.
inline fn Square.radius(self) -> F32 { F32(@side - 1) * 0.7072 }

fn spread(sources: [Source], square: Square, width: Size, height: Size) -> List<Tile> {
  decreases square.side

  if square.left >= width or square.top >= height { return [] }
  near = square.relevant(sources)
  if near.is_empty() { return [] }
  if square.side > tile_side {
    return parallel
      .filled_by(4, which => spread(near, square.quarter(which), width, height))
      .flatten()
  }

  var tones = List.filled(tile_area, u8(0))
  paint(near, square, edit tones)
  [Tile { place: Place { left: square.left, top: square.top }, tones }]
}

// A square this small is quicker to measure pixel by pixel.
const least_side = 4

// Paints a square that's within a tile, given the sources that are relevant to it.
fn paint(near: [Source], square: Square, edit tones: [u8]) {
  decreases square.side

  if near.is_empty() { return }
  first = square.top % tile_side * tile_side + square.left % tile_side
  if square.is_covered_by(near[0]) {
    for y in 0..square.side { tones[first + y * tile_side..][..square.side].fill(255) }
  } else if square.side > least_side {
    for which in 0..4 {
      paint(square.quarter(which).relevant(near), square.quarter(which), edit tones)
    }
  } else {
    for at, cover in measure(near, vec2(F32(square.left), F32(square.top))) {
      tones[first + at / least_side * tile_side + at % least_side] =
        u8((cover * 255.0 + 0.5).to_int_clamped(0, 255))
    }
  }
}

simd fn measure(sources: [Source], corner: Vec2<F32>) -> [F32; least_side * least_side] {
  var covers = [F32(0.0); least_side * least_side]
  for source in sources {
    for at in 0..least_side * least_side {
      cover = source.cover_at(corner + vec2(F32(at % least_side), F32(at / least_side)))
      covers[at] = if cover > covers[at] { cover } else { covers[at] }
    }
  }

  covers
}
