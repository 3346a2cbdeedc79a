import parallel
import ./bitmap { Bitmap, Side }
import ./canvas { Canvas }
import ./cover { Stroke }
import ./crowding { Crowding }
import ./guide { Guide }
import ./layer { Layer, default_layer }
import ./ornament { Ornament }
import ./patch { Area }
import ./problem { Problem }
import ./stack { Stack }
import ./tiles { Tile }

// A hand, and what's been drawn on it. The canvas is what shows.
//
// While the bands are all on one level, nothing is hidden. So they go straight onto the canvas, and
// their `strokes` are only kept for later. The first band on another level starts the `stack`.
pub type Design { canvas: Canvas, strokes: List<Stroke> = [], stack: Stack? = none }

// In `skin`, 255 is the hand and 0 is outside it. The design has the same size.
pub fn Design.new(take skin: Bitmap) -> Design {
  claim result.skin() == old skin
  claim every level in result.canvas.paste { level == 0 }

  Design { canvas: Canvas.new(skin) }
}

// Whether no band has been drawn on any other level.
pub fn Design.is_all_on(self, level: Int) -> Bool {
  @stack is none and (@strokes.is_empty() or @strokes[0].layer.level == level)
}

// Paints a band along a line, in front of those on lower levels and behind those on higher ones.
// The order in which bands are drawn makes no difference.
pub fn Design.draw(edit self, line: Guide, style: Ornament, layer: Layer = default_layer) {
  spec skin = (old self).skin()
  spec before = old @canvas.paste
  spec is_one_level = (old self).is_all_on(layer.level)

  claim @skin() == skin
  claim @is_all_on(layer.level) == is_one_level

  // On one level, each pixel gets the darker of what it had and what the band puts on its skin.
  // proved.stet has what follows from that for several bands.
  claim if is_one_level and render(line, style, skin.width, skin.height) returns band {
    every at, level in @canvas.paste {
      level == max(Int(before[at]), tiles.paste_at(band, skin, at))
    }
  }

  // There, nothing is ever wiped away.
  claim if is_one_level {
    every at, level in @canvas.paste { level >= before[at] }
  }

  stroke = Stroke { line, motifs: style.motifs, layer }
  (width, height) = (@canvas.hand.width, @canvas.hand.height)
  painted = render(line, style, width, height)
  if @is_all_on(layer.level) {
    tiles.lay(edit @canvas, painted)
    @strokes.push(stroke)
    return
  }

  var stack = @stack.take() else first_level(@canvas, replace(edit @strokes, []))
  paste = parallel.map(painted, tile => tile.on_skin(@canvas.hand))
  hidden = cover.render(stroke, width, height)
  stack.add(layer.level, paste, hidden)
  places = Set.of(paste.map(tile => tile.place) + hidden.map(tile => tile.place)).keys()
  for tile in parallel.map(places, place => stack.shown(place)) { tile.repaint(edit @canvas) }
  @stack = stack
}

// Starts a stack with the bands that went straight onto the canvas.
fn first_level(canvas: Canvas, strokes: [Stroke]) -> Stack {
  level = strokes[0].layer.level
  var stack = Stack.new()
  stack.add(level, paste: tiles.of_canvas(canvas), cover: [])
  for stroke in strokes {
    stack.add(level, paste: [], cover: cover.render(stroke, canvas.hand.width, canvas.hand.height))
  }

  stack
}

// What a band covers of a picture. That can't depend on what's been drawn there.
fn render(line: Guide, style: Ornament, width: Side, height: Side) -> List<Tile> {
  tiles.render(style.patches(line, Area { left: 0, top: 0, right: width, bottom: height }), width)
}

pub fn Design.skin(self) -> read Bitmap { @canvas.hand }

// Returns how much of each pixel is covered with paste that shows.
pub fn Design.paste(self) -> Bitmap {
  claim result.width == @skin().width and result.height == @skin().height
  claim result.pixels == @canvas.paste

  // Nothing is painted outside the hand.
  claim every at, level in result.pixels { level <= @skin().pixels[at] }

  @canvas.picture()
}

// Finds where the painted lines leave less than `least_gap` pixels of bare skin between them, to
// within a pixel. A pixel counts as paste if it's at least half covered.
pub fn Design.crowding(self, least_gap: F64) -> Crowding fails Problem {
  claim succeeds == (0.0 <= least_gap < F64.infinity())

  // A mark never hides paste or strays off the hand.
  claim if succeeds {
    every at, mark in result.marks.pixels {
      mark == 0 or (mark == 255 and @canvas.paste[at] < 128 and @skin().pixels[at] >= 128)
    }
  }

  // Each spot's gap is too narrow, and the narrowest comes first.
  claim if succeeds {
    every at, spot in result.spots {
      spot.gap < least_gap and (at == 0 or result.spots[at - 1].gap <= spot.gap)
    }
  }

  if not (least_gap >= 0.0 and least_gap.is_finite()) { fail Problem.bad_gap }
  crowding.find(@canvas.paste, @canvas.hand, least_gap)
}
