import ./bitmap { Bitmap, Side }
import ./canvas { Canvas }
import ./cover { Stroke }
import ./crowding { Crowding }
import ./guide { Guide }
import ./layer { Layer, Level, default_layer, most_level }
import ./ornament { Ornament }
import ./patch { Area }
import ./problem { Problem }
import ./share { BadCount, Count }
import ./stack { Coat, Stack }
import ./strip
import ./tiles { Cell, Tile }

// A hand, and what's been drawn on it. The canvas is what shows.
//
// While the bands are all on one level, nothing is hidden. So they go straight onto the canvas, and
// their `strokes` are only kept for later. The first band on another level starts the `stack`.
pub type Design { canvas: Canvas, strokes: List<Stroke> = [], stack: Stack? = none }
  claim every at, tone in @canvas.paste {
    tone == min(stack.showing(coats_of(@canvas, @strokes, @stack, at)), @canvas.hand.pixels[at])
  }

spec fn coats_of(canvas: Canvas, strokes: [Stroke], stacked: Stack?, at: Size) -> [Coat] {
  found = stacked else return on_one_level(canvas, strokes, at)
  found.coats(tiles.cell_of(at, canvas.hand.width))
}

// What each level paints on the pixel whose index is `at`, and hides of it, from back to front.
pub spec fn Design.coats(self, at: Size) -> [Coat] { coats_of(@canvas, @strokes, @stack, at) }

// In `skin`, 255 is the hand and 0 is outside it. The design has the same size.
pub fn Design.new(take skin: Bitmap) -> Design {
  claim result.skin() == old skin
  claim every tone in result.canvas.paste { tone == 0 }
  claim every level: Level { result.is_all_on(level) }

  proof stack.one_level_shows(stack.no_coats(), 0)
  Design { canvas: Canvas.new(skin) }
}

// Whether no band has been drawn on any other level.
pub spec fn Design.is_all_on(self, level: Int) -> Bool {
  @stack is none and (@strokes.is_empty() or @strokes[0].layer.level == level)
}

// Paints a band along a line, in front of those on lower levels and behind those on higher ones.
// The order in which bands are drawn makes no difference.
pub fn Design.draw(edit self, line: Guide, style: Ornament, layer: Layer = default_layer) {
  spec skin = (old self).skin()
  spec before = old @canvas.paste
  spec is_one_level = (old self).is_all_on(layer.level)

  claim @skin() == skin
  claim @is_all_on(layer.level) == is_one_level

  // The band is added to its own level, whatever is on the others.
  claim if render(line, none, style, skin.width, skin.height) returns band {
    @is_after(old self, Stroke { line, count: none, motifs: style.motifs, layer }, band)
  }

  // On one level, each pixel gets the darker of what it had and what the band puts on its skin.
  // proved.stet has what follows from that for several bands.
  claim if is_one_level and render(line, none, style, skin.width, skin.height) returns band {
    every at, tone in @canvas.paste { tone == max(Int(before[at]), tiles.paste_at(band, skin, at)) }
  }

  // There, nothing is ever wiped away.
  claim if is_one_level {
    every at, tone in @canvas.paste { tone >= before[at] }
  }

  @add(line, none, style, layer)
}

// Draws a band that has exactly `count` repeats of its border motif, stretched or squeezed to fit.
pub fn Design.draw_counted(
  edit self,
  line: Guide,
  style: Ornament,
  count: Int,
  layer: Layer = default_layer,
) fails BadCount {
  spec skin = (old self).skin()
  spec before = old @canvas.paste
  spec is_one_level = (old self).is_all_on(layer.level)

  claim succeeds
    == (1 <= count <= 1000 and share.can_hold(strip.rooms(line, style.motifs.band), count))
  claim if fails { identical(self, old self) }

  // Otherwise it's added just as `draw` adds a band.
  claim @skin() == skin
  claim if succeeds { @is_all_on(layer.level) == is_one_level }
  claim if succeeds and render(line, count, style, skin.width, skin.height) returns band {
    @is_after(old self, Stroke { line, count, motifs: style.motifs, layer }, band)
  }

  claim if succeeds
      and is_one_level
      and render(line, count, style, skin.width, skin.height) returns band {
    every at, tone in @canvas.paste { tone == max(Int(before[at]), tiles.paste_at(band, skin, at)) }
  }

  claim if is_one_level {
    every at, tone in @canvas.paste { tone >= before[at] }
  }

  @add(line, strip.checked_count(line, style.motifs.band, count), style, layer)
}

fn Design.add(edit self, line: Guide, count: Count?, style: Ornament, layer: Layer) {
  stroke = Stroke { line, count, motifs: style.motifs, layer }
  painted = render(line, count, style, @canvas.hand.width, @canvas.hand.height)
  if @stack is none and @strokes.first_items(1).all(first => first.layer.level == layer.level) {
    @lay(stroke, painted)
  } else {
    @tuck(stroke, painted)
  }
}

// Whether a band has been added to its own level of each pixel, and nothing else has changed.
spec fn Design.is_after(self, before: Design, stroke: Stroke, painted: [Tile]) -> Bool {
  skin = before.skin()
  @skin() == skin and every at in 0..skin.pixels.size {
    paste = u8(tiles.paste_at(painted, skin, at))
    hidden = stroke.cover_at(skin.width, skin.height, at)
    @coats(at) == stack.added(before.coats(at), stroke.layer.level, paste, hidden)
  }
}

// What a band paints on the pixel whose index is `at`, and hides of it, whatever else is drawn.
// A count that's refused gives nothing.
pub spec fn coat_from(
  line: Guide,
  count: Int?,
  style: Ornament,
  layer: Layer,
  skin: Bitmap,
  at: Size,
) -> Coat {
  painted = unless_refused(line, count, style, skin) else return Coat { paste: 0, cover: 0 }
  Coat {
    paste: u8(tiles.paste_at(painted, skin, at)),
    cover: Stroke { line, count, motifs: style.motifs, layer }.cover_at(
      skin.width, skin.height, at,
    ),
  }
}

// Only claims use this.
fn unless_refused(line: Guide, count: Int?, style: Ornament, skin: Bitmap) -> List<Tile>? {
  if count is some(wanted) {
    _ = strip.checked_count(line, style.motifs.band, wanted) catch _ { return none }
  }

  render(line, count, style, skin.width, skin.height)
}

fn Design.lay(edit self, stroke: Stroke, painted: [Tile]) {
  proved require @is_all_on(stroke.layer.level)

  claim @is_after(old self, stroke, painted) and @is_all_on(stroke.layer.level)
  claim every at, tone in @canvas.paste {
    tone == max(Int((old @canvas.paste)[at]), tiles.paste_at(painted, @canvas.hand, at))
  }

  proof stack.one_level_shows(stack.no_coats(), 0)
  tiles.lay(edit @canvas, painted)
  @strokes.push(stroke)
  prove every at, tone in @canvas.paste {
    tone == stack.showing(on_one_level(@canvas, @strokes, at))
  } by {
    stack.one_level_shows(on_one_level(@canvas, @strokes, at), stroke.layer.level + most_level)
  }
}

fn Design.tuck(edit self, stroke: Stroke, painted: [Tile]) {
  claim @is_after(old self, stroke, painted) and @stack is not none

  paste = tiles.on_skin(painted, @canvas.hand)
  hidden = cover.render(stroke, @canvas.hand.width, @canvas.hand.height)
  var stacked = @stack.take() else first_level(@canvas, replace(edit @strokes, []))
  stacked.draw(edit @canvas, stroke.layer.level, paste, hidden)
  @stack = stacked
}

// The coats of a pixel, if all the bands went straight onto the canvas.
spec fn on_one_level(canvas: Canvas, strokes: [Stroke], at: Size) -> [Coat] {
  first = strokes.first() else return stack.no_coats()
  hidden = cover.cover_at(strokes, canvas.hand.width, canvas.hand.height, at)
  stack.added(stack.no_coats(), first.layer.level, canvas.paste.get(at) else 0, hidden)
}

// Starts a stack with the bands that went straight onto the canvas.
fn first_level(canvas: Canvas, strokes: [Stroke]) -> Stack {
  spec pixels = canvas.paste.size

  claim every at in 0..pixels {
    result.coats(tiles.cell_of(at, canvas.hand.width)) == on_one_level(canvas, strokes, at)
  }

  (level, width, height) = (strokes[0].layer.level, canvas.hand.width, canvas.hand.height)
  var stacked = Stack.new()
  stacked.add(level, paste: tiles.of_canvas(canvas), cover: [])
  for done, stroke in strokes {
    invariant every at in 0..pixels {
      hidden = cover.cover_at(strokes[..done], width, height, at)
      stacked.coats(tiles.cell_of(at, width))
        == stack.added(stack.no_coats(), level, canvas.paste[at], hidden)
    }

    stacked.add(level, paste: [], cover: cover.render(stroke, width, height))
  }

  stacked
}

// What a band covers of a picture. That can't depend on what's been drawn there.
fn render(line: Guide, count: Count?, style: Ornament, width: Side, height: Side) -> List<Tile> {
  picture = Area { left: 0, top: 0, right: width, bottom: height }
  tiles.render(style.patches(line, count, picture), width)
}

pub fn Design.skin(self) -> read Bitmap { @canvas.hand }

// Returns how much of each pixel is covered with paste that shows.
pub fn Design.paste(self) -> Bitmap {
  claim result.width == @skin().width and result.height == @skin().height
  claim result.pixels == @canvas.paste

  // Nothing is painted outside the hand.
  claim every at, tone in result.pixels { tone <= @skin().pixels[at] }

  @canvas.picture()
}

// Finds where the painted lines leave less than `least_gap` pixels of bare skin between them, to
// within a pixel. A pixel counts as paste if it's at least half covered.
pub fn Design.crowding(self, least_gap: F64) -> Crowding fails Problem {
  claim succeeds == (0.0 <= least_gap < F64.infinity())

  // A mark never hides paste or strays off the hand.
  claim if succeeds {
    every at, mark in result.marks.pixels {
      mark == 0 or (mark == 255 and @canvas.paste[at] < 128 and @skin().pixels[at] >= 128)
    }
  }

  // Each spot's gap is too narrow, and the narrowest comes first.
  claim if succeeds {
    every at, spot in result.spots {
      spot.gap < least_gap and (at == 0 or result.spots[at - 1].gap <= spot.gap)
    }
  }

  if not (least_gap >= 0.0 and least_gap.is_finite()) { fail Problem.bad_gap }
  crowding.find(@canvas.paste, @canvas.hand, least_gap)
}
