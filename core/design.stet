import ./bitmap { Bitmap, Side }
import ./canvas { Canvas }
import ./crowding { Crowding }
import ./guide { Guide }
import ./ornament { Ornament }
import ./patch { Area }
import ./problem { Problem }
import ./tiles { Tile }

// A hand, and what's been drawn on it.
pub type Design { canvas: Canvas }

// In `skin`, 255 is the hand and 0 is outside it. The design has the same size.
pub fn Design.new(take skin: Bitmap) -> Design {
  claim result.skin() == old skin
  claim every level in result.canvas.paste { level == 0 }

  Design { canvas: Canvas.new(skin) }
}

// Paints a band along a line. The order in which bands are drawn makes no difference.
pub fn Design.draw(edit self, line: Guide, style: Ornament) {
  spec skin = (old self).skin()
  spec before = old @canvas.paste

  claim @skin() == skin

  // Each pixel gets the darker of what it had and what the band puts on its skin. proved.stet has
  // what follows from that for several bands.
  claim if render(line, style, skin.width, skin.height) returns band {
    every at, level in @canvas.paste {
      level == max(Int(before[at]), tiles.paste_at(band, skin, at))
    }
  }

  // Nothing is ever wiped away.
  claim every at, level in @canvas.paste { level >= before[at] }

  tiles.lay(edit @canvas, render(line, style, @canvas.hand.width, @canvas.hand.height))
}

// What a band covers of a picture. That can't depend on what's been drawn there.
fn render(line: Guide, style: Ornament, width: Side, height: Side) -> List<Tile> {
  tiles.render(style.patches(line, Area { left: 0, top: 0, right: width, bottom: height }), width)
}

pub fn Design.skin(self) -> read Bitmap { @canvas.hand }

// Returns how much of each pixel is covered with paste.
pub fn Design.paste(self) -> Bitmap {
  claim result.width == @skin().width and result.height == @skin().height
  claim result.pixels == @canvas.paste

  // Nothing is painted outside the hand.
  claim every at, level in result.pixels { level <= @skin().pixels[at] }

  @canvas.picture()
}

// Finds where the painted lines leave less than `least_gap` pixels of bare skin between them, to
// within a pixel. A pixel counts as paste if it's at least half covered.
pub fn Design.crowding(self, least_gap: F64) -> Crowding fails Problem {
  claim succeeds == (0.0 <= least_gap < F64.infinity())

  // A mark never hides paste or strays off the hand.
  claim if succeeds {
    every at, mark in result.marks.pixels {
      mark == 0 or (mark == 255 and @canvas.paste[at] < 128 and @skin().pixels[at] >= 128)
    }
  }

  // Each spot's gap is too narrow, and the narrowest comes first.
  claim if succeeds {
    every at, spot in result.spots {
      spot.gap < least_gap and (at == 0 or result.spots[at - 1].gap <= spot.gap)
    }
  }

  if not (least_gap >= 0.0 and least_gap.is_finite()) { fail Problem.bad_gap }
  crowding.find(@canvas.paste, @canvas.hand, least_gap)
}
