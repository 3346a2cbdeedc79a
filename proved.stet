// Rules about several calls, stated of the calls that users make. These are proved, and never run.
import ./core/design { coat_from }
import ./core/layer { default_layer, most_level }
import ./core/stack
import ./mehndi { Bitmap, Design, Guide, Layer, Level, Ornament }

pub data Stroke { line: Guide, style: Ornament, count: Int?, layer: Layer }

// The rules below draw through this, so they hold with a count or without, and even if it's
// refused.
fn Stroke.draw(self, edit design: Design) {
  spec skin = (old design).skin()

  claim design.skin() == skin
  claim every at in 0..skin.pixels.size {
    coat = coat_from(@line, @count, @style, @layer, skin, at)
    design.coats(at) == stack.added((old design).coats(at), @layer.level, coat.paste, coat.cover)
  }

  if @count is some(count) {
    design.draw_counted(@line, @style, count, @layer) catch _ {}
  } else {
    design.draw(@line, @style, @layer)
  }
}

// On one level, paste on paste is never darker than both, and never wipes anything away: each pixel
// is the darker of what it was and what the same band gives on a bare hand.
pub fn overlap_is_the_darker(take design: Design, band: Stroke) -> ProofOnly<Bool> {
  proved require design.is_all_on(band.layer.level)

  claim result

  before = design.paste()
  var bare = Design.new(design.skin())
  Stroke { ..band, layer: default_layer }.draw(edit bare)
  band.draw(edit design)
  (alone, after) = (bare.paste(), design.paste())
  proof_only(every at, tone in after.pixels { tone == max(before.pixels[at], alone.pixels[at]) })
}

// That's at any levels, whatever has been drawn before.
pub fn order_makes_no_difference(design: Design, first: Stroke, second: Stroke) -> Bool {
  claim result

  var forward = copy design, backward = copy design
  first.draw(edit forward)
  second.draw(edit forward)
  second.draw(edit backward)
  first.draw(edit backward)
  prove every at in 0..design.skin().pixels.size { forward.coats(at) == backward.coats(at) } by {
    prove forward.coats(at).size == backward.coats(at).size
    prove every plane, coat in forward.coats(at) { coat == backward.coats(at)[plane] }
  }

  forward.paste() == backward.paste()
}

// No pixel is darker than the darkest band there would make it on a bare hand.
pub fn no_darker_than_the_darkest(skin: Bitmap, bands: [Stroke], at: Size) -> Bool {
  require at < skin.pixels.size

  claim result

  var design = Design.new(skin), darkest: u8 = 0
  for band in bands {
    // No level has more paste than the darkest band so far.
    invariant every coat in design.coats(at) { coat.paste <= darkest }

    var bare = Design.new(skin)
    Stroke { ..band, layer: default_layer }.draw(edit bare)
    darkest = max(darkest, bare.paste().pixels[at])
    band.draw(edit design)
  }

  proof stack.no_darker_than_the_darkest(design.coats(at), darkest)
  design.paste().pixels[at] <= darkest
}

// Where a level covers all of a pixel, a band that's drawn behind it makes no difference.
pub fn nothing_shows_through(take design: Design, front: Level, behind: Stroke, at: Size) -> Bool {
  require at < design.skin().pixels.size, behind.layer.level < front
  proved require design.coats(at)[front + most_level].cover == 255

  claim result

  spec coats = design.coats(at)
  before = design.paste().pixels[at]
  behind.draw(edit design)
  proof stack.nothing_shows_through(coats, design.coats(at), front + most_level)
  design.paste().pixels[at] == before
}

// Where no higher level covers a pixel, a band loses none of its paste.
pub fn the_uncovered_shows(take design: Design, band: Stroke, at: Size) -> Bool {
  require at < design.skin().pixels.size
  proved require every plane, coat in design.coats(at) {
    plane <= band.layer.level + most_level or coat.cover == 0
  }

  claim result

  var bare = Design.new(design.skin())
  Stroke { ..band, layer: default_layer }.draw(edit bare)
  band.draw(edit design)
  proof stack.the_uncovered_shows(design.coats(at), band.layer.level + most_level)
  design.paste().pixels[at] >= bare.paste().pixels[at]
}
