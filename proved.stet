// Rules about several calls, stated of the calls that users make. These are proved, and never run.
import ./mehndi { Design, Guide, Layer, Ornament }

pub data Stroke { line: Guide, style: Ornament, layer: Layer }

// On one level, paste on paste is never darker than both, and never wipes anything away: each pixel
// is the darker of what it was and what the same band gives on a bare hand.
pub fn overlap_is_the_darker(take design: Design, band: Stroke) -> ProofOnly<Bool> {
  require design.is_all_on(band.layer.level)

  claim result

  before = design.paste()
  var bare = Design.new(design.skin())
  bare.draw(band.line, band.style)
  design.draw(band.line, band.style, band.layer)
  (alone, after) = (bare.paste(), design.paste())
  proof_only(every at, level in after.pixels { level == max(before.pixels[at], alone.pixels[at]) })
}

pub fn order_makes_no_difference(design: Design, first: Stroke, second: Stroke) -> Bool {
  require design.is_all_on(first.layer.level), second.layer.level == first.layer.level

  claim result

  var forward = copy design, backward = copy design
  forward.draw(first.line, first.style, first.layer)
  forward.draw(second.line, second.style, second.layer)
  backward.draw(second.line, second.style, second.layer)
  backward.draw(first.line, first.style, first.layer)
  forward.paste() == backward.paste()
}
