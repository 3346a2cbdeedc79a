// Rules about several calls, stated of the calls that users make. These are proved, and never run.
import ./mehndi { Design, Guide, Ornament }

// Paste on paste is never darker than both, and never wipes anything away: each pixel is the darker
// of what it was and what the same band gives on a bare hand.
pub fn overlap_is_the_darker(take design: Design, line: Guide, style: Ornament) -> ProofOnly<Bool> {
  claim result

  before = design.paste()
  var bare = Design.new(design.skin())
  bare.draw(line, style)
  design.draw(line, style)
  (alone, after) = (bare.paste(), design.paste())
  proof_only(every at, level in after.pixels { level == max(before.pixels[at], alone.pixels[at]) })
}

pub data Stroke { line: Guide, style: Ornament }

pub fn order_makes_no_difference(design: Design, first: Stroke, second: Stroke) -> Bool {
  claim result

  var forward = copy design, backward = copy design
  forward.draw(first.line, first.style)
  forward.draw(second.line, second.style)
  backward.draw(second.line, second.style)
  backward.draw(first.line, first.style)
  forward.paste() == backward.paste()
}
