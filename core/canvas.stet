// The one place where paste is put down. Its fields are private, so the claims here cover whatever
// the rest of the package asks it to paint.
import ./bitmap { Bitmap }

pub type Canvas { pub readonly hand: Bitmap, pub readonly paste: List<u8> }
  // No pixel has more paste than skin, so one that's outside the hand has none.
  claim @paste.size == @hand.pixels.size
  claim every at in 0..@paste.size { @paste[at] <= @hand.pixels[at] }

pub fn Canvas.new(take hand: Bitmap) -> Canvas {
  claim result.hand == old hand
  claim every tone in result.paste { tone == 0 }

  paste = List.filled(hand.pixels.size, u8(0))
  Canvas { hand, paste }
}

// Paints a run of pixels, from the one whose index is `start`.
pub fn Canvas.lay(edit self, start: Size, run: [u8]) {
  require start + run.size <= @paste.size

  claim @hand == old @hand

  // A pixel gets the darker of what it had and what's laid on its skin.
  claim every at in start..start + run.size {
    @paste[at] == max(Int((old @paste)[at]), Int(run[at - start]) * Int(@hand.pixels[at]) / 255)
  }

  // Paste on paste is never darker than both, and never wipes anything away.
  claim every at in start..start + run.size {
    (old @paste)[at] <= @paste[at] <= max((old @paste)[at], run[at - start])
  }

  claim every at in 0..@paste.size {
    start <= at < start + run.size or @paste[at] == (old @paste)[at]
  }

  for offset, tone in run {
    at = start + offset
    @paste[at] = max(@paste[at], on_skin(tone, @hand.pixels[at]))
  }
}

// Replaces a run of pixels. It may make them paler.
pub fn Canvas.repaint(edit self, start: Size, run: [u8]) {
  require start + run.size <= @paste.size

  claim @hand == old @hand
  claim every at, tone in @paste {
    is_in_run = start <= at < start + run.size
    tone == if is_in_run { min(run[at - start], @hand.pixels[at]) } else { (old @paste)[at] }
  }

  for offset, tone in run {
    @paste[start + offset] = min(tone, @hand.pixels[start + offset])
  }
}

pub fn on_skin(tone: u8, skin: u8) -> u8 {
  claim result == Int(tone) * Int(skin) / 255
  claim result <= tone and result <= skin

  u8(u16(tone) * u16(skin) / 255)
}

pub fn Canvas.picture(self) -> Bitmap {
  claim result.width == @hand.width and result.height == @hand.height and result.pixels == @paste

  bitmap.of_size(@hand.width, @hand.height, @paste)
}
